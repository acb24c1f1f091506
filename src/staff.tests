import tasks
import server/scenarios { Reply, TestClient, anonymous, start }
import ./requests { accept_run, sale, send_invoices }
import ./scenes { hire, stage, with_chief, with_invoices, with_server }

with scenarios

test "an accountant stages a run, and only the chief accepts it" {
  with_chief(chief => {
    ann_id = hire(chief, "ann")
    ann = scenes.log_in("ann")
    _ = send_invoices(ann, [sale("A")])
    path = stage(ann, 7)
    expect accept_run(ann, path).status() == 403

    accepted = accept_run(chief, path)
    expect accepted.text_at("run.uploaded.by") == ann_id
    expect accepted.text_at("run.accepted.by")
      == ann.get("/accountants").text_at("accountants.0.id")
  })
}

test "only the chief adds and disables accountants" {
  with_chief(chief => {
    path = "/accountants/{hire(chief, "ann")}/disable"
    ann = scenes.log_in("ann")
    expect ann.post("/accountants", `{"name":"bo","password":"bo password"}`).status() == 403
    expect ann.post(path, "").status() == 403
    expect chief.post(path, "").status() == 204
    expect ann.get("/runs").status() == 401
  })
}

fn restart_naming(name: Str) {
  start(["CHIEF_NAME={name}", "CHIEF_PASSWORD={name} password"])
}

// The person's place in `GET /accountants` is the order in which they were added.
fn disable_at(client: TestClient, at: Int) -> Reply {
  id = client.get("/accountants").text_at("accountants.{at}.id")
  client.post("/accountants/{id}/disable", "")
}

test "a new chief shuts out the old one for good, and the old one's work stays" {
  with_invoices([sale("A")], chief => {
    paths: List<Text> = [stage(chief, 7), "/documents/CN-000001"]
    expect accept_run(chief, paths[0]).status() == 200
    work = paths.map(path => chief.get(path).body)
    _ = hire(chief, "ann")

    restart_naming("nina")
    nina = scenes.log_in("nina")
    expect disable_at(chief, 2).status() == 403
    expect disable_at(scenes.log_in("ann"), 0).status() == 403
    expect disable_at(nina, 2).status() == 403
    expect disable_at(nina, 0).status() == 204

    for _ in 0..2 {
      expect chief.get("/runs").status() == 401
      login = anonymous().post("/login", "name=chief&password=chief+password", :form)
      expect login.status() == 403 and login.text_at("error") == "shut_out"
      expect nina.get("/accountants").json_at("accountants.0.is_disabled") == "true"
      expect paths.map(path => nina.get(path).body) == work
      restart_naming("chief")
    }
  })
}

test "a chief is disabled by the one who's named at this start, and by nobody else" {
  set_time_limit(2m)

  // All but ann are chiefs. The setting may name any of them, in any case, or nobody.
  people = ["chief", "ann", "nina", "olga@example.com"]
  setting = each("chief", "ann", "NINA", "olga@example.com", "")
  (caller, target) = (each(0..4), each(0..4))
  with_server(() => {
    _ = hire(scenes.log_in("chief"), "ann")
    for name in [people[2], people[3], setting] { restart_naming(name) }
    clients = people.map(name => scenes.log_in(name))

    is_named = people[caller] == setting.lower_ascii()
    is_allowed =
      people[caller] != "ann" and (people[target] == "ann" or (is_named and caller != target))
    expect disable_at(clients[caller], target).status() == if is_allowed { 204 } else { 403 }
    for at, client in clients {
      expect client.get("/runs").status() == if is_allowed and at == target { 401 } else { 200 }
    }
  })
}

test "when two chiefs disable each other at once, the named one is left" {
  with_server(() => {
    restart_naming("nina")
    chiefs = ["chief", "nina"].map(name => scenes.log_in(name))
    listed = chiefs[0].get("/accountants")
    statuses = simulate(only: [], () => tasks.map_index(2, at => {
      chiefs[at].post("/accountants/{listed.text_at("accountants.{1 - at}.id")}/disable", "")
        .status()
    }))

    expect statuses is [401 | 403, 204]
    expect chiefs.map(chief => chief.get("/runs").status()) == [401, 200]
  })
}

test "a password can be changed" {
  with_server(() => {
    change = `{"old_password":"chief password","new_password":"a longer secret"}`
    expect scenes.log_in("chief").put("/password", change).status() == 200
    expect anonymous().post("/login", "name=chief&password=chief+password", :form).status() == 401
    expect anonymous().post("/login", "name=chief&password=a+longer+secret", :form).status() == 200
  })
}

test "logging out ends that session for good, and no other" {
  with_server(() => {
    (first, second) = (scenes.log_in("chief"), scenes.log_in("chief"))
    expect second.post("/logout", "").status() == 204
    for _ in 0..2 {
      expect second.get("/runs").status() == 401 and first.get("/runs").status() == 200
      restart_naming("chief")
    }
  })
}
