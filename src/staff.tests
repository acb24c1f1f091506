import server/scenarios { anonymous }
import ./scenes { accept_run, hire, invoice_json, send_invoices, stage, tea, with_server }

with scenarios

test "an accountant stages a run, and only the chief accepts it" {
  with_server(() => {
    chief = scenes.log_in("chief")
    ann_id = hire(chief, "ann")
    ann = scenes.log_in("ann")
    _ = send_invoices(ann, [invoice_json("A", "2026-01-15", [tea])])
    path = stage(ann, 7)
    expect accept_run(ann, path).status() == 403

    accepted = accept_run(chief, path)
    expect accepted.text_at("run.uploaded.by") == ann_id
    expect accepted.text_at("run.accepted.by")
      == ann.get("/accountants").text_at("accountants.0.id")
  })
}

test "only the chief adds and disables accountants" {
  with_server(() => {
    chief = scenes.log_in("chief")
    path = "/accountants/{hire(chief, "ann")}/disable"
    ann = scenes.log_in("ann")
    expect ann.post("/accountants", `{"name":"bo","password":"bo password"}`).status() == 403
    expect ann.post(path, "").status() == 403
    expect chief.post(path, "").status() == 204
    expect ann.get("/runs").status() == 401
  })
}

test "a password can be changed" {
  with_server(() => {
    change = `{"old_password":"chief password","new_password":"a longer secret"}`
    expect scenes.log_in("chief").put("/password", change).status() == 200
    expect anonymous().post("/login", "name=chief&password=chief+password", :form).status() == 401
    expect anonymous().post("/login", "name=chief&password=a+longer+secret", :form).status() == 200
  })
}
