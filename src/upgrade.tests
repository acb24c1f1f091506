// test/before_parts is a data folder that was written by the last release without parts. In it:
// - A had 10 of tea in January, and 4 came back in April. Tea at 7% has been accepted.
// - B had 10 cups in February and C had 10 in March, and 4 and 10 of them came back in April. Cups
//   at 7% is staged.
import server/scenarios { TestClient, kill, start }
import ./main
import ./scenes { accept_run, log_in, months, nothing, stage, stage_empty, standings }

with scenarios

const state_0: [u8] = embed "../test/before_parts/state.0"
const state_1: [u8] = embed "../test/before_parts/state.1"

// It has a chief of its own, since a scene can't check a real password hash.
fn on_old_disk(autostart: Bool, scene: fn()) {
  files: List<(Str, [u8])> = [("data/state.0", state_0), ("data/state.1", state_1)]
  settings = ["CHIEF_NAME=successor", "CHIEF_PASSWORD=successor password"]
  scenarios.run(main.main, autostart, settings, files, scene: scene)
}

// The scene gets the path of the staged run.
fn with_old_data(scene: fn(TestClient, Text)) {
  on_old_disk(autostart: true, () => {
    chief = log_in("successor")
    scene(chief, "/runs/{chief.get("/runs").text_at("runs.0.id")}")
  })
}

const whole = "7%: 60.00 4.20; 19%: -60.00 -11.40 = -7.20"

test "an older correction stays in its invoice's month, until the next one puts the months right" {
  with_old_data((chief, staged) => {
    document = chief.get("/documents/CN-000001")
    expect not document.contains("parts")
    expect months(chief.get("/runs/{document.text_at("run")}"), "periods") == ["2026-01 {whole}"]
    for _ in 0..2 {
      expect standings(chief) == [("2026-01", nothing, whole)]
      kill()
      start([])
    }

    listed = chief.get("/adjustments/2026-Q1")
    expect months(listed, "parts") == ["2026-01 {whole}"]
    expect listed.text_at("parts.0.document") == "CN-000001"

    _ = chief.post("{staged}/discard", "")
    expect chief.get(stage_empty(chief)).text_at("status") == "nothing_to_correct"

    page = chief.get("{stage(chief, 10)}/documents")
    expect page.text_at("documents.0.kind") == "supplementary_invoice"
    expect page.json_at("documents.0.total") == "1.80"
    expect months(page, "documents.0.parts") == [
      "2026-01 7%: -60.00 -4.20; 10%: 100.00 10.00; 19%: -40.00 -7.60 = -1.80",
      "2026-04 10%: -40.00 -4.00; 19%: 40.00 7.60 = 3.60",
    ]
  })
}

test "a run that an older release staged is accepted as it was staged" {
  with_old_data((chief, staged) => {
    expect months(chief.get(staged), "periods") == ["2026-02 {whole}"]
    accepted = accept_run(chief, staged)
    expect months(accepted, "run.periods") == ["2026-02 {whole}"] and not accepted.contains("parts")
    expect standings(chief) == [("2026-01", nothing, whole), ("2026-02", nothing, whole)]
  })
}

test "whatever fails during the first start, an older run is counted once" {
  set_time_limit(5m)
  on_old_disk(autostart: false, () => {
    simulate(() => start([]))
    kill()
    start([])
    expect standings(log_in("successor")) == [("2026-01", nothing, whole)]
  })
}
