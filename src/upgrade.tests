// test/before_parts is a data folder that was written by the last release without parts. In it:
// - A had 10 of tea in January, and 4 came back in April. Tea at 7% has been accepted.
// - B had 10 cups in February and C had 10 in March, and 4 and 10 of them came back in April. Cups
//   at 7% is staged.
//
// test/before_names was written by the last release that couldn't change a name. It only has A, for
// Cafe Rosa, with 10 of tea in January.
//
// test/before_checks was written by the last release that took any date, and invisible characters
// in numbers and names. It has `unchecked_invoices`. On the first, 4 of the tea came back in
// February, and C's name has been changed to a zero-width space.
import server/scenarios { TestClient, kill, start }
import ./main
import ./replies { months }
import ./requests {
  SentInvoice, accept_run, goods, line_of, sale, send_invoices, send_name, send_return, tea,
}
import ./scenes { log_in, nothing, stage, stage_empty, standings }

with scenarios

const before_parts = embed "../test/before_parts/"
const before_names = embed "../test/before_names/"
const before_checks = embed "../test/before_checks/"

// It has a chief of its own, since a scene can't check a real password hash.
fn on_old_disk(folder: [(Str, [u8])], autostart: Bool, scene: fn()) {
  [("state.0", state_0), ("state.1", state_1)] = folder else panic("it has those two files")
  files: List<(Str, [u8])> = [("data/state.0", state_0), ("data/state.1", state_1)]
  settings = ["CHIEF_NAME=successor", "CHIEF_PASSWORD=successor password"]
  scenarios.run(main.main, autostart, settings, files, scene: scene)
}

// The scene gets the path of the staged run.
fn with_old_data(scene: fn(TestClient, Text)) {
  on_old_disk(before_parts, autostart: true, () => {
    chief = log_in("successor")
    scene(chief, "/runs/{chief.get("/runs").text_at("runs.0.id")}")
  })
}

const whole = "7%: 60.00 4.20; 19%: -60.00 -11.40 = -7.20"

test "an older correction stays in its invoice's month, until the next one puts the months right" {
  with_old_data((chief, staged) => {
    document = chief.get("/documents/CN-000001")
    expect not document.contains("parts")
    expect months(chief.get("/runs/{document.text_at("run")}"), "periods") == ["2026-01 {whole}"]
    for _ in 0..2 {
      expect standings(chief) == [("2026-01", nothing, whole)]
      kill()
      start([])
    }

    listed = chief.get("/adjustments/2026-Q1")
    expect months(listed, "parts") == ["2026-01 {whole}"]
    expect listed.text_at("parts.0.document") == "CN-000001"

    _ = chief.post("{staged}/discard", "")
    expect chief.get(stage_empty(chief)).text_at("status") == "nothing_to_correct"

    page = chief.get("{stage(chief, 10)}/documents")
    expect page.text_at("documents.0.kind") == "supplementary_invoice"
    expect page.json_at("documents.0.total") == "1.80"
    expect months(page, "documents.0.parts") == [
      "2026-01 7%: -60.00 -4.20; 10%: 100.00 10.00; 19%: -40.00 -7.60 = -1.80",
      "2026-04 10%: -40.00 -4.00; 19%: 40.00 7.60 = 3.60",
    ]
  })
}

test "a run that an older release staged is accepted as it was staged" {
  with_old_data((chief, staged) => {
    expect months(chief.get(staged), "periods") == ["2026-02 {whole}"]
    accepted = accept_run(chief, staged)
    expect months(accepted, "run.periods") == ["2026-02 {whole}"] and not accepted.contains("parts")
    expect standings(chief) == [("2026-01", nothing, whole), ("2026-02", nothing, whole)]
  })
}

test "whatever fails during the first start, an older run is counted once" {
  set_time_limit(5m)
  on_old_disk(before_parts, autostart: false, () => {
    simulate(() => start([]))
    kill()
    start([])
    expect standings(log_in("successor")) == [("2026-01", nothing, whole)]
  })
}

// What that release showed for A.
const old_page: Text = `{"number":"A","customer":"Cafe Rosa","date":"2026-01-15",`
  + `"lines":[{"product":"tea","quantity":10.000,"amount":100.00,"rate":19.00,`
  + `"current_rate":19.00,"returned":0.000}],"discount":0.00,"freight":0.00,`
  + `"totals":[{"rate":19.00,"net":100.00,"tax":19.00}],"returns":[],"corrections":[],`
  + `"balance":[{"rate":19.00,"net":100.00,"tax":19.00}],"to_correct":[]}`

test "an older invoice's page is as it was, and its name can be changed" {
  on_old_disk(before_names, autostart: true, () => {
    chief = log_in("successor")
    expect chief.get("/invoices/A").body == old_page
    expect send_name(chief, "A", "Rosa GmbH").status() == 200

    page = chief.get("{stage(chief, 7)}/documents")
    expect page.text_at("documents.0.kind") == "credit_note"
    expect page.text_at("documents.0.customer") == "Rosa GmbH"
    expect page.json_at("documents.0.total") == "-12.00"
  })
}

test "the documents that an older release issued or staged keep their names" {
  with_old_data((chief, staged) => {
    paths: List<Text> = ["/documents/CN-000001", "{staged}/documents"]
    before = paths.map(path => chief.get(path).body)
    for number in ["A", "B"] { expect send_name(chief, number, "Rosa GmbH").status() == 200 }
    expect paths.map(path => chief.get(path).body) == before
  })
}

// The first one's number, as a path has it.
const odd_number = "A%C2%A0"

fn unchecked_invoices() -> List<SentInvoice> {
  delivery = line_of("delivery", quantity: 1, amount: 20)
  [
    sale("A\u{a0}", [line_of("tea\u{200b}")], customer: " "),
    sale("B", date: "0026-01-15", customer: "Cafe Rosa"),
    sale("C", [line_of("cups"), delivery], customer: "Cafe Rosa", discount: 10),
  ]
}

// What that release showed for the first.
const odd_page: Text = `{"number":"A`
  + "\u{a0}"
  + `","customer":" ","date":"2026-01-15",`
  + `"lines":[{"product":"tea`
  + "\u{200b}"
  + `","quantity":10.000,"amount":100.00,"rate":19.00,`
  + `"current_rate":19.00,"returned":4.000}],"discount":0.00,"freight":0.00,`
  + `"totals":[{"rate":19.00,"net":100.00,"tax":19.00}],"returns":[{"number":"R1`
  + "\u{a0}"
  + `","date":"2026-02-01","lines":[{"line":1,"quantity":4.000}],`
  + `"totals":[{"rate":19.00,"net":-40.00,"tax":-7.60}]}],"corrections":[],`
  + `"balance":[{"rate":19.00,"net":60.00,"tax":11.40}],"to_correct":[]}`

test "an older invoice or return with an odd number, name or date is shown, and known again" {
  on_old_disk(before_checks, autostart: true, () => {
    chief = log_in("successor")
    batch = unchecked_invoices()
    expect send_invoices(chief, batch).body == `{"added":0,"already_known":3}`
    renamed = SentInvoice { ..batch[2], customer: "\u{200b}" }
    expect send_invoices(chief, [renamed]).status() == 200
    expect send_return(chief, odd_number, "R1\u{a0}", [goods(4)], "2026-02-01").status() == 200

    for sent in batch {
      var dearer = copy sent
      dearer.lines[0].amount = 101
      expect send_invoices(chief, [dearer]).status() == 409
    }

    expect send_return(chief, odd_number, "R1\u{a0}", [goods(5)], "2026-02-01").status() == 409

    expect chief.get("/invoices/{odd_number}").body == odd_page
    expect chief.get("/invoices/B").body == old_page.replace(`"A"`, `"B"`).replace("2026", "0026")
  })
}

test "an older invoice with an odd number or date can be returned, renamed and corrected" {
  on_old_disk(before_checks, autostart: true, () => {
    chief = log_in("successor")
    for number in [odd_number, "B"] {
      expect send_name(chief, number, " ").status() == 400
      expect send_return(chief, number, "R2", [goods(1)], "2026-02-02").status() == 201
      expect send_name(chief, number, "Rosa GmbH").status() == 200
      expect send_name(chief, number, " ").status() == 400
    }

    page = accept_run(chief, stage(chief, 7))
    expect page.int_at("documents.size") == 1 and page.text_at("documents.0.kind") == "credit_note"
    expect page.text_at("documents.0.customer") == "Rosa GmbH"
    expect page.json_at("documents.0.total") == "-6.00"
  })
}

test "all of an older invoice's lines share its discount" {
  on_old_disk(before_checks, autostart: true, () => {
    expect send_return(log_in("successor"), "C", "R1", [goods(10)]).json_at("totals.0.net")
      == "-91.67"
  })
}
