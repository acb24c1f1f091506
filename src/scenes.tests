// Helpers for the tests that run the real server on a simulated network, disk and clock. A scene
// starts on 2027-03-01.
import json
import server/scenarios { Reply, TestClient, anonymous, as_user, becomes_true }
import ./main
import ./replies { amounts }
import ./requests {
  Hundredths, SentClassification, SentInvoice, SentRate, SentTotal, as_food, at_rate, food_at,
  goods, sale, send_invoices, send_return, send_tariff, send_upload,
}

pub fn with_server(scene: fn()) {
  scenarios.run(main.main, settings: ["CHIEF_NAME=chief", "CHIEF_PASSWORD=chief password"], scene)
}

pub fn log_in(name: Str) -> TestClient {
  as_user(name)
    .with_login(anonymous().post("/login", "name={name}&password={name}+password", :form))
}

pub fn with_chief(scene: fn(TestClient)) { with_server(() => scene(log_in("chief"))) }

// The scene gets the chief, who has imported these invoices.
pub fn with_invoices(invoices: List<SentInvoice>, scene: fn(TestClient)) {
  with_chief(chief => {
    expect send_invoices(chief, invoices).status() == 200
    scene(chief)
  })
}

// Waits until the run that `started` tells of has been calculated, and returns its path.
pub fn calculated(client: TestClient, started: Reply) -> Text {
  path = "/runs/{started.text_at("id")}"
  expect becomes_true(1m, () => client.get(path).text_at("status") != "calculating")
  path
}

// Stages a run that puts tea at this rate.
pub fn stage(client: TestClient, rate: Hundredths) -> Text {
  calculated(client, send_tariff(client, rate))
}

// Stages a run that puts each of the two products in a class of its own.
pub fn stage_tea_and_cups(client: TestClient, tea_rate: Hundredths, cups_rate: Hundredths) -> Text {
  cups = SentClassification { product: "cups", class: "china", from: "2026-01-01" }
  china = SentRate { class: "china", rate: cups_rate, from: "2026-01-01" }
  calculated(client, send_upload(client, [as_food("tea"), cups], [food_at(tea_rate), china]))
}

// Stages a run with no classifications.
pub fn stage_empty(client: TestClient) -> Text { calculated(client, send_upload(client, [], [])) }

// Returns the new accountant's id.
pub fn hire(chief: TestClient, name: Str) -> Text {
  login = json.object().put("name", name).put("password", "{name} password").finish()
  chief.post("/accountants", login).text_at("id")
}

// Ten packs of tea were sold in January, and four came back in April.
pub fn sell_with_return(client: TestClient) {
  expect send_invoices(client, [sale("A")]).status() == 200
  expect send_return(client, "A", "R1", [goods(4)], "2026-04-03").status() == 201
}

// What putting that tea at 7% comes to in each of those months, in the form of `amounts`.
pub const jan = "7%: 100.00 7.00; 19%: -100.00 -19.00 = -12.00"
pub const apr = "7%: -40.00 -2.80; 19%: 40.00 7.60 = 4.80"
pub const jan_undone = "7%: -100.00 -7.00; 19%: 100.00 19.00 = 12.00"
pub const nothing = " = 0.00"

// Each period of the adjustments, with the amounts that are declared and those that are open.
pub fn standings(client: TestClient, query: Str = "") -> List<(Text, Text, Text)> {
  reply = client.get("/adjustments{query}")
  List.filled_by(reply.int_at("periods.size"), at => {
    row = "periods.{at}"
    (
      reply.text_at("{row}.period"),
      amounts(reply, "{row}.declared."),
      amounts(reply, "{row}.open."),
    )
  })
}

// What the earliest period has open, as a declaration sends it.
pub fn first_open_totals(client: TestClient) -> List<SentTotal> {
  open = client.get("/adjustments").json_at("periods.0.open.totals")
  json.try_decode<List<SentTotal>>(open) else panic("those aren't totals")
}

// `jan`, as a declaration has it.
pub const jan_totals: List<SentTotal> = [at_rate(7, 100, 7), at_rate(19, -100, -19)]
