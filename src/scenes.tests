// Helpers for the tests that run the real server on a simulated network, disk and clock. A scene
// starts on 2027-03-01.
import server/scenarios { Reply, TestClient, anonymous, as_user }
import ./main

pub fn with_server(scene: fn()) {
  scenarios.run(main.main, settings: ["CHIEF_NAME=chief", "CHIEF_PASSWORD=chief password"], scene)
}

pub fn log_in(name: Str) -> TestClient {
  as_user(name)
    .with_login(anonymous().post("/login", "name={name}&password={name}+password", :form))
}

// Ten packs of tea for 100.00, charged at 19%.
pub const tea = `{"product":"tea","quantity":10,"amount":100,"rate":19}`

// `rest` has any more fields, each with a comma before it.
pub fn invoice_json(number: Str, date: Str, lines: [Str], rest: Str = "") -> Text {
  head = `{"customer":"Café Rosa","number":"` + number + `","date":"` + date
  head + `","lines":[` + lines.join(",") + "]" + rest + "}"
}

pub fn send_invoices(client: TestClient, invoices: [Text]) -> Reply {
  client.post("/invoices", `{"invoices":[` + invoices.join(",") + "]}")
}

// Sends back some of an invoice's first line.
pub fn send_return(
  client: TestClient,
  invoice: Str,
  number: Str,
  quantity: Int,
  date: Str = "2027-03-01",
  rest: Str = "",
) -> Reply {
  head = `{"number":"` + number + `","date":"` + date + `","lines":[{"line":1,"quantity":`
  client.post("/invoices/{invoice}/returns", "{head}{quantity}" + "}]" + rest + "}")
}
