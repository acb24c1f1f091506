// Builds and sends the tests' requests. These types aren't the server's, so that a test can send
// what the server has to refuse, and so that model.tests shares no code with it.
import json { Json }
import server/scenarios { Reply, TestClient }

pub type Hundredths = Decimal(2)
pub type Thousandths = Decimal(3)

pub data SentTotal is Json { rate: Hundredths, net: Hundredths, tax: Hundredths }

pub fn at_rate(rate: Hundredths, net: Hundredths, tax: Hundredths) -> SentTotal {
  SentTotal { rate, net, tax }
}

pub data SentLine is Json {
  product: Text,
  quantity: Thousandths,
  amount: Hundredths,
  rate: Hundredths,
  no_discount: Bool?,
}

pub fn line_of(
  product: Str,
  quantity: Thousandths = 10,
  amount: Hundredths = 100,
  rate: Hundredths = 19,
  no_discount: Bool? = none,
) -> SentLine {
  SentLine { product, quantity, amount, rate, no_discount }
}

// Ten packs of tea for 100.00, charged at 19%.
pub const tea = line_of("tea")

pub data SentInvoice is Json {
  number: Text,
  customer: Text,
  date: Text,
  lines: List<SentLine>,
  discount: Hundredths?,
  freight: Hundredths?,
  totals: List<SentTotal>?,
}

pub fn sale(
  number: Str,
  lines: List<SentLine> = [tea],
  date: Str = "2026-01-15",
  customer: Str = "Café Rosa",
  discount: Hundredths? = none,
  freight: Hundredths? = none,
  totals: List<SentTotal>? = none,
) -> SentInvoice {
  SentInvoice { number, customer, date, lines, discount, freight, totals }
}

pub fn send_invoices(client: TestClient, invoices: List<SentInvoice>) -> Reply {
  client.post("/invoices", json.object().put("invoices", invoices).finish())
}

pub fn send_name(client: TestClient, invoice: Str, name: Str) -> Reply {
  client.put("/invoices/{invoice}/customer", json.object().put("customer", name).finish())
}

pub data SentGoods is Json { line: Int, quantity: Thousandths }

// This much of one of an invoice's lines.
pub fn goods(quantity: Thousandths, line: Int = 1) -> SentGoods { SentGoods { line, quantity } }

data SentReturn is Json {
  number: Text,
  date: Text,
  lines: List<SentGoods>,
  totals: List<SentTotal>?,
  at_current_rates: Bool?,
}

// By default it's dated on the day that a scene starts.
pub fn send_return(
  client: TestClient,
  invoice: Str,
  number: Str,
  lines: List<SentGoods>,
  date: Str = "2027-03-01",
  totals: List<SentTotal>? = none,
  at_current_rates: Bool? = none,
) -> Reply {
  sent = SentReturn { number, date, lines, totals, at_current_rates }
  client.post("/invoices/{invoice}/returns", json.encode(sent))
}

pub data SentClassification is Json { product: Text, class: Text, from: Text }

pub fn as_food(product: Str, from: Str = "2026-01-01") -> SentClassification {
  SentClassification { product, class: "food", from }
}

pub data SentRate is Json { class: Text, rate: Hundredths, from: Text }

pub fn food_at(rate: Hundredths, from: Str = "1970-01-01") -> SentRate {
  SentRate { class: "food", rate, from }
}

data SentUpload is Json {
  reason: Text,
  classifications: List<SentClassification>,
  rates: List<SentRate>,
}

pub fn send_upload(
  client: TestClient,
  classifications: List<SentClassification>,
  rates: List<SentRate> = [food_at(7)],
) -> Reply {
  client.post("/runs", json.encode(SentUpload { reason: "audit", classifications, rates }))
}

// Uploads a tariff that puts tea at this rate.
pub fn send_tariff(client: TestClient, rate: Hundredths, from: Str = "2026-01-01") -> Reply {
  send_upload(client, [as_food("tea", from)], [food_at(rate)])
}

pub fn accept_run(client: TestClient, run_path: Str) -> Reply {
  client.post("{run_path}/accept", "")
}

data SentDeclaration is Json { reference: Text, period: Text, totals: List<SentTotal> }

pub fn declare(client: TestClient, reference: Str, period: Str, totals: List<SentTotal>) -> Reply {
  client.post("/declarations", json.encode(SentDeclaration { reference, period, totals }))
}
