// Takes the built server through a large run and its declaration, and kills it partway through and
// again afterward. PROGRAM has the server's path, and URL has its address.
import error
import exec
import json { Json }
import settings
import tasks
import web

const batches = 300
const batches_of_ten_lines = 50  // The other invoices have one.
const invoices_per_batch = 1_000
const most_lines = 1_000
const products = 100_000

type Euros = Decimal(2)

data Line is Json { product: Text, quantity: Int, amount: Euros, rate: Int }
data Invoice is Json { number: Text, customer: Text, date: Text, lines: List<Line> }
data Returned is Json { line: Int, quantity: Int }
data Return is Json { number: Text, date: Text, lines: List<Returned> }
data Classification is Json { product: Text, class: Text, from: Text }
data Rate is Json { class: Text, from: Text, rate: Int }
data Upload is Json { reason: Text, classifications: List<Classification>, rates: List<Rate> }

data Session is Json { token: Text }
data Imported is Json { added: Int }
data Period is Json { period: Text, tax: Euros }

data Run is Json {
  id: Text,
  status: Text,
  credit_notes: Int,
  periods: List<Period> = [],
  unmatched_count: Int?,
}

data Acceptance is Json { run: Run }
data Document is Json { invoice: Text, customer: Text, total: Euros }

data Sum is Json { totals: json.RawJson, tax: Euros }
data Standing is Json { declared: Sum, open: Sum }
data Adjustments is Json { periods: List<Standing> }
data Declaration is Json { reference: Text, period: Text, totals: json.RawJson }
data Part is Json { tax: Euros, declaration: Text }
data Parts is Json { parts: List<Part>, next: Text? }

fn check(holds: Bool, what: Literal) {
  if not holds { fail error.other("{what}") }
}

// Starts the server, and waits until it says that it's ready.
fn start() -> exec.Child {
  program = settings.program("PROGRAM") else panic("PROGRAM isn't set")
  options = exec.Start {
    output: :pipe,
    error: :inherit,
    env: [
      exec.Variable { name: "CHIEF_NAME", value: "chief" },
      exec.Variable { name: "CHIEF_PASSWORD", value: "a long password" },
    ],
    overrides: exec.any_environment(),
  }

  :started(server) = exec.start(program, options) else panic("the server didn't start")
  if Exec.stream(server, :output)?.next() is none { panic("the server didn't start") }
  server
}

// Each line is 10.00 at 19%, so at 7% it gets 1.20 back.
fn invoice(number: Str, line_count: Int) -> Invoice {
  lines =
    List.filled_by(line_count, at => Line { product: "p{at}", quantity: 2, amount: 10, rate: 19 })
  Invoice { number, customer: "Rosa", date: "2026-01-15", lines }
}

fn import_invoices(api: web.Client, invoices: List<Invoice>) {
  imported = api.post_json<Imported>("/invoices", json.object().put("invoices", invoices).finish())
  check(imported.added == invoices.size, "every invoice is added")
}

fn rename(api: web.Client, number: Str, name: Str) {
  body = json.object().put("customer", name).finish()
  _ = api.request("/invoices/{number}/customer", web.Request { method: "PUT", body: :json(body) })
}

fn upload(api: web.Client) -> Text {
  from = "2026-01-01"
  classifications =
    List.filled_by(products, at => Classification { product: "p{at}", class: "food", from })
  rates: List<Rate> = [Rate { class: "food", from, rate: 7 }]
  api.post_json<Run>("/runs", json.encode(Upload { reason: "audit", classifications, rates })).id
}

fn final_status(api: web.Client, id: Str) -> Text {
  for _ in 0..1_200 {
    status = api.get_json<Run>("/runs/{id}").status
    if status != "calculating" { return status }
    _ = tasks.sleep(100ms)
  }

  panic("the run took over two minutes")
}

fn first_quarter(api: web.Client) -> Standing {
  [quarter] = api.get_json<Adjustments>("/adjustments?by=quarter").periods
    else fail error.other("there's just one quarter")
  quarter
}

fn parts_of_quarter(api: web.Client) -> List<Part> {
  var parts = List<Part>(), cursor = ""
  loop {
    page = api.get_json<Parts>("/adjustments/2026-Q1?limit=1000&from={cursor}")
    parts.extend(page.parts)
    cursor = page.next else return parts
  }
}

fn main() {
  url = settings.url("URL") else panic("URL isn't set")
  var api = web.Client { site: web.site(url) }, server = start()
  session = api.post_json<Session>("/login", `{"name":"chief","password":"a long password"}`)
  api.auth = web.bearer_from_secret(copy session.token, url)

  for batch in 0..batches {
    size = if batch < batches_of_ten_lines { 10 } else { 1 }
    import_invoices(api, List.filled_by(invoices_per_batch, at => invoice("{batch}-{at}", size)))
  }

  // Half of the longest invoice comes back.
  import_invoices(api, [invoice("longest", most_lines)])
  lines = List.filled_by(most_lines, at => Returned { line: at + 1, quantity: 1 })
  halves = Return { number: "R1", date: "2026-02-01", lines }
  _ = api.post("/invoices/longest/returns", :json(json.encode(halves)))

  id = upload(api)
  longest_name = "é".repeat(200)
  rename(api, "longest", longest_name)
  _ = tasks.sleep(100ms)
  _ = exec.stop(server, :kill, 0s)
  server = start()
  check(final_status(api, id) == "staged", "the run goes on after a kill")

  run = api.post_json<Acceptance>("/runs/{id}/accept", "\{}").run
  count = batches * invoices_per_batch + 1
  check(run.credit_notes == count, "each invoice gets one credit note")
  periods = [Period { period: "2026-01", tax: -901_200 }, Period { period: "2026-02", tax: 600 }]
  check(run.periods == periods, "the summary is right")
  check(run.unmatched_count == some(products - most_lines), "the other products are unmatched")

  asked = Clock.monotonic()
  totals = first_quarter(api).open.totals
  declaration = Declaration { reference: "D1", period: "2026-Q1", totals }
  _ = api.post("/declarations", :json(json.encode(declaration)))
  _ = api.get_json<Parts>("/adjustments/2026-Q1?limit=1000")
  _ = api.get("/declarations")
  check(Clock.monotonic() - asked < 1s, "the routes for declaring answer within a second")

  _ = exec.stop(server, :kill, 0s)
  server = start()
  quarter = first_quarter(api)
  check(quarter.declared.tax == -900_600 and quarter.open.tax == 0, "the declaration is kept")
  parts = parts_of_quarter(api)
  check(
    parts.size == count + 1 and parts.all(part => part.declaration == "D1"),
    "it has every part",
  )
  check(parts.sum(part => part.tax) == -900_600, "it equals its parts")

  rename(api, "longest", "Rosa AG")
  last = api.get_json<Document>("/documents/CN-{count.zero_pad(6)}")
  check(
    last == Document { invoice: "longest", customer: longest_name, total: -600 },
    "the last document is kept",
  )
  check(final_status(api, upload(api)) == "nothing_to_correct", "a second run creates nothing")
  check(exec.stop(server, :term, 30s) is :exited(0), "the server stops cleanly")
}
