// Takes the real server through random histories, and adds up the documents that it sends. They
// have to agree with a plain model, which works in whole cents and uses none of the server's code.
import json
import random { Rng }
import server/scenarios { TestClient, kill, start }
import ./scenes { accept_run, calculated, invoice_json, log_in, send_invoices, with_server }

type Product = tea | cups | books

table TaxRate | hundredths: Int {
  zero        | 0
  low         | 550
  reduced     | 700
  standard    | 1900
}

data Sold { product: Product, quantity: Int, cents: Int, rate: TaxRate }
data Sale { month: Int, lines: List<Sold>, discount: Int, freight: Int }

// From the month `from`, the product's rate is `first`, and from March it's `later`.
data Upload { product: Product, from: Int, first: TaxRate, later: TaxRate }

// Stet's generated values are mostly too small and too few to need rounding, or for a return to
// meet a staged run. So these come from a seed.
fn any_product(edit rng: Rng) -> Product { Product.all[rng.below(3)] }

fn any_rate(edit rng: Rng) -> TaxRate { TaxRate.all[rng.below(4)] }

fn any_cents(edit rng: Rng) -> Int { rng.below([1, 10, 1_000, 100_000][rng.below(4)]) }

fn any_sale(edit rng: Rng) -> Sale {
  var lines = List<Sold>()
  for _ in 0..=rng.below(4) {
    (product, rate) = (any_product(edit rng), any_rate(edit rng))
    lines.push(Sold { product, quantity: 1 + rng.below(7), cents: any_cents(edit rng), rate })
  }

  discount = min(any_cents(edit rng), lines.sum(line => line.cents))
  Sale { month: 1 + rng.below(3), lines, discount, freight: any_cents(edit rng) }
}

fn any_upload(edit rng: Rng) -> Upload {
  (first, later) = (any_rate(edit rng), any_rate(edit rng))
  Upload { product: any_product(edit rng), from: 1 + rng.below(3), first, later }
}

// Cents by rate and "net" or "tax", without any that come to 0.
type Sums = Map<(Int, Text), Int>

fn add(edit sums: Sums, key: (Int, Text), cents: Int) {
  sums.get_or_insert(key, 0) += cents
  sums.retain((_, sum) => sum != 0)
}

fn rounded(numerator: Int, denominator: Int) -> Int {
  (2 * numerator + denominator) / (2 * denominator)
}

// Each line gets its share rounded down. Those that lost the most then get a cent each.
fn share_out(cents: Int, lines: [Sold]) -> List<Int> {
  is_free = lines.all(line => line.cents == 0)
  weights = lines.map(line => if is_free { 1 } else { line.cents })
  whole = weights.sum()
  var shares = weights.map(weight => cents * weight / whole)
  by_loss = List.filled_by(lines.size, at => at).sorted_by(at => -(cents * weights[at] % whole))
  for at in by_loss[..cents - shares.sum()] { shares[at] += 1 }
  shares
}

// `paper` adds up what the server has sent. The rest is the model's own.
data Known { sale: Sale, rates: List<Int>, returned: List<Int>, paper: Sums = Map() }

fn Known.proper(self) -> Sums {
  discounts = share_out(@sale.discount, @sale.lines)
  freights = share_out(@sale.freight, @sale.lines)
  var sums: Sums = Map()
  for rate in TaxRate.all.map(each_rate => each_rate.hundredths) {
    var net = 0
    for at, line in @sale.lines {
      paid = line.cents - discounts[at]
      if @rates[at] == rate {
        net += paid - rounded(paid * @returned[at], line.quantity) + freights[at]
      }
    }

    add(edit sums, (rate, "net"), net)
    add(edit sums, (rate, "tax"), rounded(net * rate, 10_000))
  }

  sums
}

fn decimal(hundredths: Int) -> Text { "{hundredths / 100}.{(hundredths % 100).zero_pad(2)}" }

fn hundredths_in(number: json.Node) -> Int {
  number.json().replace(".", "").to_int() else panic("that isn't a number")
}

fn add_totals(edit sums: Sums, totals: json.Node) {
  for row in totals.items() {
    for part in ["net", "tax"] {
      add(edit sums, (hundredths_in(row.at("rate")), part), hundredths_in(row.at(part)))
    }
  }
}

// An invoice's number is its index in `invoices`. `issued` has each document as it was first sent.
data World {
  chief: TestClient,
  invoices: List<Known> = [],
  staged: (Text, Upload)? = none,
  invoices_at_staging: Int = 0,
  has_return_since_staging: Bool = false,
  returns: Int = 0,
  issued: Map<Text, Text> = Map(),
}

fn World.sell(edit self, sale: Sale) {
  lines = sale.lines.map(line => {
    head = `{"product":"` + line.product.name + `","quantity":` + "{line.quantity}"
    head + `,"amount":` + decimal(line.cents) + `,"rate":` + decimal(line.rate.hundredths) + "}"
  })

  number = "{@invoices.size}"
  rest = `,"discount":` + decimal(sale.discount) + `,"freight":` + decimal(sale.freight)
  body = invoice_json(number, "2026-0{sale.month}-01", lines.map(line => line[..]), rest)
  expect send_invoices(@chief, [body]).status() == 200

  rates = sale.lines.map(line => line.rate.hundredths)
  var known = Known { sale, rates, returned: List.filled(rates.size, 0) }
  add_totals(edit known.paper, json.parse(@chief.get("/invoices/{number}").body).at("totals"))
  @invoices.push(known)
}

fn World.send_back(edit self, edit rng: Rng) {
  (number, quantity) = (rng.below(@invoices.size), 1 + rng.below(3))
  edit known = @invoices[number]
  at = rng.below(known.rates.size)
  @returns += 1
  head = `{"date":"2027-03-01","number":"R` + "{@returns}" + `","lines":[{"line":`
  reply =
    @chief.post("/invoices/{number}/returns", "{head}{at + 1}" + `,"quantity":` + "{quantity}}]}")

  is_possible = known.returned[at] + quantity <= known.sale.lines[at].quantity
  expect reply.status() == if is_possible { 201 } else { 409 }
  if is_possible {
    known.returned[at] += quantity
    add_totals(edit known.paper, json.parse(reply.body).at("totals"))
    @has_return_since_staging = true
  }
}

fn World.upload(self, upload: Upload) -> Text {
  product = `{"class":"c","product":"` + upload.product.name + `","from":"2026-0` + "{upload.from}"
  first = `{"class":"c","from":"2020-01-01","rate":` + decimal(upload.first.hundredths) + "}"
  later = `{"class":"c","from":"2026-03-01","rate":` + decimal(upload.later.hundredths) + "}"
  body =
    `{"reason":"audit","classifications":[` + product + `-01"}],"rates":[` + "{later},{first}]}"
  calculated(@chief, @chief.post("/runs", body))
}

fn World.stage(edit self, upload: Upload) {
  if @staged is some((path, _)) { _ = @chief.post("{path}/discard", "") }
  @staged = (@upload(upload), upload)
  @invoices_at_staging = @invoices.size
  @has_return_since_staging = false
}

fn World.accept(edit self) {
  (path, upload) = @staged.take() else return
  status = @chief.get(path).text_at("status")
  reply = accept_run(@chief, path)
  expect reply.status() == if status == "staged" { 200 } else { 409 }
  if status == "stale" {
    expect @has_return_since_staging
    return
  }

  if status == "staged" { @file_documents(json.parse(reply.body).root()) }
  for edit known in @invoices[..@invoices_at_staging] {
    rate = if known.sale.month >= 3 { upload.later } else { upload.first }
    for at, line in known.sale.lines {
      if line.product == upload.product and known.sale.month >= upload.from {
        known.rates[at] = rate.hundredths
      }
    }
  }

  if @invoices.size == @invoices_at_staging {
    expect @chief.get(@upload(upload)).text_at("status") == "nothing_to_correct"
  }
}

fn World.file_documents(edit self, acceptance: json.Node) {
  var by_period = Map<Text, Sums>()
  for document in acceptance.at("documents").items() {
    edit known = @invoices[document.at("invoice").text().to_int() else panic("it's an index")]
    owed_before = known.paper.values().sum()
    add_totals(edit known.paper, document.at("totals"))
    add_totals(
      edit by_period.get_or_insert("2026-0{known.sale.month}", Map()),
      document.at("totals"),
    )

    total = known.paper.values().sum() - owed_before
    expect hundredths_in(document.at("total")) == total
    expect document.at("totals").items().count() > 0

    prefix = if total < 0 { "CN" } else { "SI" }
    serial = @issued.count((number, _) => number.starts_with(prefix)) + 1
    expect document.at("number").text() == "{prefix}-{serial.zero_pad(6)}"
    @issued[document.at("number").text()] = document.json()
  }

  var summary = Map<Text, Sums>()
  for period in acceptance.at("run").at("periods").items() {
    add_totals(edit summary.get_or_insert(period.at("period").text(), Map()), period.at("totals"))
  }

  expect summary == by_period
}

test "every invoice's documents add up to what the model says" (seed: u64) with scenarios {
  set_time_limit(5m)
  with_server(() => {
    var world = World { chief: log_in("chief") }, rng = random.new(seed)
    for _ in 0..2 { world.sell(any_sale(edit rng)) }
    for _ in 0..40 {
      match rng.below(20) {
        0..=1 => world.sell(any_sale(edit rng))
        2..=6 => world.send_back(edit rng)
        7..=12 => world.stage(any_upload(edit rng))
        13..=18 => world.accept()
        else => {
          kill()
          start([])
        }
      }

      for known in world.invoices { expect known.paper == known.proper() }
    }

    for number, document in world.issued {
      expect world.chief.get("/documents/{number}").body == document
    }
  })
}
