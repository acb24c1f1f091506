// Takes the real server through random histories, and adds up the documents that it sends. They
// have to agree with a plain model, which works in whole cents and uses none of the server's code.
import json
import random { Rng }
import server/scenarios { TestClient, kill, start }
import ./requests {
  Hundredths, SentInvoice, SentLine, SentTotal, Thousandths, accept_run, as_food, at_rate, food_at,
  goods, send_invoices, send_name, send_return, send_upload,
}
import ./scenes { calculated, stage_empty, with_chief }

type Product = tea | cups | books

table TaxRate | hundredths: Int {
  zero        | 0
  low         | 550
  reduced     | 700
  standard    | 1900
}

data Sold { product: Product, quantity: Int, cents: Int, rate: TaxRate, no_discount: Bool }
data Sale { month: Int, lines: List<Sold>, discount: Int, freight: Int }

// From its month on, each product's rate is `first`, and from March it's `later`.
data Upload { products: List<(Product, Int)>, first: TaxRate, later: TaxRate }

fn Upload.classifies(self, product: Product, month: Int) -> Bool {
  @products.any(((listed, from)) => listed == product and from <= month)
}

fn Sale.is_matched_by(self, upload: Upload, product: Product) -> Bool {
  @lines.any(line => line.product == product) and upload.classifies(product, @month)
}

// Stet's generated values are mostly too small and too few to need rounding, or for a return to
// meet a staged run. So these come from a seed.
fn any_product(edit rng: Rng) -> Product { Product.all[rng.below(3)] }

fn any_rate(edit rng: Rng) -> TaxRate { TaxRate.all[rng.below(4)] }

fn any_cents(edit rng: Rng) -> Int { rng.below([1, 10, 1_000, 100_000][rng.below(4)]) }

fn any_sale(edit rng: Rng) -> Sale {
  var lines = List<Sold>()
  for _ in 0..=rng.below(4) {
    (product, rate) = (any_product(edit rng), any_rate(edit rng))
    (quantity, cents) = (1 + rng.below(7), any_cents(edit rng))
    lines.push(Sold { product, quantity, cents, rate, no_discount: rng.below(4) == 0 })
  }

  discounted = lines.filter(line => not line.no_discount)
  discount = min(any_cents(edit rng), discounted.sum(line => line.cents))
  Sale { month: 1 + rng.below(3), lines, discount, freight: any_cents(edit rng) }
}

fn any_upload(edit rng: Rng) -> Upload {
  (first, later) = (any_rate(edit rng), any_rate(edit rng))
  var products = List<(Product, Int)>()
  for _ in 0..rng.below(4) {
    products.push_unique((any_product(edit rng), 1 + rng.below(3)))
  }

  Upload { products, first, later }
}

// Cents by rate and "net" or "tax", without any that come to 0.
type Sums = Map<(Int, Text), Int>

fn add(edit sums: Sums, key: (Int, Text), cents: Int) {
  sums.get_or_insert(key, 0) += cents
  sums.retain((_, sum) => sum != 0)
}

fn rounded(numerator: Int, denominator: Int) -> Int {
  (2 * numerator + denominator) / (2 * denominator)
}

// Each line gets its share rounded down. Those that lost the most then get a cent each.
fn share_out(cents: Int, lines: [Sold]) -> List<Int> {
  is_free = lines.all(line => line.cents == 0)
  weights = lines.map(line => if is_free { 1 } else { line.cents })
  whole = weights.sum()
  var shares = weights.map(weight => cents * weight / whole)
  by_loss = List.filled_by(lines.size, at => at).sorted_by(at => -(cents * weights[at] % whole))
  for at in by_loss[..cents - shares.sum()] { shares[at] += 1 }
  shares
}

fn Sale.discount_on(self, at: Int) -> Int {
  if @lines[at].no_discount { return 0 }
  shares = share_out(@discount, @lines.filter(line => not line.no_discount))
  shares[@lines[..at].count(line => not line.no_discount)]
}

// By a period such as "2026-01".
type Periods = Map<Text, Sums>

data CameBack { month: Text, at: Int, quantity: Int }

const imported_name = "Café Rosa"

fn any_name(edit rng: Rng) -> Text { [imported_name, "Rosa GmbH", "Rosa AG"][rng.below(3)] }

// `paper` adds up what the server has sent. The rest is the model's own. `astray` is how far
// printed returns have taken the invoice from the proper one, and `staged` has the open run's rates
// for it. `reported` has the invoice, its returns and its parts.
data Known {
  sale: Sale,
  rates: List<Int>,
  returned: List<Int>,
  paper: Sums = Map(),
  astray: Sums = Map(),
  is_corrected: Bool = false,
  staged: List<Int>? = none,
  came_back: List<CameBack> = [],
  reported: Periods = Map(),
  name: Text = imported_name,
  staged_name: Text = imported_name,
}

fn Known.net(self, at: Int) -> Int {
  line = @sale.lines[at]
  paid = line.cents - @sale.discount_on(at)
  paid - rounded(paid * @returned[at], line.quantity) + share_out(@sale.freight, @sale.lines)[at]
}

fn Known.proper(self) -> Sums {
  var sums: Sums = Map()
  for rate in TaxRate.all.map(each_rate => each_rate.hundredths) {
    var net = 0
    for at, line_rate in @rates {
      if line_rate == rate { net += @net(at) }
    }

    add(edit sums, (rate, "net"), net)
    add(edit sums, (rate, "tax"), rounded(net * rate, 10_000))
  }

  sums
}

fn minus(a: Sums, b: Sums) -> Sums {
  var difference = a
  for key, cents in b { add(edit difference, key, -cents) }
  difference
}

fn add_sums(edit periods: Periods, period: Str, sums: Sums) {
  for key, cents in sums { add(edit periods.get_or_insert(period, Map()), key, cents) }
}

// Every month that an invoice or a return may be in. The scene runs in the last.
const all_months: List<Text> = ["2026-01", "2026-02", "2026-03", "2026-04", "2026-12", "2027-03"]

// Books the parts that make each month's end right at these rates, and returns them.
fn Known.split(edit self, rates: [Int]) -> Periods {
  var parts: Periods = Map()
  for month in all_months[@sale.month - 1..] {
    var then = Known { sale: @sale, rates, returned: List.filled(rates.size, 0) }
    for back in @came_back {
      if back.month <= month { then.returned[back.at] += back.quantity }
    }

    var missing = then.proper()
    for period, sums in @reported {
      if period <= month { missing = minus(missing, sums) }
    }

    add_sums(edit parts, month, missing)
    add_sums(edit @reported, month, missing)
  }

  parts
}

// The rates that the upload gives its lines, or none if it needs no correction.
fn Known.corrected_rates(self, upload: Upload) -> List<Int>? {
  is_classified = @sale.lines.map(line => upload.classifies(line.product, @sale.month))
  if not upload.products.is_empty() and not is_classified.has(true) { return none }

  rate = if @sale.month >= 3 { upload.later } else { upload.first }
  rates = List.filled_by(@rates.size, at => {
    if is_classified[at] { rate.hundredths } else { @rates[at] }
  })

  if rates == @rates and not @is_astray() { none } else { rates }
}

// Until it's corrected, each line that has had goods back may be rounded by 3 cents at its own
// rate.
fn Known.is_astray(self) -> Bool {
  @astray.any(((rate, _), cents) => {
    lines =
      List.filled_by(@rates.size, at => at).count(at => @rates[at] == rate and @returned[at] > 0)
    cents.abs() > if @is_corrected { 0 } else { 3 * lines }
  })
}

// Whenever the documents don't add up, the server says what's missing from them.
fn Known.check_to_correct(self, reply: json.Node) {
  var reported: Sums = Map()
  add_totals(edit reported, reply.at("to_correct"))
  expect reported == if @is_astray() { minus(@proper(), @paper) } else { Map() }
}

// A document lists the lines whose rates change, without the goods that have come back.
fn Known.check_lines(self, lines: json.Node) {
  rates = @staged else panic("the model has no correction for this invoice")
  changed = List.filled_by(rates.size, at => at).filter(at => rates[at] != @rates[at])
  expect lines.items().count() == changed.size
  for index, at in changed {
    (line, sold) = (lines.item(index), @sale.lines[at])
    expect line.at("line").int() == at + 1 and line.at("product").text() == sold.product.name
    expect line.at("quantity").json() == "{sold.quantity - @returned[at]}.000"
    expect ["net", "old_rate", "new_rate"].map(name => hundredths_in(line.at(name)))
      == [@net(at), @rates[at], rates[at]]
  }
}

fn hundredths_in(number: json.Node) -> Int {
  number.json().replace(".", "").to_int() else panic("that isn't a number")
}

fn add_totals(edit sums: Sums, totals: json.Node) {
  for row in totals.items() {
    for part in ["net", "tax"] {
      add(edit sums, (hundredths_in(row.at("rate")), part), hundredths_in(row.at(part)))
    }
  }
}

fn sums_in(totals: json.Node) -> Sums {
  var sums: Sums = Map()
  add_totals(edit sums, totals)
  sums
}

// Reads `totals`, and checks the `tax` that's beside them.
fn amounts_in(row: json.Node) -> Sums {
  sums = sums_in(row.at("totals"))
  taxes = sums.map(((_, part), cents) => if part == "tax" { cents } else { 0 })
  expect hundredths_in(row.at("tax")) == taxes.sum()
  sums
}

fn periods_in(list: json.Node) -> Periods {
  var periods: Periods = Map()
  for row in list.items() { periods[row.at("period").text()] = amounts_in(row) }
  expect periods.keys().is_sorted() and periods.size == list.items().count()
  periods
}

// A part of an accepted run.
data Booked {
  month: Text,
  run: Text,
  invoice: Text,
  sums: Sums,
  document: Text? = none,
  declaration: Text? = none,
}

fn quarter_of(month: Str) -> Text {
  "{month[..4]}-Q{((month[5..].to_int() else panic("that isn't a month")) + 2) / 3}"
}

fn Booked.is_in(self, period: Str) -> Bool { period == @month or period == quarter_of(@month) }

fn sum_of(parts: [Booked]) -> Sums {
  var sums: Sums = Map()
  for part in parts {
    for key, cents in part.sums { add(edit sums, key, cents) }
  }

  sums
}

// An invoice's number is its index in `invoices`. `issued` has each document as it was first sent.
data World {
  chief: TestClient,
  invoices: List<Known> = [],
  staged: (Text, Upload)? = none,
  status: Text = "",           // that the latest run should have
  unmatched: List<Text> = [],  // and the products that it should name
  returns: Int = 0,
  issued: Map<Text, Text> = Map(),
  parts: List<Booked> = [],  // by run, and then by invoice
  declarations: List<Text> = [],
}

fn sent_total(rate: Int, net: Int, tax: Int) -> SentTotal {
  at_rate(Hundredths.units(rate), Hundredths.units(net), Hundredths.units(tax))
}

fn Sale.as_sent(self, number: Str, customer: Str) -> SentInvoice {
  lines = @lines.map(line => SentLine {
    product: line.product.name,
    quantity: Thousandths.units(1_000 * line.quantity),
    amount: Hundredths.units(line.cents),
    rate: Hundredths.units(line.rate.hundredths),
    no_discount: if line.no_discount { true } else { none },
  })

  (discount, freight) = (Hundredths.units(@discount), Hundredths.units(@freight))
  requests.sale(number, lines, "2026-0{@month}-01", customer, discount, freight)
}

fn World.sell(edit self, sale: Sale) {
  number = "{@invoices.size}"
  expect send_invoices(@chief, [sale.as_sent(number, imported_name)]).status() == 200

  rates = sale.lines.map(line => line.rate.hundredths)
  var known = Known { sale, rates, returned: List.filled(rates.size, 0) }
  add_totals(edit known.paper, json.parse(@chief.get("/invoices/{number}").body).at("totals"))
  known.reported["2026-0{sale.month}"] = known.paper
  @invoices.push(known)
}

fn World.rename(edit self, edit rng: Rng) {
  (number, name) = (rng.below(@invoices.size), any_name(edit rng))
  expect send_name(@chief, "{number}", name).status() == 200
  @invoices[number].name = name
}

fn World.send_again(self, edit rng: Rng) {
  (number, name) = (rng.below(@invoices.size), any_name(edit rng))
  known = @invoices[number]
  reply = send_invoices(@chief, [known.sale.as_sent("{number}", name)])
  expect reply.status() == if name == imported_name or name == known.name { 200 } else { 409 }
}

// What a return says about the rate that it credited.
type Evidence = printed_totals | current_rates | nothing

fn World.send_back(edit self, edit rng: Rng) {
  (number, quantity) = (rng.below(@invoices.size), 1 + rng.below(3))
  edit known = @invoices[number]
  at = rng.below(known.rates.size)
  (evidence, sold) = (Evidence.all[rng.below(3)], known.sale.lines[at])
  excess = [0, 1, 3, 4][rng.below(4)]

  // Returns come in any order of their dates, but ours can't be dated before a correction.
  month = if known.is_corrected and evidence is not :printed_totals {
    "2027-03"
  } else {
    all_months[known.sale.month - 1 + rng.below(all_months.size - known.sale.month + 1)]
  }

  status = if known.returned[at] + quantity > sold.quantity {
    409
  } else if evidence is :nothing and known.rates[at] != sold.rate.hundredths {
    400
  } else if evidence is :printed_totals and excess > 3 {
    400
  } else {
    201
  }

  is_possible = status == 201
  before = copy known
  if is_possible { known.returned[at] += quantity }

  // Printed totals are at any rate, and their tax may be some cents more than ours.
  var totals: List<SentTotal>? = none
  if evidence is :printed_totals {
    (rate, net) = (any_rate(edit rng).hundredths, before.net(at) - known.net(at))
    tax = rounded(net * rate, 10_000) + excess
    totals = [sent_total(rate, -net, -tax)]
    if is_possible {
      known.astray = minus(known.astray, minus(known.proper(), before.proper()))
      add(edit known.astray, (rate, "net"), -net)
      add(edit known.astray, (rate, "tax"), -tax)
    }
  }

  @returns += 1
  entry_count = [1, 2, 4][rng.below(3)]
  entries =
    List.filled(entry_count, goods(Thousandths.units(1_000 * quantity / entry_count), at + 1))
  at_current_rates = if evidence is :current_rates { some(true) } else { none }
  reply =
    send_return(@chief, "{number}", "R{@returns}", entries, "{month}-01", totals, at_current_rates)
  expect reply.status() == status
  if is_possible {
    add_totals(edit known.paper, json.parse(reply.body).at("totals"))
    add_sums(edit known.reported, month, sums_in(json.parse(reply.body).at("totals")))
    known.came_back.push(CameBack { month, at, quantity })
    known.check_to_correct(json.parse(reply.body).root())
    if known.staged is not none { @status = "stale" }
  }
}

fn World.upload(self, upload: Upload) -> Text {
  if upload.products.is_empty() { return stage_empty(@chief) }
  classifications =
    upload.products.map(((product, from)) => as_food(product.name, "2026-0{from}-01"))
  first = food_at(Hundredths.units(upload.first.hundredths), "2020-01-01")
  later = food_at(Hundredths.units(upload.later.hundredths), "2026-03-01")
  calculated(@chief, send_upload(@chief, classifications, [later, first]))
}

fn World.stage(edit self, upload: Upload) {
  if @staged is some((path, _)) { _ = @chief.post("{path}/discard", "") }
  @staged = (@upload(upload), upload)
  for edit known in @invoices {
    known.staged = known.corrected_rates(upload)
    known.staged_name = known.name
  }

  @unmatched = Product.all
    .filter(product => upload.products.any(((listed, _)) => listed == product))
    .filter(product => not @invoices.any(known => known.sale.is_matched_by(upload, product)))
    .map(product => "{product.name}")
    .sorted()
  @status = if @invoices.any(known => known.staged is not none) {
    "staged"
  } else {
    "nothing_to_correct"
  }
}

fn World.accept(edit self) {
  (path, upload) = @staged.take() else return
  expect @chief.get(path).text_at("status") == @status
  reply = accept_run(@chief, path)
  expect reply.status() == if @status == "staged" { 200 } else { 409 }
  if @status == "stale" { return }

  shown = @chief.get(path)
  expect shown.json_at("unmatched") == json.encode(@unmatched)
  expect shown.int_at("unmatched_count") == @unmatched.size

  if @status == "staged" { @file_documents(json.parse(reply.body).root()) }
  for edit known in @invoices {
    known.rates = known.staged.take() else continue
    known.astray = Map()
    known.is_corrected = true
  }

  // A repeat finds nothing, unless an invoice or a printed return has come since the run was
  // staged.
  if @invoices.all(known => known.corrected_rates(upload) is none) {
    expect @chief.get(@upload(upload)).text_at("status") == "nothing_to_correct"
  }
}

fn World.file_documents(edit self, acceptance: json.Node) {
  var parts = List<Periods>(), by_period: Periods = Map()
  for edit known in @invoices {
    parts.push(if copy known.staged is some(rates) { known.split(rates) } else { Map() })
    for month, sums in parts[parts.size - 1] { add_sums(edit by_period, month, sums) }
  }

  expect periods_in(acceptance.at("run").at("periods")) == by_period

  var in_documents: Sums = Map(), numbers = Map<Int, Text>()
  for document in acceptance.at("documents").items() {
    index = document.at("invoice").text().to_int() else panic("it's an index")
    edit known = @invoices[index]
    expect document.at("period").text() == "2026-0{known.sale.month}"
    expect document.at("customer").text() == known.staged_name
    expect periods_in(document.at("parts")) == parts[index]
    known.check_lines(document.at("lines"))
    owed_before = known.paper.values().sum()
    add_totals(edit known.paper, document.at("totals"))
    add_totals(edit in_documents, document.at("totals"))

    total = known.paper.values().sum() - owed_before
    expect hundredths_in(document.at("total")) == total
    expect document.at("totals").items().count() > 0

    prefix = if total < 0 { "CN" } else { "SI" }
    serial = @issued.count((number, _) => number.starts_with(prefix)) + 1
    expect document.at("number").text() == "{prefix}-{serial.zero_pad(6)}"
    @issued[document.at("number").text()] = document.json()
    numbers[index] = document.at("number").text()
  }

  run = acceptance.at("run").at("id").text()
  for index in List.filled_by(parts.size, at => at).sorted_by(at => "{at}") {
    for month, sums in parts[index] {
      @parts.push(Booked { month, run, invoice: "{index}", sums, document: numbers.get(index) })
    }
  }

  // The run's months together add up to its documents.
  for _, sums in by_period { in_documents = minus(in_documents, sums) }
  expect in_documents.is_empty()
}

// Declares a month or a quarter, sometimes with a cent too much.
fn World.declare(edit self, edit rng: Rng) {
  month = all_months[rng.below(all_months.size)]
  period = if rng.below(2) == 0 { month } else { quarter_of(month) }
  open = sum_of(@parts.filter(part => part.is_in(period) and part.declaration is none))
  var sent = copy open
  if rng.below(4) == 0 { add(edit sent, (700, ["net", "tax"][rng.below(2)]), 1) }

  rows = TaxRate.all.reversed().map(rate => {
    (net, tax) = (sent.get((rate.hundredths, "net")), sent.get((rate.hundredths, "tax")))
    sent_total(rate.hundredths, net else 0, tax else 0)
  })

  reference = "D{@declarations.size}"
  reply = requests.declare(@chief, reference, period, rows)
  if open.is_empty() or sent != open {
    expect reply.text_at("error") == if open.is_empty() { "nothing_open" } else { "totals_differ" }
    return
  }

  expect reply.status() == 201 and amounts_in(json.parse(reply.body).root()) == open
  @declarations.push(reply.body)
  for edit part in @parts {
    if part.is_in(period) and part.declaration is none { part.declaration = reference }
  }
}

// `periods` has every month, or every quarter, that may have a part.
fn World.check_adjustments(self, by: Str, periods: [Text]) {
  var expected = List<(Text, Sums, Sums)>()
  for period in periods {
    parts = @parts.filter(part => part.is_in(period)).sorted_by(part => part.month[..])
    listed = json.parse(@chief.get("/adjustments/{period}?limit=1000").body)
    expect parts == listed.at("parts").items().map(row => Booked {
      month: row.at("period").text(),
      run: row.at("run").text(),
      invoice: row.at("invoice").text(),
      sums: amounts_in(row),
      document: row.at("document").opt_text(),
      declaration: row.at("declaration").opt_text(),
    })

    declared = sum_of(parts.filter(part => part.declaration is not none))
    open = sum_of(parts.filter(part => part.declaration is none))
    if not declared.is_empty() or not open.is_empty() { expected.push((period, declared, open)) }
  }

  shown = json.parse(@chief.get("/adjustments?by={by}").body)
  expect expected == shown.at("periods").items().map(row => {
    (copy row.at("period").text(), amounts_in(row.at("declared")), amounts_in(row.at("open")))
  })
}

test "every invoice's documents add up to what the model says" (seed: u64) with scenarios {
  set_time_limit(5m)
  with_chief(chief => {
    var world = World { chief }, rng = random.new(seed)
    for _ in 0..2 { world.sell(any_sale(edit rng)) }
    for _ in 0..40 {
      match rng.below(20) {
        0..=1 => world.sell(any_sale(edit rng))
        2..=6 => world.send_back(edit rng)
        7..=12 => world.stage(any_upload(edit rng))
        13..=18 => world.accept()
        else => {
          kill()
          start([])
        }
      }

      if rng.below(4) == 0 { world.declare(edit rng) }
      if rng.below(3) == 0 { world.rename(edit rng) }
      if rng.below(4) == 0 { world.send_again(edit rng) }
      for known in world.invoices { expect minus(known.paper, known.proper()) == known.astray }
    }

    for number, known in world.invoices {
      shown = json.parse(world.chief.get("/invoices/{number}").body)
      var balance: Sums = Map()
      add_totals(edit balance, shown.at("balance"))
      expect balance == known.paper
      known.check_to_correct(shown.root())
      expect shown.at("customer").text() == known.name
      expect shown.at("imported_customer").opt_text()
        == if known.name == imported_name { none } else { some(imported_name) }
    }

    // Whatever has happened, one empty run leaves nothing to correct.
    world.stage(Upload { products: [], first: :zero, later: :zero })
    world.accept()
    for number, known in world.invoices {
      expect world.chief.get("/invoices/{number}").json_at("to_correct") == "[]"
      expect minus(known.paper, known.proper()) == known.astray
    }

    for number, document in world.issued {
      expect world.chief.get("/documents/{number}").body == document
    }

    world.check_adjustments("month", all_months)
    world.check_adjustments("quarter", ["2026-Q1", "2026-Q2", "2026-Q4", "2027-Q1"])
    expect world.chief.get("/declarations").json_at("declarations")
      == "[{world.declarations.reversed().join(",")}]"
  })
}
