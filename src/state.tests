// These tests break each rule in `State.rules` on purpose. The routes never do, so nothing else
// would notice if a rule were weakened or removed.
import ./account { Correction }
import ./adjustments { Adjustment }
import ./invoice { Quantity }
import ./money { Euros }
import ./period { Period }
import ./run { Signature, Status }
import ./samples { day, sample_invoice, sold }
import ./tariff { DatedRate }

fn is_allowed(before: State, role: Int, make_edit: fn(edit State)) -> Bool {
  var after = copy before, tx = saved_state.fake_tx("someone", Moment.epoch(), role)
  make_edit(edit after)
  saved_state.run_rules(before, after, edit tx)
  tx.broken_rule is none
}

fn with_invoice() -> State {
  var state = State {}
  state.invoices.insert("A", sample_invoice([sold("tea", 10, 100, 19)]))
  state
}

test "an invoice is never edited or removed" {
  other = sample_invoice([sold("tea", 10, 100, 7)])
  expect is_allowed(with_invoice(), 0, state => state.invoices.insert("B", other))
  expect not is_allowed(with_invoice(), 1, state => state.invoices.put("A", other))
  expect not is_allowed(with_invoice(), 1, state => state.invoices.remove("A"))
}

fn sample_return(date: Str) -> Return {
  Return { date: day(date), lines: [Returned { line: 1, quantity: 1 }], totals: Totals() }
}

test "a return is never edited or removed" {
  var before = with_invoice()
  before.returns.insert(("A", "R1"), sample_return("2026-02-01"))
  other = sample_return("2026-02-02")
  expect is_allowed(before, 0, state => state.returns.insert(("A", "R2"), other))
  expect not is_allowed(before, 1, state => state.returns.put(("A", "R1"), other))
  expect not is_allowed(before, 1, state => state.returns.remove(("A", "R1")))
}

test "a new invoice's or return's number hides no character" {
  invoice = sample_invoice([sold("tea", 10, 100, 19)])
  var before = State {}
  before.invoices.insert("A\u{a0}", invoice)
  for (number, is_good) in [("B 1", true), ("B ", false), ("B\u{200b}1", false)] {
    expect is_allowed(before, 1, state => state.invoices.insert(number, invoice)) == is_good
    expect is_good == is_allowed(before, 1, state => {
      state.returns.insert(("A\u{a0}", number), sample_return("2026-02-01"))
    })
  }
}

test "an invoice is never given a blank name" {
  blank = Invoice { ..sample_invoice([sold("tea", 10, 100, 19)]), customer: " " }
  var before = with_invoice()
  before.invoices.insert("B", blank)
  before.new_names.put("B", "Rosa AG")
  expect is_allowed(before, 0, state => state.new_names.put("B", "Rosa GmbH"))
  expect not is_allowed(before, 1, state => state.invoices.insert("C", blank))
  expect not is_allowed(before, 1, state => state.new_names.put("A", "\u{200b}"))
  expect not is_allowed(before, 1, state => state.new_names.remove("B"))
}

test "no new invoice is older than the euro" {
  for (date, is_good) in [("1999-01-01", true), ("1998-12-31", false), ("0000-01-01", false)] {
    invoice = Invoice { ..sample_invoice([sold("tea", 10, 100, 19)]), date: day(date) }
    expect is_allowed(State {}, 1, state => state.invoices.insert("A", invoice)) == is_good
  }
}

fn return_of(line: Int, quantity: Quantity) -> Return {
  Return { ..sample_return("2026-02-01"), lines: [Returned { line, quantity }] }
}

test "no more comes back than was sold" {
  var before = with_invoice()
  before.invoices.insert("AA", sample_invoice([sold("tea", 10, 100, 19)]))
  before.returns.insert(("AA", "R1"), return_of(1, 10))
  before.returns.insert(("A", "R2"), return_of(1, 4))
  key: (Text, Text) = ("A", each("R1", "R3"))
  expect is_allowed(before, 0, state => state.returns.insert(key, return_of(1, 6)))
  expect not is_allowed(before, 1, state => state.returns.insert(key, return_of(1, 6.001)))
  for line in [0, 2, Int.min_value()] {
    expect not is_allowed(before, 1, state => state.returns.insert(key, return_of(line, 1)))
  }

  expect not is_allowed(before, 1, state => state.returns.insert(("B", "R1"), return_of(1, 1)))
  expect not is_allowed(before, 1, state => {
    state.returns.insert(key, return_of(1, 4))
    state.returns.insert(("A", "R4"), return_of(1, 4))
  })
}

const signature = Signature { by: "someone", at: Moment.epoch() }
const one_note = Serials { credit_notes: 1 }

fn sample_run(status: Status) -> Run {
  Run {
    reason: "audit",
    uploaded: signature,
    status,
    first: Serials {},
    last: one_note,
    work_due: none,
  }
}

fn sample_item(date: Str) -> Item {
  correction = Correction { rates: [7], changes: [], difference: Totals() }
  Item { correction, period: day(date).year_month(), number: none }
}

// Run 1 has this status, and an item for invoice A.
fn with_run(status: Status) -> State {
  var state = with_invoice()
  state.runs.insert("1", sample_run(status))
  state.items.insert(("1", "A"), sample_item("2026-01-15"))
  if state.is_open("1") { state.open_run = "1" }
  state
}

fn end_run(edit state: State, status: Status, issued: Serials = Serials {}) {
  state.runs.put("1", sample_run(status))
  state.open_run = none
  state.issued = issued
}

test "only a staged run is accepted, and only by the chief accountant" {
  accepted = Status.accepted(signature)
  expect is_allowed(with_run(:staged), 1, state => end_run(edit state, accepted, one_note))
  expect not is_allowed(with_run(:staged), 0, state => end_run(edit state, accepted, one_note))
  expect not is_allowed(
    with_run(:calculating("")),
    1,
    state => end_run(edit state, accepted, one_note),
  )
  expect not is_allowed(
    with_run(each(Status.stale, Status.discarded)),
    1,
    state => end_run(edit state, accepted),
  )
}

test "an accepted run never changes" {
  before = with_run(:accepted(signature))
  expect not is_allowed(before, 1, state => end_run(edit state, :discarded))
  expect not is_allowed(before, 1, state => state.runs.remove("1"))
}

test "items are only added while calculating, and only removed once abandoned" {
  status = each(Status.calculating(""), Status.staged, Status.accepted(signature), Status.stale)
  (before, other) = (with_run(status), sample_item("2026-02-15"))
  expect is_allowed(before, 1, state => state.items.insert(("1", "B"), other))
    == (status is :calculating(_))
  expect is_allowed(before, 1, state => state.items.remove(("1", "A"))) == (status is :stale)
  expect not is_allowed(before, 1, state => state.items.put(("1", "A"), other))
}

test "an item is only renamed while calculating, and to its invoice's name" {
  status = each(Status.calculating(""), Status.staged, Status.accepted(signature), Status.stale)
  (name, date) = (each("Rosa GmbH", "Rosa AG"), each("2026-01-15", "2026-02-15"))
  expect is_allowed(with_run(status), 1, state => {
    state.new_names.put("A", "Rosa GmbH")
    state.items.put(("1", "A"), Item { ..sample_item(date), new_name: name })
  }) == (status is :calculating(_) and name == "Rosa GmbH" and date == "2026-01-15")
}

test "a run keeps the tariff that it started with while calculating" {
  var before = with_run(:calculating(""))
  before.tariffs.insert("1", Frozen.of(Tariff([], [])))
  other = Frozen.of(Tariff([], [DatedRate { class: "food", rate: 7, from: day("2026-01-01") }]))
  expect not is_allowed(before, 1, state => state.tariffs.put("1", other))
  for is_staged in [true, false] {
    expect is_staged == is_allowed(before, 1, state => {
      state.tariffs.remove("1")
      if is_staged { state.runs.put("1", sample_run(:staged)) }
    })
  }
}

test "one run is open at a time" {
  for is_named in [true, false] {
    expect not is_allowed(with_run(:staged), 1, state => {
      state.runs.insert("2", sample_run(:calculating("")))
      if is_named { state.open_run = "2" }
    })
  }
}

test "a return ends an open run that corrects its invoice" {
  for is_ended in [true, false] {
    expect is_ended == is_allowed(with_run(:staged), 0, state => {
      state.returns.insert(("A", "R1"), sample_return("2026-02-01"))
      if is_ended { end_run(edit state, :stale) }
    })
  }
}

test "an accepted run's numbers follow on from the last one's" {
  var before = with_run(:staged)
  expect not is_allowed(before, 1, state => end_run(edit state, :accepted(signature)))
  expect not is_allowed(before, 1, state => end_run(edit state, :discarded, one_note))

  before.issued = one_note
  expect not is_allowed(before, 1, state => end_run(edit state, :accepted(signature), one_note))
}

fn taxed(tax: Euros) -> Totals {
  var totals = Totals()
  totals.add(7, 0, tax)
  totals
}

const january = day("2026-01-15").year_month()
const april = day("2026-04-15").year_month()

test "an adjustment is of an accepted run, and its totals never change" {
  status = each(Status.staged, Status.accepted(signature), Status.stale)
  var before = with_run(status)
  (row, other) = (Adjustment { totals: taxed(1) }, Adjustment { totals: taxed(2) })
  expect is_allowed(before, 0, state => state.adjustments.insert((january, "1"), row))
    == (status is :accepted(_))

  before.adjustments.insert((january, "1"), row)
  expect not is_allowed(before, 1, state => state.adjustments.put((january, "1"), other))
  expect not is_allowed(before, 1, state => state.adjustments.remove((january, "1")))
}

// Runs 1 and 2 have each left 1.00 open in January, and run 1 has left 5.00 in April.
fn with_adjustments() -> State {
  var state = with_run(:accepted(signature))
  for id in ["1", "2"] {
    state.adjustments.insert((january, id), Adjustment { totals: taxed(1) })
  }

  state.adjustments.insert((april, "1"), Adjustment { totals: taxed(5) })
  state
}

fn declaration_of(tax: Euros) -> Declaration {
  Declaration {
    serial: 1,
    period: Period(january, :quarter),
    totals: taxed(tax),
    declared: signature,
  }
}

// Declares the first quarter, with these runs' January.
fn declare(edit state: State, reference: Str, tax: Euros, ids: [Str] = ["1", "2"]) {
  state.declarations.insert(reference, declaration_of(tax))
  for id in ids {
    _ = state.adjustments.update((january, id), row => { row.declaration = reference })
  }
}

test "only the chief declares, and a declaration is all that its period has open" {
  expect is_allowed(with_adjustments(), 1, state => declare(edit state, "D1", 2))
  expect not is_allowed(with_adjustments(), 0, state => declare(edit state, "D1", 2))
  expect not is_allowed(with_adjustments(), 1, state => declare(edit state, "D1", 2.01))
  expect not is_allowed(with_adjustments(), 1, state => declare(edit state, "D1", 1, ["1"]))
  expect not is_allowed(with_adjustments(), 1, state => {
    declare(edit state, "D1", 2)
    _ = state.adjustments.update((april, "1"), row => { row.declaration = "D1" })
  })

  expect not is_allowed(with_adjustments(), 1, state => {
    declare(edit state, "D1", 3)
    _ = state.adjustments.update((january, "1"), row => { row.totals = taxed(2) })
  })
}

test "a declaration and its parts never change" {
  var before = with_adjustments()
  declare(edit before, "D1", 2)
  later = Declaration { ..declaration_of(2), serial: 2 }
  expect not is_allowed(before, 1, state => state.declarations.put("D1", later))
  expect not is_allowed(before, 1, state => state.declarations.remove("D1"))
  expect not is_allowed(before, 1, state => declare(edit state, "D2", 2))

  (open, declared) =
    (Adjustment { totals: taxed(1) }, Adjustment { totals: taxed(1), declaration: "D1" })
  february = day("2026-02-15").year_month()
  expect not is_allowed(before, 1, state => state.adjustments.put((january, "1"), open))
  expect not is_allowed(before, 1, state => state.adjustments.insert((february, "1"), declared))
  before.adjustments.insert((february, "1"), open)
  expect not is_allowed(before, 1, state => state.adjustments.put((february, "1"), declared))
}
