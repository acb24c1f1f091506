import ./invoice { Return, Returned }
import ./money { Rate, Totals }
import ./run { Serials, Signature }
import ./samples { day, sample_invoice, sold }
import ./tariff { Classification, DatedRate }

// A run as an older release stored it.
fn calculating_run() -> Run {
  Run {
    reason: "audit",
    uploaded: Signature { by: "someone", at: Moment.epoch() },
    status: :calculating(""),
    first: Serials {},
    last: Serials {},
    work_due: none,
  }
}

// It may have passed some invoices before the upgrade, without noting their products.
test "a run that an older release started doesn't call a product unmatched" {
  from = day("2026-01-01")
  tariff = Tariff(
    [Classification { product: "tea", class: "food", from }],
    [DatedRate { class: "food", rate: 7, from }],
  )

  var state = State {}, run = calculating_run()
  state.invoices.insert("A", sample_invoice([sold("tea", 10, 100, 7)]))
  state.tariffs.insert("1", Frozen.of(tariff))
  expect not calculate_batch(edit state, "1", edit run, "A")
  expect run.status is :nothing_to_correct and run.unmatched() is none
}

// Each invoice has one return, with this many entries and printed rates.
fn with_returns(invoices: Int, lines: Int, entries: Int, rates: Int) -> State {
  var totals = Totals(), state = State {}
  for at in 0..rates { totals.add(Rate.units(at), -0.01, 0) }
  goods = List.filled(entries, Returned { line: 1, quantity: 0.001 })
  invoice = sample_invoice(List.filled(lines, sold("tea", 10, 100, 19)))
  for number in 0..invoices {
    state.invoices.insert("{number}", invoice)
    state.returns.insert(("{number}", "R1"), Return { date: invoice.date, lines: goods, totals })
  }

  state
}

test "a batch stays small if its returns were printed at many rates" {
  var state = with_returns(invoices: 50, lines: 1, entries: 1, rates: 1_000)
  var run = calculating_run()
  state.tariffs.insert("1", Frozen.of(Tariff([], [])))
  expect calculate_batch(edit state, "1", edit run, "")
  expect 0 < state.items.all().values().sum(item => item.correction.difference.rows().size) < 12_000
}

test "a batch ends at the invoice that fills it, whatever makes its invoices large" {
  (lines, entries, rates) = (each(1, 1_000), each(1, 1_000), each(0, 1_000))
  batch = next_batch(with_returns(invoices: 30, lines, entries, rates), "")
  expect not batch.is_empty()
  expect (batch.size - 1) * max(lines, max(entries, rates)) < 10_000
}
