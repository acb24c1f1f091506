import ./run { Matching, Serials, Signature }
import ./samples { day, sample_invoice, sold }
import ./tariff { Classification, DatedRate }

// It may have passed some invoices before the upgrade, without noting their products.
test "a run that an older release started doesn't call a product unmatched" {
  from = day("2026-01-01")
  tariff = Tariff(
    [Classification { product: "tea", class: "food", from }],
    [DatedRate { class: "food", rate: 7, from }],
  )

  var state = State {}
  state.invoices.insert("A", sample_invoice([sold("tea", 10, 100, 7)]))
  state.tariffs.insert("1", Frozen.of(tariff))
  var run = Run {
    reason: "audit",
    uploaded: Signature { by: "someone", at: Moment.epoch() },
    status: :calculating("A"),
    first: Serials {},
    last: Serials {},
    work_due: none,
  }

  expect not calculate_batch(edit state, "1", edit run, "A")
  expect run.status is :nothing_to_correct and run.unmatched() is none
}
