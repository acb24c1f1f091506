// These tests break each rule in `State.rules` on purpose. The routes never do, so nothing else
// would notice if a rule were weakened or removed.
import ./invoice { Returned }
import ./money { Totals }
import ./samples { day, sample_invoice, sold }

fn is_allowed(before: State, role: Int, make_edit: fn(edit State)) -> Bool {
  var after = copy before, tx = saved_state.fake_tx("someone", Moment.epoch(), role)
  make_edit(edit after)
  saved_state.run_rules(before, after, edit tx)
  tx.broken_rule is none
}

fn with_invoice() -> State {
  var state = State {}
  state.invoices.insert("A", sample_invoice([sold("tea", 10, 100, 19)]))
  state
}

test "an invoice is never edited or removed" {
  other = sample_invoice([sold("tea", 10, 100, 7)])
  expect is_allowed(with_invoice(), 0, state => state.invoices.insert("B", other))
  expect not is_allowed(with_invoice(), 1, state => state.invoices.put("A", other))
  expect not is_allowed(with_invoice(), 1, state => state.invoices.remove("A"))
}

fn sample_return(date: Str) -> Return {
  Return { date: day(date), lines: [Returned { line: 1, quantity: 1 }], totals: Totals() }
}

test "a return is never edited or removed" {
  var before = with_invoice()
  before.returns.insert(("A", "R1"), sample_return("2026-02-01"))
  other = sample_return("2026-02-02")
  expect is_allowed(before, 0, state => state.returns.insert(("A", "R2"), other))
  expect not is_allowed(before, 1, state => state.returns.put(("A", "R1"), other))
  expect not is_allowed(before, 1, state => state.returns.remove(("A", "R1")))
}
