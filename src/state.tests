// These tests break each rule in `State.rules` on purpose. The routes never do, so nothing else
// would notice if a rule were weakened or removed.
import ./samples { sample_invoice, sold }

fn is_allowed(before: State, role: Int, make_edit: fn(edit State)) -> Bool {
  var after = copy before, tx = saved_state.fake_tx("someone", Moment.epoch(), role)
  make_edit(edit after)
  saved_state.run_rules(before, after, edit tx)
  tx.broken_rule is none
}

fn with_invoice() -> State {
  var state = State {}
  state.invoices.insert("A", sample_invoice([sold("tea", 10, 100, 19)]))
  state
}

test "an invoice is never edited or removed" {
  other = sample_invoice([sold("tea", 10, 100, 7)])
  expect is_allowed(with_invoice(), 0, state => state.invoices.insert("B", other))
  expect not is_allowed(with_invoice(), 1, state => state.invoices.put("A", other))
  expect not is_allowed(with_invoice(), 1, state => state.invoices.remove("A"))
}
