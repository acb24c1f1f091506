// The life of a run.
//
// A run may cover more invoices than one change can write, so it's calculated in the background, a
// batch at a time. Only one run is open at once, so it knows which numbers its documents will get.
import error
import server/saved_state { Tx }
import ./invoice { Invoice }
import ./run { Item, Run, Signature, kind_for }
import ./state { State }
import ./tariff { Tariff }

// Other writers wait for a batch, so it ends at whichever of these it reaches first.
const invoices_per_batch = 1_000
const lines_per_batch = 10_000

// Returns the new run's id.
pub fn start(edit state: State, edit tx: Tx, reason: Str, take tariff: Frozen<Tariff>) -> Text {
  if state.open_run is not none {
    fail error.conflict("another run has to be accepted or discarded first", code: "run_open")
  }

  id = tx.new_id()
  state.runs.insert(id, Run {
    reason,
    uploaded: Signature { by: tx.user_id, at: tx.now },
    status: :calculating(""),
    first: state.issued,
    last: state.issued,
    work_due: tx.now,
  })

  state.tariffs.insert(id, tariff)
  state.open_run = id
  id
}

// Does the next batch of a run's background work.
pub fn work(edit state: State, edit tx: Tx, id: Str) {
  var run = state.runs.get(id) else panic("a run that's due is there")
  :calculating(last_invoice) = run.status else panic("only a run that's calculating has work")
  tariff = state.tariffs.get(id) else panic("a run keeps its tariff while it's calculated")
  batch = next_batch(state, last_invoice)
  for (number, invoice) in batch { stage(edit state, id, edit run, tariff, number, invoice) }

  if batch.last() is some((number, _)) {
    run.status = :calculating(number)
    run.work_due = tx.now + 1ms
  } else {
    state.tariffs.remove(id)
    run.work_due = none
    if state.items.count_under(id) > 0 {
      run.status = :staged
    } else {
      run.status = :nothing_to_correct
      state.open_run = none
    }
  }

  state.runs.put(id, run)
}

fn next_batch(state: State, last_invoice: Str) -> List<(Text, Invoice)> {
  var batch = List<(Text, Invoice)>(), lines = 0
  for row in state.invoices.all().after(last_invoice).limit(invoices_per_batch) {
    if lines >= lines_per_batch { break }

    // An invoice's lines are gone through again for each of its returns.
    (number, invoice) = (row.key(), row.value())
    lines += invoice.lines.size * (1 + state.returns.count_under(number))
    batch.push((number, invoice))
  }

  batch
}

fn stage(edit state: State, id: Str, edit run: Run, tariff: Tariff, number: Str, invoice: Invoice) {
  wanted = invoice.lines.map(line => tariff.rate_for(line.product, invoice.date))
  correction = state.account(number, invoice).correction(wanted) else return
  var item = Item { correction, period: invoice.date.year_month(), number: none }
  if kind_for(item.correction.difference) is some(kind) { item.number = run.last.next(kind) }
  state.items.insert((id, number), item)
}
