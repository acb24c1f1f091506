// The life of a run.
//
// A run may cover more invoices than one change can write, so it's calculated in the background, a
// batch at a time. Only one run is open at once, so it knows which numbers its documents will get.
import error
import server/saved_state { Tx }
import ./adjustments { adds_run }
import ./run { Run, Signature, Status }
import ./staging { covers_batch }
import ./state {
  State, accepting_leaves_no_gap, accepting_settles, is_sound_change, issued_numbers_stay,
  new_run_has_its_numbers, other_runs_keep_numbers, papers_equal_their_parts, papers_stay,
}
import ./summary { Summary }
import ./tariff { Tariff }

// Returns the new run's id.
pub fn start(edit state: State, edit tx: Tx, reason: Str, take tariff: Frozen<Tariff>) -> Text {
  claim succeeds == (old state.open_run is none)
  claim if succeeds { is_sound_change(old state, state) }
  claim if succeeds {
    state.runs.row(result)?.status == some(:calculating(""))
      and identical(state.tariffs.row(result), some(tariff))
  }

  if state.open_run is not none {
    fail error.conflict("another run has to be accepted or discarded first", code: "run_open")
  }

  // An invoice's corrections are booked in the order of their runs' ids.
  id = tx.new_id()
  if not state.runs.all().after(id).keys().is_empty() { panic("a new id sorts after the others") }
  state.runs.insert(id, Run {
    reason,
    uploaded: Signature { by: tx.user_id, at: tx.now },
    status: :calculating(""),
    first: state.issued,
    last: state.issued,
    work_due: tx.now,
    matching: :under_way,
  })

  state.tariffs.insert(id, tariff)
  state.open_run = id
  proof issued_numbers_stay(old state, state)
  proof {
    if (old state).is_valid() { new_run_has_its_numbers(state.items, id, state.issued) }
  }

  id
}

// Issues all of a staged run's documents at once, since an item counts as soon as its run is
// accepted. `summary` has to be the sum of its parts. Accepting it again changes nothing.
pub fn accept(edit state: State, tx: Tx, id: Str, summary: Summary) {
  claim succeeds == ((old state).runs.row(id) is some(run) and run.has_result())
  claim if succeeds { is_sound_change(old state, state) and state.is_accepted(id) }
  claim if succeeds and not (old state).is_accepted(id) {
    adds_run(old state.adjustments, id, summary, state.adjustments)
  }

  spec before = state
  run = error.found(state.runs.get(id))
  check_acceptable(run)
  if run.is_accepted() { return }
  state.runs.put(id, Run { ..run, status: :accepted(Signature { by: tx.user_id, at: tx.now }) })
  adjustments.add_run(edit state.adjustments, id, summary)
  state.issued = run.last
  state.open_run = none
  proof {
    if before.is_valid() {
      accepting_settles(before, state, id)
      accepting_leaves_no_gap(before, state, id)
    }
  }
}

pub fn check_acceptable(run: Run) {
  match run.status {
    :staged | :accepted(_) => {}
    :calculating(_) =>
      fail error.conflict("the run is still being calculated", code: "run_calculating")
    :stale => fail error.conflict("goods have come back, so upload it again", code: "run_stale")
    :nothing_to_correct | :discarded => fail run_ended()
  }
}

fn run_ended() -> error.Error {
  error.conflict("the run has already ended", code: "run_ended")
}

// Discarding a run that has already been abandoned changes nothing.
pub fn discard(edit state: State, tx: Tx, id: Str) {
  claim if succeeds { is_sound_change(old state, state) }

  run = error.found(state.runs.get(id))
  if run.is_abandoned() { return }
  if not run.is_open() { fail run_ended() }

  abandon(edit state, tx, id, :discarded)
  proof issued_numbers_stay(old state, state)
}

// Call this when goods come back. What the open run has staged for their invoice would credit the
// tax on them a second time, so that run can no longer be accepted.
pub fn notice_return(edit state: State, tx: Tx, invoice_number: Str) {
  id = state.open_run else return
  if state.items.has((id, invoice_number)) { abandon(edit state, tx, id, :stale) }
}

fn abandon(edit state: State, tx: Tx, id: Str, status: Status) {
  run = state.run(id)
  if not run.is_open() { panic("only an open run is abandoned") }
  state.runs.put(id, Run { ..run, status, last: run.first, work_due: tx.now })
  state.tariffs.remove(id)
  state.open_run = none
}

// Does the next batch of a run's background work.
pub fn work(edit state: State, edit tx: Tx, id: Str) {
  claim if succeeds { is_sound_change(old state, state) }

  // A batch misses no invoice between where the last one ended and where the next will start.
  claim if succeeds and (old state).runs.row(id)?.status is some(:calculating(last_invoice)) {
    state.runs.row(id) is some(run) and covers_batch(old state, state, id, last_invoice, run.status)
  }

  // No item is lost with a run that says it found nothing.
  claim if succeeds and state.runs.row(id)?.status is some(:nothing_to_correct) {
    every number: Text { state.items.row((id, number)) is none }
  }

  spec before = state
  var run = state.run(id)
  has_more = match run.status {
    :calculating(last_invoice) => staging.calculate_batch(edit state, id, edit run, last_invoice)
    :discarded | :stale => remove_batch(edit state, id)
    :staged | :accepted(_) | :nothing_to_correct => panic("a run that has its result has no work")
  }

  // `jobs.when_due` saves nothing of a step that leaves its row's time as it was, and `tx.now` may
  // still be that time. So the next batch is due just after it.
  run.work_due = if has_more { tx.now + 1ms } else { none }
  state.runs.put(id, run)
  proof papers_stay(before, state)
  proof papers_equal_their_parts(before)
  proof issued_numbers_stay(before, state)
  proof other_runs_keep_numbers(before.items, state.items, id)
}

// Returns whether there may be more to do.
fn remove_batch(edit state: State, id: Str) -> Bool {
  not state.items.remove_range(:under(id), limit: staging.invoices_per_batch).is_empty()
}
