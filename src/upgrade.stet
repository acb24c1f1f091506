// Bringing an older release's data up to date.
import server/rules
import ./adjustments
import ./run_summary
import ./state { State, database }

// A run that was accepted before adjustments were kept gets its own now. Each is saved by one
// change, so a start that's cut short leaves the rest to the next.
pub fn add_missing_adjustments() {
  stored = database.state()
  for id in runs_without_adjustments(stored) {
    summary = run_summary.summary_of(stored, id)
    if summary.by_month.is_empty() { continue }
    database.change(rules.no_caller(), (state, _) => {
      if not state.run(id).is_accepted() { panic("an accepted run never changes") }
      adjustments.add_run(edit state.adjustments, id, summary)
    })
  }
}

fn runs_without_adjustments(state: State) -> List<Text> {
  known = Set.of(state.adjustments.all().keys().map(key => key.1))
  state.runs.all().keys().filter(id => state.run(id).is_accepted() and not known.has(id))
}
