// Adding up a run's parts by month.
import time { YearMonth }
import ./money { Rate }
import ./parts { Part, net_in, tax_in }
import ./proofs/walks { same_rows }
import ./run { Item, Run }
import ./state { State }
import ./summary { MonthTotal, Summary, lists_summary }

// The sum of the items' parts for a month, at one rate.
spec fn net_of(rows: [((Text, Text), Item)], month: YearMonth, rate: Rate) -> Int {
  rows.sum(((_, item)) => net_in(item.correction.parts_from(item.period), month, rate))
}

spec fn tax_of(rows: [((Text, Text), Item)], month: YearMonth, rate: Rate) -> Int {
  rows.sum(((_, item)) => tax_in(item.correction.parts_from(item.period), month, rate))
}

spec fn sums_up(summary: Summary, rows: [((Text, Text), Item)]) -> Bool {
  every month: YearMonth, rate: Rate {
    summary.at(month).at(rate).net.units == net_of(rows, month, rate)
      and summary.at(month).at(rate).tax.units == tax_of(rows, month, rate)
  }
}

// What a reply shows as the run's `periods`.
pub fn months(state: State, run_id: Str, run: Run) -> List<MonthTotal> {
  claim if run.has_result() {
    any summary: Summary {
      sums_up(summary, state.run_rows(run_id)) and lists_summary(result, summary)
    }
  }

  if run.has_result() { summary_of(state, run_id).rows() } else { [] }
}

pub fn summary_of(state: State, run_id: Str) -> Summary {
  claim sums_up(result, state.run_rows(run_id))

  var summary = Summary()
  spec var done: List<((Text, Text), Item)> = []
  for row in state.items.all().under(run_id) {
    invariant sums_up(summary, done)
    invariant state.is_partway_through_run(run_id, done, _rest.rows_left())

    item = row.value()
    add_parts(edit summary, item.parts())
    spec done = done + [(row.key(), item)]
  }

  proof same_rows(done, state.run_rows(run_id))
  summary
}

fn add_parts(edit summary: Summary, parts: [Part]) {
  claim has_added(old summary, parts, summary)

  for done, part in parts {
    invariant has_added(old summary, parts[..done], summary)

    summary.add(part.month, part.totals)
  }
}

spec fn has_added(before: Summary, parts: [Part], after: Summary) -> Bool {
  every month: YearMonth, rate: Rate {
    (was, now) = (before.at(month).at(rate), after.at(month).at(rate))
    now.net.units == was.net.units + net_in(parts, month, rate)
      and now.tax.units == was.tax.units + tax_in(parts, month, rate)
  }
}
