// What the accepted runs have changed in each tax period.
part proofs/adjustments

import time { YearMonth }
import server/store
import ./money { Rate, Totals }
import ./period { Period, Span }
import ./proofs/walks { are_in_order, same_rows }
import ./summary { Summary }

// The sum of one accepted run's parts for one month. They're always declared together, and
// `declaration` is then its reference.
pub data Adjustment { totals: Totals, declaration: Text? = none }

// By month and run. Only one run is open at a time, so their ids are in the order of acceptance.
pub type Adjustments = store.Table<(YearMonth, Text), Adjustment>

pub type Row = ((YearMonth, Text), Adjustment)

// Whether `after` is `before` with an open adjustment of the run for each month of the summary.
pub spec fn adds_run(before: Adjustments, id: Text, summary: Summary, after: Adjustments) -> Bool {
  every key: (YearMonth, Text) {
    if key.1 == id and summary.by_month.get(key.0) is some(totals) {
      before.row(key) is none and identical(after.row(key), some(Adjustment { totals }))
    } else {
      identical(after.row(key), before.row(key))
    }
  }
}

pub fn add_run(edit adjustments: Adjustments, id: Str, summary: Summary) {
  claim adds_run(old adjustments, id, summary, adjustments)

  for month, totals in summary.by_month {
    invariant every key: (YearMonth, Text) {
      if key.1 == id and not _rest.has(key.0) and summary.by_month.get(key.0) is some(added) {
        (old adjustments).row(key) is none
          and identical(adjustments.row(key), some(Adjustment { totals: added }))
      } else {
        identical(adjustments.row(key), (old adjustments).row(key))
      }
    }

    adjustments.insert((month, id), Adjustment { totals })
  }
}

// By month, and then by run.
pub fn rows_in(adjustments: Adjustments, period: Period) -> List<Row> {
  claim identical(result, period_rows(adjustments, period))
    and lists_period(result, adjustments, period)

  var rows = List<Row>()
  months = period.months()
  for done, month in months {
    invariant are_in_order(rows)
    invariant every (key, row) in rows {
      months[..done].has(key.0) and identical(adjustments.row(key), some(row))
    }

    invariant every key: (YearMonth, Text) {
      if months[..done].has(key.0) and adjustments.row(key) is not none {
        any row in rows { row.0 == key }
      }
    }

    rows.append(adjustments.all().under(month).to_list())
  }

  proof same_rows(rows, period_rows(adjustments, period))
  rows
}

// Whether `totals` is the sum of the rows that are open, or else of those that are declared.
spec fn is_sum(totals: Totals, rows: [Row], are_open: Bool) -> Bool {
  every rate: Rate {
    totals.at(rate).net.units == rows.sum(((_, row)) => if (row.declaration is none) == are_open {
      row.totals.at(rate).net.units
    } else {
      0
    })
      and totals.at(rate).tax.units
        == rows.sum(((_, row)) => if (row.declaration is none) == are_open {
          row.totals.at(rate).tax.units
        } else {
          0
        })
  }
}

pub spec fn is_open_in(totals: Totals, adjustments: Adjustments, period: Period) -> Bool {
  is_sum(totals, period_rows(adjustments, period), true)
}

pub data Standing { declared: Totals, open: Totals }

spec fn Standing.is_of(self, adjustments: Adjustments, period: Period) -> Bool {
  is_open_in(@open, adjustments, period)
    and is_sum(@declared, period_rows(adjustments, period), false)
}

pub fn standing(adjustments: Adjustments, period: Period) -> Standing {
  claim result.is_of(adjustments, period)

  var declared = Totals(), open = Totals()
  rows = rows_in(adjustments, period)
  for done, (_, row) in rows {
    invariant is_sum(open, rows[..done], true) and is_sum(declared, rows[..done], false)

    if row.declaration is none { open.add_all(row.totals) } else { declared.add_all(row.totals) }
  }

  Standing { declared, open }
}

// From the earliest to the latest, without those that come to nothing.
pub fn by_period(adjustments: Adjustments, span: Span) -> List<(Period, Standing)> {
  claim every (period, sums) in result { period.span == span and sums.is_of(adjustments, period) }

  var periods = adjustments.all().keys().map(key => Period(key.0, span))
  periods.dedup()
  var listed = List<(Period, Standing)>()
  for period in periods {
    invariant every (each, sums) in listed { each.span == span and sums.is_of(adjustments, each) }

    sums = standing(adjustments, period)
    if not (sums.declared.is_zero() and sums.open.is_zero()) { listed.push((period, sums)) }
  }

  listed
}

// Whether each of the period's open adjustments has got the reference, and nothing else has
// changed.
pub spec fn declares(
  before: Adjustments,
  period: Period,
  reference: Text,
  after: Adjustments,
) -> Bool {
  every key: (YearMonth, Text) {
    if period.has(key.0) and before.row(key) is some(row) and row.declaration is none {
      identical(after.row(key), some(Adjustment { ..row, declaration: reference }))
    } else {
      identical(after.row(key), before.row(key))
    }
  }
}

pub fn mark_declared(edit adjustments: Adjustments, period: Period, reference: Str) {
  claim declares(old adjustments, period, reference, adjustments)

  rows = rows_in(adjustments, period)
  for done, (key, row) in rows {
    invariant every other: (YearMonth, Text) {
      if (old adjustments).row(other) is some(was)
          and was.declaration is none
          and any each in rows[..done] { each.0 == other } {
        identical(adjustments.row(other), some(Adjustment { ..was, declaration: reference }))
      } else {
        identical(adjustments.row(other), (old adjustments).row(other))
      }
    }

    if row.declaration is none {
      adjustments.put(key, Adjustment { ..row, declaration: reference })
    }
  }
}
