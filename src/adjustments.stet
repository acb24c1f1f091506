// What the accepted runs have changed in each tax period.
import time { YearMonth }
import server/store
import ./money { Totals }
import ./period { Period, Span }
import ./summary { Summary }

// The sum of one accepted run's parts for one month. They're always declared together, and
// `declaration` is then its reference.
pub data Adjustment { totals: Totals, declaration: Text? = none }

// By month and run. Only one run is open at a time, so their ids are in the order of acceptance.
pub type Adjustments = store.Table<(YearMonth, Text), Adjustment>

pub fn add_run(edit adjustments: Adjustments, id: Str, summary: Summary) {
  for month, totals in summary.by_period { adjustments.insert((month, id), Adjustment { totals }) }
}

pub fn rows_in(adjustments: Adjustments, period: Period) -> List<((YearMonth, Text), Adjustment)> {
  adjustments.all().from(period.first).through(period.last()).to_list()
}

pub data Standing { declared: Totals, open: Totals }

pub fn standing(adjustments: Adjustments, period: Period) -> Standing {
  var declared = Totals(), open = Totals()
  for (_, row) in rows_in(adjustments, period) {
    if row.declaration is none { open.add_all(row.totals) } else { declared.add_all(row.totals) }
  }

  Standing { declared, open }
}

// From the earliest to the latest, without those that come to nothing.
pub fn by_period(adjustments: Adjustments, span: Span) -> List<(Period, Standing)> {
  var periods = adjustments.all().keys().map(key => Period(key.0, span))
  periods.dedup()
  periods
    .map(period => (period, standing(adjustments, period)))
    .filter(((_, sums)) => not (sums.declared.is_zero() and sums.open.is_zero()))
}
