// A run's adjustments, added up by tax period.
import json { Json }
import time { YearMonth }
import ./money { Amounts, Euros, Rate, RateTotal, Totals, adds_up, lists_totals }

pub type Summary { pub readonly by_period: Map<YearMonth, Totals> = Map() }

pub fn Summary.new() -> Summary {
  claim every period: YearMonth, rate: Rate { result.at(period).at(rate) == Amounts {} }

  Summary {}
}

pub spec fn Summary.at(self, period: YearMonth) -> Totals { @by_period.get(period) else Totals() }

pub fn Summary.add(edit self, period: YearMonth, difference: Totals) {
  claim adds_up((old self).at(period), difference, @at(period))
  claim every other: YearMonth {
    other == period or identical(@at(other), (old self).at(other))
  }

  @by_period.get_or_insert(period, Totals()).add_all(difference)
}

// `tax` is how much more tax is owed for the period, so it's negative if too much was paid.
pub data PeriodTotal { period: YearMonth, totals: List<RateTotal>, tax: Euros }
pub PeriodTotal is Json

pub spec fn PeriodTotal.shows(self, period: YearMonth, totals: Totals) -> Bool {
  @period == period and lists_totals(@totals, totals) and @tax.units == totals.all_tax()
}

pub fn PeriodTotal.new(period: YearMonth, totals: Totals) -> PeriodTotal {
  claim result.shows(period, totals)

  PeriodTotal { period, totals: totals.rows(), tax: totals.tax() }
}

// Whether `rows` has the summary's periods, once each and from the earliest to the latest. It may
// leave out one that comes to nothing.
pub spec fn lists_summary(rows: [PeriodTotal], summary: Summary) -> Bool {
  (every row in rows {
    lists_totals(row.totals, summary.at(row.period))
      and row.tax.units == summary.at(row.period).all_tax()
  })
    and (every period: YearMonth {
      summary.at(period).is_nothing() or any row in rows { row.period == period }
    })
    and every at in 1..rows.size { rows[at - 1].period < rows[at].period }
}

pub fn Summary.rows(self) -> List<PeriodTotal> {
  claim lists_summary(result, self)

  @by_period.map((period, totals) => PeriodTotal(period, totals)).sorted_by(row => row.period)
}
