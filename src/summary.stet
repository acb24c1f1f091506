// A run's adjustments, added up by tax period.
import json { Json }
import time { YearMonth }
import ./money { Euros, RateTotal, Totals, adds_up }

pub type Summary { by_period: Map<YearMonth, Totals> = Map() }

pub fn Summary.new() -> Summary { Summary {} }

spec fn Summary.at(self, period: YearMonth) -> Totals { @by_period.get(period) else Totals() }

pub fn Summary.add(edit self, period: YearMonth, difference: Totals) {
  claim adds_up((old self).at(period), difference, @at(period))
  claim every other: YearMonth {
    other == period or identical(@at(other), (old self).at(other))
  }

  @by_period.get_or_insert(period, Totals()).add_all(difference)
}

// `tax` is how much more tax is owed for the period, so it's negative if too much was paid.
pub data PeriodTotal { period: YearMonth, totals: List<RateTotal>, tax: Euros }
pub PeriodTotal is Json

// From the earliest period to the latest.
pub fn Summary.rows(self) -> List<PeriodTotal> {
  rows = @by_period.map((period, totals) => {
    PeriodTotal { period, totals: totals.rows(), tax: totals.tax() }
  })

  rows.sorted_by(row => row.period)
}
