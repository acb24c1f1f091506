// A run's parts, added up by month.
import json { Json }
import time { YearMonth }
import ./money { Amounts, Euros, Rate, RateTotal, Totals, adds_up, lists_totals }

pub type Summary { pub readonly by_month: Map<YearMonth, Totals> = Map() }

pub fn Summary.new() -> Summary {
  claim every month: YearMonth, rate: Rate { result.at(month).at(rate) == Amounts {} }

  Summary {}
}

pub spec fn Summary.at(self, month: YearMonth) -> Totals { @by_month.get(month) else Totals() }

pub fn Summary.add(edit self, month: YearMonth, difference: Totals) {
  claim adds_up((old self).at(month), difference, @at(month))
  claim every other: YearMonth {
    other == month or identical(@at(other), (old self).at(other))
  }

  @by_month.get_or_insert(month, Totals()).add_all(difference)
}

// `tax` is how much more tax is owed for the month, so it's negative if too much was paid.
pub data MonthTotal { month: YearMonth, totals: List<RateTotal>, tax: Euros }
pub MonthTotal is Json { month as "period" }

pub spec fn MonthTotal.shows(self, month: YearMonth, totals: Totals) -> Bool {
  @month == month and lists_totals(@totals, totals) and @tax.units == totals.all_tax()
}

pub fn MonthTotal.new(month: YearMonth, totals: Totals) -> MonthTotal {
  claim result.shows(month, totals)

  MonthTotal { month, totals: totals.rows(), tax: totals.tax() }
}

// Whether `rows` has the summary's months, once each and from the earliest to the latest. It may
// leave out one that comes to nothing.
pub spec fn lists_summary(rows: [MonthTotal], summary: Summary) -> Bool {
  (every row in rows {
    lists_totals(row.totals, summary.at(row.month))
      and row.tax.units == summary.at(row.month).all_tax()
  })
    and (every month: YearMonth {
      summary.at(month).is_nothing() or any row in rows { row.month == month }
    })
    and every at in 1..rows.size { rows[at - 1].month < rows[at].month }
}

pub fn Summary.rows(self) -> List<MonthTotal> {
  claim lists_summary(result, self)

  @by_month.map((month, totals) => MonthTotal(month, totals)).sorted_by(row => row.month)
}
