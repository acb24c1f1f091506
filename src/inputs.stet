// What the routes share for reading requests and refusing them.
import error
import json { Json }
import time { Date }
import server/http
import ./money { Euros, Rate, Totals }
import ./period { Period }

// The goods and the freight may each be a whole Price.
type PrintedAmount = Euros where -2_000_000_000 <= it <= 2_000_000_000

pub data PrintedTotal { rate: Rate, net: PrintedAmount, tax: PrintedAmount }
pub PrintedTotal is Json

// The totals that are printed on one of the billing system's documents.
pub type PrintedTotals = List<PrintedTotal> where it.size <= 1_000, "may have at most 1,000 rates"

pub fn totals_of(rows: PrintedTotals) -> Totals {
  claim every rate: Rate {
    result.at(rate).net.units == rows.sum(row => if row.rate == rate { row.net.units } else { 0 })
      and result.at(rate).tax.units
        == rows.sum(row => if row.rate == rate { row.tax.units } else { 0 })
  }

  var totals = Totals()
  for row in rows { totals.add(row.rate, row.net, row.tax) }
  totals
}

// Europe's day starts up to three hours before the day in UTC does.
pub fn is_future(date: Date, now: Moment) -> Bool { date > time.date(now + 3h) }

pub fn invalid(field: Str, take reason: error.Sentence) -> error.Error {
  error.with_field(error.bad_request(reason), field)
}

pub fn hidden_character(field: Str) -> error.Error {
  invalid(field, "can't have an invisible character, other than a plain space inside it")
}

pub fn number_taken(field: Str) -> error.Error {
  error.with_field(error.conflict("belongs to a different document", code: "number_taken"), field)
}

pub fn period_of(text: Str) -> Period {
  Period.parse(text)
    else fail invalid("period", "must be a month or a quarter, as in 2026-01 or 2026-Q1")
}

pub const usual_page_size = 100

pub type PageSize = Int where 1 <= it <= 1_000

// `from` is the previous page's `next`.
pub data Paging { from: Text = "", limit: PageSize = usual_page_size }
pub Paging is http.Query
