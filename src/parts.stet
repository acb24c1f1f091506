// Splitting a correction by month, so that a return's share of it is reported in the return's own.
import time { YearMonth }
import ./account { Account, after_return, has_come_back, is_same_sale, units_of_line }
import ./invoice { Invoice, Return }
import ./money { Rate, Totals, tax_cents }
import ./pricing { Position, net_cents, proper_totals }

pub data Part { month: YearMonth, totals: Totals }

// What the parts come to in one month, at a rate.
pub spec fn net_in(parts: [Part], month: YearMonth, rate: Rate) -> Int {
  parts.sum(part => if part.month == month { part.totals.at(rate).net.units } else { 0 })
}

pub spec fn tax_in(parts: [Part], month: YearMonth, rate: Rate) -> Int {
  parts.sum(part => if part.month == month { part.totals.at(rate).tax.units } else { 0 })
}

// `sold` has the invoice's lines at their new rates, before anything came back, and `earlier` has
// the parts of all of its earlier corrections. The result goes from the earliest month to the
// latest.
pub fn split(invoice: Invoice, sold: [Position], returns: [Return], earlier: [Part]) -> List<Part> {
  var parts = List<Part>(), lines = copy sold, booked = invoice.totals
  var done: YearMonth? = none, month = invoice.date.year_month()
  loop {
    for credit in returns {
      if not is_between(done, credit.date.year_month(), month) { continue }
      lines = after_return(lines, credit.lines) catch _ {
        panic("a return is checked before it's saved")
      }

      booked.add_all(credit.totals)
    }

    for part in earlier {
      if is_between(done, part.month, month) { booked.add_all(part.totals) }
    }

    proper = proper_totals(lines)
    missing = proper.minus(booked)
    if not missing.is_zero() { parts.push(Part { month, totals: missing }) }
    booked = proper
    done = month
    month = next_month(month, returns, earlier) else break
  }

  parts
}

fn is_between(done: YearMonth?, month: YearMonth, last: YearMonth) -> Bool {
  (done is not some(previous) or month > previous) and month <= last
}

// The first month after this one in which anything was booked.
fn next_month(month: YearMonth, returns: [Return], earlier: [Part]) -> YearMonth? {
  months = returns.map(credit => credit.date.year_month()) + earlier.map(part => part.month)
  months.filter(other => other > month).min()
}
