// Where one invoice stands after all the documents that have followed it.
part account/returns, account/corrections, account/rounding, proofs/account

import time { Date, YearMonth }
import ./invoice { Invoice, Return, Returned, ReturnedLines, Units }
import ./money { Amounts, Euros, Rate, Totals, adds_up, tax_cents }
import ./papers { Papers }
import ./parts { Part, add_up_to }
import ./pricing {
  Position, is_near_refund, is_proper, net_cents, owed_cents, proper_totals, refund_cents,
  returned_lines, sold_cents,
}

// `charged` and `charged_rates` are the invoice's own totals and its lines' rates, and `booked` is
// the sum of the invoice and those documents.
pub type Account {
  pub readonly positions: List<Position>,
  pub readonly charged: Totals,
  pub readonly charged_rates: List<Rate>,
  pub readonly booked: Totals,
  pub readonly last_corrected: Date? = none,
}

pub fn Account.new(invoice: Invoice) -> Account {
  claim Papers { invoice, returns: [], corrections: [] }.come_to(result)

  positions = pricing.positions_of(invoice.lines, invoice.discount, invoice.freight)
  charged_rates = invoice.lines.map(line => line.rate)
  Account { positions, charged: invoice.totals, charged_rates, booked: invoice.totals }
}

// What the documents ought to add up to.
pub fn Account.proper(self) -> Totals { proper_totals(@positions) }

pub fn Account.book_return(edit self, credit: Return) {
  claim succeeds == can_come_back(old @positions, credit.lines)
  claim if succeeds {
    has_come_back(old @positions, credit.lines, @positions)
      and adds_up(old @booked, credit.totals, @booked)
      and @last_corrected == old @last_corrected
      and identical(@charged, old @charged)
      and @charged_rates == old @charged_rates
  }

  @positions = after_return(@positions, credit.lines)
  @booked.add_all(credit.totals)
}

pub fn Account.book_correction(edit self, correction: Correction, date: Date) {
  require correction.rates.size == @positions.size
  claim has_rates(old @positions, correction.rates, @positions)
    and adds_up(old @booked, correction.difference, @booked)
    and @last_corrected == some(date)
    and identical(@charged, old @charged)
    and @charged_rates == old @charged_rates

  @positions = at_rates(@positions, correction.rates)
  @booked.add_all(correction.difference)
  @last_corrected = date
}

// Whether the documents need no correction, if the lines are at the right rates.
pub spec fn Account.is_right(self) -> Bool {
  is_proper(@booked, @positions) or (@last_corrected is none and @has_near_refunds())
}

// What a run would have to issue even if it changed no rate. Only a printed return can leave any.
pub fn Account.to_correct(self) -> Totals {
  claim result.is_nothing() == @is_right()
  claim @is_right() or every rate: Rate {
    (booked, net) = (@booked.at(rate), net_cents(@positions, rate))
    booked.net.units + result.at(rate).net.units == net
      and booked.tax.units + result.at(rate).tax.units == tax_cents(net, rate)
  }

  missing = @proper().minus(@booked)
  if missing.is_zero() or @is_only_rounded() { Totals() } else { missing }
}
