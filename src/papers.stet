// What the rules mean in terms of an invoice's stored documents. Only claims use this module.
part proofs/papers

import time { YearMonth }
import ./account {
  Account, Correction, can_come_back, has_come_back, has_rates, leads_to, is_same_sale,
  lists_changes, units_of_line,
}
import ./invoice { Invoice, Return }
import ./money { Rate, tax_cents }
import ./parts { Part, add_up_to, is_right_at, last_month, right_in_the_end }
import ./pricing { Position, is_near_refund, is_proper, net_cents, positions_of }

// An invoice, its returns, and its issued corrections from the earliest to the latest.
pub spec data Papers { invoice: Invoice, returns: List<Return>, corrections: List<Correction> }

// The sum of what they charge and credit at a rate.
pub spec fn Papers.net(self, rate: Rate) -> Int {
  @invoice.totals.at(rate).net.units
    + @returns.sum(credit => credit.totals.at(rate).net.units)
    + @corrections.sum(correction => correction.difference.at(rate).net.units)
}

pub spec fn Papers.tax(self, rate: Rate) -> Int {
  @invoice.totals.at(rate).tax.units
    + @returns.sum(credit => credit.totals.at(rate).tax.units)
    + @corrections.sum(correction => correction.difference.at(rate).tax.units)
}

// How many thousandths have come back of the line at this index.
pub spec fn Papers.returned(self, at: Int) -> Int {
  @returns.sum(credit => units_of_line(credit.lines, at + 1))
}

// The rate that the line at this index has now.
pub spec fn Papers.rate(self, at: Int) -> Rate? {
  if @corrections.last() is some(latest) {
    latest.rates.get(at)
  } else {
    @invoice.lines.get(at)?.rate
  }
}

// Whether these are the invoice's lines as they stand today. A rule on every change can only call
// ordinary code by asking whether it `returns`.
pub spec fn Papers.stand_at(self, positions: [Position]) -> Bool {
  Invoice { lines, discount, freight, .. } = @invoice
  positions_of(lines, discount, freight) returns _
    and if positions_of(lines, discount, freight) returns sold {
      positions.size == sold.size and every at, position in positions {
        is_same_sale(sold[at], position)
          and position.returned.units == @returned(at)
          and some(position.rate) == @rate(at)
      }
    }
}

// Whether `account` is what the papers add up to.
pub spec fn Papers.come_to(self, account: Account) -> Bool {
  @stand_at(account.positions)
    and identical(account.charged, @invoice.totals)
    and account.charged_rates == @invoice.lines.map(line => line.rate)
    and (account.last_corrected is none) == @corrections.is_empty()
    and every rate: Rate {
      account.booked.at(rate).net.units == @net(rate)
        and account.booked.at(rate).tax.units == @tax(rate)
    }
}

// Rule 1 of NOTES.md: they add up to the properly calculated invoice, to the cent, at each rate.
pub spec fn Papers.are_settled(self) -> Bool {
  opaque

  any positions: List<Position> { @stand_at(positions) and @add_up_to(positions) }
}

spec fn Papers.add_up_to(self, positions: [Position]) -> Bool {
  every rate: Rate {
    @net(rate) == net_cents(positions, rate)
      and @tax(rate) == tax_cents(net_cents(positions, rate), rate)
  }
}

pub spec fn Papers.parts(self) -> [Part] {
  @corrections.flat_map(correction => correction.parts_from(@invoice.date.year_month()))
}

// Rule 10: with parts in place of corrections, they add up at every month's end from the invoice's.
pub spec fn Papers.are_right_each_month(self) -> Bool {
  opaque

  any positions: List<Position> { @stand_at(positions) and @add_up_monthly_to(positions) }
}

pub spec fn Papers.add_up_monthly_to(self, positions: [Position]) -> Bool {
  every month: YearMonth {
    month < @invoice.date.year_month()
      or is_right_at(month, @invoice, positions, @returns, @parts())
  }
}

// Rule 7.
pub spec fn Papers.equal_their_parts(self) -> Bool {
  every correction in @corrections { correction.equals_its_parts() }
}

// They've had no correction, and the returns have credited what they should, but for rounding.
pub spec fn Papers.are_only_rounded(self) -> Bool {
  opaque

  @corrections.is_empty()
    and any positions: List<Position> { @stand_at(positions) and @refund_nearly(positions) }
}

spec fn Papers.refund_nearly(self, positions: [Position]) -> Bool {
  every rate: Rate {
    charged = @invoice.totals.at(rate)
    is_near_refund(@net(rate) - charged.net.units, @tax(rate) - charged.tax.units, positions, rate)
  }
}

pub spec fn Papers.with_correction(self, correction: Correction) -> Papers {
  Papers { ..self, corrections: @corrections + [correction] }
}

// The correction would settle them, and its lines leave out all that has come back.
pub spec fn Papers.are_put_right_by(self, correction: Correction) -> Bool {
  opaque

  claim if result { @with_correction(correction).are_settled() }

  @with_correction(correction).are_settled() and any positions: List<Position> {
    @stand_at(positions) and lists_changes(correction.changes, positions, correction.rates)
  }
}

// The correction is split so that every month's end would be right, into parts that add up to it.
pub spec fn Papers.are_split_by(self, correction: Correction) -> Bool {
  opaque

  claim if result { @with_correction(correction).are_right_each_month() }
  claim if result and @equal_their_parts() { correction.equals_its_parts() }

  correction.parts is not none
    and @with_correction(correction).are_right_each_month()
    and (correction.equals_its_parts() or not @equal_their_parts())
}

// No more of any line has come back than was sold.
pub spec fn Papers.returns_fit(self) -> Bool {
  every at, line in @invoice.lines { @returned(at) <= line.quantity.units }
}

// Whether these are the earlier papers and one more return.
pub spec fn Papers.add_return_to(self, earlier: Papers, credit: Return) -> Bool {
  identical(@invoice, earlier.invoice)
    and identical(@corrections, earlier.corrections)
    and (every at: Int {
      @returned(at) == earlier.returned(at) + units_of_line(credit.lines, at + 1)
    })
    and every rate: Rate {
      @net(rate) == earlier.net(rate) + credit.totals.at(rate).net.units
        and @tax(rate) == earlier.tax(rate) + credit.totals.at(rate).tax.units
    }
}
