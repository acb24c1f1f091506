// Deciding whether an invoice's documents are only out by rounding.
part of account

pub spec fn Account.has_near_refunds(self) -> Bool {
  every rate: Rate {
    (booked, charged) = (@booked.at(rate), @charged.at(rate))
    (net, tax) = (booked.net.units - charged.net.units, booked.tax.units - charged.tax.units)
    is_near_refund(net, tax, @positions, rate)
  }
}

// Nobody is sent a document just because their invoice or their returns were rounded in another
// way. But once an invoice has been corrected, it's held to the cent.
fn Account.is_only_rounded(self) -> Bool {
  claim result == (@last_corrected is none and @has_near_refunds())

  if @last_corrected is not none { return false }
  sold = @positions.map(position => Position { ..position, returned: 0 })
  prove every rate: Rate { net_cents(sold, rate) == sold_cents(@positions, rate) }
  ours = @proper().minus(proper_totals(sold))
  gap = @booked.minus(@charged).minus(ours)
  prove @has_near_refunds() == is_rounding_of_returns(gap, @positions)
  is_within_returned_lines(gap, @positions)
}

spec fn is_rounding_of_returns(gap: Totals, lines: [Position]) -> Bool {
  every rate: Rate {
    slack = 3 * returned_lines(lines, rate)
    -slack <= gap.at(rate).net.units <= slack and -slack <= gap.at(rate).tax.units <= slack
  }
}

fn is_within_returned_lines(gap: Totals, lines: [Position]) -> Bool {
  claim result == is_rounding_of_returns(gap, lines)

  gap.rows().all(row => {
    count = lines.count(line => line.rate == row.rate and line.returned > 0)
    max(row.net.abs(), row.tax.abs()) <= pricing.rounding_allowance(count)
  })
}
