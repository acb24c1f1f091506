// Making the correction that brings an invoice to its proper rates and amounts.
part of account

// A line whose rate a correction changes. `quantity` and `net` leave out what has come back.
pub data RateChange { line: Int, quantity: Units, net: Euros, old_rate: Rate, new_rate: Rate }

// Whether `changes` has each line whose rate differs in `rates`, once and in order, and no other.
pub spec fn lists_changes(changes: [RateChange], positions: [Position], rates: [Rate]) -> Bool {
  rates.size == positions.size
    and changes.map(change => change.line - 1)
      == range_list(0, rates.size).filter(at => rates[at] != positions[at].rate)
    and every change in changes {
      positions.get(change.line - 1) is some(position)
        and change.quantity.units == position.quantity.units - position.returned.units
        and change.net.units == owed_cents(position)
        and change.old_rate == position.rate
        and rates.get(change.line - 1) == some(change.new_rate)
    }
}

// `rates` has the rate of every line from now on, and `difference` is what has to be issued. That
// may be nothing, as when the goods have all come back, or two equal lines swap their rates.
// `parts` is none until it's been split, and stays so if an older release staged it.
pub data Correction {
  rates: List<Rate>,
  changes: List<RateChange>,
  difference: Totals,
  parts: List<Part>? = none,
}

// One that wasn't split is all in its invoice's month.
pub spec fn Correction.parts_from(self, invoice_month: YearMonth) -> [Part] {
  if @parts is some(parts) { return parts }
  if @difference.is_nothing() { [] } else { [Part { month: invoice_month, totals: @difference }] }
}

pub spec fn Correction.equals_its_parts(self) -> Bool {
  @parts is not some(parts) or add_up_to(parts, @difference)
}

pub fn Correction.all_parts(self, invoice_month: YearMonth) -> List<Part> {
  claim identical(result, @parts_from(invoice_month))

  if @parts is some(parts) { return parts }
  if @difference.is_zero() { [] } else { [Part { month: invoice_month, totals: @difference }] }
}

// Whether what's booked, plus the correction, is the proper invoice at the correction's rates.
pub spec fn Account.is_settled_by(self, correction: Correction) -> Bool {
  any after: List<Position> {
    has_rates(@positions, correction.rates, after) and @comes_to_proper(correction, after)
  }
}

pub spec fn Account.comes_to_proper(self, correction: Correction, lines: [Position]) -> Bool {
  every rate: Rate {
    (booked, difference) = (@booked.at(rate), correction.difference.at(rate))
    booked.net.units + difference.net.units == net_cents(lines, rate)
      and booked.tax.units + difference.tax.units == tax_cents(net_cents(lines, rate), rate)
  }
}

// `wanted` has the proper rate of each line that's being classified. The other lines keep the rates
// that they have now. Returns none if the invoice needs no correction.
pub fn Account.correction(self, wanted: [Rate?]) -> Correction? {
  require wanted.size == @positions.size
  claim if result is some(correction) {
    correction.rates.size == wanted.size
      and every at, rate in correction.rates { rate == (wanted[at] else @positions[at].rate) }
  }

  claim if result is some(correction) {
    @is_settled_by(correction) and lists_changes(correction.changes, @positions, correction.rates)
  }

  // An invoice that's right gets nothing, and no other is passed over.
  spec has_wanted_rates = every at, position in @positions {
    wanted[at] is none or wanted[at] == some(position.rate)
  }

  claim (result is none) == (has_wanted_rates and @is_right())

  // If no rate changes, it's for just what's left to correct.
  claim if has_wanted_rates and result is some(correction) {
    correction.changes.is_empty()
      and every rate: Rate { correction.difference.at(rate) == @to_correct().at(rate) }
  }

  rates = List.filled_by(wanted.size, at => wanted[at] else @positions[at].rate)
  corrected = at_rates(@positions, rates)
  difference = proper_totals(corrected).minus(@booked)
  changes = rate_changes(@positions, rates)
  if changes.is_empty() and @to_correct().is_zero() { return none }
  Correction { rates, changes, difference }
}

pub spec fn has_rates(before: [Position], rates: [Rate], after: [Position]) -> Bool {
  after.size == before.size and rates.size == before.size and every at, position in before {
    is_same_sale(position, after[at])
      and after[at].returned == position.returned
      and after[at].rate == rates[at]
  }
}

pub fn at_rates(positions: [Position], rates: [Rate]) -> List<Position> {
  require rates.size == positions.size
  claim has_rates(positions, rates, result)

  List.filled_by(positions.size, at => Position { ..positions[at], rate: rates[at] })
}

fn rate_changes(positions: [Position], rates: [Rate]) -> List<RateChange> {
  require rates.size == positions.size
  claim result.is_empty() == every at, position in positions { rates[at] == position.rate }
  claim lists_changes(result, positions, rates)

  var changes = List<RateChange>()
  for at, position in positions {
    if rates[at] == position.rate { continue }
    changes.push(RateChange {
      line: at + 1,
      quantity: position.quantity - position.returned,
      net: position.net(),
      old_rate: position.rate,
      new_rate: rates[at],
    })
  }

  changes
}
