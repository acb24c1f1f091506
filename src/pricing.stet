// How an invoice is properly calculated.
//
// The discount and the freight are shared among the lines, and not among the rates. So a line keeps
// its net amount when its rate is corrected, and only the tax changes.
import ./invoice { Line, Lines, Quantity, Units }
import ./money { Amounts, Euros, Price, Rate, Totals, nearest, tax_cents }

// A line of an invoice as it stands today. `goods` is its amount less its share of the discount.
pub data Position {
  quantity: Quantity,
  returned: Units = 0,
  goods: Euros,
  freight: Euros,
  rate: Rate,
} where 0 <= returned <= quantity and goods >= 0 and freight >= 0

// What's refunded for the line once this many thousandths have come back.
pub spec fn refund_cents(line: Position, returned: Int) -> Int {
  nearest(line.goods.units * returned, line.quantity.units)
}

pub spec fn owed_cents(line: Position) -> Int {
  line.goods.units - refund_cents(line, line.returned.units) + line.freight.units
}

pub spec fn net_cents(lines: [Position], rate: Rate) -> Int {
  lines.sum(line => if line.rate == rate { owed_cents(line) } else { 0 })
}

// What "properly calculated, to the cent, at each rate" means.
pub spec fn is_proper(totals: Totals, lines: [Position]) -> Bool {
  every rate: Rate {
    totals.at(rate).net.units == net_cents(lines, rate)
      and totals.at(rate).tax.units == tax_cents(net_cents(lines, rate), rate)
  }
}

// The same, to within `slack` cents at each rate, and with the same net at all rates together.
// Rounding can't put anything at a rate that no line has.
pub spec fn is_near_proper(totals: Totals, lines: [Position], slack: Int) -> Bool {
  totals.all_net() == lines.sum(line => owed_cents(line)) and every rate: Rate {
    net = net_cents(lines, rate)
    -slack <= totals.at(rate).net.units - net <= slack
      and -slack <= totals.at(rate).tax.units - tax_cents(net, rate) <= slack
      and (totals.at(rate) == Amounts {} or any line in lines { line.rate == rate })
  }
}

// The net at a rate before anything came back.
pub spec fn sold_cents(lines: [Position], rate: Rate) -> Int {
  lines.sum(line => if line.rate == rate { line.goods.units + line.freight.units } else { 0 })
}

pub spec fn returned_lines(lines: [Position], rate: Rate) -> Int {
  lines.count(line => line.rate == rate and line.returned > 0)
}

// Whether `net` and `tax` are what the returned goods take off the invoice at a rate, to within 3
// cents for each line at that rate that has had any back.
pub spec fn is_near_refund(net: Int, tax: Int, lines: [Position], rate: Rate) -> Bool {
  (sold, kept) = (sold_cents(lines, rate), net_cents(lines, rate))
  slack = 3 * returned_lines(lines, rate)
  -slack <= net - (kept - sold) <= slack
    and -slack <= tax - (tax_cents(kept, rate) - tax_cents(sold, rate)) <= slack
}

// What the customer owes for the line, before tax. Freight isn't refunded. The refund is rounded
// once for all that has come back, so that many small returns come to the same as one large one.
pub fn Position.net(self) -> Euros {
  claim result.units == owed_cents(self)

  // Nobody gets back more than they paid, and nobody pays for goods that have all come back.
  claim @freight <= result <= @goods + @freight
  claim if @returned == @quantity { result == @freight }

  refund = @goods.mul_div(@returned.units, @quantity.units, :half_up)
    else panic("a refund is at most the goods")
  @goods - refund + @freight
}

// Whether `share` is less than a cent from `amount * part / whole`.
spec fn is_fair_share(share: Int, amount: Price, part: Int, whole: Int) -> Bool {
  (share - 1) * whole < amount.units * part < (share + 1) * whole
}

// A line with `no_discount` bears none. The others' parts go by their amounts.
spec fn is_fair_discount(share: Int, discount: Price, line: Line, lines: [Line]) -> Bool {
  goods = lines.sum(each => if each.no_discount { 0 } else { each.amount.units })
  if line.no_discount or goods == 0 { return share == 0 }
  is_fair_share(share, discount, line.amount.units, goods)
}

// It goes by the lines' amounts, or is the same for each if they're all free.
spec fn is_fair_freight(share: Int, freight: Price, line: Line, lines: [Line]) -> Bool {
  goods = lines.sum(each => each.amount.units)
  (part, whole) = if goods == 0 { (1, lines.size) } else { (line.amount.units, goods) }
  is_fair_share(share, freight, part, whole)
}

pub fn positions_of(lines: Lines, discount: Price, freight: Price) -> List<Position> {
  require discount <= lines.sum(line => line.discountable())
  claim never panics
  claim terminates
  claim result.size == lines.size
  claim every at, position in result {
    position.quantity == lines[at].quantity
      and position.rate == lines[at].rate
      and position.returned == 0
  }

  // No cent of the discount or the freight is lost or made up.
  claim result.sum(position => position.goods) == lines.sum(line => line.amount) - discount
  claim result.sum(position => position.freight) == freight

  // Each line has its own part of them, rounded up or down to a cent.
  claim every at, line in lines {
    is_fair_discount(line.amount.units - result[at].goods.units, discount, line, lines)
      and is_fair_freight(result[at].freight.units, freight, line, lines)
  }

  discounts = shares(discount, lines.map(line => line.discountable().units))
  freights = shares(freight, lines.map(line => line.amount.units))
  List.filled_by(lines.size, at => {
    Position {
      quantity: lines[at].quantity,
      goods: lines[at].amount - discounts[at],
      freight: freights[at],
      rate: lines[at].rate,
    }
  })
}

// If every weight is 0, as when all the goods are free, the shares are equal.
fn shares(amount: Euros, weights: [Int]) -> List<Euros> {
  amount.split_by_weights(weights)
    else amount.split_by_weights(List.filled(weights.size, 1))
    else panic("there's at least one weight")
}

pub fn proper_totals(positions: [Position]) -> Totals {
  claim is_proper(result, positions)
  claim result.all_net() == positions.sum(line => owed_cents(line))

  var nets = Totals()
  for at, position in positions {
    invariant every rate: Rate { nets.at(rate).net.units == net_cents(positions[..at], rate) }
    invariant nets.all_net() == positions[..at].sum(line => owed_cents(line))

    nets.add(position.rate, position.net(), 0)
  }

  nets.with_tax()
}

// How far another system's totals may be from ours through rounding alone. On each line it may
// have rounded the discount, the freight and the tax the other way.
pub fn rounding_allowance(line_count: Size) -> Euros { Euros.units(3 * line_count) }

pub type BadInvoiceTotals = rate_of_no_line | more_than_rounding

// What a new invoice charged: the totals that are printed on it, or else ours.
pub fn charged_totals(positions: [Position], printed: Totals?) -> Totals {
  claim if succeeds and printed is some(totals) { identical(result, totals) }

  spec slack = if printed is none { 0 } else { 3 * positions.size }
  claim if succeeds {
    is_near_proper(result, positions, slack)
      and -slack <= result.all_tax() - proper_totals(positions).all_tax() <= slack
  }

  proper = proper_totals(positions)
  totals = printed else return proper
  if not totals.rows().all(row => positions.any(line => line.rate == row.rate)) {
    fail BadInvoiceTotals.rate_of_no_line
  }

  (gap, allowance) = (totals.minus(proper), rounding_allowance(positions.size))
  if gap.net() != 0 or gap.tax().abs() > allowance or not gap.is_within(allowance) {
    fail BadInvoiceTotals.more_than_rounding
  }

  totals
}
