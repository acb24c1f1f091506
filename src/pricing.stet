// How an invoice is properly calculated.
//
// The discount and the freight are shared among the lines, and not among the rates. So a line keeps
// its net amount when its rate is corrected, and only the tax changes.
import ./invoice { Invoice }
import ./money { Euros, Rate, Totals }

// A line of an invoice as it stands today. `goods` is its amount less its share of the discount.
pub data Position { goods: Euros, freight: Euros, rate: Rate }

pub fn Position.net(self) -> Euros { @goods + @freight }

pub fn positions_of(invoice: Invoice) -> List<Position> {
  // If all the goods are free, they share the freight equally.
  is_free = invoice.lines.all(line => line.amount == 0)
  weights = invoice.lines.map(line => if is_free { 1 } else { line.amount.units })
  discounts = shares(invoice.discount, weights)
  freights = shares(invoice.freight, weights)
  List.filled_by(invoice.lines.size, at => {
    line = invoice.lines[at]
    Position { goods: line.amount - discounts[at], freight: freights[at], rate: line.rate }
  })
}

fn shares(amount: Euros, weights: [Int]) -> List<Euros> {
  amount.split_by_weights(weights) else panic("a weight is positive, and none is negative")
}

pub fn proper_totals(positions: [Position]) -> Totals {
  var nets = Totals()
  for position in positions { nets.add(position.rate, position.net(), 0) }
  nets.with_tax()
}
