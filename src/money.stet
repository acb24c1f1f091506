// Amounts of money, and the tax on them. A credit is negative.
part proofs/money

import json { Json }
import server/store

pub type Euros = Decimal(2)

// An amount that an invoice may state. The limit keeps every sum far from overflowing.
pub type Price = Euros where 0 <= it <= 1_000_000_000

// A tax rate, in percent.
pub type Percent = Decimal(2)
pub type Rate = Percent where 0 <= it <= 100

const hundred_percent: Percent = 100

// `numerator / denominator` to the nearest whole number, with a half going away from zero.
pub spec fn nearest(numerator: Int, denominator: Int) -> Int {
  if denominator <= 0 { return 0 }
  size = (2 * max(numerator, -numerator) + denominator) / (2 * denominator)
  if numerator < 0 { -size } else { size }
}

pub spec fn tax_cents(net_cents: Int, rate: Rate) -> Int { nearest(net_cents * rate.units, 10_000) }

// Half a cent is rounded away from zero, so that a credit mirrors its charge.
pub fn tax_on(net: Euros, rate: Rate) -> Euros {
  claim result.units == tax_cents(net.units, rate)

  net.mul_div(rate.units, hundred_percent.units, :half_up) else panic("tax is at most the net")
}

pub data Amounts { net: Euros = 0, tax: Euros = 0 }

// What a document charges at each rate. It leaves out the rates that come to nothing.
pub type Totals { by_rate: Map<Rate, Amounts> = Map() }
  claim every _, amounts in @by_rate { amounts.net != 0 or amounts.tax != 0 }

pub Totals is store.Row
pub Totals is Equal

pub fn Totals.new() -> Totals {
  claim every rate: Rate { result.at(rate) == Amounts {} }
  claim result.all_net() == 0 and result.all_tax() == 0

  Totals {}
}

pub fn Totals.at(self, rate: Rate) -> Amounts { @by_rate.get(rate) else Amounts {} }

// Whether `a + b == sum`, in both net and tax, at every rate.
pub spec fn adds_up(a: Totals, b: Totals, sum: Totals) -> Bool {
  every rate: Rate {
    a.at(rate).net + b.at(rate).net == sum.at(rate).net
      and a.at(rate).tax + b.at(rate).tax == sum.at(rate).tax
  }
}

pub fn Totals.add(edit self, rate: Rate, net: Euros, tax: Euros) {
  claim @at(rate).net == (old self).at(rate).net + net
    and @at(rate).tax == (old self).at(rate).tax + tax
  claim every other: Rate { other == rate or @at(other) == (old self).at(other) }
  claim @all_net() == (old self).all_net() + net.units
  claim @all_tax() == (old self).all_tax() + tax.units

  before = @at(rate)
  after = Amounts { net: before.net + net, tax: before.tax + tax }
  if after == Amounts {} { _ = @by_rate.swap_remove(rate) } else { @by_rate[rate] = after }
}

pub fn Totals.add_all(edit self, other: Totals) {
  claim adds_up(old self, other, self)

  for rate, amounts in other.by_rate { @add(rate, amounts.net, amounts.tax) }
}

pub fn Totals.minus(self, other: Totals) -> Totals {
  claim adds_up(other, result, self)
  claim result.all_net() == @all_net() - other.all_net()
  claim result.all_tax() == @all_tax() - other.all_tax()

  var difference = self
  for rate, amounts in other.by_rate { difference.add(rate, -amounts.net, -amounts.tax) }
  difference
}

// These are for all rates together.
pub spec fn Totals.all_net(self) -> Int { @by_rate.entry_list().sum(row => row.value.net.units) }

pub spec fn Totals.all_tax(self) -> Int { @by_rate.entry_list().sum(row => row.value.tax.units) }

// What `all_tax` would be if each rate had just the tax on its net.
pub spec fn Totals.all_tax_due(self) -> Int {
  @by_rate.entry_list().sum(row => tax_cents(row.value.net.units, row.key))
}

pub fn Totals.net(self) -> Euros {
  claim result.units == @all_net()

  @by_rate.values().sum(amounts => amounts.net)
}

pub fn Totals.tax(self) -> Euros {
  claim result.units == @all_tax()

  @by_rate.values().sum(amounts => amounts.tax)
}

pub fn Totals.gross(self) -> Euros {
  claim result.units == @all_net() + @all_tax()

  @net() + @tax()
}

pub spec fn Totals.is_nothing(self) -> Bool {
  every rate: Rate { @at(rate) == Amounts {} }
}

pub fn Totals.is_zero(self) -> Bool {
  claim result == @is_nothing()

  @by_rate.is_empty()
}

pub fn Totals.rate_count(self) -> Size { @by_rate.size }

// Whether no amount is further from zero than `limit`.
pub fn Totals.is_within(self, limit: Euros) -> Bool {
  require limit >= 0
  claim result == every rate: Rate {
    -limit <= @at(rate).net <= limit and -limit <= @at(rate).tax <= limit
  }

  @by_rate.all((_, amounts) => amounts.net.abs() <= limit and amounts.tax.abs() <= limit)
}

// The same net amounts, with the tax worked out once for each rate.
pub fn Totals.with_tax(self) -> Totals {
  claim every rate: Rate {
    result.at(rate).net == @at(rate).net
      and result.at(rate).tax.units == tax_cents(@at(rate).net.units, rate)
  }

  claim result.all_net() == @all_net() and result.all_tax() == @all_tax_due()

  var taxed = Totals()
  for rate, amounts in @by_rate { taxed.add(rate, amounts.net, tax_on(amounts.net, rate)) }
  taxed
}

pub data RateTotal { rate: Rate, net: Euros, tax: Euros }
pub RateTotal is Json

// Whether `rows` has each rate of `totals` that comes to something, once, from the lowest to the
// highest.
pub spec fn lists_totals(rows: [RateTotal], totals: Totals) -> Bool {
  (every row in rows {
    totals.at(row.rate) == Amounts { net: row.net, tax: row.tax }
  })
    and (every rate: Rate {
      (totals.at(rate) != Amounts {}) == any row in rows { row.rate == rate }
    })
    and every at in 1..rows.size { rows[at - 1].rate < rows[at].rate }
}

pub fn Totals.rows(self) -> List<RateTotal> {
  claim lists_totals(result, self)

  rows = @by_rate.map((rate, amounts) => RateTotal { rate, net: amounts.net, tax: amounts.tax })
  rows.sorted_by(row => row.rate.units)
}
