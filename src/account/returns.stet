// Checking that goods can come back, and working out what their return credits.
part of account

// Each case has the index of the item in the return that's at fault.
pub type BadReturn = no_such_line(Int) | more_than_is_left(Int)

// What a return of these goods is worth, at the rates that the invoice has now.
pub fn Account.credit_for(self, goods: [Returned]) -> Totals {
  claim succeeds == can_come_back(@positions, goods)
  claim if succeeds {
    @is_credit_for(goods, result) and result.all_net() == -worth_cents(@positions, goods)
  }

  after = after_return(@positions, goods)
  proof worth_is_what_is_no_longer_owed(@positions, goods, after)
  credit = proper_totals(after).minus(@proper())
  credit
}

// Whether `credit` is just what the goods take off the proper invoice, at each rate.
pub spec fn Account.is_credit_for(self, goods: [Returned], credit: Totals) -> Bool {
  any after: List<Position> {
    has_come_back(@positions, goods, after) and leads_to(@positions, credit, after)
  }
}

pub spec fn leads_to(before: [Position], credit: Totals, after: [Position]) -> Bool {
  every rate: Rate {
    (was, now) = (net_cents(before, rate), net_cents(after, rate))
    credit.at(rate).net.units == now - was
      and credit.at(rate).tax.units == tax_cents(now, rate) - tax_cents(was, rate)
  }
}

// What the goods are worth before tax, after their share of the discount.
pub spec fn worth_cents(positions: [Position], goods: [Returned]) -> Int {
  range_list(0, positions.size).sum(at => {
    line = positions[at]
    refund_cents(line, line.returned.units + units_of_line(goods, at + 1))
      - refund_cents(line, line.returned.units)
  })
}

// What a return's sender says of its credit note.
pub type Stated = printed(Totals) | at_current_rates | nothing

pub type BadReturnTotals = needed | rate_unknown | not_a_credit | not_the_worth | wrong_tax

// What a return credits: the totals that are printed on its credit note, or else ours.
pub fn Account.credit_note(self, date: Date, goods: ReturnedLines, stated: Stated) -> Return {
  claim succeeds
    == (can_come_back(@positions, goods) and match stated {
      :printed(totals) => could_be_printed(totals, @positions, goods)
      :at_current_rates => not @was_corrected_after(date)
      :nothing => not @was_corrected_after(date) and @has_charged_rates(goods)
    })

  claim if succeeds {
    result.date == date
      and result.lines == goods
      and if stated is :printed(totals) {
        identical(result.totals, totals)
      } else {
        @is_credit_for(goods, result.totals)
      }
  }

  worth = @credit_for(goods)
  :printed(totals) = stated else {
    // Its credit note came before the correction, so it can't have been at the rates of today.
    if @last_corrected is some(corrected) and date < corrected { fail BadReturnTotals.needed }

    // The billing system may have copied the invoice's rate, or have used the corrected one.
    is_rerated = goods.any(item => @positions[item.line - 1].rate != @charged_rates[item.line - 1])
    if is_rerated and stated is :nothing { fail BadReturnTotals.rate_unknown }
    return Return { date, lines: goods, totals: worth }
  }

  // The rates aren't compared with the invoice's. A credit note at the wrong rate was still
  // issued, and a correction has to know what it really gave back.
  allowance = pricing.rounding_allowance(lines_named(goods, @positions.size))
  if totals.rows().any(row => row.net > 0 or row.tax > 0) { fail BadReturnTotals.not_a_credit }
  if (totals.net() - worth.net()).abs() > allowance { fail BadReturnTotals.not_the_worth }
  gap = totals.minus(totals.with_tax())
  if gap.tax().abs() > allowance or not gap.is_within(allowance) { fail BadReturnTotals.wrong_tax }
  Return { date, lines: goods, totals }
}

// How many of an invoice's lines the goods are from. Several items may name the same one.
fn lines_named(goods: [Returned], line_count: Size) -> Size {
  claim result == range_list(0, line_count).count(at => units_of_line(goods, at + 1) > 0)

  named = Set.of(goods.map(item => item.line))
  List.filled_by(line_count, at => at + 1).count(line => named.has(line))
}

spec fn Account.was_corrected_after(self, date: Date) -> Bool {
  @last_corrected is some(corrected) and corrected > date
}

// Whether each of the goods is now at the rate that the invoice charged for it.
pub spec fn Account.has_charged_rates(self, goods: [Returned]) -> Bool {
  every item in goods {
    @positions.get(item.line - 1)?.rate == @charged_rates.get(item.line - 1)
  }
}

// Printed totals charge nothing, give back what the goods are worth, and have the tax of their own
// rates, to within 3 cents for each line of the invoice that has some goods back. That's at each
// rate, and at all of them together. Nothing limits which rates those are.
pub spec fn could_be_printed(totals: Totals, positions: [Position], goods: [Returned]) -> Bool {
  slack = 3 * range_list(0, positions.size).count(at => units_of_line(goods, at + 1) > 0)
  -slack <= totals.all_net() + worth_cents(positions, goods) <= slack
    and -slack <= totals.all_tax() - totals.all_tax_due() <= slack
    and every rate: Rate {
      Amounts { net, tax } = totals.at(rate)
      net <= 0 and tax <= 0 and -slack <= tax.units - tax_cents(net.units, rate) <= slack
    }
}

pub spec fn units_of_line(goods: [Returned], line: Int) -> Int {
  goods.sum(item => if item.line == line { item.quantity.units } else { 0 })
}

// Each item is a line of the invoice, and no line comes back by more than the customer still has.
pub spec fn can_come_back(positions: [Position], goods: [Returned]) -> Bool {
  (every item in goods { 1 <= item.line <= positions.size }) and every at, position in positions {
    position.returned.units + units_of_line(goods, at + 1) <= position.quantity.units
  }
}

pub spec fn has_come_back(before: [Position], goods: [Returned], after: [Position]) -> Bool {
  after.size == before.size and every at, position in before {
    after[at].returned.units == position.returned.units + units_of_line(goods, at + 1)
      and is_same_sale(position, after[at])
      and after[at].rate == position.rate
  }
}

pub spec fn is_same_sale(a: Position, b: Position) -> Bool {
  a.quantity == b.quantity and a.goods == b.goods and a.freight == b.freight
}

pub fn after_return(positions: [Position], goods: [Returned]) -> List<Position> {
  claim succeeds == can_come_back(positions, goods)
  claim if succeeds { has_come_back(positions, goods, result) }

  var after = copy positions
  for index, item in goods {
    invariant has_come_back(positions, goods[..index], after)

    if not (1 <= item.line <= after.size) { fail BadReturn.no_such_line(index) }
    position = after[item.line - 1]
    returned = position.returned + item.quantity
    if returned > position.quantity { fail BadReturn.more_than_is_left(index) }
    after[item.line - 1] = Position { ..position, returned }
  }

  after
}
