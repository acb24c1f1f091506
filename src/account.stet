// Where one invoice stands after all the documents that have followed it.
import time { Date, YearMonth }
import ./invoice { Invoice, Return, Returned, ReturnedLines, Units }
import ./money { Amounts, Euros, Rate, Totals, adds_up, tax_cents }
import ./papers { Papers }
import ./parts { Part, add_up_to }
import ./pricing {
  Position, is_near_refund, is_proper, net_cents, owed_cents, proper_totals, refund_cents,
  returned_lines, sold_cents,
}

// `charged` and `charged_rates` are the invoice's own totals and its lines' rates, and `booked` is
// the sum of the invoice and those documents.
pub type Account {
  pub readonly positions: List<Position>,
  pub readonly charged: Totals,
  pub readonly charged_rates: List<Rate>,
  pub readonly booked: Totals,
  pub readonly last_corrected: Date? = none,
}

pub fn Account.new(invoice: Invoice) -> Account {
  claim Papers { invoice, returns: [], corrections: [] }.come_to(result)

  positions = pricing.positions_of(invoice.lines, invoice.discount, invoice.freight)
  charged_rates = invoice.lines.map(line => line.rate)
  Account { positions, charged: invoice.totals, charged_rates, booked: invoice.totals }
}

// What the documents ought to add up to.
pub fn Account.proper(self) -> Totals { proper_totals(@positions) }

// Each case has the index of the item in the return that's at fault.
pub type BadReturn = no_such_line(Int) | more_than_is_left(Int)

// What a return of these goods is worth, at the rates that the invoice has now.
pub fn Account.credit_for(self, goods: [Returned]) -> Totals {
  claim succeeds == can_come_back(@positions, goods)
  claim if succeeds {
    @is_credit_for(goods, result) and result.all_net() == -worth_cents(@positions, goods)
  }

  after = after_return(@positions, goods)
  proof worth_is_what_is_no_longer_owed(@positions, goods, after)
  credit = proper_totals(after).minus(@proper())
  credit
}

// Whether `credit` is just what the goods take off the proper invoice, at each rate.
pub spec fn Account.is_credit_for(self, goods: [Returned], credit: Totals) -> Bool {
  any after: List<Position> {
    has_come_back(@positions, goods, after) and leads_to(@positions, credit, after)
  }
}

pub spec fn leads_to(before: [Position], credit: Totals, after: [Position]) -> Bool {
  every rate: Rate {
    (was, now) = (net_cents(before, rate), net_cents(after, rate))
    credit.at(rate).net.units == now - was
      and credit.at(rate).tax.units == tax_cents(now, rate) - tax_cents(was, rate)
  }
}

// What the goods are worth before tax, after their share of the discount.
pub spec fn worth_cents(positions: [Position], goods: [Returned]) -> Int {
  range_list(0, positions.size).sum(at => {
    line = positions[at]
    refund_cents(line, line.returned.units + units_of_line(goods, at + 1))
      - refund_cents(line, line.returned.units)
  })
}

proof fn worth_is_what_is_no_longer_owed(before: [Position], goods: [Returned], after: [Position]) {
  require has_come_back(before, goods, after)
  claim worth_cents(before, goods)
    == before.sum(line => owed_cents(line)) - after.sum(line => owed_cents(line))

  all = range_list(0, before.size)
  prove worth_cents(before, goods) == all.sum(at => owed_cents(before[at]) - owed_cents(after[at]))
}

// What a return's sender says of its credit note.
pub type Stated = printed(Totals) | at_current_rates | nothing

pub type BadReturnTotals = needed | rate_unknown | not_a_credit | not_the_worth | wrong_tax

// What a return credits: the totals that are printed on its credit note, or else ours.
pub fn Account.credit_note(self, date: Date, goods: ReturnedLines, stated: Stated) -> Return {
  claim succeeds
    == (can_come_back(@positions, goods) and match stated {
      :printed(totals) => could_be_printed(totals, @positions, goods)
      :at_current_rates => not @was_corrected_after(date)
      :nothing => not @was_corrected_after(date) and @has_charged_rates(goods)
    })

  claim if succeeds {
    result.date == date
      and result.lines == goods
      and if stated is :printed(totals) {
        identical(result.totals, totals)
      } else {
        @is_credit_for(goods, result.totals)
      }
  }

  worth = @credit_for(goods)
  :printed(totals) = stated else {
    // Its credit note came before the correction, so it can't have been at the rates of today.
    if @last_corrected is some(corrected) and date < corrected { fail BadReturnTotals.needed }

    // The billing system may have copied the invoice's rate, or have used the corrected one.
    is_rerated = goods.any(item => @positions[item.line - 1].rate != @charged_rates[item.line - 1])
    if is_rerated and stated is :nothing { fail BadReturnTotals.rate_unknown }
    return Return { date, lines: goods, totals: worth }
  }

  // The rates aren't compared with the invoice's. A credit note at the wrong rate was still
  // issued, and a correction has to know what it really gave back.
  allowance = pricing.rounding_allowance(lines_named(goods, @positions.size))
  if totals.rows().any(row => row.net > 0 or row.tax > 0) { fail BadReturnTotals.not_a_credit }
  if (totals.net() - worth.net()).abs() > allowance { fail BadReturnTotals.not_the_worth }
  gap = totals.minus(totals.with_tax())
  if gap.tax().abs() > allowance or not gap.is_within(allowance) { fail BadReturnTotals.wrong_tax }
  Return { date, lines: goods, totals }
}

// How many of an invoice's lines the goods are from. Several items may name the same one.
fn lines_named(goods: [Returned], line_count: Size) -> Size {
  claim result == range_list(0, line_count).count(at => units_of_line(goods, at + 1) > 0)

  named = Set.of(goods.map(item => item.line))
  List.filled_by(line_count, at => at + 1).count(line => named.has(line))
}

spec fn Account.was_corrected_after(self, date: Date) -> Bool {
  @last_corrected is some(corrected) and corrected > date
}

// Whether each of the goods is now at the rate that the invoice charged for it.
pub spec fn Account.has_charged_rates(self, goods: [Returned]) -> Bool {
  every item in goods {
    @positions.get(item.line - 1)?.rate == @charged_rates.get(item.line - 1)
  }
}

// Printed totals charge nothing, give back what the goods are worth, and have the tax of their own
// rates, to within 3 cents for each line of the invoice that has some goods back. That's at each
// rate, and at all of them together. Nothing limits which rates those are.
pub spec fn could_be_printed(totals: Totals, positions: [Position], goods: [Returned]) -> Bool {
  slack = 3 * range_list(0, positions.size).count(at => units_of_line(goods, at + 1) > 0)
  -slack <= totals.all_net() + worth_cents(positions, goods) <= slack
    and -slack <= totals.all_tax() - totals.all_tax_due() <= slack
    and every rate: Rate {
      Amounts { net, tax } = totals.at(rate)
      net <= 0 and tax <= 0 and -slack <= tax.units - tax_cents(net.units, rate) <= slack
    }
}

pub fn Account.book_return(edit self, credit: Return) {
  claim succeeds == can_come_back(old @positions, credit.lines)
  claim if succeeds {
    has_come_back(old @positions, credit.lines, @positions)
      and adds_up(old @booked, credit.totals, @booked)
      and @last_corrected == old @last_corrected
      and identical(@charged, old @charged)
      and @charged_rates == old @charged_rates
  }

  @positions = after_return(@positions, credit.lines)
  @booked.add_all(credit.totals)
}

pub spec fn units_of_line(goods: [Returned], line: Int) -> Int {
  goods.sum(item => if item.line == line { item.quantity.units } else { 0 })
}

// Each item is a line of the invoice, and no line comes back by more than the customer still has.
pub spec fn can_come_back(positions: [Position], goods: [Returned]) -> Bool {
  (every item in goods { 1 <= item.line <= positions.size }) and every at, position in positions {
    position.returned.units + units_of_line(goods, at + 1) <= position.quantity.units
  }
}

pub spec fn has_come_back(before: [Position], goods: [Returned], after: [Position]) -> Bool {
  after.size == before.size and every at, position in before {
    after[at].returned.units == position.returned.units + units_of_line(goods, at + 1)
      and is_same_sale(position, after[at])
      and after[at].rate == position.rate
  }
}

pub spec fn is_same_sale(a: Position, b: Position) -> Bool {
  a.quantity == b.quantity and a.goods == b.goods and a.freight == b.freight
}

pub fn after_return(positions: [Position], goods: [Returned]) -> List<Position> {
  claim succeeds == can_come_back(positions, goods)
  claim if succeeds { has_come_back(positions, goods, result) }

  var after = copy positions
  for index, item in goods {
    invariant has_come_back(positions, goods[..index], after)

    if not (1 <= item.line <= after.size) { fail BadReturn.no_such_line(index) }
    position = after[item.line - 1]
    returned = position.returned + item.quantity
    if returned > position.quantity { fail BadReturn.more_than_is_left(index) }
    after[item.line - 1] = Position { ..position, returned }
  }

  after
}

// A line whose rate a correction changes. `quantity` and `net` leave out what has come back.
pub data RateChange { line: Int, quantity: Units, net: Euros, old_rate: Rate, new_rate: Rate }

// Whether `changes` has each line whose rate differs in `rates`, once and in order, and no other.
pub spec fn lists_changes(changes: [RateChange], positions: [Position], rates: [Rate]) -> Bool {
  rates.size == positions.size
    and changes.map(change => change.line - 1)
      == range_list(0, rates.size).filter(at => rates[at] != positions[at].rate)
    and every change in changes {
      positions.get(change.line - 1) is some(position)
        and change.quantity.units == position.quantity.units - position.returned.units
        and change.net.units == owed_cents(position)
        and change.old_rate == position.rate
        and rates.get(change.line - 1) == some(change.new_rate)
    }
}

// `rates` has the rate of every line from now on, and `difference` is what has to be issued. That
// may be nothing, as when the goods have all come back, or two equal lines swap their rates.
// `parts` is none until it's been split, and stays so if an older release staged it.
pub data Correction {
  rates: List<Rate>,
  changes: List<RateChange>,
  difference: Totals,
  parts: List<Part>? = none,
}

// One that wasn't split is all in its invoice's month.
pub spec fn Correction.parts_from(self, invoice_month: YearMonth) -> [Part] {
  if @parts is some(parts) { return parts }
  if @difference.is_nothing() { [] } else { [Part { month: invoice_month, totals: @difference }] }
}

pub spec fn Correction.equals_its_parts(self) -> Bool {
  @parts is not some(parts) or add_up_to(parts, @difference)
}

pub fn Correction.all_parts(self, invoice_month: YearMonth) -> List<Part> {
  claim identical(result, @parts_from(invoice_month))

  if @parts is some(parts) { return parts }
  if @difference.is_zero() { [] } else { [Part { month: invoice_month, totals: @difference }] }
}

// Whether what's booked, plus the correction, is the proper invoice at the correction's rates.
pub spec fn Account.is_settled_by(self, correction: Correction) -> Bool {
  any after: List<Position> {
    has_rates(@positions, correction.rates, after) and @comes_to_proper(correction, after)
  }
}

pub spec fn Account.comes_to_proper(self, correction: Correction, lines: [Position]) -> Bool {
  every rate: Rate {
    (booked, difference) = (@booked.at(rate), correction.difference.at(rate))
    booked.net.units + difference.net.units == net_cents(lines, rate)
      and booked.tax.units + difference.tax.units == tax_cents(net_cents(lines, rate), rate)
  }
}

// `wanted` has the proper rate of each line that's being classified. The other lines keep the rates
// that they have now. Returns none if the invoice needs no correction.
pub fn Account.correction(self, wanted: [Rate?]) -> Correction? {
  require wanted.size == @positions.size
  claim if result is some(correction) {
    correction.rates.size == wanted.size
      and every at, rate in correction.rates { rate == (wanted[at] else @positions[at].rate) }
  }

  claim if result is some(correction) {
    @is_settled_by(correction) and lists_changes(correction.changes, @positions, correction.rates)
  }

  // An invoice that's right gets nothing, and no other is passed over.
  spec has_wanted_rates = every at, position in @positions {
    wanted[at] is none or wanted[at] == some(position.rate)
  }

  claim (result is none) == (has_wanted_rates and @is_right())

  // If no rate changes, it's for just what's left to correct.
  claim if has_wanted_rates and result is some(correction) {
    correction.changes.is_empty()
      and every rate: Rate { correction.difference.at(rate) == @to_correct().at(rate) }
  }

  rates = List.filled_by(wanted.size, at => wanted[at] else @positions[at].rate)
  corrected = at_rates(@positions, rates)
  difference = proper_totals(corrected).minus(@booked)
  changes = rate_changes(@positions, rates)
  if changes.is_empty() and @to_correct().is_zero() { return none }
  Correction { rates, changes, difference }
}

// Whether the documents need no correction, if the lines are at the right rates.
pub spec fn Account.is_right(self) -> Bool {
  is_proper(@booked, @positions) or (@last_corrected is none and @has_near_refunds())
}

// What a run would have to issue even if it changed no rate. Only a printed return can leave any.
pub fn Account.to_correct(self) -> Totals {
  claim result.is_nothing() == @is_right()
  claim @is_right() or every rate: Rate {
    (booked, net) = (@booked.at(rate), net_cents(@positions, rate))
    booked.net.units + result.at(rate).net.units == net
      and booked.tax.units + result.at(rate).tax.units == tax_cents(net, rate)
  }

  missing = @proper().minus(@booked)
  if missing.is_zero() or @is_only_rounded() { Totals() } else { missing }
}

pub spec fn Account.has_near_refunds(self) -> Bool {
  every rate: Rate {
    (booked, charged) = (@booked.at(rate), @charged.at(rate))
    (net, tax) = (booked.net.units - charged.net.units, booked.tax.units - charged.tax.units)
    is_near_refund(net, tax, @positions, rate)
  }
}

// Nobody is sent a document just because their invoice or their returns were rounded in another
// way. But once an invoice has been corrected, it's held to the cent.
fn Account.is_only_rounded(self) -> Bool {
  claim result == (@last_corrected is none and @has_near_refunds())

  if @last_corrected is not none { return false }
  sold = @positions.map(position => Position { ..position, returned: 0 })
  prove every rate: Rate { net_cents(sold, rate) == sold_cents(@positions, rate) }
  ours = @proper().minus(proper_totals(sold))
  gap = @booked.minus(@charged).minus(ours)
  prove @has_near_refunds() == is_rounding_of_returns(gap, @positions)
  is_within_returned_lines(gap, @positions)
}

spec fn is_rounding_of_returns(gap: Totals, lines: [Position]) -> Bool {
  every rate: Rate {
    slack = 3 * returned_lines(lines, rate)
    -slack <= gap.at(rate).net.units <= slack and -slack <= gap.at(rate).tax.units <= slack
  }
}

fn is_within_returned_lines(gap: Totals, lines: [Position]) -> Bool {
  claim result == is_rounding_of_returns(gap, lines)

  gap.rows().all(row => {
    count = lines.count(line => line.rate == row.rate and line.returned > 0)
    max(row.net.abs(), row.tax.abs()) <= pricing.rounding_allowance(count)
  })
}

pub fn Account.book_correction(edit self, correction: Correction, date: Date) {
  require correction.rates.size == @positions.size
  claim has_rates(old @positions, correction.rates, @positions)
    and adds_up(old @booked, correction.difference, @booked)
    and @last_corrected == some(date)
    and identical(@charged, old @charged)
    and @charged_rates == old @charged_rates

  @positions = at_rates(@positions, correction.rates)
  @booked.add_all(correction.difference)
  @last_corrected = date
}

pub spec fn has_rates(before: [Position], rates: [Rate], after: [Position]) -> Bool {
  after.size == before.size and rates.size == before.size and every at, position in before {
    is_same_sale(position, after[at])
      and after[at].returned == position.returned
      and after[at].rate == rates[at]
  }
}

pub fn at_rates(positions: [Position], rates: [Rate]) -> List<Position> {
  require rates.size == positions.size
  claim has_rates(positions, rates, result)

  List.filled_by(positions.size, at => Position { ..positions[at], rate: rates[at] })
}

fn rate_changes(positions: [Position], rates: [Rate]) -> List<RateChange> {
  require rates.size == positions.size
  claim result.is_empty() == every at, position in positions { rates[at] == position.rate }
  claim lists_changes(result, positions, rates)

  var changes = List<RateChange>()
  for at, position in positions {
    if rates[at] == position.rate { continue }
    changes.push(RateChange {
      line: at + 1,
      quantity: position.quantity - position.returned,
      net: position.net(),
      old_rate: position.rate,
      new_rate: rates[at],
    })
  }

  changes
}
