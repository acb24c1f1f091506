// Splitting a correction by month, so that a return's share of it is reported in the return's own.
part proofs/parts

import time { YearMonth }
import ./account { after_return, is_same_sale, units_of_line }
import ./invoice { Invoice, Return }
import ./money { Rate, Totals, tax_cents }
import ./pricing { Position, is_proper, net_cents, proper_totals, refund_cents }

pub data Part { month: YearMonth, totals: Totals }

// What the parts come to in one month, at a rate.
pub spec fn net_in(parts: [Part], month: YearMonth, rate: Rate) -> Int {
  parts.sum(part => if part.month == month { part.totals.at(rate).net.units } else { 0 })
}

pub spec fn tax_in(parts: [Part], month: YearMonth, rate: Rate) -> Int {
  parts.sum(part => if part.month == month { part.totals.at(rate).tax.units } else { 0 })
}

// Whether the parts of all months together come to `totals`, at each rate.
pub spec fn add_up_to(parts: [Part], totals: Totals) -> Bool {
  every rate: Rate {
    parts.sum(part => part.totals.at(rate).net.units) == totals.at(rate).net.units
      and parts.sum(part => part.totals.at(rate).tax.units) == totals.at(rate).tax.units
  }
}

// Whether something in `month` has happened by the end of `last`. None is before every month.
spec fn is_by(month: YearMonth, last: YearMonth?) -> Bool { last is some(end) and month <= end }

spec fn net_by(parts: [Part], last: YearMonth?, rate: Rate) -> Int {
  parts.sum(part => if is_by(part.month, last) { part.totals.at(rate).net.units } else { 0 })
}

spec fn tax_by(parts: [Part], last: YearMonth?, rate: Rate) -> Int {
  parts.sum(part => if is_by(part.month, last) { part.totals.at(rate).tax.units } else { 0 })
}

spec fn month_of(credit: Return) -> YearMonth {
  YearMonth { year: credit.date.year, month: credit.date.month }
}

spec fn credited_net_by(credits: [Return], last: YearMonth?, rate: Rate) -> Int {
  credits.sum(credit => if is_by(month_of(credit), last) {
    credit.totals.at(rate).net.units
  } else {
    0
  })
}

spec fn credited_tax_by(credits: [Return], last: YearMonth?, rate: Rate) -> Int {
  credits.sum(credit => if is_by(month_of(credit), last) {
    credit.totals.at(rate).tax.units
  } else {
    0
  })
}

// How many thousandths had come back of the line at this index.
spec fn returned_by(credits: [Return], last: YearMonth?, at: Int) -> Int {
  credits.sum(credit => if is_by(month_of(credit), last) {
    units_of_line(credit.lines, at + 1)
  } else {
    0
  })
}

// The proper invoice's net at a rate, with just the returns that are dated by then.
spec fn proper_net_by(lines: [Position], credits: [Return], last: YearMonth?, rate: Rate) -> Int {
  range_list(0, lines.size).sum(at => {
    line = lines[at]
    refund = refund_cents(line, returned_by(credits, last, at))
    if line.rate == rate { line.goods.units - refund + line.freight.units } else { 0 }
  })
}

// Whether the invoice, its returns and the parts, each up to the end of the month, add up to the
// proper invoice with just those returns, at the rates that `lines` have.
pub spec fn is_right_at(
  month: YearMonth,
  invoice: Invoice,
  lines: [Position],
  credits: [Return],
  parts: [Part],
) -> Bool {
  opaque

  every rate: Rate {
    (charged, net) = (invoice.totals.at(rate), proper_net_by(lines, credits, month, rate))
    charged.net.units + credited_net_by(credits, month, rate) + net_by(parts, month, rate) == net
      and charged.tax.units + credited_tax_by(credits, month, rate) + tax_by(parts, month, rate)
        == tax_cents(net, rate)
  }
}

// `lines` are the invoice's, at their new rates, and `earlier` has the parts of all of its earlier
// corrections.
pub fn split(
  invoice: Invoice,
  lines: [Position],
  credits: [Return],
  earlier: [Part],
) -> List<Part> {
  claim every month: YearMonth {
    month < invoice.date.year_month()
      or is_right_at(month, invoice, lines, credits, earlier + result)
  }

  // Each is for something, in a month of its own, and none is before the invoice.
  claim every part in result {
    not part.totals.is_nothing() and part.month >= invoice.date.year_month()
  }

  claim every at in 1..result.size { result[at - 1].month < result[at].month }

  first = invoice.date.year_month()
  var parts = List<Part>(), done: YearMonth? = none, month = first
  var then = lines.map(line => Position { ..line, returned: 0 }), booked = invoice.totals
  loop {
    invariant first <= month and not is_by(month, done)
    invariant every part in parts {
      is_by(part.month, done) and not part.totals.is_nothing() and part.month >= first
    }

    invariant every at in 1..parts.size { parts[at - 1].month < parts[at].month }
    invariant stand_by(done, lines, credits, then)
    invariant is_booked_by(done, invoice, credits, earlier, parts, booked)
    invariant every past: YearMonth {
      if first <= past < month { is_right_at(past, invoice, lines, credits, earlier + parts) }
    }

    spec before = parts
    book_returns(edit then, edit booked, credits, done, month)
    book_parts(edit booked, earlier, done, month)
    proper = proper_totals(then)
    missing = proper.minus(booked)
    proof no_later_parts(parts, done, month)
    if not missing.is_zero() { parts.push(Part { month, totals: missing }) }
    prove is_booked_by(month, invoice, credits, earlier, parts, proper)
    proof past_months_stay(month, invoice, lines, credits, earlier, before, parts)
    booked = proper
    done = month
    next = next_month(month, credits, earlier)
    proof right_until_next(month, next, invoice, lines, credits, earlier, parts, then, booked)
    month = next else break
  }

  parts
}

// Books the returns that are after `done`, up to the end of `month`.
fn book_returns(
  edit lines: List<Position>,
  edit booked: Totals,
  credits: [Return],
  done: YearMonth?,
  month: YearMonth,
) {
  proved require not is_by(month, done)
  claim have_come_back(old lines, credits, done, month, lines)
  claim are_credited(old booked, credits, done, month, booked)

  for index, credit in credits {
    invariant have_come_back(old lines, credits[..index], done, month, lines)
    invariant are_credited(old booked, credits[..index], done, month, booked)

    if not is_between(done, credit.date.year_month(), month) { continue }
    lines = after_return(lines, credit.lines) catch _ {
      panic("a return is checked before it's saved")
    }

    booked.add_all(credit.totals)
  }
}

fn book_parts(edit booked: Totals, parts: [Part], done: YearMonth?, month: YearMonth) {
  proved require not is_by(month, done)
  claim are_added(old booked, parts, done, month, booked)

  for index, part in parts {
    invariant are_added(old booked, parts[..index], done, month, booked)

    if is_between(done, part.month, month) { booked.add_all(part.totals) }
  }
}

fn is_between(done: YearMonth?, month: YearMonth, last: YearMonth) -> Bool {
  (done is not some(previous) or month > previous) and month <= last
}

// The first month after this one in which anything was booked.
fn next_month(month: YearMonth, credits: [Return], earlier: [Part]) -> YearMonth? {
  claim result is not some(next) or next > month
  claim is_quiet_between(month, result, credits, earlier)

  months = credits.map(credit => credit.date.year_month()) + earlier.map(part => part.month)
  months.filter(other => other > month).min()
}
