// What holds partway through a split, and the lemmas that take it from one month to the next.
part of parts

// Whether `then` has the lines as they stood at the end of `last`.
spec fn stand_by(last: YearMonth?, lines: [Position], credits: [Return], then: [Position]) -> Bool {
  then.size == lines.size and every at, line in lines {
    is_same_sale(line, then[at])
      and then[at].rate == line.rate
      and then[at].returned.units == returned_by(credits, last, at)
  }
}

spec fn is_booked_by(
  last: YearMonth?,
  invoice: Invoice,
  credits: [Return],
  earlier: [Part],
  parts: [Part],
  booked: Totals,
) -> Bool {
  every rate: Rate {
    charged = invoice.totals.at(rate)
    booked.at(rate).net.units
        == charged.net.units
          + credited_net_by(credits, last, rate)
          + net_by(earlier, last, rate)
          + net_by(parts, last, rate)
      and booked.at(rate).tax.units
        == charged.tax.units
          + credited_tax_by(credits, last, rate)
          + tax_by(earlier, last, rate)
          + tax_by(parts, last, rate)
  }
}

// These three say what's added by the months after `done`, up to the end of `last`.
spec fn have_come_back(
  before: [Position],
  credits: [Return],
  done: YearMonth?,
  last: YearMonth,
  after: [Position],
) -> Bool {
  after.size == before.size and every at, line in before {
    is_same_sale(line, after[at])
      and after[at].rate == line.rate
      and after[at].returned.units - line.returned.units
        == returned_by(credits, last, at) - returned_by(credits, done, at)
  }
}

spec fn are_credited(
  before: Totals,
  credits: [Return],
  done: YearMonth?,
  last: YearMonth,
  after: Totals,
) -> Bool {
  every rate: Rate {
    after.at(rate).net.units - before.at(rate).net.units
        == credited_net_by(credits, last, rate) - credited_net_by(credits, done, rate)
      and after.at(rate).tax.units - before.at(rate).tax.units
        == credited_tax_by(credits, last, rate) - credited_tax_by(credits, done, rate)
  }
}

spec fn are_added(
  before: Totals,
  parts: [Part],
  done: YearMonth?,
  last: YearMonth,
  after: Totals,
) -> Bool {
  every rate: Rate {
    after.at(rate).net.units - before.at(rate).net.units
        == net_by(parts, last, rate) - net_by(parts, done, rate)
      and after.at(rate).tax.units - before.at(rate).tax.units
        == tax_by(parts, last, rate) - tax_by(parts, done, rate)
  }
}

// Nothing is dated after `month` and before `next`, or after it at all if that's none.
spec fn is_quiet_between(
  month: YearMonth,
  next: YearMonth?,
  credits: [Return],
  parts: [Part],
) -> Bool {
  (every credit in credits {
    month_of(credit) <= month or (next is some(first) and first <= month_of(credit))
  })
    and every part in parts {
      part.month <= month or (next is some(first) and first <= part.month)
    }
}

proof fn no_later_parts(parts: [Part], done: YearMonth?, month: YearMonth) {
  require not is_by(month, done), every part in parts { is_by(part.month, done) }
  claim every rate: Rate {
    net_by(parts, month, rate) == net_by(parts, done, rate)
      and tax_by(parts, month, rate) == tax_by(parts, done, rate)
  }
}

// A part changes nothing before its month.
proof fn past_months_stay(
  month: YearMonth,
  invoice: Invoice,
  lines: [Position],
  credits: [Return],
  earlier: [Part],
  before: [Part],
  after: [Part],
) {
  require identical(after, before)
    or (after.last() is some(new) and new.month == month and identical(after, before + [new]))
  claim every past: YearMonth {
    if past < month and is_right_at(past, invoice, lines, credits, earlier + before) {
      is_right_at(past, invoice, lines, credits, earlier + after)
    }
  }
}

// A month's end that's right stays so until something more is booked.
proof fn right_until_next(
  month: YearMonth,
  next: YearMonth?,
  invoice: Invoice,
  lines: [Position],
  credits: [Return],
  earlier: [Part],
  parts: [Part],
  then: [Position],
  booked: Totals,
) {
  require stand_by(month, lines, credits, then), is_proper(booked, then)
  require is_booked_by(month, invoice, credits, earlier, parts, booked)
  require is_quiet_between(month, next, credits, earlier),
    every part in parts { part.month <= month }
  claim every later: YearMonth {
    if month <= later and (next is not some(first) or later < first) {
      is_right_at(later, invoice, lines, credits, earlier + parts)
    }
  } by {
    prove every at: Int {
      returned_by(credits, later, at) == returned_by(credits, month, at)
    }

    prove is_booked_by(later, invoice, credits, earlier, parts, booked)
    proper_net_is_that_of_its_lines(later, lines, credits, then)
  }
}

proof fn proper_net_is_that_of_its_lines(
  month: YearMonth,
  lines: [Position],
  credits: [Return],
  then: [Position],
) {
  require stand_by(month, lines, credits, then)
  claim every rate: Rate {
    proper_net_by(lines, credits, month, rate) == net_cents(then, rate)
  }
}

pub const last_month = YearMonth { year: 9999, month: 12 }

// By the last month that there is, everything has been booked.
pub proof fn right_in_the_end(
  invoice: Invoice,
  lines: [Position],
  credits: [Return],
  parts: [Part],
) {
  require is_right_at(last_month, invoice, lines, credits, parts)
  require every at, line in lines {
    line.returned.units == credits.sum(credit => units_of_line(credit.lines, at + 1))
  }

  claim every rate: Rate {
    (charged, net) = (invoice.totals.at(rate), net_cents(lines, rate))
    charged.net.units
          + credits.sum(credit => credit.totals.at(rate).net.units)
          + parts.sum(part => part.totals.at(rate).net.units)
        == net
      and charged.tax.units
          + credits.sum(credit => credit.totals.at(rate).tax.units)
          + parts.sum(part => part.totals.at(rate).tax.units)
        == tax_cents(net, rate)
  }

  proper_net_is_that_of_its_lines(last_month, lines, credits, lines)
}
