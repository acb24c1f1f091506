// Lemmas that carry what's proved of an Account over to the papers that it adds up.
part of papers

pub proof fn return_fits(before: Papers, account: Account, credit: Return, after: Papers) {
  require before.come_to(account), can_come_back(account.positions, credit.lines)
  require after.add_return_to(before, credit)
  claim after.returns_fit() and account.positions.size == before.invoice.lines.size
}

pub proof fn settled_as_its_account_is(papers: Papers, account: Account) {
  require papers.come_to(account)
  claim papers.are_settled() == is_proper(account.booked, account.positions)
}

pub proof fn rounded_as_its_account_is(papers: Papers, account: Account) {
  require papers.come_to(account)
  claim papers.are_only_rounded() == (account.last_corrected is none and account.has_near_refunds())

  prove papers.refund_nearly(account.positions) == account.has_near_refunds()
}

pub proof fn correction_puts_right(papers: Papers, account: Account, correction: Correction) {
  require papers.come_to(account), account.is_settled_by(correction)
  require lists_changes(correction.changes, account.positions, correction.rates)
  claim papers.are_put_right_by(correction)

  corrected = papers.with_correction(correction)
  prove every after: List<Position> {
    if has_rates(account.positions, correction.rates, after)
        and account.comes_to_proper(correction, after) {
      corrected.are_settled()
    }
  } by {
    prove corrected.stand_at(after)
    prove corrected.add_up_to(after)
  }
}

pub proof fn correction_is_split(
  papers: Papers,
  account: Account,
  correction: Correction,
  lines: [Position],
) {
  require papers.come_to(account), account.is_settled_by(correction)
  require has_rates(account.positions, correction.rates, lines)
  require correction.parts is some(parts) and every month: YearMonth {
    month < papers.invoice.date.year_month()
      or is_right_at(month, papers.invoice, lines, papers.returns, papers.parts() + parts)
  }

  claim papers.are_split_by(correction)

  corrected = papers.with_correction(correction)
  split = correction.parts_from(papers.invoice.date.year_month())
  prove corrected.stand_at(lines)
  prove identical(corrected.parts(), papers.parts() + split)
  prove corrected.add_up_monthly_to(lines)
  if papers.equal_their_parts() {
    prove account.comes_to_proper(correction, lines)
    right_in_the_end(papers.invoice, lines, papers.returns, papers.parts() + split)
    parts_sum_as_corrections_do(papers.corrections, papers.invoice.date.year_month())
    prove add_up_to(split, correction.difference)
  }
}

proof fn parts_sum_as_corrections_do(corrections: [Correction], month: YearMonth) {
  require every correction in corrections { correction.equals_its_parts() }
  claim every rate: Rate {
    parts = corrections.flat_map(correction => correction.parts_from(month))
    parts.sum(part => part.totals.at(rate).net.units)
        == corrections.sum(correction => correction.difference.at(rate).net.units)
      and parts.sum(part => part.totals.at(rate).tax.units)
        == corrections.sum(correction => correction.difference.at(rate).tax.units)
  }

  decreases corrections.size

  if corrections.size > 0 {
    parts_sum_as_corrections_do(corrections[..corrections.size - 1], month)
  }
}

pub proof fn calculated_return_settles(
  before: Papers,
  account: Account,
  credit: Return,
  after: Papers,
) {
  require before.come_to(account), after.add_return_to(before, credit)
  claim if before.are_settled() and account.is_credit_for(credit.lines, credit.totals) {
    after.are_settled()
  }

  settled_as_its_account_is(before, account)
  prove every positions: List<Position> {
    if before.are_settled()
        and has_come_back(account.positions, credit.lines, positions)
        and leads_to(account.positions, credit.totals, positions) {
      after.are_settled()
    }
  } by {
    prove after.stand_at(positions)
    prove after.add_up_to(positions)
  }
}
