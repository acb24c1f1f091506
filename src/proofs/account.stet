// Lemmas about an Account.
part of account

proof fn worth_is_what_is_no_longer_owed(before: [Position], goods: [Returned], after: [Position]) {
  require has_come_back(before, goods, after)
  claim worth_cents(before, goods)
    == before.sum(line => owed_cents(line)) - after.sum(line => owed_cents(line))

  all = range_list(0, before.size)
  prove worth_cents(before, goods) == all.sum(at => owed_cents(before[at]) - owed_cents(after[at]))
}
