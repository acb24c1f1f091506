// Lemmas about Totals.
part of money

pub proof fn equal_if_so_at_each_rate(a: Totals, b: Totals) {
  claim (a == b) == every rate: Rate { a.at(rate) == b.at(rate) }
}
