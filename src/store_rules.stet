// The rules that `State.rules` lists, in the same order. Each is checked on every change, and one
// that ends with `proved require` is also proved of every route and job.
//
// Some repeat a test that a route makes. Keep those apart, so that one mistake can't get past both.
part of state

inline fn invoices_never_change(before: State, after: State, edit tx: Tx) {
  holds = after.invoices.all_old_rows(before.invoices, _ => false)
  kept = tx.keeps_rule("an invoice is never edited or removed", holds)
  proved require kept
}

// Older releases stored names, dates and numbers that break this rule and the next two, so the
// tables' types can't rule them out.
inline fn no_name_is_blank(before: State, after: State, edit tx: Tx) {
  imported = after.invoices.all_changes(before.invoices, (_, _, row) => {
    row is not some(invoice) or visible.shows_something(invoice.customer)
  })

  holds = imported and after.new_names.all_changes(before.new_names, (number, _, new_name) => {
    (new_name else after.invoices.get(number)?.customer) is some(name)
      and visible.shows_something(name)
  })

  kept = tx.keeps_rule("an invoice is never given a blank name", holds)
  proved require kept
}

inline fn no_invoice_predates_the_euro(before: State, after: State, edit tx: Tx) {
  holds = after.invoices.all_changes(before.invoices, (_, _, row) => {
    row is not some(invoice) or invoice.date.year >= 1999
  })

  kept = tx.keeps_rule("no new invoice is older than the euro", holds)
  proved require kept
}

inline fn no_number_hides_a_character(before: State, after: State, edit tx: Tx) {
  invoices_hold =
    after.invoices.all_changes(before.invoices, (number, _, _) => visible.hides_nothing(number))
  returns_hold =
    after.returns.all_changes(before.returns, (key, _, _) => visible.hides_nothing(key.1))
  holds = invoices_hold and returns_hold
  kept = tx.keeps_rule("a new invoice's or return's number hides no character", holds)
  proved require kept
}

inline fn returns_never_change(before: State, after: State, edit tx: Tx) {
  holds = after.returns.all_old_rows(before.returns, _ => false)
  kept = tx.keeps_rule("a return is never edited or removed", holds)
  proved require kept
}

inline fn no_more_comes_back_than_was_sold(before: State, after: State, edit tx: Tx) {
  holds = after.returns.all_changes(before.returns, ((number, _), _, credit) => {
    credit is not some(new) or after.was_sold(number, new.lines)
  })

  kept = tx.keeps_rule("no more comes back than was sold", holds)
  proved require kept
}

// Whether the goods are lines of the invoice, and all of its returns together are within what it
// sold. This doesn't use Account, so that a mistake there can't get past the rule too.
fn State.was_sold(self, number: Str, goods: [Returned]) -> Bool {
  claim result
    == (@invoices.row(number) is some(invoice)
      and (every item in goods { 1 <= item.line <= invoice.lines.size })
      and @papers(number, invoice).returns_fit())

  invoice = @invoices.get(number) else return false
  var returned = List.filled(invoice.lines.size, 0)
  returns = @returns_of(number)
  for done, (_, credit) in returns {
    invariant every at, units in returned {
      units == returns[..done].sum(row => units_of_line(row.1.lines, at + 1))
    }

    add_units(edit returned, credit.lines)
  }

  goods.all(item => 1 <= item.line <= returned.size)
    and every at, line in invoice.lines { returned[at] <= line.quantity.units }
}

fn add_units(edit by_line: List<Int>, goods: [Returned]) {
  claim by_line.size == old by_line.size
  claim every at, units in by_line { units == (old by_line)[at] + units_of_line(goods, at + 1) }

  for item in goods {
    if 1 <= item.line <= by_line.size { by_line[item.line - 1] += item.quantity.units }
  }
}

inline fn return_ends_the_run_on_its_invoice(before: State, after: State, edit tx: Tx) {
  holds = after.returns.all_changes(before.returns, ((invoice, _), _, _) => {
    after.open_run is not some(id) or not after.items.has((id, invoice))
  })

  kept = tx.keeps_rule("a return ends an open run that corrects its invoice", holds)
  proved require kept
}

// An issued document is an item of an accepted run, so this rule and the next keep it as it is.
inline fn runs_only_move_forward(before: State, after: State, edit tx: Tx) {
  holds = after.runs.all_changes(before.runs, (_, old_run, new_run) => may_become(old_run, new_run))
  kept = tx.keeps_rule("a run only moves forward, and an accepted one never changes", holds)
  proved require kept
}

// None stands for a run that isn't there.
fn may_become(before: Run?, after: Run?) -> Bool {
  new = after else return false
  previous = before else return new.status is :calculating(_)
  match previous.status {
    :calculating(_) => new.status is not :accepted(_)
    :staged => new.is_abandoned()
      or (new.status is :accepted(_) and new == Run { ..previous, status: new.status })
    :discarded | :stale => new.status == previous.status
    :accepted(_) | :nothing_to_correct => false
  }
}

inline fn staged_items_never_change(before: State, after: State, edit tx: Tx) {
  holds = after.items.all_changes(before.items, ((id, invoice), old_item, new_item) => {
    before.runs.get(id) is some(run) and match (old_item, new_item) {
      (none, _) => run.status is :calculating(_)
      (some(previous), some(new)) => run.status is :calculating(_)
        and new == Item { ..previous, new_name: after.new_names.get(invoice) }
      (_, none) => run.is_abandoned()
    }
  })

  kept = tx.keeps_rule(
    "items are only added or renamed while calculating, and only removed once abandoned",
    holds,
  )
  proved require kept
}

inline fn run_keeps_its_tariff(before: State, after: State, edit tx: Tx) {
  holds = after.tariffs.all_changes(before.tariffs, (id, _, tariff) => {
    if tariff is none {
      after.runs.get(id)?.status is not some(:calculating(_))
    } else {
      not before.runs.has(id)
    }
  })

  kept = tx.keeps_rule("a run keeps the tariff that it started with while calculating", holds)
  proved require kept
}

inline fn only_the_chief_accepts(before: State, after: State, edit tx: Tx) {
  holds = after.runs.all_changes(before.runs, (_, _, row) => {
    row is not some(run) or not run.is_accepted() or tx.role >= chief_role
  })

  kept = tx.keeps_rule("only the chief accountant accepts a run", holds)
  proved require kept
}

// The open run can't be forgotten, and no other is open.
inline fn one_run_is_open_at_a_time(before: State, after: State, edit tx: Tx) {
  holds = after.runs.all_changes(
    before.runs,
    (id, _, _) => after.is_open(id) == (after.open_run == some(id)),
  ) and (before.open_run is not some(id) or after.is_open(id) == (after.open_run == some(id)))
  tx.guard_rule("one run is open at a time", holds)
}

fn State.is_open(self, id: Str) -> Bool { @runs.get(id) is some(run) and run.is_open() }

inline fn document_numbers_follow_on(before: State, after: State, edit tx: Tx) {
  holds = if before.open_run is some(id) and after.runs.get(id) is some(run) and run.is_accepted() {
    run.first == before.issued and run.last == after.issued
  } else {
    after.issued == before.issued
  }

  tx.guard_rule("an accepted run's numbers follow on from the last one's", holds)
}

inline fn adjustments_only_change_by_being_declared(before: State, after: State, edit tx: Tx) {
  holds = after.adjustments.all_changes(before.adjustments, ((month, id), old_row, new_row) => {
    match (old_row, new_row) {
      (none, some(new)) =>
        new.declaration is none and after.runs.get(id) is some(run) and run.is_accepted()
      (some(previous), some(new)) => previous.declaration is none
        and new.totals == previous.totals
        and new.declaration is some(reference)
        and not before.declarations.has(reference)
        and after.declarations.get(reference) is some(declaration)
        and declaration.period.first <= month <= declaration.period.last()
      (_, none) => false
    }
  })

  kept = tx.keeps_rule(
    "an adjustment is of an accepted run, and only changes by going into one new declaration",
    holds,
  )
  proved require kept
}

inline fn declarations_never_change(before: State, after: State, edit tx: Tx) {
  holds = after.declarations.all_old_rows(before.declarations, _ => false)
  kept = tx.keeps_rule("a declaration is never edited or removed", holds)
  proved require kept
}

inline fn only_the_chief_declares(before: State, after: State, edit tx: Tx) {
  holds = after.declarations.all_changes(before.declarations, (_, _, _) => tx.role >= chief_role)
  kept = tx.keeps_rule("only the chief accountant declares", holds)
  proved require kept
}

inline fn declarations_equal_their_parts(before: State, after: State, edit tx: Tx) {
  holds = after.declarations.all_changes(before.declarations, (reference, _, row) => {
    row is not some(declaration) or after.equals_its_parts(reference, declaration)
  })

  tx.guard_rule("a declaration equals its parts, and leaves none open", holds)
}

fn State.equals_its_parts(self, reference: Str, declaration: Declaration) -> Bool {
  var sum = Totals()
  for (_, row) in adjustments.rows_in(@adjustments, declaration.period) {
    if (row.declaration else return false) == reference { sum.add_all(row.totals) }
  }

  sum == declaration.totals
}
