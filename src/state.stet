// The stored data, and the rules that every change to it follows.
part invariants, proofs/state

import time { YearMonth }
import server/saved_state { Tx }
import server/store
import ./account { Account, units_of_line }
import ./adjustments { Adjustments }
import ./declarations { Declaration, Declarations }
import ./invoice { Invoice, Name, Return, Returned }
import ./matching { Matches }
import ./money { Totals }
import ./papers { Papers }
import ./run { Item, Kind, Number, Run, Serials }
import ./tariff { Tariff }
import ./visible

pub data RunIndexes { work_due: store.Due }

pub RunIndexes is store.Indexes<Text, Run> {
  fn add_keys(edit self, _id: Text, run: Run) { @work_due.add(run.work_due) }
}

// An abandoned run's items share their numbers with the next run's, until they've been removed.
pub data ItemIndexes {
  invoice: store.Index<Text>,
  number: store.Index<Text>,
  month: store.Index<YearMonth>,
}

pub ItemIndexes is store.Indexes<(Text, Text), Item> {
  fn add_keys(edit self, key: (Text, Text), item: Item) {
    claim every number: Text {
      @invoice.has(number) == ((old self).invoice.has(number) or number == key.1)
    }

    @invoice.add(key.1)
    if item.number is some(number) { @number.add(number.text()) }
    for part in item.parts() { @month.add(part.month) }
  }
}

pub type State {
  pub invoices: store.Table<Text, Invoice> = store.Table(),  // by number
  pub new_names: store.Table<Text, Name> = store.Table(),  // by invoice, unless it's as imported
  pub returns: store.Table<(Text, Text), Return> = store.Table(),  // by invoice and own number
  pub runs: store.Table<Text, Run, store.InMemory, RunIndexes> = store.Table(),  // by id
  pub tariffs: store.Table<Text, Frozen<Tariff>> = store.Table(),  // by run, while it's calculated
  // by run and invoice
  pub items: store.Table<(Text, Text), Item, store.InMemory, ItemIndexes> = store.Table(),
  pub matches: Matches = store.Table(),
  pub adjustments: Adjustments = store.Table(),
  pub declarations: Declarations = store.Table(),
  pub open_run: Text? = none,  // the run that's being calculated, or is staged
  pub issued: Serials = Serials {},
}

pub State is store.Tables

pub const chief_role = 1

pub const database = saved_state.Database<State>.new()

pub fn State.returns_of(self, number: Str) -> List<((Text, Text), Return)> {
  claim identical(result, @return_rows(number))

  rows = @returns.all().under(number).to_list()
  proof same_rows(rows, @return_rows(number))
  rows
}

// In the order that their runs were accepted, since only one is open at a time.
pub fn State.issued_items(self, number: Str) -> List<((Text, Text), Item)> {
  claim identical(result, @issued_rows(number))

  var rows = @items.all_with_key(it => it.invoice, number).to_list()
  prove are_in_order(rows)
  rows.retain(row => @runs.get(row.0.0)?.status is some(:accepted(_)))
  proof same_rows(rows, @issued_rows(number))
  rows
}

// Adds up an invoice and the documents that have followed it.
pub fn State.account(self, number: Str, invoice: Invoice) -> Account {
  claim @papers(number, invoice).come_to(result)

  var account = Account(invoice)
  returns = @returns_of(number)
  for done, (_, credit) in returns {
    invariant Papers {
      invoice,
      returns: returns[..done].map(row => row.1),
      corrections: [],
    }.come_to(account)

    account.book_return(credit) catch _ { panic("a return is checked before it's saved") }
  }

  items = @issued_items(number)
  for done, ((id, _), item) in items {
    invariant Papers {
      invoice,
      returns: returns.map(row => row.1),
      corrections: items[..done].map(row => row.1.correction),
    }.come_to(account)

    account.book_correction(
      item.correction,
      @run(id).issued_on() else panic("its run was accepted"),
    )
  }

  account
}

// For an id that's stored, and so can't be unknown.
pub fn State.run(self, id: Str) -> Run { @runs.get(id) else panic("a run is never removed") }

pub State is saved_state.Stored {
  keeps_members = true

  fn rules(before: State, after: State, edit tx: Tx) {
    // A new table won't compile until it's listed here.
    State {
      invoices,
      new_names,
      returns,
      runs,
      tariffs,
      items,
      matches: _,
      adjustments,
      declarations,
      open_run,
      issued,
    } = after

    invoices_fixed = invoices.all_old_rows(before.invoices, _ => false)
    kept_invoices_fixed = tx.keeps_rule("an invoice is never edited or removed", invoices_fixed)
    proved require kept_invoices_fixed

    returns_fixed = returns.all_old_rows(before.returns, _ => false)
    kept_returns_fixed = tx.keeps_rule("a return is never edited or removed", returns_fixed)
    proved require kept_returns_fixed

    // Older releases stored such numbers, names and dates, so the tables' types can't rule them
    // out.
    numbers_visible = invoices.all_changes(
      before.invoices,
      (number, _, _) => visible.hides_nothing(number),
    ) and returns.all_changes(before.returns, (key, _, _) => visible.hides_nothing(key.1))
    kept_numbers_visible =
      tx.keeps_rule("a new invoice's or return's number hides no character", numbers_visible)
    proved require kept_numbers_visible

    names_visible = invoices.all_changes(before.invoices, (_, _, row) => {
      row is not some(invoice) or visible.shows_something(invoice.customer)
    })
      and new_names.all_changes(before.new_names, (number, _, new_name) => {
        (new_name else invoices.get(number)?.customer) is some(name)
          and visible.shows_something(name)
      })

    kept_names_visible = tx.keeps_rule("an invoice is never given a blank name", names_visible)
    proved require kept_names_visible

    dates_possible = invoices.all_changes(before.invoices, (_, _, row) => {
      row is not some(invoice) or invoice.date.year >= 1999
    })

    kept_dates_possible = tx.keeps_rule("no new invoice is older than the euro", dates_possible)
    proved require kept_dates_possible

    returns_fit = returns.all_changes(before.returns, ((number, _), _, credit) => {
      credit is not some(new) or after.was_sold(number, new.lines)
    })

    kept_returns_fit = tx.keeps_rule("no more comes back than was sold", returns_fit)
    proved require kept_returns_fit

    // An issued document is an item of an accepted run, so these two rules keep it as it is.
    steps_allowed =
      runs.all_changes(before.runs, (_, old_run, new_run) => may_become(old_run, new_run))
    kept_steps_allowed =
      tx.keeps_rule("a run only moves forward, and an accepted one never changes", steps_allowed)
    proved require kept_steps_allowed

    items_fixed = items.all_changes(before.items, ((id, invoice), old_item, new_item) => {
      before.runs.get(id) is some(run) and match (old_item, new_item) {
        (none, _) => run.status is :calculating(_)
        (some(previous), some(new)) => run.status is :calculating(_)
          and new == Item { ..previous, new_name: new_names.get(invoice) }
        (_, none) => run.is_abandoned()
      }
    })

    kept_items_fixed = tx.keeps_rule(
      "items are only added or renamed while calculating, and only removed once abandoned",
      items_fixed,
    )
    proved require kept_items_fixed

    tariffs_fixed = tariffs.all_changes(before.tariffs, (id, _, tariff) => {
      if tariff is none {
        runs.get(id)?.status is not some(:calculating(_))
      } else {
        not before.runs.has(id)
      }
    })

    kept_tariffs_fixed =
      tx.keeps_rule("a run keeps the tariff that it started with while calculating", tariffs_fixed)
    proved require kept_tariffs_fixed

    chief_accepts = runs.all_changes(before.runs, (_, _, run) => {
      run?.status is not some(:accepted(_)) or tx.role >= chief_role
    })

    kept_chief_accepts = tx.keeps_rule("only the chief accountant accepts a run", chief_accepts)
    proved require kept_chief_accepts

    // The open run can't be forgotten, and no other is open.
    one_open = runs.all_changes(
      before.runs,
      (id, _, _) => after.is_open(id) == (open_run == some(id)),
    ) and (before.open_run is not some(id) or after.is_open(id) == (open_run == some(id)))

    tx.guard_rule("one run is open at a time", one_open)

    returns_noticed = returns.all_changes(before.returns, ((invoice, _), _, _) => {
      open_run is not some(id) or not items.has((id, invoice))
    })

    kept_returns_noticed =
      tx.keeps_rule("a return ends an open run that corrects its invoice", returns_noticed)
    proved require kept_returns_noticed

    numbers_follow = if before.open_run is some(id)
        and runs.get(id) is some(run)
        and run.status is :accepted(_) {
      run.first == before.issued and run.last == issued
    } else {
      issued == before.issued
    }

    tx.guard_rule("an accepted run's numbers follow on from the last one's", numbers_follow)

    adjustments_fixed = adjustments.all_changes(
      before.adjustments,
      ((month, id), old_row, new_row) => {
        match (old_row, new_row) {
          (none, some(new)) =>
            new.declaration is none and runs.get(id)?.status is some(:accepted(_))
          (some(previous), some(new)) => previous.declaration is none
            and new.totals == previous.totals
            and new.declaration is some(reference)
            and not before.declarations.has(reference)
            and declarations.get(reference) is some(declaration)
            and declaration.period.first <= month <= declaration.period.last()
          (_, none) => false
        }
      },
    )

    kept_adjustments_fixed = tx.keeps_rule(
      "an adjustment is of an accepted run, and only changes by going into one new declaration",
      adjustments_fixed,
    )
    proved require kept_adjustments_fixed

    declarations_fixed = declarations.all_old_rows(before.declarations, _ => false)
    kept_declarations_fixed =
      tx.keeps_rule("a declaration is never edited or removed", declarations_fixed)
    proved require kept_declarations_fixed

    chief_declares =
      declarations.all_changes(before.declarations, (_, _, _) => tx.role >= chief_role)
    kept_chief_declares = tx.keeps_rule("only the chief accountant declares", chief_declares)
    proved require kept_chief_declares

    declarations_add_up = declarations.all_changes(before.declarations, (reference, _, row) => {
      row is not some(declaration) or after.equals_its_parts(reference, declaration)
    })

    tx.guard_rule("a declaration equals its parts, and leaves none open", declarations_add_up)

    // This is too slow to check as the server runs, so it's only proved.
    if not tx.skips_proof {
      proved require is_sound_change(before, after)
    }
  }
}

// Whether the goods are lines of the invoice, and all of its returns together are within what it
// sold. This doesn't use Account, so that a mistake there can't get past the rule too.
fn State.was_sold(self, number: Str, goods: [Returned]) -> Bool {
  claim result
    == (@invoices.row(number) is some(invoice)
      and (every item in goods { 1 <= item.line <= invoice.lines.size })
      and @papers(number, invoice).returns_fit())

  invoice = @invoices.get(number) else return false
  var returned = List.filled(invoice.lines.size, 0)
  returns = @returns_of(number)
  for done, (_, credit) in returns {
    invariant every at, units in returned {
      units == returns[..done].sum(row => units_of_line(row.1.lines, at + 1))
    }

    add_units(edit returned, credit.lines)
  }

  goods.all(item => 1 <= item.line <= returned.size)
    and every at, line in invoice.lines { returned[at] <= line.quantity.units }
}

fn add_units(edit by_line: List<Int>, goods: [Returned]) {
  claim by_line.size == old by_line.size
  claim every at, units in by_line { units == (old by_line)[at] + units_of_line(goods, at + 1) }

  for item in goods {
    if 1 <= item.line <= by_line.size { by_line[item.line - 1] += item.quantity.units }
  }
}

fn State.equals_its_parts(self, reference: Str, declaration: Declaration) -> Bool {
  var sum = Totals()
  for (_, row) in adjustments.rows_in(@adjustments, declaration.period) {
    if (row.declaration else return false) == reference { sum.add_all(row.totals) }
  }

  sum == declaration.totals
}

fn State.is_open(self, id: Str) -> Bool { @runs.get(id) is some(run) and run.is_open() }

// None stands for a run that isn't there.
fn may_become(before: Run?, after: Run?) -> Bool {
  new = after else return false
  previous = before else return new.status is :calculating(_)
  match previous.status {
    :calculating(_) => new.status is not :accepted(_)
    :staged => new.is_abandoned()
      or (new.status is :accepted(_) and new == Run { ..previous, status: new.status })
    :discarded | :stale => new.status == previous.status
    :accepted(_) | :nothing_to_correct => false
  }
}
