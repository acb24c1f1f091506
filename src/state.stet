// The stored data, and the rules that every change to it follows.
part store_rules, invariants, proofs/state

import time { YearMonth }
import server/saved_state { Tx }
import server/store
import ./account { Account, units_of_line }
import ./adjustments { Adjustments }
import ./declarations { Declaration, Declarations }
import ./invoice { Invoice, Name, Return, Returned }
import ./matching { Matches }
import ./money { Totals }
import ./papers { Papers }
import ./proofs/walks { are_in_order, same_rows }
import ./run { Item, Kind, Number, Run, Serials }
import ./tariff { Tariff }
import ./visible

pub data RunIndexes { work_due: store.Due }

pub RunIndexes is store.Indexes<Text, Run> {
  fn add_keys(edit self, _id: Text, run: Run) { @work_due.add(run.work_due) }
}

// An abandoned run's items share their numbers with the next run's, until they've been removed.
pub data ItemIndexes {
  invoice: store.Index<Text>,
  number: store.Index<Text>,
  month: store.Index<YearMonth>,
}

pub ItemIndexes is store.Indexes<(Text, Text), Item> {
  fn add_keys(edit self, key: (Text, Text), item: Item) {
    claim every number: Text {
      @invoice.has(number) == ((old self).invoice.has(number) or number == key.1)
    }

    @invoice.add(key.1)
    if item.number is some(number) { @number.add(number.text()) }
    for part in item.parts() { @month.add(part.month) }
  }
}

pub type State {
  pub invoices: store.Table<Text, Invoice> = store.Table(),  // by number
  pub new_names: store.Table<Text, Name> = store.Table(),  // by invoice, unless it's as imported
  pub returns: store.Table<(Text, Text), Return> = store.Table(),  // by invoice and own number
  pub runs: store.Table<Text, Run, store.InMemory, RunIndexes> = store.Table(),  // by id
  pub tariffs: store.Table<Text, Frozen<Tariff>> = store.Table(),  // by run, while it's calculated
  // by run and invoice
  pub items: store.Table<(Text, Text), Item, store.InMemory, ItemIndexes> = store.Table(),
  pub matches: Matches = store.Table(),
  pub adjustments: Adjustments = store.Table(),
  pub declarations: Declarations = store.Table(),
  pub open_run: Text? = none,  // the run that's being calculated, or is staged
  pub issued: Serials = Serials {},
}

pub State is store.Tables

pub const chief_role = 1

pub const database = saved_state.Database<State>.new()

pub fn State.returns_of(self, number: Str) -> List<((Text, Text), Return)> {
  claim identical(result, @return_rows(number))

  rows = @returns.all().under(number).to_list()
  proof same_rows(rows, @return_rows(number))
  rows
}

// In the order that their runs were accepted, since only one is open at a time.
pub fn State.issued_items(self, number: Str) -> List<((Text, Text), Item)> {
  claim identical(result, @issued_rows(number))

  var rows = @items.all_with_key(it => it.invoice, number).to_list()
  prove are_in_order(rows)
  rows.retain(row => @runs.get(row.0.0) is some(run) and run.is_accepted())
  proof same_rows(rows, @issued_rows(number))
  rows
}

// Adds up an invoice and the documents that have followed it.
pub fn State.account(self, number: Str, invoice: Invoice) -> Account {
  claim @papers(number, invoice).come_to(result)

  var account = Account(invoice)
  returns = @returns_of(number)
  for done, (_, credit) in returns {
    invariant Papers {
      invoice,
      returns: returns[..done].map(row => row.1),
      corrections: [],
    }.come_to(account)

    account.book_return(credit) catch _ { panic("a return is checked before it's saved") }
  }

  items = @issued_items(number)
  for done, ((id, _), item) in items {
    invariant Papers {
      invoice,
      returns: returns.map(row => row.1),
      corrections: items[..done].map(row => row.1.correction),
    }.come_to(account)

    account.book_correction(
      item.correction,
      @run(id).issued_on() else panic("its run was accepted"),
    )
  }

  account
}

// For an id that's stored, and so can't be unknown.
pub fn State.run(self, id: Str) -> Run { @runs.get(id) else panic("a run is never removed") }

pub State is saved_state.Stored {
  keeps_members = true

  // store_rules.stet has each of these.
  fn rules(before: State, after: State, edit tx: Tx) {
    // A new table won't compile until it's listed here.
    State {
      invoices: _,
      new_names: _,
      returns: _,
      runs: _,
      tariffs: _,
      items: _,
      matches: _,
      adjustments: _,
      declarations: _,
      open_run: _,
      issued: _,
    } = after

    invoices_never_change(before, after, edit tx)
    no_name_is_blank(before, after, edit tx)
    no_invoice_predates_the_euro(before, after, edit tx)
    no_number_hides_a_character(before, after, edit tx)

    returns_never_change(before, after, edit tx)
    no_more_comes_back_than_was_sold(before, after, edit tx)
    return_ends_the_run_on_its_invoice(before, after, edit tx)

    runs_only_move_forward(before, after, edit tx)
    staged_items_never_change(before, after, edit tx)
    run_keeps_its_tariff(before, after, edit tx)
    only_the_chief_accepts(before, after, edit tx)
    one_run_is_open_at_a_time(before, after, edit tx)
    document_numbers_follow_on(before, after, edit tx)

    adjustments_only_change_by_being_declared(before, after, edit tx)
    declarations_never_change(before, after, edit tx)
    only_the_chief_declares(before, after, edit tx)
    declarations_equal_their_parts(before, after, edit tx)

    // This is too slow to check as the server runs, so it's only proved.
    if not tx.skips_proof {
      proved require is_sound_change(before, after)
    }
  }
}
