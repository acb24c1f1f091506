// The stored data, and the rules that every change to it follows.
import server/saved_state { Tx }
import server/store
import ./account { Account }
import ./invoice { Invoice, Return }
import ./run { Item, Run, Serials }
import ./tariff { Tariff }

pub data RunIndexes { work_due: store.Due }

pub RunIndexes is store.Indexes<Text, Run> {
  fn add_keys(edit self, _id: Text, run: Run) { @work_due.add(run.work_due) }
}

// An abandoned run's items share their numbers with the next run's, until they've been removed.
pub data ItemIndexes { invoice: store.Index<Text>, number: store.Index<Text> }

pub ItemIndexes is store.Indexes<(Text, Text), Item> {
  fn add_keys(edit self, key: (Text, Text), item: Item) {
    @invoice.add(key.1)
    if item.number is some(number) { @number.add(number.text()) }
  }
}

pub type State {
  pub invoices: store.Table<Text, Invoice> = store.Table(),  // by number
  pub returns: store.Table<(Text, Text), Return> = store.Table(),  // by invoice and own number
  pub runs: store.Table<Text, Run, store.InMemory, RunIndexes> = store.Table(),  // by id
  pub tariffs: store.Table<Text, Frozen<Tariff>> = store.Table(),  // by run, while it's calculated
  // by run and invoice
  pub items: store.Table<(Text, Text), Item, store.InMemory, ItemIndexes> = store.Table(),
  pub open_run: Text? = none,  // the run that's being calculated, or is staged
  pub issued: Serials = Serials {},
}

pub State is store.Tables

pub const chief_role = 1

pub const database = saved_state.Database<State>.new()

// Adds up an invoice and the documents that have followed it.
pub fn State.account(self, number: Str, invoice: Invoice) -> Account {
  var account = Account(invoice)
  for row in @returns.all().under(number) {
    account.book_return(row.value()) catch _ { panic("a return is checked before it's saved") }
  }

  // Runs are in the order that they were accepted, since only one is open at a time.
  for row in @items.all_with_key(it => it.invoice, number) {
    date = @run(row.key().0).issued_on() else continue
    account.book_correction(row.value().correction, date)
  }

  account
}

// For an id that's stored, and so can't be unknown.
pub fn State.run(self, id: Str) -> Run { @runs.get(id) else panic("a run is never removed") }

pub State is saved_state.Stored {
  keeps_members = true

  fn rules(before: State, after: State, edit tx: Tx) {
    // A new table won't compile until it's listed here.
    State { invoices, returns, runs: _, tariffs: _, items: _, open_run: _, issued: _ } = after

    invoices_fixed = invoices.all_old_rows(before.invoices, _ => false)
    tx.guard_rule("an invoice is never edited or removed", invoices_fixed)

    returns_fixed = returns.all_old_rows(before.returns, _ => false)
    tx.guard_rule("a return is never edited or removed", returns_fixed)
  }
}
