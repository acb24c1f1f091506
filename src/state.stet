// The stored data, and the rules that every change to it follows.
import server/saved_state { Tx }
import server/store
import ./account { Account }
import ./invoice { Invoice, Return }

pub type State {
  pub invoices: store.Table<Text, Invoice> = store.Table(),        // by number
  pub returns: store.Table<(Text, Text), Return> = store.Table(),  // by invoice and own number
}

pub State is store.Tables

pub const database = saved_state.Database<State>.new()

// Adds up an invoice and the documents that have followed it.
pub fn State.account(self, number: Str, invoice: Invoice) -> Account {
  var account = Account(invoice)
  for row in @returns.all().under(number) {
    account.book_return(row.value()) catch _ { panic("a return is checked before it's saved") }
  }

  account
}

pub State is saved_state.Stored {
  keeps_members = true

  fn rules(before: State, after: State, edit tx: Tx) {
    State { invoices, returns } = after  // A new table won't compile until it's listed here.

    invoices_fixed = invoices.all_old_rows(before.invoices, _ => false)
    tx.guard_rule("an invoice is never edited or removed", invoices_fixed)

    returns_fixed = returns.all_old_rows(before.returns, _ => false)
    tx.guard_rule("a return is never edited or removed", returns_fixed)
  }
}
