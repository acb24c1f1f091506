// The stored data, and the rules that every change to it follows.
import server/saved_state { Tx }
import server/store
import ./invoice { Invoice }

pub type State {
  pub invoices: store.Table<Text, Invoice> = store.Table(),  // by number
}

pub State is store.Tables

pub const database = saved_state.Database<State>.new()

pub State is saved_state.Stored {
  keeps_members = true

  fn rules(before: State, after: State, edit tx: Tx) {
    State { invoices } = after  // A new table won't compile until it's listed here.

    invoices_fixed = invoices.all_old_rows(before.invoices, _ => false)
    tx.guard_rule("an invoice is never edited or removed", invoices_fixed)
  }
}
