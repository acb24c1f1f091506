// Putting a customer's name right. An invoice is never edited, so its new name is kept beside it.
import error
import ./invoice { Invoice, Name }
import ./state { State }

pub fn current_name(state: State, number: Str, invoice: Invoice) -> Name {
  state.new_names.get(number) else invoice.customer
}

pub fn rename(edit state: State, number: Str, name: Name) {
  invoice = error.found(state.invoices.get(number))
  if name == current_name(state, number, invoice) { return }
  if name == invoice.customer {
    state.new_names.remove(number)
  } else {
    state.new_names.put(number, name)
  }
}
