// Putting a customer's name right. An invoice is never edited, so its new name is kept beside it.
import error
import ./invoice { Invoice, Name }
import ./state { State }

pub fn current_name(state: State, number: Str, invoice: Invoice) -> Name {
  state.new_names.get(number) else invoice.customer
}

pub fn rename(edit state: State, number: Str, name: Name) {
  invoice = error.found(state.invoices.get(number))
  if name == current_name(state, number, invoice) { return }
  if name == invoice.customer {
    state.new_names.remove(number)
  } else {
    state.new_names.put(number, name)
  }

  // A run that's still calculating may have passed this invoice, but has shown no document yet.
  if state.open_run is some(id) and state.run(id).status is :calculating(_) {
    new_name = state.new_names.get(number)
    _ = state.items.update((id, number), item => { item.new_name = new_name })
  }
}
