// The rules for a customer's name. An invoice is never edited, so a new name is kept beside it.
import error
import ./inputs { invalid }
import ./invoice { Invoice, Name }
import ./run { Item }
import ./state { State, is_sound_change, issued_numbers_stay, papers_stay, runs_keep_numbers }
import ./visible

// Call this for a new invoice's name, and before any change of name.
pub fn check_name(field: Str, name: Name) {
  if not visible.shows_something(name) { fail invalid(field, "needs a visible character") }
}

pub fn current_name(state: State, number: Str, invoice: Invoice) -> Name {
  state.new_names.get(number) else invoice.customer
}

// An invoice that's sent again may have its imported name or its current one.
pub fn is_known_as(state: State, number: Str, invoice: Invoice, name: Name) -> Bool {
  name == invoice.customer or name == current_name(state, number, invoice)
}

pub fn rename(edit state: State, number: Str, name: Name) {
  claim succeeds == ((old state).invoices.row(number) is not none)
  claim if succeeds { is_sound_change(old state, state) }
  claim if state.invoices.row(number) is some(invoice) {
    current_name(state, number, invoice) == name
      and (current_name(old state, number, invoice) != name or identical(state, old state))
  }

  claim only_renames(old state, state, number)

  // A run works from an invoice's papers, so it has no more to correct than it had.
  claim every other: Text, invoice: Invoice {
    identical(state.papers(other, invoice), (old state).papers(other, invoice))
  }

  invoice = error.found(state.invoices.get(number))
  if name == current_name(state, number, invoice) { return }
  if name == invoice.customer {
    state.new_names.remove(number)
  } else {
    state.new_names.put(number, name)
  }

  // A run that's still calculating may have passed this invoice, but has shown no document yet.
  if state.open_run is some(id) and state.run(id).status is :calculating(_) {
    new_name = state.new_names.get(number)
    _ = state.items.update((id, number), item => { item.new_name = new_name })
  }

  proof papers_stay(old state, state)
  proof issued_numbers_stay(old state, state)
  proof runs_keep_numbers(old state.items, state.items)
}

// Nothing differs but that invoice's name, and the copy of it in a run that has no result yet.
spec fn only_renames(before: State, after: State, number: Str) -> Bool {
  identical(after, State { ..before, new_names: after.new_names, items: after.items })
    and after.new_names.differs_only_at(before.new_names, number)
    and every key: (Text, Text) {
      identical(after.items.row(key), before.items.row(key))
        or (key.1 == number
          and before.runs.row(key.0) is some(run)
          and not run.has_result()
          and before.items.row(key) is some(previous)
          and after.items.row(key) is some(item)
          and identical(item, Item { ..previous, new_name: item.new_name }))
    }
}
