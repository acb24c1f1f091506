// Lemmas about the tables.
part of state

// A new return is added to its own invoice's papers, wherever its number sorts.
pub proof fn return_is_added(
  before: State,
  after: State,
  key: (Text, Text),
  credit: Return,
  invoice: Invoice,
) {
  require before.returns.row(key) is none, identical(after.returns.row(key), some(credit))
  require after.returns.differs_only_at(before.returns, key)
  require identical(after.issued_rows(key.0), before.issued_rows(key.0))
  claim after.papers(key.0, invoice).add_return_to(before.papers(key.0, invoice), credit)

  rows = after.return_rows(key.0)
  prove any row in rows { row.0 == key }
  if rows.find_where(row => row.0 == key) is some(at) {
    prove identical(rows[at].1, credit)
    same_rows(rows.without(at), before.return_rows(key.0))
  }
}

// An invoice keeps its corrections through a change that leaves its issued items alone.
pub proof fn corrections_stay(before: State, after: State, number: Str) {
  require every key: (Text, Text) {
    if key.1 == number { identical(after.issued_item(key), before.issued_item(key)) }
  }

  claim identical(after.issued_rows(number), before.issued_rows(number))

  same_rows(after.issued_rows(number), before.issued_rows(number))
}

proof fn returns_stay(before: State, after: State, number: Str) {
  require every key: (Text, Text) {
    if key.0 == number { identical(after.returns.row(key), before.returns.row(key)) }
  }

  claim identical(after.return_rows(number), before.return_rows(number))

  same_rows(after.return_rows(number), before.return_rows(number))
}

pub spec fn issues_nothing(before: State, after: State) -> Bool {
  every key: (Text, Text) { identical(after.issued_item(key), before.issued_item(key)) }
}

pub proof fn papers_stay(before: State, after: State) {
  require issues_nothing(before, after), identical(after.returns, before.returns)
  claim every number: Text, invoice: Invoice {
    identical(after.papers(number, invoice), before.papers(number, invoice))
  } by {
    corrections_stay(before, after, number)
  }
}

// A return only changes its own invoice's papers.
pub proof fn other_papers_stay(before: State, after: State, key: (Text, Text)) {
  require issues_nothing(before, after), after.returns.differs_only_at(before.returns, key)
  claim every number: Text, invoice: Invoice {
    if number != key.0 {
      identical(after.papers(number, invoice), before.papers(number, invoice))
    }
  } by {
    corrections_stay(before, after, number)
    returns_stay(before, after, number)
  }
}

// `after` is `before` with the run `id` accepted.
pub spec fn accepts(before: State, after: State, id: Str) -> Bool {
  before.open_run == some(id)
    and after.open_run is none
    and after.is_accepted(id)
    and after.runs.differs_only_at(before.runs, id)
    and identical(after.items, before.items)
    and identical(after.returns, before.returns)
    and identical(after.invoices, before.invoices)
}

proof fn accepted_item_comes_last(
  before: State,
  after: State,
  key: (Text, Text),
  item: Item,
  invoice: Invoice,
) {
  require before.has_one_open_run(), accepts(before, after, key.0)
  require identical(before.items.row(key), some(item))
  claim identical(
    after.papers(key.1, invoice),
    before.papers(key.1, invoice).with_correction(item.correction),
  )

  same_rows(after.issued_rows(key.1), before.issued_rows(key.1) + [(key, item)])
}

pub proof fn accepting_settles(before: State, after: State, id: Str) {
  require before.has_one_open_run(), before.has_sound_items(), accepts(before, after, id)
  claim settles_what_it_corrects(before, after)

  prove every key: (Text, Text), item: Item, invoice: Invoice {
    if key.0 == id and identical(before.items.row(key), some(item)) {
      identical(
        after.papers(key.1, invoice),
        before.papers(key.1, invoice).with_correction(item.correction),
      )
    }
  } by {
    accepted_item_comes_last(before, after, key, item, invoice)
  }
}

pub proof fn papers_equal_their_parts(state: State) {
  claim if state.has_sound_items() {
    every number: Text, invoice: Invoice { state.papers(number, invoice).equal_their_parts() }
  }
}

pub proof fn issued_numbers_stay(before: State, after: State) {
  require issues_nothing(before, after), after.issued == before.issued
  claim if before.issued_numbers_are_exact() { after.issued_numbers_are_exact() }
}

// Editing one run's items leaves the other runs their numbers.
pub proof fn other_runs_keep_numbers(before: Items, after: Items, edited: Text) {
  require every key: (Text, Text) {
    key.0 == edited or identical(after.row(key), before.row(key))
  }

  claim every id: Text, first: Serials, last: Serials {
    if id != edited and has_its_numbers(before, id, first, last) {
      has_its_numbers(after, id, first, last)
    }
  }
}

pub proof fn runs_keep_numbers(before: Items, after: Items) {
  require every key: (Text, Text) { after.row(key)?.number == before.row(key)?.number }
  claim every id: Text, first: Serials, last: Serials {
    if has_its_numbers(before, id, first, last) { has_its_numbers(after, id, first, last) }
  }
}

pub proof fn new_run_has_its_numbers(items: Items, id: Text, first: Serials) {
  require every key: (Text, Text) { key.0 != id or items.row(key) is none }
  claim has_its_numbers(items, id, first, first)
}

pub proof fn accepting_leaves_no_gap(before: State, after: State, id: Text) {
  require accepts(before, after, id), not before.is_accepted(id)
  require before.issued_numbers_are_exact(), every kind: Kind { before.issued.last_of(kind) >= 0 }
  require has_its_numbers(before.items, id, before.issued, after.issued)
  claim after.issued_numbers_are_exact() and every kind: Kind { after.issued.last_of(kind) >= 0 }
}

// Partway through a walk of a run's items, `done` has those that come before all that are `left`.
pub spec fn State.is_partway_through_run(
  self,
  id: Str,
  done: [((Text, Text), Item)],
  left: SpecMap<(Text, Text), Item>,
) -> Bool {
  are_in_order(done)
    and (every (key, item) in done {
      key.0 == id
        and identical(@items.row(key), some(item))
        and every later: (Text, Text) { not left.has(later) or key < later }
    })
    and every key: (Text, Text) {
      if key.0 == id and @items.row(key) is not none {
        left.has(key) or any earlier in done { earlier.0 == key }
      }
    }
}
