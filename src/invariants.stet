// What claims say about the stored data as a whole. None of this runs.
part of state

// `State.rules` has this proved of every change.
pub spec fn is_sound_change(before: State, after: State) -> Bool {
  if before.is_valid() {
    after.is_valid()
      and settles_what_it_corrects(before, after)
      and stages_current_names(before, after)
  }
}

pub proof fn new_state_is_valid() { claim State {}.is_valid() }

pub spec fn State.is_valid(self) -> Bool {
  @has_one_open_run()
    and @has_sound_items()
    and @has_sound_numbers()
    and stages_current_names(self, self)
}

// Whenever a correction is issued, it becomes its invoice's latest, and the invoice's documents
// then add up to the proper invoice. So do its parts, at every month's end.
spec fn settles_what_it_corrects(before: State, after: State) -> Bool {
  every key: (Text, Text) {
    if before.issued_item(key) is none and after.issued_item(key) is some(item) {
      after.invoices.row(key.1) is some(invoice)
        and before.papers(key.1, invoice).are_put_right_by(item.correction)
        and identical(
          after.papers(key.1, invoice),
          before.papers(key.1, invoice).with_correction(item.correction),
        )
        and after.papers(key.1, invoice).are_settled()
        and after.papers(key.1, invoice).are_right_each_month()
    }
  }
}

// A run's items have their invoices' current names while it's calculating, and as it's staged.
spec fn stages_current_names(before: State, after: State) -> Bool {
  every key: (Text, Text) {
    if before.runs.row(key.0)?.status is some(:calculating(_))
        and after.items.row(key) is some(item) {
      item.new_name == after.new_names.row(key.1)
    }
  }
}

// No run is open but `open_run`, and that's the latest.
pub spec fn State.has_one_open_run(self) -> Bool {
  every id: Text {
    if @runs.row(id) is some(run) {
      run.is_open() == (@open_run == some(id)) and (@open_run is not some(open) or id <= open)
    } else {
      @open_run != some(id)
    }
  }
}

// Each item has a run and an invoice, and equals its parts. While that run is open it still puts
// the invoice right.
pub spec fn State.has_sound_items(self) -> Bool {
  every key: (Text, Text) {
    if @items.row(key) is some(item) {
      @runs.row(key.0) is not none
        and @invoices.row(key.1) is some(invoice)
        and item.is_labeled_for(invoice)
        and item.correction.equals_its_parts()
        and (@open_run != some(key.0)
          or (@papers(key.1, invoice).are_put_right_by(item.correction)
            and @papers(key.1, invoice).are_split_by(item.correction)))
    }
  }
}

// The issued documents have each number from 1 to the last of its series exactly once, and the open
// run goes on from there.
pub spec fn State.has_sound_numbers(self) -> Bool {
  @issued_numbers_are_exact()
    and (every kind: Kind { @issued.last_of(kind) >= 0 })
    and every id: Text {
      if @runs.row(id) is some(run) and not run.is_abandoned() {
        has_its_numbers(@items, id, run.first, run.last)
          and (@open_run != some(id) or run.first == @issued)
      }
    }
}

pub spec fn State.issued_number(self, key: (Text, Text)) -> Number? { @issued_item(key)?.number }

pub spec fn State.issued_numbers_are_exact(self) -> Bool {
  opaque

  (every key: (Text, Text) {
    if @issued_number(key) is some(number) { number.is_between(Serials {}, @issued) }
  })
    and (every key: (Text, Text), other: (Text, Text) {
      if @issued_number(key) is some(number) and @issued_number(other) == some(number) {
        key == other
      }
    })
    and every number: Number {
      if number.is_between(Serials {}, @issued) {
        any key: (Text, Text) { @issued_number(key) == some(number) }
      }
    }
}

pub type Items = store.Table<(Text, Text), Item, store.InMemory, ItemIndexes>

// The run's items have each number after `first` and up to `last` exactly once, and no other.
pub spec fn has_its_numbers(items: Items, id: Text, first: Serials, last: Serials) -> Bool {
  opaque

  (every kind: Kind { first.last_of(kind) <= last.last_of(kind) })
    and (every key: (Text, Text) {
      if key.0 == id and items.row(key)?.number is some(number) { number.is_between(first, last) }
    })
    and (every key: (Text, Text), other: (Text, Text) {
      if key.0 == id
          and other.0 == id
          and items.row(key)?.number is some(number)
          and items.row(other)?.number == some(number) {
        key == other
      }
    })
    and every number: Number {
      if number.is_between(first, last) {
        any key: (Text, Text) { key.0 == id and items.row(key)?.number == some(number) }
      }
    }
}

pub spec fn State.is_accepted(self, id: Text) -> Bool {
  @runs.contents().get(id)?.status is some(:accepted(_))
}

pub spec fn State.issued_item(self, key: (Text, Text)) -> Item? {
  if @is_accepted(key.0) { @items.row(key) } else { none }
}

pub spec fn State.return_rows(self, number: Str) -> [((Text, Text), Return)] {
  opaque

  claim are_in_order(result)
  claim every (key, credit) in result {
    key.0 == number and identical(@returns.row(key), some(credit))
  }

  claim every key: (Text, Text) {
    if key.0 == number and @returns.row(key) is not none {
      any row in result { row.0 == key }
    }
  }

  @returns.entries().filter(row => row.0.0 == number)
}

pub spec fn State.issued_rows(self, number: Str) -> [((Text, Text), Item)] {
  opaque

  claim are_in_order(result)
  claim every (key, item) in result {
    key.1 == number and @is_accepted(key.0) and identical(@items.row(key), some(item))
  }

  claim every key: (Text, Text) {
    if key.1 == number and @is_accepted(key.0) and @items.row(key) is not none {
      any row in result { row.0 == key }
    }
  }

  @items.entries().filter(row => row.0.1 == number and @is_accepted(row.0.0))
}

pub spec fn State.run_rows(self, id: Str) -> [((Text, Text), Item)] {
  opaque

  claim are_in_order(result)
  claim every (key, item) in result { key.0 == id and identical(@items.row(key), some(item)) }
  claim every key: (Text, Text) {
    if key.0 == id and @items.row(key) is not none {
      any row in result { row.0 == key }
    }
  }

  @items.entries().filter(row => row.0.0 == id)
}

// Every stored return of the invoice, and its item in every accepted run.
pub spec fn State.papers(self, number: Str, invoice: Invoice) -> Papers {
  Papers {
    invoice,
    returns: @return_rows(number).map(row => row.1),
    corrections: @issued_rows(number).map(row => row.1.correction),
  }
}
