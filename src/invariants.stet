// What claims say about the stored data as a whole. None of this runs.
part of state

pub spec fn State.is_accepted(self, id: Str) -> Bool { @runs.row(id)?.status is some(:accepted(_)) }

pub spec fn State.issued_item(self, key: (Text, Text)) -> Item? {
  if @is_accepted(key.0) { @items.row(key) } else { none }
}

pub spec fn State.return_rows(self, number: Str) -> [((Text, Text), Return)] {
  opaque

  claim are_in_order(result)
  claim every (key, credit) in result {
    key.0 == number and identical(@returns.row(key), some(credit))
  }

  claim every key: (Text, Text) {
    if key.0 == number and @returns.row(key) is not none {
      any row in result { row.0 == key }
    }
  }

  @returns.entries().filter(row => row.0.0 == number)
}

pub spec fn State.issued_rows(self, number: Str) -> [((Text, Text), Item)] {
  opaque

  claim are_in_order(result)
  claim every (key, item) in result {
    key.1 == number and @is_accepted(key.0) and identical(@items.row(key), some(item))
  }

  claim every key: (Text, Text) {
    if key.1 == number and @is_accepted(key.0) and @items.row(key) is not none {
      any row in result { row.0 == key }
    }
  }

  @items.entries().filter(row => row.0.1 == number and @is_accepted(row.0.0))
}

// Every stored return of the invoice, and its item in every accepted run.
pub spec fn State.papers(self, number: Str, invoice: Invoice) -> Papers {
  Papers {
    invoice,
    returns: @return_rows(number).map(row => row.1),
    corrections: @issued_rows(number).map(row => row.1.correction),
  }
}

pub spec fn are_in_order<V: Exact>(rows: [((Text, Text), V)]) -> Bool {
  every j in 0..rows.size {
    every i in 0..j { rows[i].0 < rows[j].0 }
  }
}
