// Lemmas about the tables.
part of state

// Two walks in the order of their keys are the same if they have the same rows.
proof fn same_rows<V: Exact>(a: [((Text, Text), V)], b: [((Text, Text), V)]) {
  require are_in_order(a), are_in_order(b)
  require every row in a {
    any other in b { identical(row, other) }
  }

  require every row in b {
    any other in a { row.0 == other.0 }
  }

  claim identical(a, b)
  decreases a.size

  if a.size > 0 {
    prove b.size > 0
    prove a[a.size - 1].0 == b[b.size - 1].0
    prove identical(a[a.size - 1], b[b.size - 1])
    same_rows(a[..a.size - 1], b[..b.size - 1])
  } else {
    prove b.size == 0 by {
      if b.size > 0 {
        prove any other in a { b[0].0 == other.0 }
      }
    }
  }
}

// A new return is added to its own invoice's papers, wherever its number sorts.
pub proof fn return_is_added(
  before: State,
  after: State,
  key: (Text, Text),
  credit: Return,
  invoice: Invoice,
) {
  require before.returns.row(key) is none, identical(after.returns.row(key), some(credit))
  require after.returns.differs_only_at(before.returns, key)
  require identical(after.issued_rows(key.0), before.issued_rows(key.0))
  claim after.papers(key.0, invoice).add_return_to(before.papers(key.0, invoice), credit)

  rows = after.return_rows(key.0)
  prove any row in rows { row.0 == key }
  if rows.find_where(row => row.0 == key) is some(at) {
    prove identical(rows[at].1, credit)
    same_rows(rows.without(at), before.return_rows(key.0))
    prove identical(
      after.papers(key.0, invoice).returns.without(at),
      before.papers(key.0, invoice).returns,
    )
  }
}

// An invoice keeps its corrections through a change that leaves its issued items alone.
pub proof fn corrections_stay(before: State, after: State, number: Str) {
  require every key: (Text, Text) {
    if key.1 == number { identical(after.issued_item(key), before.issued_item(key)) }
  }

  claim identical(after.issued_rows(number), before.issued_rows(number))

  same_rows(after.issued_rows(number), before.issued_rows(number))
}
