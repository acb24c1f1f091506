// Lemmas about the tables.
part of state

// Two walks in the order of their keys are the same if they have the same rows.
proof fn same_rows<V: Exact>(a: [((Text, Text), V)], b: [((Text, Text), V)]) {
  require are_in_order(a), are_in_order(b)
  require every row in a {
    any other in b { identical(row, other) }
  }

  require every row in b {
    any other in a { row.0 == other.0 }
  }

  claim identical(a, b)
  decreases a.size

  if a.size > 0 {
    prove b.size > 0
    prove a[a.size - 1].0 == b[b.size - 1].0
    prove identical(a[a.size - 1], b[b.size - 1])
    same_rows(a[..a.size - 1], b[..b.size - 1])
  } else {
    prove b.size == 0 by {
      if b.size > 0 {
        prove any other in a { b[0].0 == other.0 }
      }
    }
  }
}
