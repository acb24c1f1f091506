// What proofs need to know about a walk through any table.

pub spec fn are_in_order<K: Ordered + Exact, V: Exact>(rows: [(K, V)]) -> Bool {
  every j in 0..rows.size {
    every i in 0..j { rows[i].0 < rows[j].0 }
  }
}

// Two walks in the order of their keys are the same if they have the same rows.
pub proof fn same_rows<K: Ordered + Exact, V: Exact>(a: [(K, V)], b: [(K, V)]) {
  require are_in_order(a), are_in_order(b)
  require every row in a {
    any other in b { identical(row, other) }
  }

  require every row in b {
    any other in a { row.0 == other.0 }
  }

  claim identical(a, b)
  decreases a.size

  if a.size > 0 { same_rows(a[..a.size - 1], b[..b.size - 1]) }
}
