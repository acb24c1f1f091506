// Which rows a period has, as the proofs see them.
part of adjustments

spec fn period_rows(adjustments: Adjustments, period: Period) -> [Row] {
  opaque

  claim lists_period(result, adjustments, period)

  adjustments.entries().filter(row => period.has(row.0.0))
}

spec fn lists_period(rows: [Row], adjustments: Adjustments, period: Period) -> Bool {
  are_in_order(rows)
    and (every (key, row) in rows {
      period.has(key.0) and identical(adjustments.row(key), some(row))
    })
    and every key: (YearMonth, Text) {
      if period.has(key.0) and adjustments.row(key) is not none {
        any row in rows { row.0 == key }
      }
    }
}
