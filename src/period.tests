test "a period reads back from its text" (month: YearMonth, span: Span) {
  period = Period(month, span)
  expect Period.parse(period.text()) == some(period)
}

test "a quarter has three months" {
  quarter = Period.parse("2026-Q4") else panic("that's a quarter")
  expect "{quarter.first} {quarter.last()}" == "2026-10 2026-12"
}

test "anything else isn't a period" {
  for text in ["2026-13", "2026-00", "2026-1", "2026-01-15", "26-01", "+026-01", "2026", ""] {
    expect Period.parse(text) is none
  }

  for text in ["2026-Q5", "2026-Q0", "2026-q1", "2026-Q01", "2026-Q1 ", "26-Q1", "-Q1", "é-Q1"] {
    expect Period.parse(text) is none
  }
}
