// A tax period, which is a month such as 2026-01 or a quarter such as 2026-Q1.
import time { YearMonth }

pub type Span = month | quarter

pub data Period { first: YearMonth, span: Span } where span is :month or first.month % 3 == 1

// The period that a month is in.
pub fn Period.new(month: YearMonth, span: Span) -> Period {
  claim result.span == span and result.has(month)

  first = if span is :month { month.month } else { month.month - (month.month - 1) % 3 }
  Period { first: YearMonth { ..month, month: first }, span }
}

pub spec fn Period.has(self, month: YearMonth) -> Bool {
  match @span {
    :month => month == @first
    :quarter => month.year == @first.year and (month.month - 1) / 3 == (@first.month - 1) / 3
  }
}

pub fn Period.last(self) -> YearMonth {
  claim every month: YearMonth { @has(month) == (@first <= month <= result) }

  if @span is :month { @first } else { YearMonth { ..@first, month: @first.month + 2 } }
}

pub fn Period.months(self) -> List<YearMonth> {
  claim every month: YearMonth { @has(month) == result.has(month) }
  claim every j in 0..result.size {
    every i in 0..j { result[i] < result[j] }
  }

  if @span is :month { return [@first] }
  [@first, YearMonth { ..@first, month: @first.month + 1 }, @last()]
}

pub fn Period.text(self) -> Text {
  match @span {
    :month => "{@first}"
    :quarter => "{@first.year.zero_pad(4)}-Q{(@first.month + 2) / 3}"
  }
}

pub fn Period.parse(text: Str) -> Period? {
  if YearMonth.parse(text) is some(month) { return Period(month, :month) }
  (year, quarter) = text.cut_text("-Q")
  first_month = match try quarter {
    "1" => "01"
    "2" => "04"
    "3" => "07"
    "4" => "10"
    else => return none
  }

  Period(try YearMonth.parse("{year}-{first_month}"), :quarter)
}
