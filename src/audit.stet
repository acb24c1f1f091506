// Listing the parts that are behind a tax period.
import codec
import format { Flat }
import json { Json }
import time { YearMonth }
import ./adjustments
import ./period { Period }
import ./run { Item }
import ./state { State }
import ./summary { MonthTotal }

pub data PartView {
  amounts: Flat<MonthTotal>,
  invoice: Text,
  run: Text,
  document: Text?,
  declaration: Text?,
}

pub PartView is Json

pub data PartPage { parts: List<PartView>, next: Text? }
pub PartPage is Json { writes_null = true }

// A page ends early once its parts have this many rows of totals, as one of large documents does.
const rows_per_page = 50_000

// By month, then by run, and then by invoice. The store's own pages can't be used, since a quarter
// may have one item three times.
pub fn page(state: State, period: Period, cursor: Str, limit: Int) -> PartPage {
  start = place_of(cursor, period)
  var parts = List<PartView>(), rows = 0
  for ((month, run), adjustment) in adjustments.rows_in(state.adjustments, period) {
    var items = state.items.all_with_key(it => it.month, month).under(run)
    if start is some(place) and month <= place.month {
      if month < place.month or run < place.run { continue }
      items = items.after((place.run, place.invoice))
    }

    for row in take items {
      if parts.last() is some(last) and (parts.size >= limit or rows >= rows_per_page) {
        next = cursor_after(last)
        return PartPage { parts, next }
      }

      part = view(month, row.key(), row.value(), adjustment.declaration)
      rows += part.amounts.value.totals.size
      parts.push(part)
    }
  }

  PartPage { parts, next: none }
}

fn view(month: YearMonth, key: (Text, Text), item: Item, declaration: Text?) -> PartView {
  parts = item.parts()
  part = parts.first_where(each => each.month == month) else panic("it was found by that month")
  PartView {
    amounts: Flat(MonthTotal(month, part.totals)),
    invoice: key.1,
    run: key.0,
    document: item.number.map(number => number.text()),
    declaration,
  }
}

data Place { month: YearMonth, run: Text, invoice: Text }

fn cursor_after(part: PartView) -> Text {
  "{part.amounts.value.month}.{part.run}.{codec.hex(part.invoice)}"
}

// As in the other lists, anything but one of this list's cursors gets its first page.
fn place_of(cursor: Str, period: Period) -> Place? {
  [month_text, run, invoice_hex] = cursor.split('.').list() else return none
  month = try YearMonth.parse(month_text)
  if not (period.first <= month <= period.last()) { return none }
  Place { month, run, invoice: try (try codec.from_hex(invoice_hex)).into_text() }
}
