// Credit notes and supplementary invoices, as they're shown.
import json { Json }
import time { Date, YearMonth }
import ./account { Correction }
import ./invoice { Units }
import ./money { Euros, Rate, RateTotal, lists_totals }
import ./run { Item, Kind, Run }
import ./state { State }
import ./summary { MonthTotal }

pub data DocumentLine {
  line: Int,
  product: Text,
  quantity: Units,
  net: Euros,
  old_rate: Rate,
  new_rate: Rate,
}

// It has a number and a date once it's been issued. `total` is what the customer has to pay,
// so it's negative on a credit note. It has no `parts` if an older release staged it.
pub data Document {
  number: Text?,
  issued_on: Date?,
  kind: Kind,
  run: Text,
  reason: Text,
  customer: Text,
  invoice: Text,
  invoice_date: Date,
  period: YearMonth,
  lines: List<DocumentLine>,
  totals: List<RateTotal>,
  total: Euros,
  parts: List<MonthTotal>?,
}

pub Document is Json

// Whether the document has the item's kind, period, amounts, parts and lines.
spec fn shows(document: Document, item: Item) -> Bool {
  Correction { changes, difference, .. } = item.correction
  item.number?.kind == some(document.kind)
    and document.period == item.period
    and lists_totals(document.totals, difference)
    and document.total.units == difference.all_net() + difference.all_tax()
    and match (document.parts, item.correction.parts) {
      (some(rows), some(parts)) => rows.size == parts.size
        and every at, row in rows { row.shows(parts[at].month, parts[at].totals) }
      (rows, parts) => rows is none and parts is none
    }
    and document.lines.size == changes.size
    and every at, line in document.lines {
      (line.line, line.quantity, line.net)
          == (changes[at].line, changes[at].quantity, changes[at].net)
        and (line.old_rate, line.new_rate) == (changes[at].old_rate, changes[at].new_rate)
    }
}

// Returns none if the item has nothing to issue.
fn document(state: State, key: (Text, Text), item: Item) -> Document? {
  claim if result is some(document) { shows(document, item) } else { item.number is none }

  // Its name doesn't depend on the one that the invoice has now.
  claim if result is some(document) and state.invoices.row(key.1) is some(imported) {
    document.customer == (item.new_name else imported.customer)
  }

  number = try item.number
  (run_id, invoice_number) = key
  run = state.run(run_id)
  invoice = state.invoices.get(invoice_number) else panic("an invoice is never removed")
  issued_on = run.issued_on()
  Document {
    number: if issued_on is none { none } else { number.text() },
    issued_on,
    kind: number.kind,
    run: run_id,
    reason: run.reason,
    customer: item.new_name else invoice.customer,
    invoice: invoice_number,
    invoice_date: invoice.date,
    period: item.period,
    lines: item.correction.changes.map(change => DocumentLine {
      line: change.line,
      product: invoice.lines[change.line - 1].product,
      quantity: change.quantity,
      net: change.net,
      old_rate: change.old_rate,
      new_rate: change.new_rate,
    }),
    totals: item.correction.difference.rows(),
    total: item.correction.difference.gross(),
    parts: item.correction.parts.map(
      parts => parts.map(part => MonthTotal(part.month, part.totals))
    ),
  }
}

fn issued(state: State, key: (Text, Text), item: Item) -> Document? {
  if state.run(key.0).is_accepted() { document(state, key, item) } else { none }
}

pub fn issued_as(state: State, number: Str) -> Document? {
  rows = state.items.all_with_key(it => it.number, number).to_list()
  rows.filter_map(((key, item)) => issued(state, key, item)).first()
}

// From the earliest to the latest.
pub fn issued_for(state: State, invoice_number: Str) -> List<Document> {
  state.issued_items(invoice_number).filter_map(((key, item)) => document(state, key, item))
}

pub data DocumentPage { documents: List<Document>, next: Text? }
pub DocumentPage is Json { writes_null = true }

// In the order of their invoices' numbers.
pub fn page(state: State, run_id: Str, run: Run, cursor: Str, limit: Int) -> DocumentPage {
  if not run.has_result() { return DocumentPage { documents: [], next: none } }
  found =
    state.items.all().under(run_id).page(cursor, limit, (key, item) => document(state, key, item))
  DocumentPage { documents: found.items, next: found.next }
}
