// Calculating a run: going through the invoices, and staging an item for each that needs one.
import time { YearMonth }
import ./account { Correction, at_rates }
import ./invoice { Invoice }
import ./matching
import ./papers {
  Papers, correction_is_split, correction_puts_right, rounded_as_its_account_is,
  settled_as_its_account_is,
}
import ./parts { Part, is_right_at }
import ./pricing { Position }
import ./run { Item, Run, Status, kind_for }
import ./state { State, has_its_numbers, papers_stay }
import ./tariff { Tariff }

// Other writers wait for a batch, so it ends at whichever of these it reaches first.
pub const invoices_per_batch = 1_000
const lines_per_batch = 10_000

// Returns whether there may be more to do.
pub fn calculate_batch(edit state: State, id: Str, edit run: Run, last_invoice: Str) -> Bool {
  proved require not state.is_accepted(id)
  claim covers_batch(old state, state, id, last_invoice, run.status)
  claim only_stages(old state, state, id)
  claim run.first == old run.first
  claim if has_its_numbers(old state.items, id, run.first, old run.last) {
    has_its_numbers(state.items, id, run.first, run.last)
  }

  claim run.is_open() or (run.status is :nothing_to_correct and state.open_run is none)
  claim if run.is_open() {
    state.open_run == old state.open_run
  } else {
    every number: Text { state.items.row((id, number)) is none }
  }

  tariff = state.tariffs.get(id) else panic("a run keeps its tariff while it's calculated")
  batch = next_batch(state, last_invoice)
  for done, (number, invoice) in batch {
    invariant every (key, each) in batch[..done] {
      is_dealt_with(
        (old state).papers(key, each),
        tariff,
        (old state).items.row((id, key)),
        state.items.row((id, key)),
      )
    }

    invariant every (key, _) in batch[done..] {
      identical(state.items.row((id, key)), (old state).items.row((id, key)))
    }

    invariant only_stages(old state, state, id)

    proof papers_stay(old state, state)
    stage_invoice(edit state, id, edit run, tariff, number, invoice)
    matching.note(edit state.matches, id, tariff, invoice)
  }

  if batch.last() is some((number, _)) {
    run.status = :calculating(number)
    return true
  }

  if run.matching is :under_way {
    run.matching = :done(matching.unmatched(state.matches, id, tariff))
  }

  state.tariffs.remove(id)
  if state.items.count_under(id) > 0 {
    run.status = :staged
  } else {
    run.status = :nothing_to_correct
    state.open_run = none
  }

  false
}

fn next_batch(state: State, last_invoice: Str) -> List<(Text, Invoice)> {
  claim every (number, invoice) in result { identical(state.invoices.row(number), some(invoice)) }
  claim every j in 0..result.size {
    every i in 0..j { result[i].0 < result[j].0 }
  }

  claim every number: Text {
    if state.invoices.row(number) is not none and number > last_invoice {
      (any row in result { row.0 == number }) or (result.last() is some(last) and number > last.0)
    }
  }

  var batch = List<(Text, Invoice)>(), lines = 0
  for row in state.invoices.all().after(last_invoice).limit(invoices_per_batch) {
    invariant lines == 0 or not batch.is_empty()
    invariant every (key, _) in batch {
      every later: Text { not _rest.rows_left().has(later) or key < later }
    }

    invariant every key: Text {
      if state.invoices.row(key) is not none and key > last_invoice {
        _rest.rows_left().has(key) or any earlier in batch { earlier.0 == key }
      }
    }

    if lines >= lines_per_batch { break }

    (number, invoice) = (row.key(), row.value())
    lines += lines_to_read(state, number, invoice)
    batch.push((number, invoice))
  }

  batch
}

// An invoice's lines are gone through again for each of its returns. A return's entries and rates
// count as lines too, and each of those rates may end up in the invoice's item.
fn lines_to_read(state: State, number: Str, invoice: Invoice) -> Int {
  var lines = invoice.lines.size
  for row in state.returns.all().under(number) {
    credit = row.value()
    lines += invoice.lines.size + credit.lines.size + credit.totals.rate_count()
  }

  lines
}

// The only rows that are new are the run's items, and each puts its invoice right.
spec fn only_stages(before: State, after: State, id: Str) -> Bool {
  identical(after.invoices, before.invoices)
    and identical(after.new_names, before.new_names)
    and identical(after.returns, before.returns)
    and identical(after.runs, before.runs)
    and after.issued == before.issued
    and every key: (Text, Text) {
      identical(after.items.row(key), before.items.row(key))
        or (key.0 == id
          and before.items.row(key) is none
          and after.items.row(key) is some(item)
          and before.invoices.row(key.1) is some(invoice)
          and item.is_labeled_for(invoice)
          and item.new_name == before.new_names.row(key.1)
          and before.papers(key.1, invoice).are_put_right_by(item.correction)
          and before.papers(key.1, invoice).are_split_by(item.correction))
    }
}

fn stage_invoice(
  edit state: State,
  id: Str,
  edit run: Run,
  tariff: Tariff,
  number: Str,
  invoice: Invoice,
) {
  proved require identical(state.invoices.row(number), some(invoice))
  claim is_dealt_with(
    (old state).papers(number, invoice),
    tariff,
    old state.items.row((id, number)),
    state.items.row((id, number)),
  )
  claim every key: (Text, Text) {
    key.1 == number or identical(state.items.row(key), (old state).items.row(key))
  }

  claim only_stages(old state, state, id)
  claim run.first == old run.first
  claim if has_its_numbers(old state.items, id, run.first, old run.last) {
    has_its_numbers(state.items, id, run.first, run.last)
  }

  correction = correction_for(state, tariff, number, invoice) else return
  new_name = state.new_names.get(number)
  var item = Item { correction, period: invoice.date.year_month(), number: none, new_name }
  if kind_for(item.correction.difference) is some(kind) { item.number = run.last.next(kind) }
  state.items.insert((id, number), item)
}

// Whether the run has dealt with every invoice after `from`, as far as its status says that it has
// got.
pub spec fn covers_batch(
  before: State,
  after: State,
  id: Text,
  from: Text,
  status: Status,
) -> Bool {
  before.tariffs.row(id) is some(tariff) and every number: Text {
    if before.invoices.row(number) is some(invoice)
        and number > from
        and (status is not :calculating(last) or number <= last) {
      is_dealt_with(
        before.papers(number, invoice),
        tariff,
        before.items.row((id, number)),
        after.items.row((id, number)),
      )
    }
  }
}

// Either the invoice gets no item and needs none, or it gets one that it needs, at the tariff's
// rates.
spec fn is_dealt_with(papers: Papers, tariff: Tariff, before: Item?, after: Item?) -> Bool {
  opaque

  if before is none and after is some(item) {
    follows_tariff(papers.with_correction(item.correction), papers, tariff)
      and not needs_nothing(papers, tariff)
  } else {
    identical(after, before) and needs_nothing(papers, tariff)
  }
}

// The lines have the tariff's rates, and if it covers the invoice, the documents add up but for
// rounding.
spec fn needs_nothing(papers: Papers, tariff: Tariff) -> Bool {
  follows_tariff(papers, papers, tariff)
    and (papers.are_settled() or papers.are_only_rounded() or not covers(tariff, papers.invoice))
}

// An upload covers the invoices that it classifies a line of, or all of them if it's empty.
spec fn covers(tariff: Tariff, invoice: Invoice) -> Bool {
  tariff.is_empty()
    or any line in invoice.lines { tariff.rate_for(line.code(), invoice.date) is not none }
}

// Whether each line that the tariff classifies has its rate on the invoice's date, and each other
// line has the rate that it had before.
spec fn follows_tariff(after: Papers, before: Papers, tariff: Tariff) -> Bool {
  every at, line in before.invoice.lines {
    after.rate(at) == (tariff.rate_for(line.code(), before.invoice.date) else before.rate(at))
  }
}

fn correction_for(state: State, tariff: Tariff, number: Str, invoice: Invoice) -> Correction? {
  spec papers = state.papers(number, invoice)
  claim if result is some(correction) {
    papers.are_put_right_by(correction)
      and papers.are_split_by(correction)
      and follows_tariff(papers.with_correction(correction), papers, tariff)
  }

  // Running the same correction again creates nothing. And whatever an invoice's returns have
  // credited, any run that covers it puts it right.
  claim (result is none) == needs_nothing(papers, tariff)

  wanted = invoice.lines.map(line => tariff.rate_for(line.code(), invoice.date))
  if not tariff.is_empty() and wanted.all(rate => rate is none) { return none }
  account = state.account(number, invoice)
  proof settled_as_its_account_is(papers, account)
  proof rounded_as_its_account_is(papers, account)
  var correction = try account.correction(wanted)
  lines = at_rates(account.positions, correction.rates)
  correction.parts = parts_for(state, number, invoice, lines)
  proof correction_puts_right(papers, account, correction)
  proof correction_is_split(papers, account, correction, lines)
  correction
}

// `lines` are the invoice's, at their new rates.
fn parts_for(state: State, number: Str, invoice: Invoice, lines: [Position]) -> List<Part> {
  spec papers = state.papers(number, invoice)
  claim every month: YearMonth {
    month < invoice.date.year_month()
      or is_right_at(month, invoice, lines, papers.returns, papers.parts() + result)
  }

  credits = state.returns_of(number).map(row => row.1)
  var earlier = List<Part>()
  items = state.issued_items(number)
  for done, (_, item) in items {
    invariant identical(
      earlier[..],
      Papers {
        invoice,
        returns: [],
        corrections: items[..done].map(row => row.1.correction),
      }.parts(),
    )

    earlier.append(item.correction.all_parts(invoice.date.year_month()))
  }

  parts.split(invoice, lines, credits, earlier)
}
