// Checking the billing system's invoices, and storing each of them once.
import error
import json { Json }
import time { Date }
import ./customers
import ./inputs { PrintedTotals, hidden_character, invalid, is_future, number_taken }
import ./invoice { Code, Invoice, Lines, Name }
import ./money { Price }
import ./pricing { BadInvoiceTotals, is_near_proper }
import ./state { State, is_sound_change }
import ./visible

pub data NewInvoice is Json {
  number: Code,
  customer: Name,
  date: Date,
  lines: Lines,
  discount: Price = 0,
  freight: Price = 0,
  totals: PrintedTotals?,
}

pub data Imported is Json { added: Int = 0, already_known: Int = 0 }

pub fn add_invoices(edit state: State, invoices: [NewInvoice], now: Moment) -> Imported {
  claim if succeeds { is_sound_change(old state, state) }

  // No invoice's name changes, since `State.rules` keeps the imported ones.
  claim identical(state.new_names, old state.new_names)

  var imported = Imported {}
  for index, new in invoices {
    invariant every number: Text {
      (old state).invoices.row(number) is none
        or identical(state.invoices.row(number), (old state).invoices.row(number))
    }

    path = "invoices[{index}]"
    invoice = new.to_invoice(path, now)
    if state.invoices.get(new.number) is some(known) {
      if not repeats(state, new.number, invoice, known) { fail number_taken("{path}.number") }
      imported.already_known += 1
    } else {
      new.check_first_import(path)
      state.invoices.insert(new.number, invoice)
      imported.added += 1
    }
  }

  imported
}

fn repeats(state: State, number: Str, sent: Invoice, known: Invoice) -> Bool {
  if sent == known { return true }  // This is the usual case, and needs no copy.
  customers.is_known_as(state, number, known, sent.customer)
    and sent == Invoice { ..known, customer: sent.customer }
}

// Every invoice that's sent has to pass these checks, even a repeat. `path` is the invoice's place
// in the request, for an error to name.
fn NewInvoice.to_invoice(self, path: Str, now: Moment) -> Invoice {
  claim if succeeds {
    (result.date, result.discount, result.freight) == (@date, @discount, @freight)
      and result.lines == @lines
  }

  // Printed totals are within 3 cents a line of ours at each rate, and have our total net.
  spec slack = if @totals is none { 0 } else { 3 * @lines.size }
  claim if succeeds {
    is_near_proper(result.totals, pricing.positions_of(@lines, @discount, @freight), slack)
  }

  // However many rates they name, they can't make a correction give back tax that wasn't charged.
  claim if succeeds {
    ours = pricing.proper_totals(pricing.positions_of(@lines, @discount, @freight))
    -slack <= result.totals.all_tax() - ours.all_tax() <= slack
  }

  if is_future(@date, now) { fail invalid("{path}.date", "is in the future") }
  if Price.of(@lines.sum(line => line.amount)) is none {
    fail invalid("{path}.lines", "may add up to at most 1,000,000,000")
  }

  if @discount > @lines.sum(line => line.discountable()) {
    fail invalid("{path}.discount", "is more than the lines that share it are worth")
  }

  positions = pricing.positions_of(@lines, @discount, @freight)
  printed = @totals.map(rows => inputs.totals_of(rows))
  totals = pricing.charged_totals(positions, printed) catch e {
    fail totals_refusal("{path}.totals", e)
  }

  Invoice {
    customer: @customer,
    date: @date,
    lines: @lines,
    discount: @discount,
    freight: @freight,
    totals,
  }
}

fn totals_refusal(field: Str, problem: BadInvoiceTotals) -> error.Error {
  match problem {
    :rate_of_no_line => invalid(field, "have a rate that no line has")
    :more_than_rounding => invalid(field, "differ from the lines by more than rounding")
  }
}

const first_day_of_euro = Date { year: 1999, month: 1, day: 1 }
const path_separators = ascii_set(`/\;`)

// A repeat is spared these checks, since an older release may have stored it without them.
fn NewInvoice.check_first_import(self, path: Str) {
  if not visible.hides_nothing(@number) { fail hidden_character("{path}.number") }

  // An invoice is shown, and its returns are recorded, under a URL that has its number.
  if @number.split_in(path_separators).any(part => part == "." or part == "..") {
    fail invalid("{path}.number", "can't have a part that's just . or ..")
  }

  customers.check_name("{path}.customer", @customer)
  if @date < first_day_of_euro {
    fail invalid("{path}.date", "is before 1999-01-01, when the euro began")
  }
}
