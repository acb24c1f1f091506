// Importing the billing system's invoices, showing them, and changing their customers' names.
import error
import json { Json }
import time { Date }
import server/http { Request, Response, SignedIn }
import server/verbs { Verbs }
import ./customers
import ./documents { Document }
import ./inputs { StatedTotals, hidden_character, invalid, is_future, number_taken }
import ./invoice { Code, Invoice, Lines, Name, Units }
import ./money { Price, Rate, RateTotal }
import ./pricing { BadInvoiceTotals, is_near_proper }
import ./return_routes { ReturnView, return_view }
import ./state { State, database, is_sound_change }
import ./visible

pub fn add_routes(edit router: http.Router<Text>) {
  // An invoice's corrections' parts may have as many rows as all of its returns together.
  router.with(http.Options { cpu: 2s }, group => {
    group.read("GET /invoices/:number*", show_invoice)
    group.write("PUT /invoices/:number*/customer", rename_customer)
  })

  router.with(http.Options { max_body: 2_000_000 }, group => {
    group.write("POST /invoices", import_invoices)
  })
}

data NewInvoice is Json {
  number: Code,
  customer: Name,
  date: Date,
  lines: Lines,
  discount: Price = 0,
  freight: Price = 0,
  totals: StatedTotals?,
}

type NewInvoices = List<NewInvoice> where it.size <= 1_000, "may have at most 1,000 invoices"
data Batch is Json { invoices: NewInvoices }
data Imported is Json { added: Int = 0, already_known: Int = 0 }

// The whole batch is saved or none of it is, and sending it again changes nothing.
fn import_invoices(caller: SignedIn<Text>, request: Request, batch: Batch) -> Response {
  database.write(request, caller, (state, tx) => {
    http.json_of(200, add_invoices(edit state, batch.invoices, tx.now))
  })
}

fn add_invoices(edit state: State, invoices: [NewInvoice], now: Moment) -> Imported {
  claim if succeeds { is_sound_change(old state, state) }

  // No invoice's name changes, since `State.rules` keeps the imported ones.
  claim identical(state.new_names, old state.new_names)

  var imported = Imported {}
  for index, new in invoices {
    invariant every number: Text {
      (old state).invoices.row(number) is none
        or identical(state.invoices.row(number), (old state).invoices.row(number))
    }

    path = "invoices[{index}]"
    invoice = new.checked(path, now)
    if state.invoices.get(new.number) is some(known) {
      if not repeats(state, new.number, invoice, known) { fail number_taken("{path}.number") }
      imported.already_known += 1
    } else {
      new.check_as_new(path)
      state.invoices.insert(new.number, invoice)
      imported.added += 1
    }
  }

  imported
}

fn repeats(state: State, number: Str, sent: Invoice, known: Invoice) -> Bool {
  customers.is_known_as(state, number, known, sent.customer)
    and (sent == known or sent == Invoice { ..known, customer: sent.customer })
}

const first_day_of_euro = Date { year: 1999, month: 1, day: 1 }
const path_separators = ascii_set(`/\;`)

// A repeat is spared these checks, since an older release may have stored it without them.
fn NewInvoice.check_as_new(self, path: Str) {
  if not visible.hides_nothing(@number) { fail hidden_character("{path}.number") }

  // An invoice is shown, and its returns are recorded, under a URL that has its number.
  if @number.split_in(path_separators).any(part => part == "." or part == "..") {
    fail invalid("{path}.number", "can't have a part that's just . or ..")
  }

  customers.check_name("{path}.customer", @customer)
  if @date < first_day_of_euro {
    fail invalid("{path}.date", "is before 1999-01-01, when the euro began")
  }
}

// `path` is the invoice's place in the request, for an error to name.
fn NewInvoice.checked(self, path: Str, now: Moment) -> Invoice {
  claim if succeeds {
    (result.date, result.discount, result.freight) == (@date, @discount, @freight)
      and result.lines == @lines
  }

  // Printed totals are within 3 cents a line of ours at each rate, and have our total net.
  spec slack = if @totals is none { 0 } else { 3 * @lines.size }
  claim if succeeds {
    is_near_proper(result.totals, pricing.positions_of(@lines, @discount, @freight), slack)
  }

  // However many rates they name, they can't make a correction give back tax that wasn't charged.
  claim if succeeds {
    ours = pricing.proper_totals(pricing.positions_of(@lines, @discount, @freight))
    -slack <= result.totals.all_tax() - ours.all_tax() <= slack
  }

  if is_future(@date, now) { fail invalid("{path}.date", "is in the future") }
  if Price.of(@lines.sum(line => line.amount)) is none {
    fail invalid("{path}.lines", "may add up to at most 1,000,000,000")
  }

  if @discount > @lines.sum(line => line.discountable()) {
    fail invalid("{path}.discount", "is more than the lines that share it are worth")
  }

  positions = pricing.positions_of(@lines, @discount, @freight)
  printed = @totals.map(rows => inputs.totals_of(rows))
  totals = pricing.charged_totals(positions, printed) catch e {
    fail totals_refusal("{path}.totals", e)
  }

  Invoice {
    customer: @customer,
    date: @date,
    lines: @lines,
    discount: @discount,
    freight: @freight,
    totals,
  }
}

fn totals_refusal(field: Str, problem: BadInvoiceTotals) -> error.Error {
  match problem {
    :rate_of_no_line => invalid(field, "have a rate that no line has")
    :more_than_rounding => invalid(field, "differ from the lines by more than rounding")
  }
}

data NewName is Json { customer: Name }
data Renamed is Json { number: Text, customer: Text }

fn rename_customer(
  caller: SignedIn<Text>,
  request: Request,
  number: http.WithSlashes,
  new: NewName,
) -> Response {
  database.write(request, caller, (state, _) => {
    customers.check_name("customer", new.customer)
    customers.rename(edit state, number.text, new.customer)
    http.json_of(200, Renamed { number: number.text, customer: new.customer })
  })
}

// `rate` is what was charged, and `current_rate` is what corrections have made it.
data LineView is Json {
  product: Text,
  quantity: Units,
  amount: Price,
  rate: Rate,
  no_discount: Bool?,  // It's left out unless it's true.
  current_rate: Rate,
  returned: Units,
}

// `totals` is what the invoice charged, and `balance` adds the documents that have followed it.
// `to_correct` is what that lacks at the current rates.
data InvoiceView is Json {
  number: Text,
  customer: Text,
  imported_customer: Text?,
  date: Date,
  lines: List<LineView>,
  discount: Price,
  freight: Price,
  totals: List<RateTotal>,
  returns: List<ReturnView>,
  corrections: List<Document>,
  balance: List<RateTotal>,
  to_correct: List<RateTotal>,
}

fn show_invoice(_: SignedIn<Text>, request: Request, number: http.WithSlashes) -> InvoiceView {
  database.read(request, state => {
    invoice = error.found(state.invoices.get(number.text))
    account = state.account(number.text, invoice)
    lines = List.filled_by(invoice.lines.size, at => {
      (line, position) = (invoice.lines[at], account.positions[at])
      LineView {
        product: line.product,
        quantity: line.quantity,
        amount: line.amount,
        rate: line.rate,
        no_discount: if line.no_discount { true } else { none },
        current_rate: position.rate,
        returned: position.returned,
      }
    })

    customer = customers.current_name(state, number.text, invoice)
    InvoiceView {
      number: number.text,
      customer,
      imported_customer: if customer == invoice.customer { none } else { invoice.customer },
      date: invoice.date,
      lines,
      discount: invoice.discount,
      freight: invoice.freight,
      totals: invoice.totals.rows(),
      returns: state.returns.all()
        .under(number.text)
        .map(row => return_view(row.key().1, row.value())),
      corrections: documents.issued_for(state, number.text),
      balance: account.booked.rows(),
      to_correct: account.to_correct().rows(),
    }
  })
}
