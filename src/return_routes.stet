// Recording goods that have come back.
import error
import json { Json }
import time { Date }
import server/http { Request, Response, SignedIn }
import server/verbs { Verbs }
import ./account { Account, BadReturn }
import ./inputs { StatedTotals, invalid, is_future, number_taken }
import ./invoice { Code, Return, Returned, ReturnedLines }
import ./money { RateTotal, Totals }
import ./pricing
import ./runs
import ./state { database }

const max_returns_per_invoice = 1_000

pub fn add_routes(edit router: http.Router<Text>) {
  router.with(http.Options { max_body: 2_000_000 }, group => {
    group.write("POST /invoices/:number*/returns", record_return)
  })
}

pub data ReturnView { number: Text, date: Date, lines: List<Returned>, totals: List<RateTotal> }
pub ReturnView is Json

pub fn return_view(number: Str, credit: Return) -> ReturnView {
  ReturnView { number, date: credit.date, lines: credit.lines, totals: credit.totals.rows() }
}

data NewReturn is Json { number: Code, date: Date, lines: ReturnedLines, totals: StatedTotals? }

fn record_return(
  caller: SignedIn<Text>,
  request: Request,
  number: http.WithSlashes,
  new: NewReturn,
) -> Response {
  database.write(request, caller, (state, tx) => {
    invoice = error.found(state.invoices.get(number.text))
    key: (Text, Text) = (number.text, new.number)
    if state.returns.get(key) is some(known) {
      if not new.repeats(known) { fail number_taken("number") }
      return http.json_of(200, return_view(new.number, known))
    }

    if new.date < invoice.date { fail invalid("date", "is before the invoice's") }
    if is_future(new.date, tx.now) { fail invalid("date", "is in the future") }
    if state.returns.count_under(number.text) >= max_returns_per_invoice {
      fail error.conflict("an invoice may have at most 1,000 returns", code: "too_many_returns")
    }

    totals = new.checked_totals(state.account(number.text, invoice))
    credit = Return { date: new.date, lines: new.lines, totals }
    state.returns.insert(key, credit)
    runs.notice_return(edit state, tx, number.text)
    http.json_of(201, return_view(new.number, credit))
  })
}

fn NewReturn.repeats(self, known: Return) -> Bool {
  totals = @totals.map(rows => inputs.totals_of(rows)) else known.totals
  known == Return { date: @date, lines: @lines, totals }
}

// What the return credits: the totals that it states, or else ours.
fn NewReturn.checked_totals(self, account: Account) -> Totals {
  worth = account.credit_for(@lines) catch e { fail refusal(e) }
  rows = @totals else {
    // Its credit note came before the correction, so it can't have been at the rates of today.
    if account.last_corrected is some(corrected) and @date < corrected {
      fail invalid("totals", "are needed, since the invoice was corrected after this date")
    }

    return worth
  }

  // The rates aren't compared with the invoice's. A credit note at the wrong rate was still
  // issued, and a correction has to know what it really gave back.
  stated = inputs.totals_of(rows)
  allowance = pricing.rounding_allowance(@lines.size)
  if stated.rows().any(row => row.net > 0 or row.tax > 0) {
    fail invalid("totals", "must be negative, since they're a credit")
  }

  if (stated.net() - worth.net()).abs() > allowance {
    fail invalid("totals", "differ from what the goods are worth by more than rounding")
  }

  if not stated.minus(stated.with_tax()).is_within(allowance) {
    fail invalid("totals", "have a tax that doesn't match its rate")
  }

  stated
}

fn refusal(problem: BadReturn) -> error.Error {
  match problem {
    :no_such_line(index) => invalid("lines[{index}].line", "isn't a line of the invoice")
    :more_than_is_left(index) => error.with_field(
      error.conflict("is more than the customer still has", code: "over_returned"),
      "lines[{index}].quantity",
    )
  }
}
