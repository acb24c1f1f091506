// Recording goods that have come back.
import error
import json { Json }
import time { Date }
import server/http { Request, Response, SignedIn }
import server/verbs { Verbs }
import ./account { Account, BadReturn, BadTotals }
import ./inputs { StatedTotals, invalid, is_future, number_taken }
import ./invoice { Code, Return, Returned, ReturnedLines }
import ./money { RateTotal }
import ./runs
import ./state { database }

const max_returns_per_invoice = 1_000

pub fn add_routes(edit router: http.Router<Text>) {
  router.with(http.Options { max_body: 2_000_000 }, group => {
    group.write("POST /invoices/:number*/returns", record_return)
  })
}

pub data ReturnView { number: Text, date: Date, lines: List<Returned>, totals: List<RateTotal> }
pub ReturnView is Json

pub fn return_view(number: Str, credit: Return) -> ReturnView {
  ReturnView { number, date: credit.date, lines: credit.lines, totals: credit.totals.rows() }
}

data NewReturn is Json { number: Code, date: Date, lines: ReturnedLines, totals: StatedTotals? }

fn record_return(
  caller: SignedIn<Text>,
  request: Request,
  number: http.WithSlashes,
  new: NewReturn,
) -> Response {
  database.write(request, caller, (state, tx) => {
    invoice = error.found(state.invoices.get(number.text))
    key: (Text, Text) = (number.text, new.number)
    if state.returns.get(key) is some(known) {
      if not new.repeats(known) { fail number_taken("number") }
      return http.json_of(200, return_view(new.number, known))
    }

    if new.date < invoice.date { fail invalid("date", "is before the invoice's") }
    if is_future(new.date, tx.now) { fail invalid("date", "is in the future") }
    if state.returns.count_under(number.text) >= max_returns_per_invoice {
      fail error.conflict("an invoice may have at most 1,000 returns", code: "too_many_returns")
    }

    credit = new.checked(state.account(number.text, invoice))
    state.returns.insert(key, credit)
    runs.notice_return(edit state, tx, number.text)
    http.json_of(201, return_view(new.number, credit))
  })
}

fn NewReturn.repeats(self, known: Return) -> Bool {
  totals = @totals.map(rows => inputs.totals_of(rows)) else known.totals
  known == Return { date: @date, lines: @lines, totals }
}

fn NewReturn.checked(self, account: Account) -> Return {
  account.credit_note(@date, @lines, @totals.map(rows => inputs.totals_of(rows))) catch e {
    fail match e {
      BadReturn(problem) => refusal(problem)
      BadTotals(problem) => totals_refusal(problem)
    }
  }
}

fn totals_refusal(problem: BadTotals) -> error.Error {
  match problem {
    :needed => invalid("totals", "are needed, since the invoice was corrected after this date")
    :not_a_credit => invalid("totals", "must be negative, since they're a credit")
    :not_the_worth =>
      invalid("totals", "differ from what the goods are worth by more than rounding")
    :wrong_tax => invalid("totals", "have a tax that doesn't match its rate")
  }
}

fn refusal(problem: BadReturn) -> error.Error {
  match problem {
    :no_such_line(index) => invalid("lines[{index}].line", "isn't a line of the invoice")
    :more_than_is_left(index) => error.with_field(
      error.conflict("is more than the customer still has", code: "over_returned"),
      "lines[{index}].quantity",
    )
  }
}
