// Recording goods that have come back.
import error
import format { Flat }
import json { Json }
import time { Date }
import server/http { Request, Response, SignedIn }
import server/saved_state { Tx }
import server/verbs { Verbs }
import ./account { Account, BadReturn, BadReturnTotals, Stated, can_come_back, could_be_printed }
import ./inputs { PrintedTotals, hidden_character, invalid, is_future, number_taken }
import ./invoice { Code, Invoice, Return, Returned, ReturnedLines }
import ./money { RateTotal }
import ./papers { calculated_return_settles, return_fits }
import ./runs
import ./state {
  State, corrections_stay, database, is_sound_change, issued_numbers_stay, other_papers_stay,
  return_is_added,
}
import ./visible

const max_returns_per_invoice = 1_000

pub fn add_routes(edit router: http.Router<Text>) {
  router.with(http.Options { max_body: 2_000_000 }, group => {
    group.write("POST /invoices/:number*/returns", record_return)
  })
}

pub data ReturnView { number: Text, date: Date, lines: List<Returned>, totals: List<RateTotal> }
pub ReturnView is Json

pub fn return_view(number: Str, credit: Return) -> ReturnView {
  ReturnView { number, date: credit.date, lines: credit.lines, totals: credit.totals.rows() }
}

// `to_correct` is what the invoice's documents now lack, as when this return credited tax twice.
data Recorded is Json { credit: Flat<ReturnView>, to_correct: List<RateTotal> }

fn recorded(state: State, key: (Text, Text), invoice: Invoice, credit: Return) -> Recorded {
  to_correct = state.account(key.0, invoice).to_correct().rows()
  Recorded { credit: Flat(return_view(key.1, credit)), to_correct }
}

data NewReturn is Json {
  number: Code,
  date: Date,
  lines: ReturnedLines,
  totals: PrintedTotals?,
  at_current_rates: Bool = false,
}

fn record_return(
  caller: SignedIn<Text>,
  request: Request,
  number: http.WithSlashes,
  new: NewReturn,
) -> Response {
  database.write(request, caller, (state, tx) => {
    invoice = error.found(state.invoices.get(number.text))
    key: (Text, Text) = (number.text, new.number)
    if state.returns.get(key) is some(known) {
      if not new.repeats(known) { fail number_taken("number") }
      return http.json_of(200, recorded(state, key, invoice, known))
    }

    if not visible.hides_nothing(new.number) { fail hidden_character("number") }
    if new.date < invoice.date { fail invalid("date", "is before the invoice's") }
    if is_future(new.date, tx.now) { fail invalid("date", "is in the future") }
    if state.returns.count_under(number.text) >= max_returns_per_invoice {
      fail error.conflict("an invoice may have at most 1,000 returns", code: "too_many_returns")
    }

    credit = add_return(edit state, tx, key, invoice, new)
    http.json_of(201, recorded(state, key, invoice, credit))
  })
}

fn add_return(
  edit state: State,
  tx: Tx,
  key: (Text, Text),
  invoice: Invoice,
  new: NewReturn,
) -> Return {
  proved require identical(state.invoices.row(key.0), some(invoice))
  claim if succeeds { is_sound_change(old state, state) }
  claim if succeeds {
    state.papers(key.0, invoice).returns_fit()
      and every item in result.lines { 1 <= item.line <= invoice.lines.size }
  }

  // It's saved for the goods that were sent, and adds just its own totals to the balance.
  spec earlier = (old state).papers(key.0, invoice)
  claim if succeeds {
    result.lines == new.lines and state.papers(key.0, invoice).add_return_to(earlier, result)
  }

  // Printed totals are saved as they were sent.
  claim if succeeds and new.totals is some(rows) {
    identical(result.totals, inputs.totals_of(rows))
  }

  // We only calculate a return at the invoice's own rates, unless its sender says otherwise.
  claim if succeeds and new.totals is none and not new.at_current_rates {
    every item in new.lines {
      earlier.rate(item.line - 1) == invoice.lines.get(item.line - 1)?.rate
    }
  }

  // Documents that add up still do after a return that we calculate. After one with printed totals
  // they needn't, until a run puts them right.
  claim if succeeds and new.totals is none and earlier.are_settled() {
    state.papers(key.0, invoice).are_settled()
  }

  account = state.account(key.0, invoice)
  credit = new.to_return(account)
  spec before = state
  state.returns.insert(key, credit)
  runs.notice_return(edit state, tx, key.0)
  proof issued_numbers_stay(before, state)
  proof other_papers_stay(before, state, key)
  proof corrections_stay(before, state, key.0)
  proof return_is_added(before, state, key, credit, invoice)
  proof return_fits(before.papers(key.0, invoice), account, credit, state.papers(key.0, invoice))
  proof calculated_return_settles(
    before.papers(key.0, invoice),
    account,
    credit,
    state.papers(key.0, invoice),
  )
  credit
}

fn NewReturn.repeats(self, known: Return) -> Bool {
  totals = @totals.map(rows => inputs.totals_of(rows)) else known.totals
  known == Return { date: @date, lines: @lines, totals }
}

fn NewReturn.to_return(self, account: Account) -> Return {
  claim if succeeds {
    result.lines == @lines and can_come_back(account.positions, result.lines)
  }

  claim if succeeds and @totals is some(rows) {
    identical(result.totals, inputs.totals_of(rows))
      and could_be_printed(result.totals, account.positions, @lines)
  }

  stated: Stated = match (@totals, @at_current_rates) {
    (some(_), true) => fail invalid("at_current_rates", "can't be true if there are totals")
    (some(rows), false) => :printed(inputs.totals_of(rows))
    (none, true) => :at_current_rates
    (none, false) => :nothing
  }

  account.credit_note(@date, @lines, stated) catch e {
    fail match e {
      BadReturn(problem) => refusal(problem)
      BadReturnTotals(problem) => totals_refusal(problem)
    }
  }
}

fn totals_refusal(problem: BadReturnTotals) -> error.Error {
  match problem {
    :needed => invalid("totals", "are needed, since the invoice was corrected after this date")
    :rate_unknown => invalid(
      "totals",
      "a rate has been corrected, so send either the printed totals or at_current_rates: true",
    )
    :not_a_credit => invalid("totals", "must be negative, since they're a credit")
    :not_the_worth =>
      invalid("totals", "differ from what the goods are worth by more than rounding")
    :wrong_tax => invalid("totals", "have a tax that doesn't match its rate")
  }
}

fn refusal(problem: BadReturn) -> error.Error {
  match problem {
    :no_such_line(index) => invalid("lines[{index}].line", "isn't a line of the invoice")
    :more_than_is_left(index) => error.with_field(
      error.conflict("is more than the customer still has", code: "over_returned"),
      "lines[{index}].quantity",
    )
  }
}
