// An invoice as it's shown, with the documents that have followed it.
import json { Json }
import time { Date }
import ./customers
import ./documents { Document }
import ./invoice { Invoice, Units }
import ./money { Price, Rate, RateTotal }
import ./return_routes { ReturnView, return_view }
import ./state { State }

// `rate` is what was charged, and `current_rate` is what corrections have made it.
pub data LineView is Json {
  product: Text,
  quantity: Units,
  amount: Price,
  rate: Rate,
  no_discount: Bool?,  // It's left out unless it's true.
  current_rate: Rate,
  returned: Units,
}

// `totals` is what the invoice charged, and `balance` adds the documents that have followed it.
// `to_correct` is what that lacks at the current rates.
pub data InvoiceView is Json {
  number: Text,
  customer: Text,
  imported_customer: Text?,
  date: Date,
  lines: List<LineView>,
  discount: Price,
  freight: Price,
  totals: List<RateTotal>,
  returns: List<ReturnView>,
  corrections: List<Document>,
  balance: List<RateTotal>,
  to_correct: List<RateTotal>,
}

pub fn view(state: State, number: Str, invoice: Invoice) -> InvoiceView {
  account = state.account(number, invoice)
  lines = List.filled_by(invoice.lines.size, at => {
    (line, position) = (invoice.lines[at], account.positions[at])
    LineView {
      product: line.product,
      quantity: line.quantity,
      amount: line.amount,
      rate: line.rate,
      no_discount: if line.no_discount { true } else { none },
      current_rate: position.rate,
      returned: position.returned,
    }
  })

  customer = customers.current_name(state, number, invoice)
  InvoiceView {
    number,
    customer,
    imported_customer: if customer == invoice.customer { none } else { invoice.customer },
    date: invoice.date,
    lines,
    discount: invoice.discount,
    freight: invoice.freight,
    totals: invoice.totals.rows(),
    returns: state.returns.all().under(number).map(row => return_view(row.key().1, row.value())),
    corrections: documents.issued_for(state, number),
    balance: account.booked.rows(),
    to_correct: account.to_correct().rows(),
  }
}
