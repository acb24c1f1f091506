// Where one invoice stands after all the documents that have followed it.
import ./invoice { Invoice, Return, Returned }
import ./money { Totals }
import ./pricing { Position, proper_totals }

// `booked` is the sum of the invoice and those documents.
pub type Account { pub readonly positions: List<Position>, pub readonly booked: Totals }

pub fn Account.new(invoice: Invoice) -> Account {
  positions = pricing.positions_of(invoice.lines, invoice.discount, invoice.freight)
  Account { positions, booked: invoice.totals }
}

// What the documents ought to add up to.
pub fn Account.proper(self) -> Totals { proper_totals(@positions) }

// Each case has the index of the item in the return that's at fault.
pub type BadReturn = no_such_line(Int) | more_than_is_left(Int)

// What a return of these goods is worth, at the rates that the invoice has now.
pub fn Account.credit_for(self, goods: [Returned]) -> Totals {
  proper_totals(after_return(@positions, goods)).minus(@proper())
}

pub fn Account.book_return(edit self, credit: Return) {
  @positions = after_return(@positions, credit.lines)
  @booked.add_all(credit.totals)
}

fn after_return(positions: [Position], goods: [Returned]) -> List<Position> {
  var after = copy positions
  for index, item in goods {
    if not (1 <= item.line <= after.size) { fail BadReturn.no_such_line(index) }
    position = after[item.line - 1]
    returned = position.returned + item.quantity
    if returned > position.quantity { fail BadReturn.more_than_is_left(index) }
    after[item.line - 1] = Position { ..position, returned }
  }

  after
}
