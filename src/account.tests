import ./invoice { Quantity }
import ./samples { day, sample_invoice, shown, sold }

// Books a return, and shows its credit.
fn Account.send_back(edit self, line: Int, quantity: Quantity) -> Text {
  lines = [Returned { line, quantity }]
  totals = @credit_for(lines)
  @book_return(Return { date: day("2026-02-01"), lines, totals })
  shown(totals)
}

test "a return gets back its share of the discounted price, and no freight" {
  lines = [sold("tea", 10, 300, 19), sold("cups", 4, 100, 19)]
  var account = Account(sample_invoice(lines, discount: 40, freight: 20))
  expect account.send_back(1, 5) == "19%: -135.00 -25.65"
  expect account.send_back(1, 5) == "19%: -135.00 -25.65"
  expect account.send_back(2, 4) == "19%: -90.00 -17.10"
  expect shown(account.booked) == "19%: 20.00 3.80"
}

test "returns of one at a time add up to just what was charged" {
  var account = Account(sample_invoice([sold("tea", 3, 1, 19)]))
  expect account.send_back(1, 1) == "19%: -0.33 -0.06"
  expect account.send_back(1, 1) == "19%: -0.34 -0.07"
  expect account.send_back(1, 1) == "19%: -0.33 -0.06"
  expect shown(account.booked) == ""
}

test "no more can come back than was sold" {
  var account = Account(sample_invoice([sold("tea", 2.5, 10, 7)]))
  _ = account.send_back(1, 2)
  expect account.send_back(1, 0.501) fails BadReturn.more_than_is_left(0)
  expect account.send_back(each(0, 2, Int.min_value()), 1) fails BadReturn.no_such_line(0)

  half = Returned { line: 1, quantity: 0.5 }
  expect account.credit_for([half, half]) fails BadReturn.more_than_is_left(1)
}
