import ./invoice { Quantity }
import ./money { Price }
import ./samples { day, sample_invoice, shown, sold }

// Books a return, and shows its credit.
fn Account.send_back(edit self, line: Int, quantity: Quantity) -> Text {
  lines = [Returned { line, quantity }]
  totals = @credit_for(lines)
  @book_return(Return { date: day("2026-02-01"), lines, totals })
  shown(totals)
}

test "a return gets back its share of the discounted price, and no freight" {
  lines = [sold("tea", 10, 300, 19), sold("cups", 4, 100, 19)]
  var account = Account(sample_invoice(lines, discount: 40, freight: 20))
  expect account.send_back(1, 5) == "19%: -135.00 -25.65"
  expect account.send_back(1, 5) == "19%: -135.00 -25.65"
  expect account.send_back(2, 4) == "19%: -90.00 -17.10"
  expect shown(account.booked) == "19%: 20.00 3.80"
}

test "returns of one at a time add up to just what was charged" {
  var account = Account(sample_invoice([sold("tea", 3, 1, 19)]))
  expect account.send_back(1, 1) == "19%: -0.33 -0.06"
  expect account.send_back(1, 1) == "19%: -0.34 -0.07"
  expect account.send_back(1, 1) == "19%: -0.33 -0.06"
  expect shown(account.booked) == ""
}

test "no more can come back than was sold" {
  var account = Account(sample_invoice([sold("tea", 2.5, 10, 7)]))
  _ = account.send_back(1, 2)
  expect account.send_back(1, 0.501) fails BadReturn.more_than_is_left(0)
  expect account.send_back(each(0, 2, Int.min_value()), 1) fails BadReturn.no_such_line(0)

  half = Returned { line: 1, quantity: 0.5 }
  expect account.credit_for([half, half]) fails BadReturn.more_than_is_left(1)
}

// Books a correction, and shows its difference.
fn Account.correct(edit self, wanted: [Rate?]) -> Text {
  correction = @correction(wanted) else return "no correction"
  @book_correction(correction, day("2026-06-01"))
  shown(correction.difference)
}

test "a correction moves a line and its shares to the proper rate, once" {
  lines = [sold("tea", 10, 300, 19), sold("cups", 4, 100, 19)]
  var account = Account(sample_invoice(lines, discount: 40, freight: 20))
  expect account.correct([7, none]) == "7%: 285.00 19.95; 19%: -285.00 -54.15"
  expect account.correct([7, none]) == "no correction"
}

test "a correction allows for earlier ones" {
  var account = Account(sample_invoice([sold("tea", 10, 300, 19), sold("cups", 4, 100, 7)]))
  _ = account.correct([7, none])
  expect account.correct([none, 19]) == "7%: -100.00 -7.00; 19%: 100.00 19.00"
  expect account.correct([5, none]) == "5%: 300.00 15.00; 7%: -300.00 -21.00"
}

test "a correction leaves out returned goods, and a later return is at the new rate" {
  var account = Account(sample_invoice([sold("tea", 10, 100, 19)]))
  expect account.send_back(1, 4) == "19%: -40.00 -7.60"
  expect account.correct([7]) == "7%: 60.00 4.20; 19%: -60.00 -11.40"
  expect account.send_back(1, 6) == "7%: -60.00 -4.20"
  expect shown(account.booked) == ""
}

test "if all the goods have come back, only the freight is corrected" {
  for (freight, difference) in [(Price(0), ""), (Price(10), "7%: 10.00 0.70; 19%: -10.00 -1.90")] {
    var account = Account(sample_invoice([sold("tea", 10, 100, 19)], freight: freight))
    _ = account.send_back(1, 10)
    expect account.correct([7]) == difference
  }
}

test "lines that swap rates have no difference, but come back at their new rates" {
  var account = Account(sample_invoice([sold("tea", 1, 100, 19), sold("cups", 1, 100, 7)]))
  expect account.correct([7, 19]) == ""
  expect account.send_back(1, 1) == "7%: -100.00 -7.00"
}

test "another way of rounding is only put right along with a wrong rate" {
  var invoice = sample_invoice([sold("tea", 10, 100, 19)])
  invoice.totals.add(19, 0, 0.01)
  var account = Account(invoice)
  expect account.correct([19]) == "no correction"
  expect account.correct([7]) == "7%: 100.00 7.00; 19%: -100.00 -19.01"
}

test "a return at the old rate that turns up after a correction is evened out by the next" {
  var account = Account(sample_invoice([sold("tea", 10, 100, 19)]))
  lines = [Returned { line: 1, quantity: 4 }]
  overlooked = Return { date: day("2026-02-01"), lines, totals: account.credit_for(lines) }
  _ = account.correct([7])
  account.book_return(overlooked)
  expect account.correct([each<Rate?>(none, 7)]) == "7%: -40.00 -2.80; 19%: 40.00 7.60"
  expect shown(account.booked) == "7%: 60.00 4.20"
}

test "a return's rounding is passed over, but only for the lines that came back" {
  (rate, net, tax, difference) = each(
    (Rate(19), Euros(-40.03), Euros(-7.63), "no correction"),
    (Rate(19), Euros(-40), Euros(-7.64), "19%: 0.00 0.01"),
    (Rate(7), Euros(-40), Euros(-2.80), "7%: 40.00 2.80; 19%: -40.00 -7.63"),
  )

  var invoice = sample_invoice([sold("tea", 10, 100, 19), sold("cups", 4, 100, 19)])
  invoice.totals.add(19, 0, 0.03)
  var account = Account(invoice), totals = Totals()
  totals.add(rate, net, tax)
  lines = [Returned { line: 1, quantity: 4 }]
  account.book_return(Return { date: day("2026-02-01"), lines, totals })
  expect account.correct([19, 19]) == difference
}
