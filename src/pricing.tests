import ./invoice { Invoice }
import ./samples { sample_invoice, shown, sold }

fn priced(invoice: Invoice) -> Text {
  shown(proper_totals(positions_of(invoice.lines, invoice.discount, invoice.freight)))
}

test "the discount and the freight are shared by the value of the goods" {
  lines = [sold("tea", 10, 300, 7), sold("cups", 4, 100, 19)]
  expect priced(sample_invoice(lines, discount: 40, freight: 20))
    == "7%: 285.00 19.95; 19%: 95.00 18.05"
}

test "a cent that can't be shared goes to the earliest line" {
  lines = [sold("a", 1, 10, 19), sold("b", 1, 10, 7), sold("c", 1, 10, 0)]
  expect priced(sample_invoice(lines, discount: 1))
    == "0%: 9.67 0.00; 7%: 9.67 0.68; 19%: 9.66 1.84"
}

test "a spare cent goes to the line that lost most by rounding down" {
  positions = positions_of([sold("a", 1, 10, 19), sold("b", 1, 20, 7)], 1, 0.10)
  expect positions.map(position => position.goods) == [9.67, 19.33]
  expect positions.map(position => position.freight) == [0.03, 0.07]
}

test "tax is rounded once for each rate, and not for each line" {
  expect priced(sample_invoice([sold("a", 1, 0.07, 7), sold("b", 1, 0.07, 7)])) == "7%: 0.14 0.01"
}

test "free samples share the freight equally" {
  lines = [sold("tea", 1, 0, 7), sold("cups", 9, 0, 19)]
  expect priced(sample_invoice(lines, freight: 10)) == "7%: 5.00 0.35; 19%: 5.00 0.95"
}

test "a discount may take the whole price" {
  expect priced(sample_invoice([sold("a", 1, 0.01, 7), sold("b", 1, 9, 19)], discount: 9.01)) == ""
}
