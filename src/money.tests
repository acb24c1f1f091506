test "half a cent is rounded away from zero" {
  expect tax_on(0.50, 7) == 0.04 and tax_on(-0.50, 7) == -0.04
  expect tax_on(0.49, 7) == 0.03 and tax_on(100, 5.5) == 5.50 and tax_on(100, 0) == 0
}

test "totals are listed by rate, without those that come to nothing" {
  var totals = Totals()
  totals.add(19, 10, 1.90)
  totals.add(7, 5, 0.35)
  totals.add(0, 3, 0)
  totals.add(7, -5, -0.35)
  expect totals.rows()
    == [RateTotal { rate: 0, net: 3, tax: 0 }, RateTotal { rate: 19, net: 10, tax: 1.90 }]
}
