import ./invoice { Quantity, Returned }
import ./money { Euros }
import ./samples { day, sample_invoice, shown, sold }

// Some of the first line comes back, and is credited at 19%.
fn came_back(date: Str, quantity: Quantity, net: Euros, tax: Euros) -> Return {
  var totals = Totals()
  totals.add(19, net, tax)
  Return { date: day(date), lines: [Returned { line: 1, quantity }], totals }
}

fn split_at(rate: Rate, invoice: Invoice, returns: [Return], earlier: [Part] = []) -> List<Part> {
  lines = pricing.positions_of(invoice.lines, invoice.discount, invoice.freight)
  split(invoice, lines.map(line => Position { ..line, rate }), returns, earlier)
}

fn listed(parts: [Part]) -> List<Text> { parts.map(part => "{part.month} {shown(part.totals)}") }

fn tea() -> Invoice { sample_invoice([sold("tea", 10, 100, 19)]) }

test "a return's share of a correction is in the return's month" {
  expect listed(split_at(7, tea(), [came_back("2026-04-03", 4, -40, -7.60)]))
    == ["2026-01 7%: 100.00 7.00; 19%: -100.00 -19.00", "2026-04 7%: -40.00 -2.80; 19%: 40.00 7.60"]
}

test "returns count in the order of their dates, and not as they were recorded" {
  returns = [came_back("2026-03-10", 1, -3.33, -0.63), came_back("2026-02-10", 1, -3.34, -0.64)]
  expect listed(split_at(7, sample_invoice([sold("tea", 3, 10, 19)]), returns)) == [
    "2026-01 7%: 10.00 0.70; 19%: -10.00 -1.90",
    "2026-02 7%: -3.33 -0.23; 19%: 3.34 0.64",
    "2026-03 7%: -3.34 -0.24; 19%: 3.33 0.63",
  ]
}

test "a month that comes to nothing has no part" {
  expect split_at(7, tea(), [came_back("2026-01-31", 10, -100, -19)]).is_empty()
  expect listed(split_at(19, tea(), [came_back("9999-12-31", 4, -40, -7.61)]))
    == ["9999-12 19%: 0.00 0.01"]
}

test "a later correction allows for the earlier ones' parts, month by month" {
  returns = [came_back("2027-01-03", 4, -40, -7.60)]
  first = split_at(7, tea(), returns)
  expect split_at(7, tea(), returns, first).is_empty()
  expect listed(split_at(10, tea(), returns, first.reversed()))
    == ["2026-01 7%: -100.00 -7.00; 10%: 100.00 10.00", "2027-01 7%: 40.00 2.80; 10%: -40.00 -4.00"]
}
