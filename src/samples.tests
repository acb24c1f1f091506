// Short ways to write the values that tests need.
import time { Date }
import ./invoice { Invoice, Line, Lines, Quantity }
import ./money { Price, Rate, Totals }
import ./pricing

pub fn day(text: Str) -> Date { Date.parse(text) else panic("that isn't a date") }

pub fn sold(product: Str, quantity: Quantity, amount: Price, rate: Rate) -> Line {
  Line { product, quantity, amount, rate }
}

pub fn sample_invoice(lines: Lines, discount: Price = 0, freight: Price = 0) -> Invoice {
  totals = pricing.proper_totals(pricing.positions_of(lines, discount, freight))
  Invoice { customer: "Café Rosa", date: day("2026-01-15"), lines, discount, freight, totals }
}

// Each rate's net and tax, as in "7%: 100.00 7.00; 19%: 50.00 9.50".
pub fn shown(totals: Totals) -> Text {
  totals.rows()
    .map(row => "{row.rate.text().without_trailing_zeros()}%: {row.net} {row.tax}")
    .join("; ")
}
