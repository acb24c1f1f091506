// Short ways to write the values that tests need.
import time { Date }
import ./invoice { Invoice, Line, Quantity }
import ./money { Price, Rate }

pub fn day(text: Str) -> Date { Date.parse(text) else panic("that isn't a date") }

pub fn sold(product: Str, quantity: Quantity, amount: Price, rate: Rate) -> Line {
  Line { product, quantity, amount, rate }
}

pub fn sample_invoice(lines: [Line], discount: Price = 0, freight: Price = 0) -> Invoice {
  Invoice { customer: "Café Rosa", date: day("2026-01-15"), lines, discount, freight }
}
