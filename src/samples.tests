// Short ways to write the values that tests need.
import time { Date }
import ./invoice { Invoice, Line, Lines, Quantity }
import ./money { Price, Rate, Totals }
import ./pricing

pub fn day(text: Str) -> Date { Date.parse(text) else panic("that isn't a date") }

pub fn sold(product: Str, quantity: Quantity, amount: Price, rate: Rate) -> Line {
  Line { product, quantity, amount, rate }
}

pub fn sample_invoice(lines: Lines, discount: Price = 0, freight: Price = 0) -> Invoice {
  totals = pricing.proper_totals(pricing.positions_of(lines, discount, freight))
  Invoice { customer: "Café Rosa", date: day("2026-01-15"), lines, discount, freight, totals }
}

// Each rate's net and tax, as in "7%: 100.00 7.00; 19%: 50.00 9.50".
pub fn shown(totals: Totals) -> Text {
  totals.rows()
    .map(row => "{row.rate.text().without_trailing_zeros()}%: {row.net} {row.tax}")
    .join("; ")
}

// These are written out from Unicode's lists, so as not to share the server's tables.
pub fn invisible_chars() -> List<Char> {
  controls = [(0, 0x1f), (0x7f, 0x9f)]
  other_spaces = [
    (0x20, 0x20),
    (0xa0, 0xa0),
    (0x1680, 0x1680),
    (0x2000, 0x200a),
    (0x2028, 0x2029),
    (0x202f, 0x202f),
    (0x205f, 0x205f),
    (0x3000, 0x3000),
  ]
  ignorables = [
    (0xad, 0xad),
    (0x34f, 0x34f),
    (0x61c, 0x61c),
    (0x115f, 0x1160),
    (0x17b4, 0x17b5),
    (0x180b, 0x180f),
    (0x200b, 0x200f),
    (0x202a, 0x202e),
    (0x2060, 0x206f),
    (0x3164, 0x3164),
    (0xfe00, 0xfe0f),
    (0xfeff, 0xfeff),
    (0xffa0, 0xffa0),
    (0xfff0, 0xfff8),
    (0x1bca0, 0x1bca3),
    (0x1d173, 0x1d17a),
    (0xe0000, 0xe0fff),
  ]

  var chars = List<Char>()
  for (first, last) in controls[..] + other_spaces[..] + ignorables[..] {
    for code in first..=last {
      chars.push(Char.of(u32(code)) else panic("it's a character"))
    }
  }

  chars
}
