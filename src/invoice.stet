// Invoices and returns, as the billing system issued them. All prices are before tax.
import json { Json }
import time { Date }
import ./money { Price, Rate, Totals }
import ./visible

// An invoice's or a return's number, a declaration's reference, or the name of a product or a tax
// class. This `trim` only knows ASCII.
pub type Code = Text where 1 <= it.size <= 64 and it == it.trim()

// A product in an upload. Anything invisible at either end would make it silently match no line.
pub type Product = Code
  where it == visible.trim(it), "can't have an invisible character at either end"

// A product on an invoice, with whatever the billing system left around it.
pub type BilledProduct = Text where 1 <= it.size <= 64

// A customer's name. customers.stet has the other rules for one.
pub type Name = Text where 1 <= it.size <= 400

// A count of goods, or their weight or length.
pub type Units = Decimal(3)
pub type Quantity = Units where 0 < it <= 1_000_000_000

// `amount` is the price of the whole quantity, and `rate` is the rate that was charged.
pub data Line {
  product: BilledProduct,
  quantity: Quantity,
  amount: Price,
  rate: Rate,
  no_discount: Bool = false,
}

pub Line is Json

// What an upload calls the line's product.
pub fn Line.code(self) -> Text { visible.trim(@product) }

// How much of the line the invoice's discount is on.
pub fn Line.discountable(self) -> Price {
  if @no_discount { 0 } else { @amount }
}

pub type Lines = List<Line> where 1 <= it.size <= 1_000, "must have 1 to 1,000 lines"

// `totals` is what the invoice really charged, which its system may have rounded in its own way.
pub data Invoice {
  customer: Name,
  date: Date,
  lines: Lines,
  discount: Price,
  freight: Price,
  totals: Totals,
} where discount <= lines.sum(line => line.discountable())

// Lines are numbered from 1.
pub data Returned { line: Int, quantity: Quantity }
pub Returned is Json

pub type ReturnedLines = List<Returned> where 1 <= it.size <= 1_000, "must have 1 to 1,000 lines"

// The credit note for some goods that came back. Its totals are negative.
pub data Return { date: Date, lines: ReturnedLines, totals: Totals }
