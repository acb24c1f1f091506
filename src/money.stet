// Amounts of money, and the tax on them.

pub type Euros = Decimal(2)

// An amount that an invoice may state. The limit keeps every sum far from overflowing.
pub type Price = Euros where 0 <= it <= 1_000_000_000

// A tax rate, in percent.
pub type Percent = Decimal(2)
pub type Rate = Percent where 0 <= it <= 100
