// Amounts of money, in dollars and cents.

pub type Money = Decimal(2)

// A price or a limit.
pub type Amount = Money where 0 <= it <= 100_000, "Enter an amount from 0 to 100,000."
