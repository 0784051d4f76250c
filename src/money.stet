// Exact amounts with two decimal places, all in the one currency of the sale.

pub type Amount = Decimal(2)
pub type Money = Amount where it >= 0, "can't be negative"
pub type PositiveMoney = Amount where it > 0, "must be more than 0"
