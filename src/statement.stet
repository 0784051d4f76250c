// What one bidder is told about their own bids. It has no place for anyone else's name or maximum.
import ./ledger { Restriction }
import ./money { Money }

// A line for each lot that they bid on, in selling order.
pub data Statement { lines: List<StatementLine> }
pub data StatementLine { lot: Text, fate: Fate }
pub type Fate = bought(price: Money) | not_bought(Restriction?)

pub spec fn cents_charged(lines: [StatementLine]) -> Int {
  lines.sum(line => if line.fate is :bought(price) { price.units } else { 0 })
}

// This is in hundredths, since the prices may add up to more than a Money can hold.
pub fn Statement.total_cents(self) -> i128 {
  claim result == cents_charged(@lines)
  claim never panics

  var total: i128 = 0
  for line in @lines {
    if line.fate is :bought(price) { total += price.units }
  }

  total
}
