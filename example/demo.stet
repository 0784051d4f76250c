import absentee { Band, Bid, Increments, Terms, explain, settle }
import time { Timestamp }

fn main() {
  increments = Increments.new([Band { from: 0, increment: 5 }, Band { from: 100, increment: 10 }])
  outcome = settle(Terms { opening: 100, reserve: 150 }, increments, [
    Bid { bidder: "Ann", maximum: 300, placed: Timestamp.parse("2027-01-05T09:00:00Z") },
    Bid { bidder: "Bob", maximum: 180, placed: Timestamp.parse("2027-01-05T09:30:00Z") },
  ])

  // This prints: sold to Ann for 190.00 (one increment of 10.00 above the runner-up's 180.00)
  Console.print(explain(outcome))
}
