import time { Timestamp }
import ./bids { Bid }
import ./money { PositiveMoney }

pub fn bid(bidder: Str, maximum: PositiveMoney, second: u8) -> Bid {
  Bid { bidder, maximum, placed: Timestamp.of(Moment.from_seconds(second)) }
}
