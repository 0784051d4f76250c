// Bids, and which of them still count once bidders have revised theirs.
import time { Timestamp }
import ./money { PositiveMoney }

// Two bids are from the same person if `bidder` is exactly the same.
pub data Bid { bidder: Text, maximum: PositiveMoney, placed: Timestamp }

// A bid stands if its maximum is what the bidder has said at every instant since. So a later
// maximum replaces it, whether that's higher or lower, and a repeat doesn't. Of two at the same
// instant only the lower counts, as it's the only one that they surely agreed to pay.
pub spec fn stands(bid: Bid, bids: [Bid]) -> Bool {
  bids.has(bid) and every other in bids {
    if other.bidder == bid.bidder and other.placed >= bid.placed {
      other.maximum >= bid.maximum and bids.has(Bid { ..bid, placed: other.placed })
    }
  }
}

// Returns each bidder's current maximum, as the earliest of their bids that hasn't been replaced.
pub fn standing_by_bidder(bids: [Bid]) -> Map<Text, Bid> {
  claim every bidder, bid in result { bid.bidder == bidder and stands(bid, bids) }
  claim every bid in bids { result.has(bid.bidder) }
  claim every bid in bids {
    if stands(bid, bids) and result.get(bid.bidder) is some(kept) {
      kept.maximum == bid.maximum and kept.placed <= bid.placed
    }
  }

  var standing = Map<Text, Bid>()
  history = bids.sorted_by(bid => (bid.placed, bid.bidder[..], bid.maximum))
  for at, bid in history {
    invariant every bidder, kept in standing {
      kept.bidder == bidder and stands(kept, history[..at])
    }

    invariant every seen in history[..at] { standing.has(seen.bidder) }
    invariant every seen in history[..at] {
      if stands(seen, history[..at]) and standing.get(seen.bidder) is some(kept) {
        kept.maximum == seen.maximum and kept.placed <= seen.placed
      }
    }

    // A bidder's lowest maximum at an instant comes first, and overrules the rest.
    is_overruled =
      at > 0 and history[at - 1].bidder == bid.bidder and history[at - 1].placed == bid.placed
    is_repeat = standing.get(bid.bidder) is some(current) and current.maximum == bid.maximum
    if not is_overruled and not is_repeat { standing[bid.bidder] = bid }
  }

  prove every bid in bids { stands(bid, history) == stands(bid, bids) } by {
    stands_in_any_order(bid, history, bids)
    stands_in_any_order(bid, bids, history)
  }

  standing
}

proof fn stands_in_any_order(bid: Bid, bids: [Bid], shuffled: [Bid]) {
  require is_permutation(bids, shuffled)

  claim if stands(bid, bids) { stands(bid, shuffled) }
}
