// What the instructions mean, for claims. `earlier` is the results of the lots already sold, and
// everything here is worked out afresh from those.
part of ledger

pub spec fn is_bought(entry: LotResult, bidder: Text) -> Bool {
  entry.outcome is :sold(sale) and sale.winner == bidder
}

pub spec fn cents_paid(entry: LotResult, bidder: Text) -> Int {
  if entry.outcome is :sold(sale) and sale.winner == bidder { sale.price.units } else { 0 }
}

pub spec fn cents_spent(results: [LotResult], bidder: Text) -> Int {
  results.sum(entry => cents_paid(entry, bidder))
}

pub spec fn uses_group(
  entry: LotResult,
  instructions: Instructions,
  bidder: Text,
  group: Text,
) -> Bool {
  is_bought(entry, bidder) and instructions.holds(bidder, group, entry.lot)
}

// The bidder bought this entry's lot, and one of their groups holds both it and `lot`.
pub spec fn is_alternative(
  entry: LotResult,
  instructions: Instructions,
  bidder: Text,
  lot: Text,
) -> Bool {
  any group in instructions.groups_holding(bidder, lot) {
    uses_group(entry, instructions, bidder, group)
  }
}

pub spec fn ruling(
  instructions: Instructions,
  earlier: [LotResult],
  lot: Text,
  bid: Bid,
) -> Restriction? {
  if earlier.find_where(entry => is_alternative(entry, instructions, bid.bidder, lot))
      is some(first) {
    return :bought_instead(earlier[first].lot)
  }

  limit = try instructions.limits.get(bid.bidder)
  left = limit.units - cents_spent(earlier, bid.bidder)
  if left <= 0 {
    :limit_used_up
  } else if left < bid.maximum.units {
    :cut_to(Amount.units(left))
  } else {
    none
  }
}

// A standing bid as it counts after its ruling, or none if it has lapsed.
pub spec fn as_ruled(
  instructions: Instructions,
  earlier: [LotResult],
  lot: Text,
  bid: Bid,
) -> Bid? {
  restriction = ruling(instructions, earlier, lot, bid) else return bid
  if restriction is :cut_to(maximum) {
    Bid { bidder: bid.bidder, maximum, placed: bid.placed }
  } else {
    none
  }
}

// The bids that stand in `in_force` are exactly those that stand in `bids`, after their rulings.
pub spec fn are_in_force(
  in_force: [Bid],
  instructions: Instructions,
  earlier: [LotResult],
  lot: Text,
  bids: [Bid],
) -> Bool {
  every bid in bids {
    if is_first_standing(bid, bids) and as_ruled(instructions, earlier, lot, bid) is some(kept) {
      is_first_standing(kept, in_force)
    }
  }
    and every kept in in_force {
      if is_first_standing(kept, in_force) {
        any bid in bids {
          is_first_standing(bid, bids) and as_ruled(instructions, earlier, lot, bid) == kept
        }
      }
    }
}

// The lot is settled as if its bids in force were its only ones, unless all of its bids lapsed.
pub spec fn is_due(
  entry: LotResult,
  instructions: Instructions,
  earlier: [LotResult],
  terms: Terms,
  increments: Increments,
  bids: [Bid],
) -> Bool {
  opaque

  any in_force: List<Bid> {
    are_in_force(in_force, instructions, earlier, entry.lot, bids)
      and if in_force.is_empty() and not bids.is_empty() {
        entry.outcome == :unsold(:none_in_force)
      } else {
        settle(terms, increments, in_force) returns _
          and settle(terms, increments, in_force) == entry.outcome
      }
  }
}

pub spec fn keeps_groups(results: [LotResult], instructions: Instructions) -> Bool {
  every i in 0..results.size {
    every j in 0..i {
      if results[i].outcome is :sold(sale) {
        not is_alternative(results[j], instructions, sale.winner, results[i].lot)
      }
    }
  }
}

pub proof fn spending_only_grows(results: [LotResult], at: Int, bidder: Text) {
  require 0 <= at < results.size

  claim cents_spent(results[..at], bidder) + cents_paid(results[at], bidder)
    <= cents_spent(results, bidder)
}
