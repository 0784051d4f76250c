// Sells lots one after another, and carries out the bidders' instructions as it goes.
part rulings

import ./auction { Outcome, Terms, is_first_standing, settle }
import ./bids { Bid, standing_by_bidder }
import ./increments { Increments }
import ./instructions { Instructions }
import ./money { Amount, Money, PositiveMoney }

pub data LotResult { lot: Text, outcome: Outcome }

// What an instruction does to a bid.
pub type Restriction = bought_instead(lot: Text) | limit_used_up | cut_to(PositiveMoney)

// The results so far, and what they've used up.
pub type Ledger {
  pub readonly instructions: read Instructions,
  pub readonly results: List<LotResult> = [],
  left: Map<Text, Money>,                        // What's left of each limit.
  used_groups: Map<(Text, Text), Size> = Map(),  // By bidder and group, the result that used it.
}
  // `left` and `used_groups` agree with the results.
  claim every bidder, _ in @left { @instructions.limits.has(bidder) }
  claim every bidder, limit in @instructions.limits {
    @left.get(bidder) is some(left) and left.units == limit.units - cents_spent(@results, bidder)
  }

  claim every key, at in @used_groups {
    at < @results.size and uses_group(@results[at], @instructions, key.0, key.1)
  }

  claim every at, entry in @results {
    if entry.outcome is :sold(sale) {
      every group in @instructions.groups_holding(sale.winner, entry.lot) {
        @used_groups.get((sale.winner, group)) is some(first) and first <= at
      }
    }
  }

pub fn Ledger.new(instructions: Instructions) -> Ledger {
  claim identical(result.instructions, instructions) and result.results.is_empty()

  Ledger { instructions, left: instructions.limits }
}

// Settles the next lot. `bids` are all of its bids, including those that were later revised.
pub fn Ledger.sell(edit self, lot: Text, terms: Terms, increments: Increments, bids: [Bid]) {
  claim identical(@instructions, old @instructions)
  claim @results.last() is some(entry)
    and entry.lot == lot
    and @results == old @results + [entry]
    and is_due(entry, @instructions, old @results, terms, increments, bids)
  claim if @instructions.is_empty() { @results.last()?.outcome == settle(terms, increments, bids) }
  claim if @results.last()?.outcome is some(:sold(sale)) {
    bids.any(bid => bid.bidder == sale.winner)
  }

  claim if keeps_groups(old @results, @instructions) { keeps_groups(@results, @instructions) }

  @record(LotResult { lot, outcome: @outcome(lot, terms, increments, bids) })
}

fn Ledger.outcome(self, lot: Text, terms: Terms, increments: Increments, bids: [Bid]) -> Outcome {
  claim is_due(LotResult { lot, outcome: result }, @instructions, @results, terms, increments, bids)
  claim if @instructions.is_empty() { result == settle(terms, increments, bids) }
  claim if result is :sold(sale) { bids.any(bid => bid.bidder == sale.winner) }
  claim if result is :sold(sale) and @left.get(sale.winner) is some(left) { sale.price <= left }
  claim if result is :sold(sale) {
    every entry in @results { not is_alternative(entry, @instructions, sale.winner, lot) }
  }

  // This only saves working out the revisions twice.
  if @instructions.is_empty() {
    outcome = settle(terms, increments, bids)
    prove are_in_force(bids, @instructions, @results, lot, bids)
    return outcome
  }

  in_force = @bids_in_force(lot, bids)
  if in_force.is_empty() and not bids.is_empty() { return :unsold(:none_in_force) }
  settle(terms, increments, in_force)
}

// Revisions come first, since two maximums that were cut to one amount would look like a repeat.
fn Ledger.bids_in_force(self, lot: Text, bids: [Bid]) -> List<Bid> {
  claim are_in_force(result, @instructions, @results, lot, bids)
  claim every kept in result {
    if @left.get(kept.bidder) is some(left) { kept.maximum <= left }
  }

  claim every kept in result {
    every entry in @results { not is_alternative(entry, @instructions, kept.bidder, lot) }
  }

  standing = standing_by_bidder(bids).values()

  // Each bidder has just one bid here, so each that's kept below still stands.
  prove every bid in standing { is_first_standing(bid, bids) }
  prove every bid in bids {
    if is_first_standing(bid, bids) { standing.has(bid) }
  }

  prove every bid in standing {
    every other in standing {
      if bid.bidder == other.bidder { bid == other }
    }
  }

  in_force = standing.filter_map(bid => @in_force(lot, bid))
  prove every kept in in_force {
    any bid in standing {
      bid.bidder == kept.bidder and as_ruled(@instructions, @results, lot, bid) == kept
    }
  }

  prove every bid in standing {
    if as_ruled(@instructions, @results, lot, bid) is some(kept) { in_force.has(kept) }
  }

  prove every bid in in_force {
    every other in in_force {
      if bid.bidder == other.bidder { bid == other }
    }
  }

  in_force
}

fn Ledger.in_force(self, lot: Text, bid: Bid) -> Bid? {
  claim result == as_ruled(@instructions, @results, lot, bid)

  match @restriction(lot, bid) {
    none => bid
    some(:cut_to(maximum)) => Bid { ..bid, maximum }
    some(:bought_instead(_) | :limit_used_up) => none
  }
}

// Says what becomes of a standing bid on the next lot. It's none if the bid counts in full.
pub fn Ledger.restriction(self, lot: Text, bid: Bid) -> Restriction? {
  claim result == ruling(@instructions, @results, lot, bid)

  groups = @instructions.groups_holding(bid.bidder, lot)
  if groups.filter_map(group => @used_groups.get((bid.bidder, group))).min() is some(first) {
    return :bought_instead(@results[first].lot)
  }

  left = try @left.get(bid.bidder)
  if left == 0 { :limit_used_up } else if left < bid.maximum { :cut_to(left) } else { none }
}

// Adds the next lot's result, and uses up what it takes of the winner's limit and groups.
pub fn Ledger.record(edit self, take entry: LotResult) {
  proved require if entry.outcome is :sold(sale)
      and @instructions.limits.get(sale.winner) is some(limit) {
    cents_spent(@results, sale.winner) + sale.price.units <= limit.units
  }

  claim identical(@instructions, old @instructions) and @results == old @results + [entry]

  if entry.outcome is :sold(sale) {
    if edit @left.get(sale.winner) is some(left) { left -= sale.price }
    for group in @instructions.groups_holding(sale.winner, entry.lot) {
      _ = @used_groups.get_or_insert((sale.winner, group), @results.size)
    }
  }

  @results.push(entry)
}
