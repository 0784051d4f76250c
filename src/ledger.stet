// Sells lots one after another, and carries out the bidders' instructions as it goes.
import ./auction { Outcome, Terms, settle }
import ./bids { Bid, standing_by_bidder }
import ./increments { Increments }
import ./instructions { Instructions }
import ./money { Money, PositiveMoney }

pub data LotResult { lot: Text, outcome: Outcome }

// What an instruction does to a bid.
pub type Restriction = bought_instead(lot: Text) | limit_used_up | cut_to(PositiveMoney)

// The results so far, and what they've used up.
pub type Ledger {
  pub readonly instructions: read Instructions,
  pub readonly results: List<LotResult> = [],
  left: Map<Text, Money>,                        // What's left of each limit.
  used_groups: Map<(Text, Text), Size> = Map(),  // By bidder and group, the result that used it.
}

pub fn Ledger.new(instructions: Instructions) -> Ledger {
  Ledger { instructions, left: instructions.limits }
}

// Settles the next lot. `bids` are all of its bids, including those that were later revised.
pub fn Ledger.sell(edit self, lot: Text, terms: Terms, increments: Increments, bids: [Bid]) {
  @record(LotResult { lot, outcome: @outcome(lot, terms, increments, bids) })
}

fn Ledger.outcome(self, lot: Text, terms: Terms, increments: Increments, bids: [Bid]) -> Outcome {
  // This only saves working out the revisions twice.
  if @instructions.is_empty() { return settle(terms, increments, bids) }

  // Revisions come first. Two maximums that were cut to one amount would look like a repeat.
  in_force = standing_by_bidder(bids).values().filter_map(bid => @in_force(lot, bid))
  if in_force.is_empty() and not bids.is_empty() { return :unsold(:none_in_force) }
  settle(terms, increments, in_force)
}

fn Ledger.in_force(self, lot: Text, bid: Bid) -> Bid? {
  match @restriction(lot, bid) {
    none => bid
    some(:cut_to(maximum)) => Bid { ..bid, maximum }
    some(:bought_instead(_) | :limit_used_up) => none
  }
}

// Says what becomes of a standing bid on the next lot. It's none if the bid counts in full.
pub fn Ledger.restriction(self, lot: Text, bid: Bid) -> Restriction? {
  groups = @instructions.groups_holding(bid.bidder, lot)
  if groups.filter_map(group => @used_groups.get((bid.bidder, group))).min() is some(first) {
    return :bought_instead(@results[first].lot)
  }

  left = try @left.get(bid.bidder)
  if left == 0 { :limit_used_up } else if left < bid.maximum { :cut_to(left) } else { none }
}

// Adds the next lot's result, and uses up what it takes of the winner's limit and groups.
pub fn Ledger.record(edit self, take entry: LotResult) {
  if entry.outcome is :sold(sale) {
    if edit @left.get(sale.winner) is some(left) { left -= sale.price }
    for group in @instructions.groups_holding(sale.winner, entry.lot) {
      _ = @used_groups.get_or_insert((sale.winner, group), @results.size)
    }
  }

  @results.push(entry)
}
