// A whole sale: its lots, the bids that have been left on each, and the bidders' instructions.
import ./auction { Terms, settle }
import ./bids { Bid, standing_by_bidder }
import ./increments { Increments }
import ./instructions { InstructionProblem, Instructions }
import ./ledger { Ledger, LotResult }
import ./money { Money }
import ./names { appearance }
import ./roster { Roster }
import ./statement { Fate, Statement, StatementLine }

// The bids are secret, so other modules can only add to them and ask for the results.
pub type BidBook {
  lots: Map<Text, Lot>,
  lot_spellings: Map<Text, Text> = Map(),      // Each lot's name, by its appearance.
  spellings: Map<(Text, Text), Text> = Map(),  // Each bidder's name, by its lot and its appearance.
  instructions: Instructions = Instructions {},
  instructed: Map<Text, Text> = Map(),  // Each name that has an instruction, by its appearance.
  // Each group's name, by its bidder and its appearance.
  group_spellings: Map<(Text, Text), Text> = Map(),

  // This is only kept from the first instruction on, since it slows a sale down by a third.
  roster: Roster? = none,
}
  // No two lots look alike, so no item is sold twice under two spellings.
  claim every lot, _ in @lots {
    every other, _ in @lots { not is_lookalike(lot, other) }
  }

  claim every lot, _ in @lots { @lot_spellings.get(appearance(lot)) == lot }
  claim every key, lot in @lot_spellings { key == appearance(lot) and @lots.has(lot) }

  // Two bids on a lot whose names look the same are one bidder's, so they never compete.
  claim every _, entry in @lots {
    every bid in entry.bids {
      every other in entry.bids { not is_lookalike(bid.bidder, other.bidder) }
    }
  }

  claim every lot, entry in @lots {
    every bid in entry.bids { @spellings.get((lot, appearance(bid.bidder))) == bid.bidder }
  }

  claim every key, name in @spellings {
    key.1 == appearance(name)
      and @lots.get(key.0) is some(entry)
      and entry.bids.any(bid => bid.bidder == name)
  }

data Lot { terms: Terms, bids: List<Bid> = [] }

pub spec fn is_lookalike(name: Text, other: Text) -> Bool {
  name != other and appearance(name) == appearance(other)
}

pub type LotProblem =
  | repeated_lot(Text)
  | unknown_lot(Text)
  | lookalike_bidder(name: Text, earlier: Text)
  | lookalike_lot(name: Text, earlier: Text)
  | lookalike_of_instructed(name: Text, earlier: Text)

pub LotProblem is Shown {
  fn text(self) -> Text {
    match self {
      :repeated_lot(lot) => "lot \"{lot}\" is listed twice"
      :unknown_lot(lot) => "there's no lot \"{lot}\" in this sale"
      :lookalike_bidder(name, earlier) =>
        "\"{name}\" looks like \"{earlier}\", who also bid on this lot"
      :lookalike_lot(name, earlier) =>
        "lot \"{name}\" looks like lot \"{earlier}\", which is already listed"
      :lookalike_of_instructed(name, earlier) =>
        "\"{name}\" looks like \"{earlier}\", who has a limit or a group"
    }
  }
}

// These let other modules' claims say what a book holds.
pub spec fn BidBook.bid_count(self) -> Int { @lots.values().sum(entry => entry.bids.size) }
pub spec fn BidBook.lot_count(self) -> Int { @lots.size }

pub spec fn BidBook.has_bid(self, lot: Text, bid: Bid) -> Bool {
  @lots.get(lot) is some(entry) and entry.bids.has(bid)
}

pub spec fn BidBook.has_lot(self, lot: Text, terms: Terms) -> Bool {
  @lots.get(lot) is some(entry) and entry.terms == terms
}

// It has the earlier book's lots and no others, with their terms and all their bids.
pub spec fn BidBook.extends(self, earlier: BidBook) -> Bool {
  @lots.size == earlier.lots.size and every lot, entry in earlier.lots {
    @has_lot(lot, entry.terms) and every bid in entry.bids { @has_bid(lot, bid) }
  }
}

pub fn BidBook.new() -> BidBook {
  claim result.lots.is_empty()

  BidBook { lots: Map() }
}

pub fn BidBook.add_lot(edit self, lot: Str, terms: Terms) fails LotProblem {
  claim succeeds == every listed, _ in old @lots { appearance(listed) != appearance(lot) }
  claim if fails { identical(self, old self) }
  claim if succeeds {
    @lots.get(lot) is some(added) and added.terms == terms and added.bids.is_empty()
  }

  claim every other: Text { other == lot or @lots.get(other) == (old @lots).get(other) }

  if @lots.has(lot) { fail :repeated_lot(lot) }
  spelling = @lot_spellings.get_or_insert(appearance(lot), lot)
  if spelling != lot { fail :lookalike_lot(lot, spelling) }
  @lots[lot] = Lot { terms }
}

// To revise a bid, add another from the same bidder.
pub fn BidBook.add_bid(edit self, lot: Str, take bid: Bid) fails LotProblem {
  claim succeeds
    == ((old @lots).get(lot) is some(before)
      and every other in before.bids { not is_lookalike(bid.bidder, other.bidder) }
      and every _, name in old @instructed { not is_lookalike(bid.bidder, name) })
  claim if fails { identical(self, old self) }
  claim if succeeds and (old @lots).get(lot) is some(before) {
    @lots.get(lot) is some(after)
      and after.terms == before.terms
      and after.bids == before.bids + [bid]
  }

  claim every other: Text { other == lot or @lots.get(other) == (old @lots).get(other) }

  edit entry = @lots.get(lot) else fail :unknown_lot(lot)

  // If Ann has a limit, she mustn't get around it as ann.
  key = appearance(bid.bidder)
  if @instructed.get(key) is some(name) and name != bid.bidder {
    fail :lookalike_of_instructed(bid.bidder, name)
  }

  // If Ann and ann are one person, she'd bid against herself. If they're two, merging them would
  // lose a bid. Only the house can tell.
  spelling = @spellings.get_or_insert((lot, key), bid.bidder)
  if spelling != bid.bidder { fail :lookalike_bidder(bid.bidder, spelling) }
  if edit @roster is some(roster) { roster.add(bid.bidder) }
  entry.bids.push(bid)
}

// Sets the most that a bidder's prices may add up to. They have to have a bid already.
pub fn BidBook.add_limit(edit self, bidder: Str, limit: Money) fails InstructionProblem {
  @check_bidder(bidder)
  if @instructions.limits.has(bidder) { fail :repeated_limit(bidder) }
  @instructions.limits[bidder] = limit
  @instructed[appearance(bidder)] = bidder
}

// Lets a bidder buy at most one of `lots`. They have to have a bid on each already.
pub fn BidBook.add_group(edit self, bidder: Str, group: Str, lots: Set<Text>)
    fails InstructionProblem {
  for lot in lots { @check_bid(bidder, lot) }

  // If clocks and Clocks were meant as one group, the bidder could buy a lot of each.
  key: (Text, Text) = (bidder, appearance(group))
  if @group_spellings.get(key) is some(earlier) {
    if earlier == group { fail :repeated_group(bidder, group) }
    fail :lookalike_group(bidder, group, earlier)
  }

  if lots.size < 2 { fail :too_few_lots(bidder, group) }
  for lot in lots {
    @instructions.groups.get_or_insert((bidder, lot), []).push(group)
  }

  @group_spellings[key] = group
  @instructed[appearance(bidder)] = bidder
}

// Refuses a lot that can't be in one of this bidder's groups.
internal fn BidBook.check_bid(edit self, bidder: Str, lot: Str) fails InstructionProblem {
  @check_bidder(bidder)
  if not @spellings.has((lot, appearance(bidder))) { fail :no_bid_on_lot(bidder, lot) }
}

fn BidBook.check_bidder(edit self, bidder: Str) fails InstructionProblem {
  if @roster is none { @roster = @new_roster() }
  if @roster is some(roster) { roster.check(bidder) }
}

fn BidBook.new_roster(self) -> Roster {
  var roster = Roster.new()
  for _, name in @spellings { roster.add(name) }
  roster
}

// Returns a result for each lot, in the order that the lots were added.
pub fn BidBook.results(self, increments: Increments) -> List<LotResult> {
  claim result.map(each => each.lot) == @lots.keys()
  claim if @instructions.is_empty() {
    every each in result {
      @lots.get(each.lot) is some(entry)
        and each.outcome == settle(entry.terms, increments, entry.bids)
    }
  }

  var ledger = Ledger.new(@instructions)
  for lot, entry in @lots { ledger.sell(lot, entry.terms, increments, entry.bids) }
  ledger.results
}

// Settles the whole sale, and says what became of each of one bidder's bids.
pub fn BidBook.statement(self, bidder: Str, increments: Increments) -> Statement
    fails InstructionProblem {
  if @roster is some(roster) { roster.check(bidder) } else { @new_roster().check(bidder) }

  // The results don't say whose bids were cut or lapsed, so a second ledger goes over them.
  var ledger = Ledger.new(@instructions), lines = List<StatementLine>()
  for each in @results(increments) {
    if standing_by_bidder(@lots[each.lot].bids).get(bidder) is some(bid) {
      fate: Fate = match each.outcome {
        :sold(sale) if sale.winner == bidder => :bought(sale.price)
        else => :not_bought(ledger.restriction(each.lot, bid))
      }

      lines.push(StatementLine { lot: each.lot, fate })
    }

    ledger.record(each)
  }

  Statement { lines }
}
