// A whole sale: its lots, the bids that have been left on each, and the bidders' instructions.
part row_order

import ./auction { Terms, settle }
import ./bids { Bid, standing_by_bidder, stands }
import ./increments { Increments }
import ./instructions { InstructionProblem, Instructions }
import ./ledger {
  Ledger, LotResult, cents_spent, is_bought, is_due, keeps_groups, ruling, spending_only_grows,
}
import ./lookalikes { appearance, is_lookalike }
import ./money { Money }
import ./roster { Roster }
import ./spellings { Spelling, Spellings, WholeSale, whole_sale }
import ./statement { Fate, Statement, StatementLine, cents_charged }

// The bids are secret, so other modules can only add to them and ask for the results.
pub type BidBook {
  lots: Map<Text, Lot>,
  instructions: Instructions = Instructions {},

  // These find the name that a new one looks like. A bidder's is within each lot that they've bid
  // on, and a group's is within its bidder. An instructed bidder has a limit or a group.
  lot_names: Spellings<WholeSale> = Spellings.new(),
  bidder_names: Spellings<Text> = Spellings.new(),
  group_names: Spellings<Text> = Spellings.new(),
  instructed_names: Spellings<WholeSale> = Spellings.new(),

  // This only saves time. It isn't kept until the first instruction, since it slows every bid down.
  roster: Roster? = none,
}
  // No two lots look alike, so no item is sold twice under two spellings.
  claim every lot, _ in @lots {
    every other, _ in @lots { not is_lookalike(lot, other) }
  }

  claim every lot, _ in @lots { @lot_names.name_for(appearance(lot), whole_sale) == lot }
  claim every _, lot in @lot_names.names { @lots.has(lot) }

  // Two bids on a lot whose names look the same are one bidder's, so they never compete.
  claim every _, entry in @lots {
    every bid in entry.bids {
      every other in entry.bids { not is_lookalike(bid.bidder, other.bidder) }
    }
  }

  claim every lot, entry in @lots {
    every bid in entry.bids {
      @bidder_names.name_for(appearance(bid.bidder), lot) == bid.bidder
    }
  }

  claim every key, name in @bidder_names.names {
    @lots.get(key.0) is some(entry) and entry.bids.any(bid => bid.bidder == name)
  }

  // An instruction reaches all of its bidder's bids, since nobody has bid under a lookalike name.
  claim every bidder, _ in @instructions.limits { @is_unmistakable(bidder) }
  claim every key, _ in @instructions.groups {
    @is_unmistakable(key.0) and @has_bid_on(key.0, key.1)
  }

  // `instructed_names` and `roster` agree with the instructions and the bids.
  claim every _, name in @instructed_names.names { @instructions.binds(name) }
  claim every bidder, _ in @instructions.limits {
    @instructed_names.name_for(appearance(bidder), whole_sale) == bidder
  }
  claim every key, _ in @instructions.groups {
    @instructed_names.name_for(appearance(key.0), whole_sale) == key.0
  }
  claim if @roster is some(roster) { roster.agrees_with(@bidder_names) }

data Lot { terms: Terms, bids: List<Bid> = [] }

pub type LotProblem =
  | repeated_lot(Text)
  | unknown_lot(Text)
  | lookalike_bidder(name: Text, earlier: Text)
  | lookalike_lot(name: Text, earlier: Text)
  | lookalike_of_instructed(name: Text, earlier: Text)

pub LotProblem is Shown {
  fn text(self) -> Text {
    match self {
      :repeated_lot(lot) => "lot \"{lot}\" is listed twice"
      :unknown_lot(lot) => "there's no lot \"{lot}\" in this sale"
      :lookalike_bidder(name, earlier) =>
        "\"{name}\" looks like \"{earlier}\", who also bid on this lot"
      :lookalike_lot(name, earlier) =>
        "lot \"{name}\" looks like lot \"{earlier}\", which is already listed"
      :lookalike_of_instructed(name, earlier) =>
        "\"{name}\" looks like \"{earlier}\", who has a limit or a group"
    }
  }
}

// These let other modules' claims say what a book holds.
pub spec fn BidBook.bid_count(self) -> Int { @lots.values().sum(entry => entry.bids.size) }
pub spec fn BidBook.lot_count(self) -> Int { @lots.size }

pub spec fn BidBook.has_bid(self, lot: Text, bid: Bid) -> Bool {
  @lots.get(lot) is some(entry) and entry.bids.has(bid)
}

pub spec fn BidBook.has_bid_on(self, bidder: Text, lot: Text) -> Bool {
  @lots.get(lot) is some(entry) and entry.bids.any(bid => bid.bidder == bidder)
}

pub spec fn BidBook.has_bidder(self, bidder: Text) -> Bool { @bidder_names.has_anywhere(bidder) }

pub spec fn BidBook.limit_count(self) -> Int { @instructions.limits.size }
pub spec fn BidBook.limit_of(self, bidder: Text) -> Money? { @instructions.limits.get(bidder) }

pub spec fn BidBook.group_holds(self, bidder: Text, group: Text, lot: Text) -> Bool {
  @instructions.holds(bidder, group, lot)
}

// The name has bid under exactly this spelling, and no name that looks like it has.
pub spec fn BidBook.is_unmistakable(self, bidder: Text) -> Bool {
  @has_bidder(bidder) and every _, name in @bidder_names.names { not is_lookalike(bidder, name) }
}

pub spec fn BidBook.has_lot(self, lot: Text, terms: Terms) -> Bool {
  @lots.get(lot) is some(entry) and entry.terms == terms
}

// It has the earlier book's lots and no others, with their terms and all their bids.
pub spec fn BidBook.extends(self, earlier: BidBook) -> Bool {
  @lots.size == earlier.lots.size and every lot, entry in earlier.lots {
    @has_lot(lot, entry.terms) and every bid in entry.bids { @has_bid(lot, bid) }
  }
}

// Only the roster may differ, and that only saves time.
spec fn BidBook.is_unchanged_from(self, earlier: BidBook) -> Bool {
  identical(@lots, earlier.lots)
    and identical(@instructions, earlier.instructions)
    and identical(@lot_names, earlier.lot_names)
    and identical(@bidder_names, earlier.bidder_names)
    and identical(@group_names, earlier.group_names)
    and identical(@instructed_names, earlier.instructed_names)
}

pub fn BidBook.new() -> BidBook {
  claim result.lots.is_empty() and result.instructions.is_empty()

  BidBook { lots: Map() }
}

pub fn BidBook.add_lot(edit self, lot: Str, terms: Terms) fails LotProblem {
  claim succeeds == every listed, _ in old @lots { appearance(listed) != appearance(lot) }
  claim if fails { identical(self, old self) }
  claim if succeeds {
    @lots.get(lot) is some(added) and added.terms == terms and added.bids.is_empty()
  }

  claim every other: Text { other == lot or @lots.get(other) == (old @lots).get(other) }

  claim identical(@instructions, old @instructions)

  if @lots.has(lot) { fail :repeated_lot(lot) }
  if @lot_names.add(Spelling(lot), within: whole_sale) is some(earlier) {
    fail :lookalike_lot(lot, earlier)
  }

  @lots[lot] = Lot { terms }
}

// To revise a bid, add another from the same bidder.
pub fn BidBook.add_bid(edit self, lot: Str, take bid: Bid) fails LotProblem {
  claim succeeds
    == ((old @lots).get(lot) is some(before)
      and every other in before.bids { not is_lookalike(bid.bidder, other.bidder) }
      and every name: Text {
        if (old @instructions).binds(name) { not is_lookalike(bid.bidder, name) }
      })

  claim if fails { identical(self, old self) }
  claim if succeeds and (old @lots).get(lot) is some(before) {
    @lots.get(lot) is some(after)
      and after.terms == before.terms
      and after.bids == before.bids + [bid]
  }

  claim every other: Text { other == lot or @lots.get(other) == (old @lots).get(other) }

  claim identical(@instructions, old @instructions)
  claim if succeeds {
    @extends(old self) and @has_bid(lot, bid) and @bid_count() == (old self).bid_count() + 1
  }

  edit entry = @lots.get(lot) else fail :unknown_lot(lot)

  // If Ann has a limit, she mustn't get around it as ann.
  spelling = Spelling(bid.bidder)
  if @instructed_names.find(spelling, within: whole_sale) is some(name) and name != bid.bidder {
    fail :lookalike_of_instructed(bid.bidder, name)
  }

  // If Ann and ann are one person, she'd bid against herself. If they're two, merging them would
  // lose a bid. Only the house can tell.
  if @bidder_names.add(spelling, within: lot) is some(earlier) {
    fail :lookalike_bidder(bid.bidder, earlier)
  }

  if edit @roster is some(roster) { roster.add(bid.bidder) }
  entry.bids.push(bid)
}

// Sets the most that a bidder's prices may add up to. They have to have a bid already.
pub fn BidBook.add_limit(edit self, bidder: Str, limit: Money) fails InstructionProblem {
  claim succeeds
    == ((old self).is_unmistakable(bidder) and not (old @instructions).limits.has(bidder))
  claim if fails { @is_unchanged_from(old self) }
  claim if succeeds {
    @limit_of(bidder) == limit and @limit_count() == (old self).limit_count() + 1
  }

  claim every other: Text {
    other == bidder or @instructions.limits.get(other) == (old @instructions).limits.get(other)
  }

  claim identical(@lots, old @lots) and identical(@instructions.groups, old @instructions.groups)

  spelling = Spelling(bidder)
  @keep_roster()
  @check_bidder(spelling)
  if @instructions.limits.has(bidder) { fail :repeated_limit(bidder) }
  @instructions.limits[bidder] = limit
  _ = @instructed_names.add(spelling, within: whole_sale)
}

// Lets a bidder buy at most one of `lots`. They have to have a bid on each already.
pub fn BidBook.add_group(edit self, bidder: Str, group: Str, lots: Set<Text>)
    fails InstructionProblem {
  claim succeeds
    == ((old self).is_unmistakable(bidder)
      and lots.size >= 2
      and every lot in lots { (old self).has_bid_on(bidder, lot) }
      and (old @group_names).name_for(appearance(group), bidder) is none)
  claim if fails { @is_unchanged_from(old self) }
  claim if succeeds {
    @instructions.adds_group_to(old @instructions, bidder, group, lots)
  }

  claim identical(@lots, old @lots) and identical(@instructions.limits, old @instructions.limits)

  spelling = Spelling(bidder)
  @keep_roster()
  for lot in lots { @check_bid(spelling, lot) }

  // If clocks and Clocks were meant as one group, the bidder could buy a lot of each.
  group_spelling = Spelling(group)
  if @group_names.find(group_spelling, within: bidder) is some(earlier) {
    if earlier == group { fail :repeated_group(bidder, group) }
    fail :lookalike_group(bidder, group, earlier)
  }

  if lots.size < 2 { fail :too_few_lots(bidder, group) }
  @instructions.add_group(bidder, group, lots)

  // The group isn't empty, so its bidder now has an instruction, and nobody has lost one.
  prove lots.has(lots.key_at(0))
  prove @instructions.groups.has((bidder, lots.key_at(0)))
  prove @instructions.binds(bidder)
  prove every name: Text {
    if (old @instructions).binds(name) { @instructions.binds(name) }
  }

  _ = @group_names.add(group_spelling, within: bidder)
  _ = @instructed_names.add(spelling, within: whole_sale)
}

// Call this before checking many names, since each check otherwise goes through all of the bidders.
internal fn BidBook.keep_roster(edit self) {
  claim @is_unchanged_from(old self)

  if @roster is none { @roster = Roster.of(@bidder_names) }
}

// Refuses a lot that can't be in one of this bidder's groups.
internal fn BidBook.check_bid(self, bidder: Spelling, lot: Str) fails InstructionProblem {
  claim succeeds == (@is_unmistakable(bidder.name) and @has_bid_on(bidder.name, lot))

  @check_bidder(bidder)
  if @bidder_names.find(bidder, within: lot) is none { fail :no_bid_on_lot(bidder.name, lot) }
}

// Refuses a name that can't be given a limit, a group or a statement.
fn BidBook.check_bidder(self, bidder: Spelling) fails InstructionProblem {
  claim succeeds == @is_unmistakable(bidder.name)

  if @roster is some(roster) {
    roster.check(bidder)
  } else {
    Roster.of(@bidder_names).check(bidder)
  }
}

// Returns a result for each lot, in the order that the lots were added.
pub fn BidBook.results(self, increments: Increments) -> List<LotResult> {
  claim result.map(each => each.lot) == @lots.keys()
  claim if @instructions.is_empty() {
    every each in result {
      @lots.get(each.lot) is some(entry)
        and each.outcome == settle(entry.terms, increments, entry.bids)
    }
  }

  // Each lot is settled from its own bids, as the purchases before it have left them.
  claim every at, each in result {
    @lots.get(each.lot) is some(entry)
      and is_due(each, @instructions, result[..at], entry.terms, increments, entry.bids)
  }

  claim every each in result {
    if each.outcome is :sold(sale) { @has_bid_on(sale.winner, each.lot) }
  }

  // Nobody's prices add up to more than their limit.
  claim every bidder, limit in @instructions.limits { cents_spent(result, bidder) <= limit.units }

  // Nobody buys two lots of one group.
  claim every i in 0..result.size {
    every j in 0..i {
      if result[i].outcome is :sold(sale) and is_bought(result[j], sale.winner) {
        every group: Text {
          not (@instructions.holds(sale.winner, group, result[i].lot)
            and @instructions.holds(sale.winner, group, result[j].lot))
        }
      }
    }
  }

  var ledger = Ledger.new(@instructions)
  for at in 0..@lots.size {
    invariant identical(ledger.instructions, @instructions) and ledger.results.size == at
    invariant every i in 0..at { ledger.results[i].lot == @lots.key_at(i) }
    invariant every i in 0..at {
      is_due(
        ledger.results[i],
        @instructions,
        ledger.results[..i],
        @lots.value_at(i).terms,
        increments,
        @lots.value_at(i).bids,
      )
    }

    invariant if @instructions.is_empty() {
      every i in 0..at {
        ledger.results[i].outcome
          == settle(@lots.value_at(i).terms, increments, @lots.value_at(i).bids)
      }
    }

    invariant every each in ledger.results {
      if each.outcome is :sold(sale) { @has_bid_on(sale.winner, each.lot) }
    }

    invariant keeps_groups(ledger.results, @instructions)

    entry = @lots.value_at(at)
    ledger.sell(@lots.key_at(at), entry.terms, increments, entry.bids)
  }

  ledger.results
}

// Settles the whole sale, and says what became of each of one bidder's bids.
pub fn BidBook.statement(self, bidder: Str, increments: Increments) -> Statement
    fails InstructionProblem {
  claim succeeds == @is_unmistakable(bidder)

  // It has a line for each lot that they bid on, in selling order.
  claim if succeeds {
    result.lines.map(line => line.lot)
      == @results(increments).filter(each => @has_bid_on(bidder, each.lot)).map(each => each.lot)
  }

  // Each line agrees with the results, and so does the total.
  claim if succeeds {
    every line in result.lines { @is_true_line(line, bidder, @results(increments)) }
  }

  claim if succeeds {
    cents_charged(result.lines) == cents_spent(@results(increments), bidder)
  }

  @check_bidder(Spelling(bidder))

  // The results don't say whose bids were cut or lapsed, so a second ledger goes over them.
  var ledger = Ledger.new(@instructions), lines = List<StatementLine>()
  results = @results(increments)
  for at, each in results {
    invariant identical(ledger.instructions, @instructions) and ledger.results == results[..at]
    invariant lines.map(line => line.lot)
      == results[..at].filter(seen => @has_bid_on(bidder, seen.lot)).map(seen => seen.lot)
    invariant every line in lines { @is_true_line(line, bidder, results) }
    invariant cents_charged(lines) == cents_spent(results[..at], bidder)

    if standing_by_bidder(@lots[each.lot].bids).get(bidder) is some(bid) {
      fate: Fate = match each.outcome {
        :sold(sale) if sale.winner == bidder => :bought(sale.price)
        else => :not_bought(ledger.restriction(each.lot, bid))
      }

      lines.push(StatementLine { lot: each.lot, fate })
    }

    prove if each.outcome is :sold(sale) {
      cents_spent(results[..at], sale.winner) + sale.price.units
        <= cents_spent(results, sale.winner)
    } by {
      if each.outcome is :sold(sale) { spending_only_grows(results, at, sale.winner) }
    }

    ledger.record(each)
  }

  Statement { lines }
}

// The line gives the price if the bidder bought its lot, and otherwise the ruling on their bid.
spec fn BidBook.is_true_line(
  self,
  line: StatementLine,
  bidder: Text,
  results: [LotResult],
) -> Bool {
  any at, each in results {
    each.lot == line.lot and match line.fate {
      :bought(price) =>
        each.outcome is :sold(sale) and sale.winner == bidder and sale.price == price
      :not_bought(restriction) => not is_bought(each, bidder)
        and @lots.get(each.lot) is some(entry)
        and any bid in entry.bids {
          bid.bidder == bidder
            and stands(bid, entry.bids)
            and restriction == ruling(@instructions, results[..at], each.lot, bid)
        }
    }
  }
}
