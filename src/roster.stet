// Says whether a name has bid on any lot of a sale, and whether one that looks like it has.
import ./instructions { InstructionProblem }
import ./lookalikes { is_lookalike }
import ./spellings { Spelling, Spellings, WholeSale, whole_sale }

// It has the first name to bid with each appearance, and the next that's spelled differently. Any
// number of lookalikes may bid on different lots, but a refusal only ever names one of those two.
pub type Roster {
  first: Spellings<WholeSale> = Spellings.new(),
  second: Spellings<WholeSale> = Spellings.new(),
}
  claim every _, name in @second.names {
    @first.like(name, whole_sale) is some(first) and first != name
  }

pub spec fn Roster.has(self, name: Text) -> Bool {
  @first.like(name, whole_sale) == name or @second.like(name, whole_sale) == name
}

// It has the name, or else two that look like it.
pub spec fn Roster.covers(self, name: Text) -> Bool {
  @first.like(name, whole_sale) == name or @second.like(name, whole_sale) is not none
}

// It has none but these bidders, and covers them all.
pub spec fn Roster.agrees_with(self, bidders: Spellings<Text>) -> Bool {
  every name: Text {
    if bidders.has_anywhere(name) { @covers(name) } else { not @has(name) }
  }
}

pub fn Roster.of(bidders: Spellings<Text>) -> Roster {
  claim result.agrees_with(bidders)

  var roster = Roster {}
  for _, name in bidders.names { roster.add(name) }
  roster
}

pub fn Roster.add(edit self, bidder: Str) {
  claim every name: Text {
    if name == bidder or (old self).covers(name) { @covers(name) }
  }

  claim every name: Text {
    if @has(name) { name == bidder or (old self).has(name) }
  }

  if @first.add(Spelling(bidder), within: whole_sale) is not none {
    _ = @second.add(Spelling(bidder), within: whole_sale)
  }
}

// Refuses a name that might not reach all of one person's bids.
pub fn Roster.check(self, bidder: Spelling) fails InstructionProblem {
  claim succeeds
    == (@has(bidder.name) and every other: Text {
      if @has(other) { not is_lookalike(bidder.name, other) }
    })

  first = @first.find(bidder, within: whole_sale) else fail :unknown_bidder(bidder.name)
  if first != bidder.name { fail :ambiguous_bidder(bidder.name, first) }
  if @second.find(bidder, within: whole_sale) is some(second) {
    fail :ambiguous_bidder(bidder.name, second)
  }
}
