// Says whether a name has bid on any lot of a sale, and whether one that looks like it has.
import ./instructions { InstructionProblem }
import ./lookalikes { appearance }
import ./spellings { Spelling, Spellings, WholeSale, whole_sale }

// It has the first name to bid with each appearance, and the next that's spelled differently. Any
// number of lookalikes may bid on different lots, but a refusal only ever names one of those two.
pub type Roster {
  first: Spellings<WholeSale> = Spellings.new(),
  second: Spellings<WholeSale> = Spellings.new(),
}
  claim every key, name in @second.names { @first.names.get(key) is some(first) and first != name }

// It has the name, or else two others with its appearance.
pub spec fn Roster.covers(self, name: Text, look: Text) -> Bool {
  @first.name_for(look, whole_sale) == name or @second.name_for(look, whole_sale) is not none
}

// It covers all of these bidders, and has no others.
pub spec fn Roster.agrees_with(self, bidders: Spellings<Text>) -> Bool {
  every key, name in bidders.names { @covers(name, key.1) }
    and every _, name in @first.names { bidders.has_anywhere(name) }
    and every _, name in @second.names { bidders.has_anywhere(name) }
}

pub fn Roster.of(bidders: Spellings<Text>) -> Roster {
  claim result.agrees_with(bidders)

  var roster = Roster {}
  for _, name in bidders.names {
    invariant every key, done in bidders.names { _rest.has(key) or roster.covers(done, key.1) }

    roster.add(name)
  }

  roster
}

pub fn Roster.add(edit self, bidder: Str) {
  claim @covers(bidder, appearance(bidder))
  claim every name: Text {
    every look: Text {
      if (old self).covers(name, look) { @covers(name, look) }
    }
  }

  claim every key, name in @first.names { name == bidder or (old @first).names.get(key) == name }
  claim every key, name in @second.names { name == bidder or (old @second).names.get(key) == name }

  if @first.add(Spelling(bidder), within: whole_sale) is not none {
    _ = @second.add(Spelling(bidder), within: whole_sale)
  }
}

// Refuses a name that might not reach all of one person's bids.
pub fn Roster.check(self, bidder: Spelling) fails InstructionProblem {
  claim succeeds
    == (@first.name_for(bidder.look, whole_sale) == bidder.name
      and @second.name_for(bidder.look, whole_sale) is none)

  first = @first.find(bidder, within: whole_sale) else fail :unknown_bidder(bidder.name)
  if first != bidder.name { fail :ambiguous_bidder(bidder.name, first) }
  if @second.find(bidder, within: whole_sale) is some(second) {
    fail :ambiguous_bidder(bidder.name, second)
  }
}
