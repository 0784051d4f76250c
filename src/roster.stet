// The names of everyone who has bid, on any lot of a sale.
import ./instructions { InstructionProblem }
import ./names { appearance }

pub type Roster { by_appearance: Map<Text, Set<Text>> }

pub fn Roster.new() -> Roster { Roster { by_appearance: Map() } }

pub fn Roster.add(edit self, name: Text) {
  @by_appearance.get_or_insert(appearance(name), Set()).add(name)
}

// Refuses a name that might not reach all of one person's bids.
pub fn Roster.check(self, name: Text) fails InstructionProblem {
  spellings = @by_appearance.get(appearance(name)) else fail :unknown_bidder(name)
  for other in spellings {
    if other != name { fail :ambiguous_bidder(name, other) }
  }
}
