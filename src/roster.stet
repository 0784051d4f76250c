// The names of everyone who has bid, on any lot of a sale.
import ./instructions { InstructionProblem }
import ./lookalikes { appearance, is_lookalike }

pub type Roster { by_appearance: Map<Text, Set<Text>> }
  claim every key, spellings in @by_appearance {
    not spellings.is_empty() and every name in spellings { appearance(name) == key }
  }

pub spec fn Roster.has(self, name: Text) -> Bool {
  @by_appearance.get(appearance(name)) is some(spellings) and spellings.has(name)
}

pub fn Roster.new() -> Roster {
  claim every name: Text { not result.has(name) }

  Roster { by_appearance: Map() }
}

pub fn Roster.add(edit self, name: Text) {
  claim every other: Text { @has(other) == (other == name or (old self).has(other)) }

  @by_appearance.get_or_insert(appearance(name), Set()).add(name)
}

// Refuses a name that might not reach all of one person's bids.
pub fn Roster.check(self, name: Text) fails InstructionProblem {
  claim succeeds
    == (@has(name) and every other: Text {
      if @has(other) { not is_lookalike(name, other) }
    })

  spellings = @by_appearance.get(appearance(name)) else fail :unknown_bidder(name)
  for other in spellings {
    if other != name { fail :ambiguous_bidder(name, other) }
  }
}
