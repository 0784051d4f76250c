// Finds a name by its appearance, so that a second way of spelling it can be refused.
import ./lookalikes { appearance }

// A name with its appearance, so that several lookups only work that out once.
pub type Spelling { pub readonly name: Str, pub readonly look: Text }
  claim @look == appearance(@name)

pub inline fn Spelling.new(name: Str) -> Spelling {
  claim result.name == name

  Spelling { name, look: appearance(name) }
}

// Names in the order that they were added. Each is within a scope, as a bidder's is within a lot,
// and no two in one scope look alike.
pub type Spellings<Scope: Key + Copy> {
  pub readonly names: Map<(Scope, Text), Text>,  // Each name, by its scope and its appearance.
}
  claim every key, name in @names { key.1 == appearance(name) }

// The scope of names that are all compared with each other. It takes no room in a key.
pub data WholeSale {}
pub const whole_sale = WholeSale {}

// For claims: the name here that has this appearance.
pub spec fn Spellings.name_for(self, look: Text, within: Scope) -> Text? {
  @names.get((within, look))
}

pub spec fn Spellings.has_anywhere(self, name: Text) -> Bool {
  any _, known in @names { known == name }
}

pub fn Spellings.new() -> Spellings<Scope> {
  claim result.names.is_empty()

  Spellings { names: Map() }
}

// Returns the name here that looks like this one, which may be that very name.
pub inline fn Spellings.find(self, spelling: Spelling, take within: Scope) -> read Text? {
  claim result == @name_for(spelling.look, within)

  if @names.is_empty() { return none }  // This only saves making the key.
  @names.get((within, spelling.look))
}

// Adds the name if it's new. If one that only looks like it is here, it returns that one instead.
pub inline fn Spellings.add(edit self, take spelling: Spelling, take within: Scope) -> Text? {
  claim if (old self).name_for(spelling.look, within) is some(earlier) {
    identical(self, old self) and result == if earlier == spelling.name { none } else { earlier }
  } else {
    @name_for(spelling.look, within) == spelling.name and result is none
  }

  claim every key: (Scope, Text) {
    key == (within, spelling.look) or @names.get(key) == (old @names).get(key)
  }

  known = @names.get_or_insert((within, spelling.look), spelling.name)
  if known == spelling.name { none } else { known }
}
