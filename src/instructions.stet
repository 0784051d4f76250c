// What bidders have asked of the sale as a whole, beside their bids.
import ./money { Money }

// A BidBook checks each instruction before it's put here.
pub data Instructions {
  limits: Map<Text, Money> = Map(),  // The most that each bidder's prices may add up to.

  // By bidder and lot, the names of that bidder's groups that hold the lot.
  groups: Map<(Text, Text), List<Text>> = Map(),
}

pub fn Instructions.is_empty(self) -> Bool { @limits.is_empty() and @groups.is_empty() }

pub fn Instructions.groups_holding(self, bidder: Text, lot: Text) -> [Text] {
  @groups.get((bidder, lot)) else []
}

pub fn Instructions.add_group(edit self, bidder: Text, group: Text, lots: Set<Text>) {
  claim identical(@limits, old @limits)
  claim every key: (Text, Text) {
    @groups.has(key) == ((old @groups).has(key) or (key.0 == bidder and lots.has(key.1)))
  }

  claim @adds_group_to(old self, bidder, group, lots)

  for lot in lots {
    invariant every key: (Text, Text) {
      @groups.has(key)
        == ((old @groups).has(key)
          or (key.0 == bidder and lots.has(key.1) and not _rest.has(key.1)))
    }

    invariant every name: Text {
      every other: Text {
        every held: Text {
          @holds(name, other, held)
            == ((old self).holds(name, other, held)
              or (name == bidder and other == group and lots.has(held) and not _rest.has(held)))
        }
      }
    }

    @groups.get_or_insert((bidder, lot), []).push(group)
  }
}

pub spec fn Instructions.holds(self, bidder: Text, group: Text, lot: Text) -> Bool {
  @groups.get((bidder, lot)) is some(names) and names.has(group)
}

// Its groups hold what the earlier ones did, and these lots, and nothing else.
pub spec fn Instructions.adds_group_to(
  self,
  earlier: Instructions,
  bidder: Text,
  group: Text,
  lots: Set<Text>,
) -> Bool {
  every name: Text {
    every other: Text {
      every lot: Text {
        @holds(name, other, lot)
          == (earlier.holds(name, other, lot)
            or (name == bidder and other == group and lots.has(lot)))
      }
    }
  }
}

// They have the same limits and groups, in whatever order those were given.
pub spec fn Instructions.means_same(self, other: Instructions) -> Bool {
  every bidder: Text { @limits.get(bidder) == other.limits.get(bidder) } and every bidder: Text {
    every group: Text {
      every lot: Text {
        @holds(bidder, group, lot) == other.holds(bidder, group, lot)
      }
    }
  }
}

pub spec fn Instructions.binds(self, bidder: Text) -> Bool {
  @limits.has(bidder) or any key, _ in @groups { key.0 == bidder }
}

// None of these holds a limit, since that's as secret as a maximum.
pub type InstructionProblem =
  | unknown_bidder(Text)
  | ambiguous_bidder(name: Text, other: Text)
  | repeated_limit(Text)
  | no_bid_on_lot(bidder: Text, lot: Text)
  | repeated_group(bidder: Text, group: Text)
  | lookalike_group(bidder: Text, group: Text, earlier: Text)
  | too_few_lots(bidder: Text, group: Text)

pub InstructionProblem is Shown {
  fn text(self) -> Text {
    match self {
      :unknown_bidder(name) => "\"{name}\" has no bid in this sale"
      :ambiguous_bidder(name, other) =>
        "\"{name}\" looks like \"{other}\", who has bid in this sale"
      :repeated_limit(name) => "\"{name}\" already has a limit"
      :no_bid_on_lot(bidder, lot) => "\"{bidder}\" has no bid on lot \"{lot}\""
      :repeated_group(bidder, group) => "\"{bidder}\" already has a group \"{group}\""
      :lookalike_group(bidder, group, earlier) =>
        "group \"{group}\" of \"{bidder}\" looks like their group \"{earlier}\""
      :too_few_lots(bidder, group) => "group \"{group}\" of \"{bidder}\" needs at least two lots"
    }
  }
}
