// What bidders have asked of the sale as a whole, beside their bids.
import ./money { Money }

// A BidBook checks each instruction before it's put here.
pub data Instructions {
  limits: Map<Text, Money> = Map(),  // The most that each bidder's prices may add up to.

  // By bidder and lot, the names of that bidder's groups that hold the lot.
  groups: Map<(Text, Text), List<Text>> = Map(),
}

pub fn Instructions.is_empty(self) -> Bool { @limits.is_empty() and @groups.is_empty() }

pub fn Instructions.groups_holding(self, bidder: Text, lot: Text) -> [Text] {
  @groups.get((bidder, lot)) else []
}

pub spec fn Instructions.holds(self, bidder: Text, group: Text, lot: Text) -> Bool {
  @groups.get((bidder, lot)) is some(names) and names.has(group)
}

// None of these holds a limit, since that's as secret as a maximum.
pub type InstructionProblem =
  | unknown_bidder(Text)
  | ambiguous_bidder(name: Text, other: Text)
  | repeated_limit(Text)
  | no_bid_on_lot(bidder: Text, lot: Text)
  | repeated_group(bidder: Text, group: Text)
  | lookalike_group(bidder: Text, group: Text, earlier: Text)
  | too_few_lots(bidder: Text, group: Text)

pub InstructionProblem is Shown {
  fn text(self) -> Text {
    match self {
      :unknown_bidder(name) => "\"{name}\" has no bid in this sale"
      :ambiguous_bidder(name, other) =>
        "\"{name}\" looks like \"{other}\", who has bid in this sale"
      :repeated_limit(name) => "\"{name}\" already has a limit"
      :no_bid_on_lot(bidder, lot) => "\"{bidder}\" has no bid on lot \"{lot}\""
      :repeated_group(bidder, group) => "\"{bidder}\" already has a group \"{group}\""
      :lookalike_group(bidder, group, earlier) =>
        "group \"{group}\" of \"{bidder}\" looks like their group \"{earlier}\""
      :too_few_lots(bidder, group) => "group \"{group}\" of \"{bidder}\" needs at least two lots"
    }
  }
}
