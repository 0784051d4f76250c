// What bidders have asked of the sale as a whole, beside their bids.
import ./money { Money }

// A BidBook checks each instruction before it's put here.
pub data Instructions {
  limits: Map<Text, Money> = Map(),  // The most that each bidder's prices may add up to.
}

pub fn Instructions.is_empty(self) -> Bool { @limits.is_empty() }

// None of these holds a limit, since that's as secret as a maximum.
pub type InstructionProblem =
  | unknown_bidder(Text)
  | ambiguous_bidder(name: Text, other: Text)
  | repeated_limit(Text)

pub InstructionProblem is Shown {
  fn text(self) -> Text {
    match self {
      :unknown_bidder(name) => "\"{name}\" has no bid in this sale"
      :ambiguous_bidder(name, other) =>
        "\"{name}\" looks like \"{other}\", who has bid in this sale"
      :repeated_limit(name) => "\"{name}\" already has a limit"
    }
  }
}
