// A whole sale: its lots, and the bids that have been left on each.
import ./auction { Outcome, Terms, settle }
import ./bids { Bid }
import ./increments { Increments }

// The bids are secret, so other modules can only add to them and ask for the results.
pub type BidBook { lots: Map<Text, Lot> }

data Lot { terms: Terms, bids: List<Bid> = [] }

pub data LotResult { lot: Text, outcome: Outcome }
pub type LotProblem = repeated_lot(Text) | unknown_lot(Text)

pub LotProblem is Shown {
  fn text(self) -> Text {
    match self {
      :repeated_lot(lot) => "lot \"{lot}\" is listed twice"
      :unknown_lot(lot) => "there's no lot \"{lot}\" in this sale"
    }
  }
}

pub fn BidBook.new() -> BidBook {
  claim result.lots.is_empty()

  BidBook { lots: Map() }
}

pub fn BidBook.add_lot(edit self, lot: Str, terms: Terms) fails LotProblem {
  claim fails == (old @lots).has(lot)
  claim if fails { identical(self, old self) }
  claim if succeeds {
    @lots.get(lot) is some(added) and added.terms == terms and added.bids.is_empty()
  }

  claim every other: Text { other == lot or @lots.get(other) == (old @lots).get(other) }

  if @lots.has(lot) { fail :repeated_lot(lot) }
  @lots[lot] = Lot { terms }
}

// To revise a bid, add another from the same bidder.
pub fn BidBook.add_bid(edit self, lot: Str, bid: Bid) fails LotProblem {
  claim succeeds == (old @lots).has(lot)
  claim if fails { identical(self, old self) }
  claim if (old @lots).get(lot) is some(before) {
    @lots.get(lot) is some(after)
      and after.terms == before.terms
      and after.bids == before.bids + [bid]
  }

  claim every other: Text { other == lot or @lots.get(other) == (old @lots).get(other) }

  edit entry = @lots.get(lot) else fail :unknown_lot(lot)
  entry.bids.push(bid)
}

// Returns a result for each lot, in the order that the lots were added.
pub fn BidBook.results(self, increments: Increments) -> List<LotResult> {
  claim result.map(each => each.lot) == @lots.keys()
  claim every each in result {
    @lots.get(each.lot) is some(entry)
      and each.outcome == settle(entry.terms, increments, entry.bids)
  }

  @lots.map((lot, entry) => LotResult { lot, outcome: settle(entry.terms, increments, entry.bids) })
}
