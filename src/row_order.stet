// Proves that a sale's results don't depend on the order of its bids, its limits or its groups.
part of bid_book

import ./auction { is_first_standing, only_standing_bids_count, stand_alike }
import ./ledger { are_in_force, as_ruled, is_alternative }

pub proof fn row_order_is_ignored(book: BidBook, other: BidBook, increments: Increments) {
  require book.is_reordering_of(other)

  claim book.results(increments) == other.results(increments)

  results_match(
    book,
    other,
    increments,
    book.results(increments),
    other.results(increments),
    book.lots.size,
  )
}

// They list the same lots in the same order, and have the same bids and instructions in any order.
pub spec fn BidBook.is_reordering_of(self, other: BidBook) -> Bool {
  @lots.keys() == other.lots.keys()
    and @instructions.means_same(other.instructions)
    and every lot, entry in @lots {
      other.lots.get(lot) is some(twin)
        and twin.terms == entry.terms
        and is_permutation(entry.bids, twin.bids)
    }
}

spec fn BidBook.is_settled_by(self, results: [LotResult], increments: Increments) -> Bool {
  results.map(each => each.lot) == @lots.keys() and every at, each in results {
    @lots.get(each.lot) is some(entry)
      and is_due(each, @instructions, results[..at], entry.terms, increments, entry.bids)
  }
}

proof fn results_match(
  book: BidBook,
  other: BidBook,
  increments: Increments,
  results: [LotResult],
  other_results: [LotResult],
  count: Int,
) {
  require book.is_reordering_of(other)
    and 0 <= count <= results.size
    and results.size == other_results.size
  require book.is_settled_by(results, increments) and other.is_settled_by(other_results, increments)

  claim results[..count] == other_results[..count]

  if count > 0 {
    at = count - 1
    results_match(book, other, increments, results, other_results, at)
    prove results[at].lot == other_results[at].lot
    if book.lots.get(results[at].lot) is some(entry)
        and other.lots.get(results[at].lot) is some(twin) {
      one_result_is_due(
        results[at],
        other_results[at],
        book.instructions,
        other.instructions,
        results[..at],
        entry.terms,
        increments,
        entry.bids,
        twin.bids,
      )
    }
  }
}

proof fn rulings_match(
  instructions: Instructions,
  other: Instructions,
  earlier: [LotResult],
  lot: Text,
  bid: Bid,
) {
  require instructions.means_same(other)

  claim as_ruled(instructions, earlier, lot, bid) == as_ruled(other, earlier, lot, bid)

  prove every entry in earlier {
    is_alternative(entry, instructions, bid.bidder, lot)
      == is_alternative(entry, other, bid.bidder, lot)
  }

  prove ruling(instructions, earlier, lot, bid) == ruling(other, earlier, lot, bid)
}

proof fn shuffled_bids_stand_alike(bids: [Bid], shuffled: [Bid]) {
  require is_permutation(bids, shuffled)

  claim stand_alike(bids, shuffled)

  prove every bid in bids { stands(bid, bids) == stands(bid, shuffled) }
}

// After the same earlier results, a lot has the same result.
proof fn one_result_is_due(
  entry: LotResult,
  other_entry: LotResult,
  instructions: Instructions,
  other: Instructions,
  earlier: [LotResult],
  terms: Terms,
  increments: Increments,
  bids: [Bid],
  shuffled: [Bid],
) {
  require entry.lot == other_entry.lot
    and instructions.means_same(other)
    and is_permutation(bids, shuffled)
  require is_due(entry, instructions, earlier, terms, increments, bids)
  require is_due(other_entry, other, earlier, terms, increments, shuffled)

  claim entry == other_entry

  shuffled_bids_stand_alike(bids, shuffled)
  prove every bid in bids {
    as_ruled(instructions, earlier, entry.lot, bid) == as_ruled(other, earlier, entry.lot, bid)
  } by {
    rulings_match(instructions, other, earlier, entry.lot, bid)
  }

  prove every in_force: List<Bid> {
    every others: List<Bid> {
      if are_in_force(in_force, instructions, earlier, entry.lot, bids)
          and are_in_force(others, other, earlier, entry.lot, shuffled) {
        stand_alike(in_force, others)
      }
    }
  }

  prove every in_force: List<Bid> {
    every others: List<Bid> {
      if stand_alike(in_force, others) {
        settle(terms, increments, in_force) == settle(terms, increments, others)
      }
    }
  } by {
    if stand_alike(in_force, others) {
      only_standing_bids_count(terms, increments, in_force, others)
    }
  }
}
