// Proves that a result keeps the sale's secrets. Each lemma takes two sales that differ in a
// secret, and shows that they have the same outcome. `explain` is given only that, so the words
// match too.
part of auction

// A winner who pays less than their maximum could have left any other that covers the price, at any
// time and after any revisions.
pub proof fn winners_maximum_is_hidden(
  terms: Terms,
  increments: Increments,
  bids: [Bid],
  other_bids: [Bid],
  sale: Sale,
  other_best: Bid,
) {
  require settle(terms, increments, bids) == :sold(sale) and not pays_maximum(sale, bids)
  require every bid in bids { bid.bidder == sale.winner or other_bids.has(bid) }
  require every bid in other_bids { bid.bidder == sale.winner or bids.has(bid) }
  require stands(other_best, other_bids) and other_best.bidder == sale.winner
  require other_best.maximum >= sale.price

  claim settle(terms, increments, other_bids) == :sold(sale)

  // The rivals are the same either way, and all are below the price, so the winner is the same.
  prove every bid in bids {
    is_rival(bid, sale.winner, bids) == is_rival(bid, sale.winner, other_bids)
  }

  prove every bid in other_bids {
    is_rival(bid, sale.winner, bids) == is_rival(bid, sale.winner, other_bids)
  }

  prove every bid in bids {
    if is_rival(bid, sale.winner, bids) { bid.maximum < sale.price }
  }

  prove ranked(other_bids).get(0) is some(best)
    and best.bidder == sale.winner
    and best.maximum == other_best.maximum

  runner_up_is_second(bids)
  runner_up_is_second(other_bids)
  prove ranked(bids).get(1)?.maximum == ranked(other_bids).get(1)?.maximum
}

// A reserve that's below the price before any rounding could have been any amount up to that, or
// none at all.
pub proof fn reserve_is_hidden(
  terms: Terms,
  increments: Increments,
  bids: [Bid],
  sale: Sale,
  other_reserve: Money,
) {
  require settle(terms, increments, bids) == :sold(sale)
  require terms.reserve.units < unrounded_cents(sale, terms)
  require other_reserve.units <= unrounded_cents(sale, terms)

  claim settle(Terms { ..terms, reserve: other_reserve }, increments, bids) == :sold(sale)
}

// A reserve that was rounded up to the price could have been any higher one that's still below it.
pub proof fn rounded_reserve_is_hidden(
  terms: Terms,
  increments: Increments,
  bids: [Bid],
  sale: Sale,
  other_reserve: Money,
) {
  require settle(terms, increments, bids) == :sold(sale) and sale.reason == :raised_to_reserve
  require terms.reserve <= other_reserve < sale.price

  claim settle(Terms { ..terms, reserve: other_reserve }, increments, bids) == :sold(sale)
}

// All that a sale tells of its losers is the highest of their maximums, and in a tie, whether the
// winner was first. Their names, their number and their other bids could have been anything.
pub proof fn losers_are_hidden(
  terms: Terms,
  increments: Increments,
  bids: [Bid],
  other_bids: [Bid],
  sale: Sale,
  second: Bid,
  other_second: Bid,
) {
  require settle(terms, increments, bids) == :sold(sale)
  require every bid in bids { bid.bidder != sale.winner or other_bids.has(bid) }
  require every bid in other_bids { bid.bidder != sale.winner or bids.has(bid) }
  require is_runner_up(second, sale.winner, bids)
  require is_runner_up(other_second, sale.winner, other_bids)
  require second.maximum == other_second.maximum

  claim if not is_tie(sale, bids) { settle(terms, increments, other_bids) == :sold(sale) }
  claim if settle(terms, increments, other_bids) is :sold(other_sale)
      and other_sale.winner == sale.winner
      and was_first(sale, bids) == was_first(sale, other_bids) {
    other_sale == sale
  }

  // The winner's standing bids are the same either way, and so are the top two maximums.
  prove every bid in bids {
    if bid.bidder == sale.winner { stands(bid, bids) == stands(bid, other_bids) }
  }

  runner_up_is_second(bids)
  runner_up_is_second(other_bids)
  prove ranked(bids).get(1)?.maximum == second.maximum
  prove if not is_tie(sale, bids) { ranked(other_bids).get(0)?.bidder == sale.winner }
  prove ranked(bids).get(0)?.maximum == ranked(other_bids).get(0)?.maximum
  prove ranked(other_bids).get(1)?.maximum == second.maximum
}

// All that an unsold lot tells is whether it had bids, and whether one reached the opening price.
pub proof fn unsold_lot_is_hidden(
  terms: Terms,
  other_terms: Terms,
  increments: Increments,
  bids: [Bid],
  other_bids: [Bid],
) {
  require settle(terms, increments, bids) is :unsold(_)
  require settle(other_terms, increments, other_bids) is :unsold(_)
  require bids.is_empty() == other_bids.is_empty()
  require is_reached(terms.opening, bids) == is_reached(other_terms.opening, other_bids)

  claim settle(terms, increments, bids) == settle(other_terms, increments, other_bids)
}

proof fn runner_up_is_second(bids: [Bid]) {
  claim if ranked(bids).get(0) is some(best) {
    if ranked(bids).get(1) is some(second) {
      is_runner_up(second, best.bidder, bids)
    } else {
      bids.all(bid => bid.bidder == best.bidder)
    }
  }
}
