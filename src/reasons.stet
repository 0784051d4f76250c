// What each reason tells the client, for `settle`'s claims. No two can be true of the same lot.
part of auction

pub spec fn is_why_unsold(reason: UnsoldReason, terms: Terms, bids: [Bid]) -> Bool {
  match reason {
    :no_bids => bids.is_empty()
    :below_opening => not bids.is_empty() and not is_reached(terms.opening, bids)
    :below_reserve => is_reached(terms.opening, bids) and not is_reached(terms.reserve, bids)
    :none_in_force => false
  }
}

// The price that a sale's reason gives, before any rounding.
pub spec fn unrounded_cents(sale: Sale, terms: Terms) -> Int {
  match sale.reason {
    :only_bidder | :raised_to_opening => terms.opening.units
    :full_increment(step) => step.runner_up.units + step.increment.units
    :raised_to_reserve => terms.reserve.units
    :partial_increment(_) | :tie_won_by_time | :tie_won_by_name => sale.price.units
  }
}

pub spec fn is_why_priced(sale: Sale, terms: Terms, increments: Increments, bids: [Bid]) -> Bool {
  is_rounded_from(unrounded_cents(sale, terms), sale, increments, bids) and match sale.reason {
    :only_bidder => bids.all(bid => bid.bidder == sale.winner)
    :full_increment(step) => is_real_step(step, sale.winner, increments, bids)
    :partial_increment(step) => is_real_step(step, sale.winner, increments, bids)
      and step.runner_up < sale.price < step.runner_up + step.increment
      and pays_maximum(sale, bids)
    :tie_won_by_time => is_tie(sale, bids) and was_first(sale, bids)
    :tie_won_by_name => is_tie(sale, bids) and not was_first(sale, bids)
    :raised_to_opening => bids.any(bid => bid.bidder != sale.winner)
      and is_above_bidding(terms.opening, sale.winner, increments, bids)
    :raised_to_reserve => terms.reserve > terms.opening
      and is_above_bidding(terms.reserve, sale.winner, increments, bids)
  }
}

pub spec fn is_reached(amount: Money, bids: [Bid]) -> Bool {
  any bid in bids { stands(bid, bids) and bid.maximum >= amount }
}

pub spec fn is_real_step(step: Step, winner: Text, increments: Increments, bids: [Bid]) -> Bool {
  step.increment == increments.at(step.runner_up) and any second in bids {
    is_runner_up(second, winner, bids) and second.maximum == step.runner_up
  }
}

pub spec fn pays_maximum(sale: Sale, bids: [Bid]) -> Bool {
  any bid in bids {
    stands(bid, bids) and bid.bidder == sale.winner and bid.maximum == sale.price
  }
}

pub spec fn is_tie(sale: Sale, bids: [Bid]) -> Bool {
  pays_maximum(sale, bids) and any rival in bids {
    is_rival(rival, sale.winner, bids) and rival.maximum == sale.price
  }
}

// The winner left their maximum strictly before anybody else who has the same one.
pub spec fn was_first(sale: Sale, bids: [Bid]) -> Bool {
  any bid in bids {
    stands(bid, bids) and bid.bidder == sale.winner and every rival in bids {
      if is_rival(rival, sale.winner, bids) and rival.maximum == bid.maximum {
        bid.placed < rival.placed
      }
    }
  }
}

// One increment above the runner-up, if there is one, would have been less than the price.
pub spec fn is_above_bidding(
  price: Money,
  winner: Text,
  increments: Increments,
  bids: [Bid],
) -> Bool {
  every second in bids {
    if is_runner_up(second, winner, bids) { second.maximum + increments.at(second.maximum) < price }
  }
}
