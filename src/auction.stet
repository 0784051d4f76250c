// Settles one lot: who wins it, at what price, and why.
part reasons, rounding, secrecy

import ./bids { Bid, standing_by_bidder, stands }
import ./increments { Increments }
import ./money { Money, PositiveMoney }

pub data Terms { opening: Money, reserve: Money = 0 }

pub type Outcome = sold(Sale) | unsold(UnsoldReason)
pub data Sale { winner: Text, price: Money, reason: PriceReason, rounding: Rounding = :unchanged }

pub type UnsoldReason =
  | no_bids
  | below_opening
  | below_reserve
  | none_in_force  // Every bid has lapsed, which only a BidBook can find.

pub type PriceReason =
  | only_bidder
  | full_increment(Step)
  | partial_increment(Step)  // The price stopped at the winner's maximum.
  | tie_won_by_time
  | tie_won_by_name  // The equal maximums were placed at the same instant.
  | raised_to_opening
  | raised_to_reserve

// How the price was moved from the one that its reason gives. That one isn't kept, since it may be
// the reserve.
pub type Rounding =
  | unchanged
  | up_to_step
  | up_to_maximum  // The winner's maximum is short of the next step.

// The runner-up's maximum, and the increment of the band that it's in.
pub data Step { runner_up: PositiveMoney, increment: PositiveMoney }

pub spec fn beats(bid: Bid, rival: Bid) -> Bool {
  bid.maximum > rival.maximum
    or (bid.maximum == rival.maximum and bid.placed < rival.placed)
    or (bid.maximum == rival.maximum and bid.placed == rival.placed and bid.bidder < rival.bidder)
}

pub spec fn is_rival(bid: Bid, bidder: Text, bids: [Bid]) -> Bool {
  stands(bid, bids) and bid.bidder != bidder
}

pub spec fn is_runner_up(bid: Bid, winner: Text, bids: [Bid]) -> Bool {
  is_rival(bid, winner, bids) and every other in bids {
    if is_rival(other, winner, bids) { other.maximum <= bid.maximum }
  }
}

// `bids` are all the bids on this lot, in any order, including those that were later revised.
pub fn settle(terms: Terms, increments: Increments, bids: [Bid]) -> Outcome {
  claim never panics

  // It's sold exactly when a maximum reaches both the reserve and the opening price.
  claim (result is :sold(_)) == any bid in bids {
    stands(bid, bids) and bid.maximum >= terms.reserve and bid.maximum >= terms.opening
  }

  // The highest maximum wins, and then the earliest.
  claim if result is :sold(sale) {
    any bid in bids {
      stands(bid, bids) and bid.bidder == sale.winner and every rival in bids {
        if is_rival(rival, sale.winner, bids) { beats(bid, rival) }
      }
    }
  }

  // Before any rounding, a bidder who's alone pays the opening price or the reserve, however many
  // bids they left.
  claim if result is :sold(sale) and bids.all(bid => bid.bidder == sale.winner) {
    is_rounded_from(max(terms.opening, terms.reserve).units, sale, increments, bids)
  }

  // Otherwise it's one increment above the runner-up, within the lot's terms and the maximum.
  claim if result is :sold(sale) {
    every bid in bids {
      every second in bids {
        if stands(bid, bids)
            and bid.bidder == sale.winner
            and is_runner_up(second, sale.winner, bids) {
          price = min(
            bid.maximum,
            max(second.maximum + increments.at(second.maximum), max(terms.opening, terms.reserve)),
          )

          is_rounded_from(price.units, sale, increments, bids)
        }
      }
    }
  }

  // The buyer is never overcharged, and the seller never gets less than they asked or were offered.
  claim if result is :sold(sale) {
    sale.price >= terms.reserve and sale.price >= terms.opening and every bid in bids {
      if stands(bid, bids) {
        if bid.bidder == sale.winner {
          sale.price <= bid.maximum
        } else {
          sale.price >= bid.maximum
        }
      }
    }
  }

  // Whatever `stands` says, the last thing that the winner told the house covers the price.
  claim if result is :sold(sale) {
    every bid in bids {
      if bid.bidder == sale.winner and bid.maximum < sale.price {
        any later in bids { later.bidder == sale.winner and later.placed > bid.placed }
      }
    }
  }

  // The reason is true, and so are the amounts in it.
  claim if result is :unsold(reason) { is_why_unsold(reason, terms, bids) }
  claim if result is :sold(sale) { is_why_priced(sale, terms, increments, bids) }

  ranking = ranked(bids)
  best = ranking.first() else return :unsold(:no_bids)
  if best.maximum < terms.opening { return :unsold(:below_opening) }
  if best.maximum < terms.reserve { return :unsold(:below_reserve) }

  // The ranking's second bid is the runner-up's, and it's the earliest bid of that amount.
  prove if ranking.get(1) is some(second) {
    is_runner_up(second, best.bidder, bids) and every rival in bids {
      if is_rival(rival, best.bidder, bids) and rival.maximum == second.maximum {
        second.placed <= rival.placed
      }
    }
  } else {
    bids.all(bid => bid.bidder == best.bidder)
  }

  (price, reason) = match ranking.get(1) {
    some(runner_up) => price_against(best, runner_up, increments)
    none => (terms.opening, PriceReason.only_bidder)
  }

  sale = raised_to_terms(Sale { winner: best.bidder, price, reason }, terms)
  :sold(if increments.rounds_up { rounded_up(sale, best.maximum, increments) } else { sale })
}

pub proof fn order_is_ignored(terms: Terms, increments: Increments, bids: [Bid], shuffled: [Bid]) {
  require is_permutation(bids, shuffled)

  claim settle(terms, increments, bids) == settle(terms, increments, shuffled)

  // Which bids get ranked depends only on which bids there are.
  prove every bid in bids { stands(bid, bids) == stands(bid, shuffled) }

  // That includes which of a bidder's repeated bids is the first.
  prove every bid in bids {
    is_first_standing(bid, bids) == is_first_standing(bid, shuffled)
  }

  only_standing_bids_count(terms, increments, bids, shuffled)
}

pub spec fn stand_alike(bids: [Bid], others: [Bid]) -> Bool {
  every bid in bids {
    if is_first_standing(bid, bids) { is_first_standing(bid, others) }
  }
    and every bid in others {
      if is_first_standing(bid, others) { is_first_standing(bid, bids) }
    }
}

pub proof fn only_standing_bids_count(
  terms: Terms,
  increments: Increments,
  bids: [Bid],
  others: [Bid],
) {
  require stand_alike(bids, others)

  claim settle(terms, increments, bids) == settle(terms, increments, others)

  // The ranking has no ties, so the top two, which decide everything, are the same either way.
  prove every bid in ranked(bids) { ranked(others).has(bid) }
  prove every bid in ranked(others) { ranked(bids).has(bid) }
  prove ranked(bids).get(0) == ranked(others).get(0)
  prove ranked(bids).get(1) == ranked(others).get(1)
}

pub spec fn is_first_standing(bid: Bid, bids: [Bid]) -> Bool {
  stands(bid, bids) and every other in bids {
    if other.bidder == bid.bidder and stands(other, bids) { bid.placed <= other.placed }
  }
}

// Returns one bid for each bidder, best first.
fn ranked(bids: [Bid]) -> List<Bid> {
  claim every bid in result { is_first_standing(bid, bids) }
  claim every bid in bids {
    if is_first_standing(bid, bids) { result.has(bid) }
  }

  claim every i in 0..result.size {
    every j in 0..i { beats(result[j], result[i]) }
  }

  standing_by_bidder(bids).values().sorted_by(bid => (-bid.maximum, bid.placed, bid.bidder[..]))
}

fn price_against(best: Bid, runner_up: Bid, increments: Increments) -> (Money, PriceReason) {
  require best.maximum >= runner_up.maximum

  if best.maximum == runner_up.maximum {
    return (
      best.maximum,
      if best.placed < runner_up.placed { :tie_won_by_time } else { :tie_won_by_name },
    )
  }

  // Comparing the gap, and not the sum, means that the largest amounts can't overflow.
  step = Step { runner_up: runner_up.maximum, increment: increments.at(runner_up.maximum) }
  if best.maximum - step.runner_up < step.increment {
    (best.maximum, :partial_increment(step))
  } else {
    (step.runner_up + step.increment, :full_increment(step))
  }
}

fn raised_to_terms(take sale: Sale, terms: Terms) -> Sale {
  if sale.price < terms.reserve and terms.opening < terms.reserve {
    Sale { ..sale, price: terms.reserve, reason: :raised_to_reserve }
  } else if sale.price < terms.opening {
    Sale { ..sale, price: terms.opening, reason: :raised_to_opening }
  } else {
    sale
  }
}

// The price stops at the winner's maximum, even if that's between two steps.
fn rounded_up(take sale: Sale, maximum: Money, increments: Increments) -> Sale {
  require sale.price <= maximum

  gap = increments.gap_to_step(sale.price)
  if gap == 0 or sale.price == maximum {
    sale
  } else if gap <= maximum - sale.price {
    Sale { ..sale, price: sale.price + gap, rounding: :up_to_step }
  } else {
    Sale { ..sale, price: maximum, rounding: :up_to_maximum }
  }
}
