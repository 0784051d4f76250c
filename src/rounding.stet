// What rounding does to a price, for `settle`'s claims, and proof that it does nothing else.
part of auction

// The sale's price is what becomes of one of `cents`, and its `rounding` truly says how. Unless the
// table rounds up, it's just that price.
pub spec fn is_rounded_from(cents: Int, sale: Sale, increments: Increments, bids: [Bid]) -> Bool {
  match sale.rounding {
    :unchanged => sale.price.units == cents
      and (not increments.rounds_up or increments.is_step(cents) or pays_maximum(sale, bids))
    :up_to_step => increments.rounds_up
      and sale.price.units > cents
      and increments.has_no_step(cents, sale.price.units)
      and increments.is_step(sale.price.units)
    :up_to_maximum => increments.rounds_up
      and sale.price.units > cents
      and increments.has_no_step(cents, sale.price.units + 1)
      and pays_maximum(sale, bids)
  }
}

// Settles a lot with and without rounding, and compares the two.
pub proof fn rounding_only_moves_the_price(terms: Terms, increments: Increments, bids: [Bid]) {
  require not increments.rounds_up

  spec plain = settle(terms, increments, bids)
  spec rounded = settle(terms, increments.rounding_up(), bids)

  claim if plain is :unsold(_) { rounded == plain }
  claim if plain is :sold(before) {
    rounded is :sold(after)
      and after.winner == before.winner
      and after.reason == before.reason
      and before.rounding == :unchanged
      and is_rounded_from(before.price.units, after, increments.rounding_up(), bids)
  }

  // It never lowers a price, takes it past a step, or moves one that's on a step.
  claim if plain is :sold(before) and rounded is :sold(after) {
    after.price >= before.price and every step: Int {
      if increments.is_step(step) and step >= before.price.units { after.price.units <= step }
    }
  }
}
