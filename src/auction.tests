import ./helpers { bid }
import ./increments { Band }
import ./money { Amount }

fn house_increments() -> Increments {
  Increments.new([Band { from: 0, increment: 10 }, Band { from: 200, increment: 25 }])
}

// The opening price is 100. This tries the bids in both directions, since their order mustn't
// matter.
fn outcome(bids: [Bid], reserve: Money = 0) -> Outcome {
  terms = Terms { opening: 100, reserve }
  forward = settle(terms, house_increments(), bids)
  expect settle(terms, house_increments(), bids.reversed()) == forward
  forward
}

fn sold(winner: Str, price: Money, reason: PriceReason) -> Outcome {
  :sold(Sale { winner, price, reason })
}

test "the highest maximum pays one increment above the runner-up" {
  expect outcome([bid("Ann", 123.45, 1), bid("Bob", each(133.45, 500), 2), bid("Cy", 110, 3)])
    == sold("Bob", 133.45, :full_increment(Step { runner_up: 123.45, increment: 10 }))
}

test "the increment comes from the runner-up's band" {
  expect outcome([bid("Ann", 199, 1), bid("Bob", 500, 2)])
    == sold("Bob", 209, :full_increment(Step { runner_up: 199, increment: 10 }))
  expect outcome([bid("Ann", 200, 1), bid("Bob", 500, 2)])
    == sold("Bob", 225, :full_increment(Step { runner_up: 200, increment: 25 }))
}

test "a maximum that's short of a full increment stops the price" {
  expect outcome([bid("Ann", 120, 1), bid("Bob", 120.01, 2)])
    == sold("Bob", 120.01, :partial_increment(Step { runner_up: 120, increment: 10 }))
}

test "a lone bidder pays the opening price, and doesn't bid against themselves" {
  expect outcome([bid("Ann", each(100, 500), 1)], each(0, 50, 100))
    == sold("Ann", 100, :only_bidder)
  expect outcome([bid("Ann", 300, 1), bid("Ann", 500, 2)]) == sold("Ann", 100, :only_bidder)
}

test "the price is raised to the reserve" {
  expect outcome([bid("Ann", 300, 1)], 300) == sold("Ann", 300, :raised_to_reserve)
  expect outcome([bid("Ann", 120, 1), bid("Bob", 500, 2)], 300)
    == sold("Bob", 300, :raised_to_reserve)
}

test "a runner-up below the opening price counts, but can't pull the price under it" {
  expect outcome([bid("Ann", 95, 1), bid("Bob", 500, 2)])
    == sold("Bob", 105, :full_increment(Step { runner_up: 95, increment: 10 }))
  expect outcome([bid("Ann", 50, 1), bid("Bob", 500, 2)], each(0, 80, 100))
    == sold("Bob", 100, :raised_to_opening)
}

test "equal maximums go to the earliest bid, and then by name" {
  expect outcome([bid("Ann", 150, 2), bid("Bob", 150, 1)]) == sold("Bob", 150, :tie_won_by_time)
  expect outcome([bid("Ann", 150, 1), bid("Bob", 150, 1)]) == sold("Ann", 150, :tie_won_by_name)
}

test "an early low bid doesn't reserve a place in a later tie" {
  expect outcome([bid("Ann", 110, 1), bid("Bob", 150, 2), bid("Ann", 150, 3)])
    == sold("Bob", 150, :tie_won_by_time)
}

test "a lowered maximum is the most that its bidder can be charged" {
  expect outcome([bid("Ann", 500, 1), bid("Ann", 150, 2)], 200) == :unsold(:below_reserve)
}

test "a lot is unsold unless a maximum reaches both the reserve and the opening price" {
  expect outcome([]) == :unsold(:no_bids)
  expect outcome([bid("Ann", 99.99, 1)], each(0, 50, 300)) == :unsold(:below_opening)
  expect outcome([bid("Ann", 299.99, 1), bid("Bob", 299, 2)], 300) == :unsold(:below_reserve)
}

test "the largest amounts don't overflow" {
  most = Amount.units(Int.max_value())
  expect outcome([bid("Ann", most - 1, 1), bid("Bob", most, 2)])
    == sold("Bob", most, :partial_increment(Step { runner_up: most - 1, increment: 25 }))
}

// The opening price is 100. Returns the winner's price, and how it was rounded.
fn rounded(bids: [Bid], reserve: Money = 0) -> (Money, Rounding) {
  outcome = settle(Terms { opening: 100, reserve }, house_increments().rounding_up(), bids)
  :sold(sale) = outcome else panic("the lot is meant to sell")
  (sale.price, sale.rounding)
}

test "rounding moves a price that's between steps, and no other" {
  ann = bid("Ann", each(200, 500), 1)
  expect rounded([ann, bid("Bob", each(180.01, 189.99), 2)]) == (200, :up_to_step)
  expect rounded([ann, bid("Bob", 180, 2)]) == (190, :unchanged)
  expect rounded([ann], 133) == (140, :up_to_step)
}

test "rounding stops at the winner's latest maximum" {
  bob = bid("Bob", 183, 3)
  expect rounded([bid("Ann", 500, 1), bid("Ann", 199.99, 2), bob]) == (199.99, :up_to_maximum)
  expect rounded([bid("Ann", 135, 1)], 133) == (135, :up_to_maximum)

  maximum: PositiveMoney = each(183, 187, 193)
  expect rounded([bid("Ann", maximum, 1), bob]) == (maximum, :unchanged)
}

test "rounding the largest amounts doesn't overflow" {
  most = Amount.units(Int.max_value())
  expect rounded([bid("Ann", most, 1)], most - 0.01) == (most, :up_to_maximum)
}

// The generated values are few, so that ties, revisions and the edges of bands come up often.
type Bidder = ann | bob | cy
type Small = Int where 1 <= it <= 12
type Second = u8 where it <= 3
data Offer { bidder: Bidder, maximum: Small, second: Second }

// Finds the offer that a bidder is held to, by walking back from their last one.
fn model_current(offers: [Offer], bidder: Bidder) -> Offer? {
  own = offers.filter(offer => offer.bidder == bidder)
  var current = try own.max_by(offer => (offer.second, -offer.maximum))
  for second in reverse 0..current.second {
    said = own.filter(offer => offer.second == second)
    offer = said.min_by(offer => offer.maximum) else continue
    if offer.maximum != current.maximum { break }
    current = offer
  }

  current
}

// Plays the auctioneer, with increments of 1 below 5 and of 3 from there on.
fn model_outcome(offers: [Offer], opening: Int, reserve: Int, rounds_up: Bool) -> Outcome {
  current = Bidder.all.filter_map(bidder => model_current(offers, bidder))
  best = current.min_by(offer => (-offer.maximum, offer.second)) else return :unsold(:no_bids)
  if current.all(offer => offer.maximum < opening) { return :unsold(:below_opening) }
  if current.all(offer => offer.maximum < reserve) { return :unsold(:below_reserve) }

  var price = opening, reason = PriceReason.only_bidder
  rivals = current.filter(offer => offer.bidder != best.bidder)
  if rivals.map(rival => rival.maximum).max() is some(runner_up) {
    increment = if runner_up < 5 { 1 } else { 3 }
    step = Step { runner_up: Amount(runner_up), increment: Amount(increment) }
    price = runner_up + increment
    reason = :full_increment(step)
    while price > best.maximum {
      price -= 1
      reason = :partial_increment(step)
    }
  }

  tied = rivals.filter(rival => rival.maximum == best.maximum)
  if not tied.is_empty() { reason = :tie_won_by_time }
  if tied.any(rival => rival.second == best.second) { reason = :tie_won_by_name }
  while price < opening or price < reserve {
    reason = if price < opening { :raised_to_opening } else { :raised_to_reserve }
    price += 1
  }

  steps = [0, 1, 2, 3, 4, 5, 8, 11, 14]
  var rounding = Rounding.unchanged
  while rounds_up and not steps.has(price) and price < best.maximum {
    price += 1
    rounding = if steps.has(price) { :up_to_step } else { :up_to_maximum }
  }

  :sold(Sale { winner: best.bidder.name, price: Amount(price), reason, rounding })
}

fn settle_offers(offers: [Offer], opening: Int, reserve: Int, rounds_up: Bool = false) -> Outcome {
  var increments = Increments.new([Band { from: 0, increment: 1 }, Band { from: 5, increment: 3 }])
  if rounds_up { increments = increments.rounding_up() }
  bids = offers.map(offer => bid(offer.bidder.name, Amount(offer.maximum), offer.second))
  settle(Terms { opening: Amount(opening), reserve: Amount(reserve) }, increments, bids)
}

test "the winner, the price and the reason match a simple model" (
  offers: List<Offer>,
  opening: Small,
  reserve: Small,
) {
  for rounds_up in [false, true] {
    expect settle_offers(offers, opening, reserve, rounds_up)
      == model_outcome(offers, opening, reserve, rounds_up)
  }
}

test "a repeat changes nothing, even beside a higher maximum at the same instant" (
  offers: List<Offer>,
  bidder: Bidder,
  extra: Small,
) {
  current = model_current(offers, bidder) else return
  repeat = Offer { ..current, second: 3 }
  higher = Offer { ..repeat, maximum: max(repeat.maximum, extra) }
  expect settle_offers(offers + [repeat, higher], 0, 0) == settle_offers(offers, 0, 0)
}

// Random offers seldom hit a three-way tie or an exact increment, so this tries them all.
test "every small sale matches the model" {
  var offers = List<Offer>()
  for bidder in Bidder.all {
    if each(none, 4, 5, 7, 8) is some(maximum) {
      offers.push(Offer { bidder, maximum, second: each(0, 1) })
    }
  }

  for opening in [0, 5, 8] {
    for reserve in [0, 5, 6, 7, 8] {
      for rounds_up in [false, true] {
        expect settle_offers(offers, opening, reserve, rounds_up)
          == model_outcome(offers, opening, reserve, rounds_up)
      }
    }
  }
}
