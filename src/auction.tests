import ./helpers { bid }
import ./increments { Band }
import ./money { Amount }

fn house_increments() -> Increments {
  Increments.new([Band { from: 0, increment: 10 }, Band { from: 200, increment: 25 }])
}

// The opening price is 100. This tries the bids in both directions, since their order mustn't
// matter.
fn outcome(bids: [Bid], reserve: Money = 0) -> Outcome {
  terms = Terms { opening: 100, reserve }
  forward = settle(terms, house_increments(), bids)
  expect settle(terms, house_increments(), bids.reversed()) == forward
  forward
}

fn sold(winner: Str, price: Money, reason: PriceReason) -> Outcome {
  :sold(Sale { winner, price, reason })
}

test "the highest maximum pays one increment above the runner-up" {
  expect outcome([bid("Ann", 123.45, 1), bid("Bob", each(133.45, 500), 2), bid("Cy", 110, 3)])
    == sold("Bob", 133.45, :full_increment(Step { runner_up: 123.45, increment: 10 }))
}

test "the increment comes from the runner-up's band" {
  expect outcome([bid("Ann", 199, 1), bid("Bob", 500, 2)])
    == sold("Bob", 209, :full_increment(Step { runner_up: 199, increment: 10 }))
  expect outcome([bid("Ann", 200, 1), bid("Bob", 500, 2)])
    == sold("Bob", 225, :full_increment(Step { runner_up: 200, increment: 25 }))
}

test "a maximum that's short of a full increment stops the price" {
  expect outcome([bid("Ann", 120, 1), bid("Bob", 120.01, 2)])
    == sold("Bob", 120.01, :partial_increment(Step { runner_up: 120, increment: 10 }))
}

test "a lone bidder pays the opening price, and doesn't bid against themselves" {
  expect outcome([bid("Ann", each(100, 500), 1)], each(0, 50, 100))
    == sold("Ann", 100, :only_bidder)
  expect outcome([bid("Ann", 300, 1), bid("Ann", 500, 2)]) == sold("Ann", 100, :only_bidder)
}

test "the price is raised to the reserve" {
  expect outcome([bid("Ann", 300, 1)], 300) == sold("Ann", 300, :raised_to_reserve)
  expect outcome([bid("Ann", 120, 1), bid("Bob", 500, 2)], 300)
    == sold("Bob", 300, :raised_to_reserve)
}

test "a runner-up below the opening price counts, but can't pull the price under it" {
  expect outcome([bid("Ann", 95, 1), bid("Bob", 500, 2)])
    == sold("Bob", 105, :full_increment(Step { runner_up: 95, increment: 10 }))
  expect outcome([bid("Ann", 50, 1), bid("Bob", 500, 2)], each(0, 80, 100))
    == sold("Bob", 100, :raised_to_opening)
}

test "equal maximums go to the earliest bid, and then by name" {
  expect outcome([bid("Ann", 150, 2), bid("Bob", 150, 1)]) == sold("Bob", 150, :tie_won_by_time)
  expect outcome([bid("Ann", 150, 1), bid("Bob", 150, 1)]) == sold("Ann", 150, :tie_won_by_name)
}

test "an early low bid doesn't reserve a place in a later tie" {
  expect outcome([bid("Ann", 110, 1), bid("Bob", 150, 2), bid("Ann", 150, 3)])
    == sold("Bob", 150, :tie_won_by_time)
}

test "a lowered maximum is the most that its bidder can be charged" {
  expect outcome([bid("Ann", 500, 1), bid("Ann", 150, 2)], 200) == :unsold(:below_reserve)
}

test "a lot is unsold unless a maximum reaches both the reserve and the opening price" {
  expect outcome([]) == :unsold(:no_bids)
  expect outcome([bid("Ann", 99.99, 1)], each(0, 50, 300)) == :unsold(:below_opening)
  expect outcome([bid("Ann", 299.99, 1), bid("Bob", 299, 2)], 300) == :unsold(:below_reserve)
}

test "the largest amounts don't overflow" {
  most = Amount.units(Int.max_value())
  expect outcome([bid("Ann", most - 1, 1), bid("Bob", most, 2)])
    == sold("Bob", most, :partial_increment(Step { runner_up: most - 1, increment: 25 }))
}
