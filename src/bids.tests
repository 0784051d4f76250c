import ./helpers { bid }

// Tries the bids in both directions, since their order mustn't matter.
fn expect_standing(history: [Bid], expected: Bid) {
  expect standing_by_bidder(history).values() == [expected]
  expect standing_by_bidder(history.reversed()).values() == [expected]
}

test "a later bid raises or lowers a maximum, and counts from its own time" {
  expect_standing([bid("Ann", 100, 1), bid("Ann", 200, 2)], bid("Ann", 200, 2))
  expect_standing([bid("Ann", 200, 1), bid("Ann", 100, 2)], bid("Ann", 100, 2))
}

test "repeating a maximum keeps its time" {
  expect_standing([bid("Ann", 100, 1), bid("Ann", 100, 2)], bid("Ann", 100, 1))
  expect_standing([bid("Ann", 100, 1), bid("Ann", 100, 1)], bid("Ann", 100, 1))
}

test "going back to an old maximum doesn't bring back its time" {
  expect_standing([bid("Ann", 100, 1), bid("Ann", 50, 2), bid("Ann", 100, 3)], bid("Ann", 100, 3))
}

test "of two maximums at the same instant, the lower stands" {
  expect_standing([bid("Ann", 100, 1), bid("Ann", 200, 1)], bid("Ann", 100, 1))
}

test "a higher maximum that never stood doesn't cost a repeated one its time" {
  expect_standing([bid("Ann", 200, 1), bid("Ann", 200, 3), bid("Ann", 300, 3)], bid("Ann", 200, 1))
}

test "one bidder's revision leaves the others alone" {
  standing = standing_by_bidder([bid("Ann", 100, 1), bid("Bob", 150, 2), bid("Ann", 200, 3)])
  expect standing == Map.of_pairs([("Ann", bid("Ann", 200, 3)), ("Bob", bid("Bob", 150, 2))])
}
