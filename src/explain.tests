import ./auction { Sale, Step }

const step = Step { runner_up: 120, increment: 10 }

fn sale_words(reason: PriceReason) -> Text {
  explain(:sold(Sale { winner: "Ann", price: 130, reason }))
}

test "a sale gives its winner, its price and the reason for that price" {
  expect sale_words(:only_bidder)
    == "sold to Ann for 130.00 (the opening price, as the only bidder)"
  expect sale_words(:full_increment(step))
    .ends_with("(one increment of 10.00 above the runner-up's 120.00)")
  expect sale_words(:partial_increment(Step { ..step, increment: 25 }))
    .ends_with("(their maximum, less than an increment of 25.00 above the runner-up's 120.00)")
  expect sale_words(:tie_won_by_time).ends_with("(the earliest of equal maximums)")
  expect sale_words(:tie_won_by_name).ends_with("same instant, decided by the bidders' names)")
  expect sale_words(:raised_to_opening).ends_with("(raised to the opening price)")
  expect sale_words(:raised_to_reserve).ends_with("(raised to the reserve)")
}

test "a price that was rounded keeps its reason, and says how far it went" {
  sale = Sale { winner: "Ann", price: 130, reason: :raised_to_reserve }
  expect explain(:sold(Sale { ..sale, rounding: :up_to_step }))
    == "sold to Ann for 130.00 (raised to the reserve, rounded up)"
  expect explain(:sold(Sale { ..sale, rounding: :up_to_maximum }))
    == "sold to Ann for 130.00 (raised to the reserve, rounded up to their maximum)"
}

test "an unsold lot says what was missing" {
  expect explain(:unsold(:no_bids)) == "unsold (no bids)"
  expect explain(:unsold(:below_opening)) == "unsold (no maximum reached the opening price)"
  expect explain(:unsold(:below_reserve)) == "unsold (no maximum reached the reserve)"
  expect explain(:unsold(:none_in_force)) == "unsold (no bids left in force)"
}
