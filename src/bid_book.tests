import ./auction { Sale }
import ./helpers { bid }
import ./increments { Band }

test "each lot is settled from its own bids, in the order that the lots were added" {
  var book = BidBook.new()
  for lot in ["9", "10", "2"] { book.add_lot(lot, Terms { opening: 100 }) }
  book.add_bid("2", bid("Ann", 500, 1))
  book.add_bid("9", bid("Ann", 50, 2))  // This is no revision, since it's on another lot.
  expect book.results(Increments.new([Band { from: 0, increment: 10 }])) == [
    LotResult { lot: "9", outcome: :unsold(:below_opening) },
    LotResult { lot: "10", outcome: :unsold(:no_bids) },
    LotResult {
      lot: "2",
      outcome: :sold(Sale { winner: "Ann", price: 100, reason: :only_bidder }),
    },
  ]
}

test "a lot can't be listed twice, and a bid needs a listed lot" {
  var book = BidBook.new()
  book.add_lot("1", Terms { opening: 100 })
  expect book.add_lot("1", Terms { opening: 5 }) fails :repeated_lot("1")
  expect book.add_bid("2", bid("Ann", 500, 1)) fails :unknown_lot("2")
}

test "a lot that looks like a listed one is refused, and a bid has to name its lot exactly" {
  var book = BidBook.new()
  for lot in ["12A", "12B", "12 A"] { book.add_lot(lot, Terms { opening: 100 }) }
  before = copy book
  name = each("12a", "12\u{200b}A", "12A\u{a0}", "12\u{410}", "\u{ff11}2A")
  expect book.add_lot(name, Terms { opening: 5 }) fails :lookalike_lot(_, "12A")
  expect book.add_bid(name, bid("Ann", 500, 1)) fails :unknown_lot(_)
  expect book == before
}

test "a name that looks like another bidder's on that lot is refused, and changes nothing" {
  var book = BidBook.new()
  for lot in ["1", "2"] { book.add_lot(lot, Terms { opening: 100 }) }
  book.add_bid("1", bid("Ann Lee", 300, 1))
  before = copy book
  name = each("Ann  Lee", "Ann Lee\u{200b}", "ann lee")
  expect book.add_bid("1", bid(name, 400, 2)) fails :lookalike_bidder(_, "Ann Lee")
  expect book == before
  expect book.add_bid("1", bid("Ann Lee", 400, 2)) succeeds
  expect book.add_bid("2", bid(name, 400, 2)) succeeds
}

test "a name in capitals, or typed on another keyboard, can't bid against its owner" {
  (name, other) = each(
    ("Yılmaz", "YILMAZ"),
    ("Ali", "ALİ"),
    ("O'Neil", "O´Neil"),
    ("O'Neil", "O`Neil"),
    ("Bob \"Rob\" Ng", "Bob “Rob” Ng"),
  )

  var book = BidBook.new()
  book.add_lot("1", Terms { opening: 100 })
  book.add_bid("1", bid(name, 300, 1))
  expect book.add_bid("1", bid(other, 400, 2)) fails :lookalike_bidder(_, _)
}
