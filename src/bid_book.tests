import unicode
import ./auction { Sale }
import ./explain { explain }
import ./helpers { bid }
import ./increments { Band }

// Each lot opens at 100, and has no bids yet.
fn listing(names: [Str]) -> BidBook {
  var book = BidBook.new()
  for lot in names { book.add_lot(lot, Terms { opening: 100 }) }
  book
}

// Lists the lots "1" to "3", and adds each bid to its lot.
fn book_of(bids: [(Str, Bid)]) -> BidBook {
  var book = listing(["1", "2", "3"])
  for (lot, bid) in bids { book.add_bid(lot, bid) }
  book
}

// Ann alone bids 300 on each lot.
fn anns_book() -> BidBook {
  book_of(["1", "2", "3"].map(lot => (lot, bid("Ann", 300, 1))))
}

fn lots(names: Str) -> Set<Text> { Set.of(names.words().map(name => "{name}")) }

fn tens() -> Increments { Increments.new([Band { from: 0, increment: 10 }]) }

fn BidBook.words(self) -> List<Text> { @results(tens()).map(each => explain(each.outcome)) }

fn BidBook.winners(self) -> Text {
  @results(tens())
    .map(each => if each.outcome is :sold(sale) { sale.winner } else { "-" })
    .join(" ")
}

// ---- Lots ----

test "each lot is settled from its own bids, in the order that the lots were added" {
  var book = listing(["9", "10", "2"])
  book.add_bid("2", bid("Ann", 500, 1))
  book.add_bid("9", bid("Ann", 50, 2))  // This is no revision, since it's on another lot.
  expect book.results(tens()) == [
    LotResult { lot: "9", outcome: :unsold(:below_opening) },
    LotResult { lot: "10", outcome: :unsold(:no_bids) },
    LotResult {
      lot: "2",
      outcome: :sold(Sale { winner: "Ann", price: 100, reason: :only_bidder }),
    },
  ]
}

test "a lot can't be listed twice, and a bid needs a listed lot" {
  var book = listing(["1"])
  expect book.add_lot("1", Terms { opening: 5 }) fails :repeated_lot("1")
  expect book.add_bid("2", bid("Ann", 500, 1)) fails :unknown_lot("2")
}

test "a lot that looks like a listed one is refused, and a bid has to name its lot exactly" {
  var book = listing(["12A", "12B", "12 A"])
  before = copy book
  name = each("12a", "12\u{200b}A", "12A\u{a0}", "12\u{410}", "\u{ff11}2A")
  expect book.add_lot(name, Terms { opening: 5 }) fails :lookalike_lot(_, "12A")
  expect book.add_bid(name, bid("Ann", 500, 1)) fails :unknown_lot(_)
  expect book == before
}

// ---- Bidders' names ----

test "a name that looks like another bidder's on that lot is refused, and changes nothing" {
  var book = book_of([("1", bid("Ann Lee", 300, 1))])
  before = copy book
  name = each("Ann  Lee", "Ann Lee\u{200b}", "ann lee")
  expect book.add_bid("1", bid(name, 400, 2)) fails :lookalike_bidder(_, "Ann Lee")
  expect book == before
  expect book.add_bid("1", bid("Ann Lee", 400, 2)) succeeds
  expect book.add_bid("2", bid(name, 400, 2)) succeeds
}

test "a name in capitals, or typed on another keyboard, can't bid against its owner" {
  (name, other) = each(
    ("Yılmaz", "YILMAZ"),
    ("Ali", "ALİ"),
    ("O'Neil", "O´Neil"),
    ("O'Neil", "O`Neil"),
    ("Bob \"Rob\" Ng", "Bob “Rob” Ng"),
  )

  var book = book_of([("1", bid(name, 300, 1))])
  expect book.add_bid("1", bid(other, 400, 2)) fails :lookalike_bidder(_, _)
}

// A piece of a name, as each of two keyboards types it.
table Keystroke | first: Str | second: Str {
  hooked_s      | "\u{218}"  | "\u{15e}"
  hooked_t      | "\u{21a}"  | "\u{162}"
  barred_d      | "\u{110}"  | "\u{d0}"
  yeh           | "\u{64a}"  | "\u{6cc}"
  kaf           | "\u{643}"  | "\u{6a9}"
  letter        | "S"        | "S"
  space         | " "        | " "
  dot_below     | "\u{323}"  | "\u{323}"
  hamza         | "\u{654}"  | "\u{654}"
}

test "names that differ only by keyboard are refused wherever lookalikes are" (
  strokes: List<(Keystroke, Bool)>,
) {
  var name = "A", retyped = "A"
  for (stroke, is_swapped) in strokes {
    name.add(if is_swapped { stroke.second } else { stroke.first })
    retyped.add(if is_swapped { stroke.first } else { stroke.second })
  }

  cased = each(retyped, unicode.lower(retyped))
  other = each(unicode.nfc(cased), unicode.nfd(cased))
  if other == name { return }

  var book = book_of([("1", bid(name, 500, 1)), ("2", bid(name, 500, 1))])
  expect book.add_bid("1", bid(other, 1000, 2)) fails :lookalike_bidder(_, _)

  var split = copy book
  split.add_bid("3", bid(other, 1000, 2))
  expect split.add_limit(name, 50) fails :ambiguous_bidder(_, _)
  expect split.add_group(name, "a", lots("1 2")) fails :ambiguous_bidder(_, _)
  expect split.statement(name, tens()) fails :ambiguous_bidder(_, _)

  book.add_group(name, name, lots("1 2"))
  expect book.add_group(name, other, lots("1 2")) fails :lookalike_group(_, _, _)
  expect book.add_bid("3", bid(other, 1000, 2)) fails :lookalike_of_instructed(_, _)

  book.add_lot(name, Terms { opening: 100 })
  expect book.add_lot(other, Terms { opening: 100 }) fails :lookalike_lot(_, _)
}

// ---- Limits ----

test "a purchase uses up its price, and later bids are cut to what's left or lapse" {
  var book = anns_book()
  book.add_bid("2", bid("Bob", 145, 2))
  book.add_limit("Ann", 250)
  expect book.words() == [
    "sold to Ann for 100.00 (the opening price, as the only bidder)",
    "sold to Ann for 150.00 (their maximum, less than an increment of 10.00 above the runner-up's 145.00)",
    "unsold (no bids left in force)",
  ]
}

test "a lapsed bid raises nobody's price, and a cut one may fall below the opening price" {
  var book =
    book_of([("1", bid("Ann", 300, 1)), ("1", bid("Bob", 500, 2)), ("2", bid("Cy", 300, 1))])
  book.add_limit("Ann", 0)
  book.add_limit("Cy", 99.99)
  expect book.words() == [
    "sold to Bob for 100.00 (the opening price, as the only bidder)",
    "unsold (no maximum reached the opening price)",
    "unsold (no bids)",
  ]
}

test "a limit needs a name that has bid, and that looks like no other in the sale" {
  var book =
    book_of([("1", bid("Ann", 300, 1)), ("2", bid("ann", 300, 1)), ("2", bid("Bob", 5, 1))])
  expect book.add_limit("Cy", 5) fails :unknown_bidder("Cy")
  expect book.add_limit("BOB", 5) fails :ambiguous_bidder("BOB", "Bob")
  expect book.add_limit("Ann", 5) fails :ambiguous_bidder("Ann", "ann")
  expect book.add_limit("ann", 5) fails :ambiguous_bidder("ann", "Ann")
  expect book.instructions.is_empty()
  book.add_limit("Bob", 5)
  expect book.add_limit("Bob", each(5, 6)) fails :repeated_limit("Bob")
}

test "of several lookalikes, a refusal names the first to bid, on whatever lot" {
  var book = book_of([("3", bid("Bob", 5, 1))])
  if each(false, true) { book.add_limit("Bob", 5) }  // From here on, the book keeps a roster.
  for (lot, name) in [("3", "Ann"), ("2", "ann"), ("1", "ANN")] {
    book.add_bid(lot, bid(name, 5, 1))
  }

  (name, other) = each(("Ann", "ann"), ("ann", "Ann"), ("ANN", "Ann"), ("aNN", "Ann"))
  problem = InstructionProblem.ambiguous_bidder(name, other)
  expect book.statement(name, tens()) fails found and found == problem
  expect book.add_limit(name, 5) fails found and found == problem
}

test "bids may follow a limit, but not under a name that looks like its bidder's" {
  var book = book_of([("1", bid("Ann", 300, 1))])
  book.add_limit("Ann", 100)
  before = copy book
  expect book.add_bid("2", bid("ann", 300, 1)) fails :lookalike_of_instructed("ann", "Ann")
  expect book == before

  book.add_bid("2", bid("Ann", 300, 1))
  expect book.words()[1] == "unsold (no bids left in force)"
  for (lot, name) in [("1", "Bob"), ("2", "bob"), ("3", "Cy")] {
    book.add_bid(lot, bid(name, 5, 1))
  }

  expect book.add_limit("Bob", 5) fails :ambiguous_bidder("Bob", "bob")
  expect book.add_limit("Cy", 5) succeeds
}

// ---- Groups ----

test "a purchase makes a bid lapse only if one group holds both lots" {
  var book = anns_book()
  book.add_group("Ann", "a", lots("1 2"))
  book.add_group("Ann", "b", lots("2 3"))
  expect book.winners() == "Ann - Ann"
  book.add_group("Ann", "c", lots("3 1"))
  expect book.winners() == "Ann - -"
}

test "a group's name is its bidder's own, and losing a lot doesn't use the group up" {
  var book = anns_book()
  for lot in ["1", "2", "3"] { book.add_bid(lot, bid("Bob", 400, 2)) }
  book.add_group("Ann", "a", lots("1 2 3"))
  book.add_group("Bob", each("a", "A"), lots("1 2"))
  expect book.winners() == "Bob Ann Bob"
}

test "a group needs a name of its own, and two lots that its bidder has bid on" {
  var book = anns_book()
  for lot in ["1", "2"] { book.add_bid(lot, bid("Bob", 5, 2)) }
  book.add_group("Ann", "a", lots("1 2"))
  before = copy book
  expect book.add_group("Cy", "a", lots("1 2")) fails :unknown_bidder("Cy")
  expect book.add_group("ann", "b", lots("1 2")) fails :ambiguous_bidder("ann", "Ann")
  expect book.add_group("Bob", "a", lots("1 2 {each(3, 4)}")) fails :no_bid_on_lot("Bob", _)
  expect book.add_group("Ann", "a", lots("2 3")) fails :repeated_group("Ann", "a")
  expect book.add_group("Ann", "A", lots("2 3")) fails :lookalike_group("Ann", "A", "a")
  expect book.add_group("Ann", "b", lots(each("", "1", "1 1"))) fails :too_few_lots("Ann", "b")
  expect book == before
}

test "a bidder can't get around a group under a name that looks like theirs" {
  var book = book_of([("1", bid("Ann", 300, 1)), ("2", bid("Ann", 300, 1))])
  book.add_group("Ann", "a", lots("1 2"))
  expect book.add_bid("3", bid("ann", 300, 1)) fails :lookalike_of_instructed("ann", "Ann")
}
