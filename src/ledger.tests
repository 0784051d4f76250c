// Compares whole sales with a slow model of the instructions, which looks back over every purchase.
import random
import ./auction { Rounding, Sale }
import ./bid_book { BidBook }
import ./explain { explain_statement }
import ./helpers { bid }
import ./increments { Band }
import ./money { Amount }
import ./sale_csv { read_bids, read_either, read_limits }
import ./sample_sales { BidderName, Layout }

// The values are few, so that ties, revisions and limits that just run out come up often.
const lot_names: List<Text> = ["9", "10", "Vase, blue", "2", "01"]

data Offer { lot: Text, bid: Bid }
data Group { bidder: Text, name: Text, lots: List<Text> }

data Day {
  lots: Map<Text, Terms> = Map(),
  offers: List<Offer> = [],
  limits: Map<Text, Money> = Map(),
  groups: List<Group> = [],
}

fn Day.draw(edit rng: random.Rng) -> Day {
  var day = Day {}
  for lot in lot_names {
    day.lots[lot] = Terms { opening: Amount(rng.below(3)), reserve: Amount(5 * rng.below(2)) }
  }

  for name in BidderName.all {
    var own_lots = Set<Text>()
    for _ in 0..rng.below(10) {
      lot = lot_names[rng.below(5)]
      day.offers.push(Offer {
        lot,
        bid: bid(name.label, Amount(1 + rng.below(8)), u8(rng.below(3))),
      })

      own_lots.add(lot)
    }

    if not own_lots.is_empty() and rng.below(3) > 0 {
      day.limits[name.label] = Amount(rng.below(12))
    }

    for group in ["a", "b", "c, d"] {
      lots = own_lots.keys().filter(_ => rng.below(2) == 0)
      if lots.size >= 2 {
        day.groups.push(Group { bidder: name.label, name: group, lots })
      }
    }
  }

  day
}

fn Day.bare_book(self) -> BidBook {
  var book = BidBook.new()
  for lot, terms in @lots { book.add_lot(lot, terms) }
  book
}

// Reads the day from files whose rows are in any order.
fn Day.read_shuffled(self, layout: Layout, edit rng: random.Rng) -> BidBook {
  var bids: List<List<Text>> =
    @offers.map(offer => [offer.lot, offer.bid.bidder, "{offer.bid.maximum}", "{offer.bid.placed}"])
  var limits: List<List<Text>> = @limits.map((bidder, limit) => [bidder, "{limit}"])
  var either: List<List<Text>> =
    @groups.flat_map(group => group.lots.map(lot => [group.bidder, group.name, lot]))
  rng.shuffle(edit bids)
  rng.shuffle(edit limits)
  rng.shuffle(edit either)

  var book = read_bids(layout.file("lot,bidder,maximum,placed", "", bids), @bare_book())
  book = read_limits(layout.file("bidder,limit", "Phoned, twice", limits), book)
  read_either(layout.file("bidder,group,lot", "12\" tall", either), book)
}

fn ones() -> Increments { Increments.new([Band { from: 0, increment: 1 }]) }

// Most of the drawn amounts are between its steps.
fn rounded_threes() -> Increments {
  Increments.new([Band { from: 0, increment: 3 }]).rounding_up()
}

// Returns the results, and the text of each bidder's statement.
fn Day.model(self, increments: Increments) -> (List<LotResult>, Map<Text, Text>) {
  var results = List<LotResult>(), statements = Map<Text, Text>(), sales = List<(Text, Sale)>()
  for lot, terms in @lots {
    standing = standing_by_bidder(@offers.filter(offer => offer.lot == lot).map(offer => offer.bid))
    var in_force = List<Bid>(), notes = Map<Text, Text>()
    for bidder, offer in standing {
      own = sales.filter(((_, sale)) => sale.winner == bidder)
      groups = @groups.filter(group => group.bidder == bidder and group.lots.has(lot))
      instead = own.first_where(((other, _)) => groups.any(group => group.lots.has(other)))
      left = @limits.get(bidder).map(limit => limit - own.sum(((_, sale)) => sale.price))
      if instead is some((other, _)) {
        notes[bidder] = " (lapsed, lot {other} was bought instead)"
      } else if left == 0 {
        notes[bidder] = " (lapsed, limit used up)"
      } else if left is some(maximum) and maximum < offer.maximum {
        notes[bidder] = " (bid cut to {maximum} by the limit)"
        in_force.push(Bid { bidder, maximum, placed: offer.placed })
      } else {
        notes[bidder] = ""
        in_force.push(offer)
      }
    }

    var outcome = settle(terms, increments, in_force)
    if outcome == :unsold(:no_bids) and standing.size > 0 { outcome = :unsold(:none_in_force) }
    if outcome is :sold(sale) { sales.push((lot, sale)) }
    for bidder, note in notes {
      statements.get_or_insert(bidder, "").add(match outcome {
        :sold(sale) if sale.winner == bidder => "Lot {lot}: bought for {sale.price}\n"
        else => "Lot {lot}: not bought{note}\n"
      })
    }

    results.push(LotResult { lot, outcome })
  }

  for bidder, edit text in statements {
    own = sales.filter(((_, sale)) => sale.winner == bidder)
    text.add("Total: {own.sum(((_, sale)) => sale.price)}\n")
  }

  (results, statements)
}

test "results and statements match the model, in any layout and order of rows" (
  seed: u32,
  layout: Layout,
) {
  var rng = random.new(seed)
  for _ in 0..10 {
    day = Day.draw(edit rng)
    book = day.read_shuffled(layout, edit rng)
    for increments in [ones(), rounded_threes()] {
      (results, statements) = day.model(increments)
      expect book.results(increments) == results
      for name in BidderName.all {
        if statements.get(name.label) is some(text) {
          expect explain_statement(book.statement(name.label, increments)) == text
        } else {
          expect book.statement(name.label, increments) fails :unknown_bidder(_)
        }
      }
    }
  }
}

test "the drawn sales have every kind of line" {
  var rng = random.new(1), text = ""
  for _ in 0..100 {
    text.add(Day.draw(edit rng).model(ones()).1.values().join(""))
  }

  expect text.contains(each("bought for 0.00", "not bought\n", "cut to", "instead", "used up"))
}

test "the drawn sales have every kind of rounding" {
  var rng = random.new(1), results = List<LotResult>()
  for _ in 0..100 { results.append(Day.draw(edit rng).model(rounded_threes()).0) }
  for rounding in Rounding.all {
    expect results.any(entry => entry.outcome is :sold(sale) and sale.rounding == rounding)
  }
}

test "a statement is the same whatever the other bidders are called" (seed: u32, layout: Layout) {
  var rng = random.new(seed)
  day = Day.draw(edit rng)
  reader = day.offers.first()?.bid.bidder else return

  // A suffix leaves the names in the same order, so it decides no tie.
  var renamed = Day { lots: day.lots }
  for offer in day.offers {
    renamed.offers.push(Offer {
      ..offer,
      bid: Bid { ..offer.bid, bidder: alias(offer.bid.bidder, reader) },
    })
  }

  for bidder, limit in day.limits { renamed.limits[alias(bidder, reader)] = limit }
  renamed.groups = day.groups.map(group => Group { ..group, bidder: alias(group.bidder, reader) })
  expect renamed.read_shuffled(layout, edit rng).statement(reader, ones())
    == day.read_shuffled(layout, edit rng).statement(reader, ones())
}

fn alias(bidder: Str, reader: Str) -> Text {
  if bidder == reader { bidder } else { "{bidder} Jr" }
}
