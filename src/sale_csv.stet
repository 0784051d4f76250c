// Reads a sale from CSV text. One bad row fails the whole read, since leaving a bid out could hand
// a lot to the wrong person.
import csv
import time { Timestamp }
import ./amounts { is_plain_amount }
import ./auction { Terms }
import ./bid_book { BidBook }
import ./bids { Bid }
import ./increments { Band, Increments }
import ./invalid { Invalid, invalid_at }
import ./money { Money, PositiveMoney }
import ./names { has_alphanumeric }
import ./rows {
  FileRow, all_rows, is_one_line, next_row, read_header, row_count, rows_left, unread_rows,
}
import ./spellings { Spelling }

// Each file is described by the type of its rows, whose fields are its columns.
data BandRow { from: Money, increment: PositiveMoney }

BandRow is csv.Csv, FileRow {
  span = :many_lines("increment")

  // A row with a slip in both is refused for its increment. Swapping them would change that.
  amounts = ["increment", "from"]
}

data LotRow { lot: names.Lot, opening: Money, reserve: Money? }

LotRow is csv.Csv, FileRow {
  span = :many_lines("opening")
  amounts = ["opening", "reserve"]
}

data BidRow { lot: names.Lot, bidder: names.Bidder, maximum: PositiveMoney, placed: Timestamp }

BidRow is csv.Csv, FileRow {
  span = :one_line("a bid")
  amounts = ["maximum"]
}

data LimitRow { bidder: names.Bidder, limit: Money }

LimitRow is csv.Csv, FileRow {
  span = :one_line("a limit")
  amounts = ["limit"]
}

data EitherRow { bidder: names.Bidder, group: names.Group, lot: names.Lot }

EitherRow is csv.Csv, FileRow {
  span = :one_line("an either/or row")
  amounts = []
}

// What an either/or file has said of one group so far.
data GroupRows { first_line: Int, lots: Set<Text> = Set() }

// The columns are from and increment.
pub fn read_increments(text: Str) -> Increments fails Invalid {
  claim if succeeds { not result.rounds_up }

  // Every row that isn't blank becomes one band.
  claim if succeeds { result.bands.size == row_count(text) }
  claim if succeeds {
    every csv.Reader.decode<BandRow> returned row {
      result.bands.has(Band { from: row.from, increment: row.increment })
    }
  }

  // No amount has a letter, or more than two digits after its point.
  claim if succeeds {
    every csv.Reader.decode<BandRow>(source) returned _ {
      is_plain_amount(source, "from") and is_plain_amount(source, "increment")
    }
  }

  var bands = List<Band>(), reader = read_header<BandRow>(text)
  while next_row<BandRow>(edit reader) is some(row) {
    invariant bands.size + rows_left(reader) == row_count(text)
    invariant every csv.Reader.decode<BandRow> returned seen {
      bands.has(Band { from: seen.from, increment: seen.increment })
    }

    bands.push(Band { from: row.from, increment: row.increment })
  }

  Increments.new(bands) catch problem { fail Invalid { message: "{problem}" } }
}

// The columns are lot, opening and reserve. An empty reserve means that there's none.
pub fn read_lots(text: Str) -> BidBook fails Invalid {
  // Every row that isn't blank becomes one lot, which has no bids yet.
  claim if succeeds {
    result.lot_count() == row_count(text) and result.bid_count() == 0
  }

  claim if succeeds {
    every csv.Reader.decode<LotRow> returned row {
      result.has_lot(row.lot, Terms { opening: row.opening, reserve: row.reserve else 0 })
    }
  }

  // No amount has a letter, or more than two digits after its point.
  claim if succeeds {
    every csv.Reader.decode<LotRow>(source) returned _ {
      is_plain_amount(source, "opening") and is_plain_amount(source, "reserve")
    }
  }

  var book = BidBook.new(), reader = read_header<LotRow>(text)
  while next_row<LotRow>(edit reader) is some(row) {
    invariant book.lot_count() + rows_left(reader) == row_count(text) and book.bid_count() == 0

    terms = Terms { opening: row.opening, reserve: row.reserve else 0 }
    book.add_lot(row.lot, terms) catch problem { fail invalid_at(reader.line, "{problem}") }
  }

  book
}

// Returns the book with the bids added. The columns are lot, bidder, maximum and placed.
pub fn read_bids(text: Str, take book: BidBook) -> BidBook fails Invalid {
  // Every row that isn't blank adds one bid, on its own lot, and the book loses nothing.
  claim if succeeds {
    result.bid_count() == (old book).bid_count() + row_count(text)
  }

  // No row runs over two lines, and nor does the header, so no bid can be inside another's cell.
  claim if succeeds { all_rows(text).all(is_one_line) }

  claim if succeeds { result.extends(old book) }
  claim if succeeds {
    every csv.Reader.decode<BidRow> returned row {
      result.has_bid(row.lot, Bid { bidder: row.bidder, maximum: row.maximum, placed: row.placed })
    }
  }

  // No amount has a letter, or more than two digits after its point.
  claim if succeeds {
    every csv.Reader.decode<BidRow>(source) returned _ { is_plain_amount(source, "maximum") }
  }

  // Every bidder's name has a letter or a digit.
  claim every csv.Reader.decode<BidRow> returned row { has_alphanumeric(row.bidder) }

  var reader = read_header<BidRow>(text)
  while next_row<BidRow>(edit reader) is some(row) {
    invariant book.bid_count() + rows_left(reader) == (old book).bid_count() + row_count(text)
    invariant book.extends(old book)
    invariant if unread_rows(reader).all(is_one_line) { all_rows(text).all(is_one_line) }

    bid = Bid { bidder: row.bidder, maximum: row.maximum, placed: row.placed }
    book.add_bid(row.lot, bid) catch problem { fail invalid_at(reader.line, "{problem}") }
  }

  book
}

// Returns the book with the limits added. The columns are bidder and limit.
pub fn read_limits(text: Str, take book: BidBook) -> BidBook fails Invalid {
  // Every row that isn't blank adds one limit, for its own bidder.
  claim if succeeds {
    result.limit_count() == (old book).limit_count() + row_count(text)
  }

  claim if succeeds {
    every csv.Reader.decode<LimitRow> returned row { result.limit_of(row.bidder) == row.limit }
  }

  claim if succeeds { all_rows(text).all(is_one_line) }

  // No amount has a letter, or more than two digits after its point.
  claim if succeeds {
    every csv.Reader.decode<LimitRow>(source) returned _ { is_plain_amount(source, "limit") }
  }

  // Every bidder's name has a letter or a digit.
  claim every csv.Reader.decode<LimitRow> returned row { has_alphanumeric(row.bidder) }

  var reader = read_header<LimitRow>(text)
  while next_row<LimitRow>(edit reader) is some(row) {
    invariant book.limit_count() + rows_left(reader) == (old book).limit_count() + row_count(text)
    invariant if unread_rows(reader).all(is_one_line) { all_rows(text).all(is_one_line) }

    book.add_limit(row.bidder, row.limit) catch problem {
      fail invalid_at(reader.line, "{problem}")
    }
  }

  book
}

// Returns the book with the groups added. The columns are bidder, group and lot.
pub fn read_either(text: Str, take book: BidBook) -> BidBook fails Invalid {
  // Every row that's decoded puts its lot in its bidder's group.
  claim if succeeds {
    every csv.Reader.decode<EitherRow> returned row {
      result.group_holds(row.bidder, row.group, row.lot)
    }
  }

  claim if succeeds { all_rows(text).all(is_one_line) }

  // Every bidder's and group's name has a letter or a digit.
  claim every csv.Reader.decode<EitherRow> returned row {
    has_alphanumeric(row.bidder) and has_alphanumeric(row.group)
  }

  var groups = Map<(Text, Text), GroupRows>(), reader = read_header<EitherRow>(text)
  while next_row<EitherRow>(edit reader) is some(row) {
    invariant if unread_rows(reader).all(is_one_line) { all_rows(text).all(is_one_line) }
    invariant every csv.Reader.decode<EitherRow> returned seen {
      groups.get((seen.bidder, seen.group)) is some(known) and known.lots.has(seen.lot)
    }

    // add_group checks this too, but only here is the row's line known.
    book.keep_roster()
    book.check_bid(Spelling(row.bidder), row.lot) catch problem {
      fail invalid_at(reader.line, "{problem}")
    }

    edit rows = groups.get_or_insert((row.bidder, row.group), GroupRows { first_line: reader.line })
    if not rows.lots.add(row.lot) {
      group = "group \"{row.group}\" of \"{row.bidder}\""
      fail invalid_at(reader.line, "{group} already has lot \"{row.lot}\"")
    }
  }

  add_groups(edit book, groups)
  book
}

fn add_groups(edit book: BidBook, groups: Map<(Text, Text), GroupRows>) fails Invalid {
  claim if succeeds {
    every key, rows in groups {
      every lot in rows.lots { book.group_holds(key.0, key.1, lot) }
    }
  }

  for (bidder, group), rows in groups {
    invariant every key, done in groups {
      _rest.has(key) or every lot in done.lots { book.group_holds(key.0, key.1, lot) }
    }

    book.add_group(bidder, group, rows.lots) catch problem {
      fail invalid_at(rows.first_line, "{problem}")
    }
  }
}
