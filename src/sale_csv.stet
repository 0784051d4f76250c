// Reads a sale from CSV text. One bad row fails the whole read, since leaving a bid out could hand
// a lot to the wrong person.
import csv
import time { Timestamp }
import ./amounts { check_amount, is_plain_amount }
import ./auction { Terms }
import ./bid_book { BidBook }
import ./bids { Bid }
import ./increments { Band, Increments }
import ./invalid { Invalid, invalid_at }
import ./money { Money, PositiveMoney }
import ./names { has_alphanumeric }
import ./stray_quotes { has_line_break, header_hides_rows, row_hides_rows }

// How far a file's rows, and its header, may run. Over several lines, a row that's hidden by stray
// quotes can only be guessed at, so that isn't allowed of bids or instructions. The guess goes by
// `amount`, a column that no row may leave empty.
type Span = one_line(row_name: Str) | many_lines(amount: Str)

data BandRow { from: Money, increment: PositiveMoney }
data LotRow { lot: names.Lot, opening: Money, reserve: Money? }
data BidRow { lot: names.Lot, bidder: names.Bidder, maximum: PositiveMoney, placed: Timestamp }
data LimitRow { bidder: names.Bidder, limit: Money }
data EitherRow { bidder: names.Bidder, group: names.Group, lot: names.Lot }

BandRow is csv.Csv
LotRow is csv.Csv
BidRow is csv.Csv
LimitRow is csv.Csv
EitherRow is csv.Csv

// What an either/or file has said of one group so far.
data GroupRows { first_line: Int, lots: Set<Text> = Set() }

// The header and the rows below it, by the grammar of CSV and not by any reader.
pub spec fn all_rows(text: Str) -> List<List<List<u8>>> {
  csv.table_of(csv.without_bom(text, true), ',')
}

// The number of rows below the header that aren't blank.
pub spec fn row_count(text: Str) -> Int {
  if all_rows(text).is_empty() { 0 } else { all_rows(text)[1..].count(is_filled) }
}

pub spec fn is_filled(row: [List<u8>]) -> Bool {
  any cell in row {
    any byte in cell { byte != ' ' }
  }
}

pub spec fn is_one_line(row: [List<u8>]) -> Bool {
  every cell in row { not cell.has('\n') and not cell.has('\r') }
}

spec fn unread_rows(reader: csv.Reader) -> List<List<List<u8>>> {
  csv.table_of(reader.remaining(), ',')
}

spec fn rows_left(reader: csv.Reader) -> Int { unread_rows(reader).count(is_filled) }

// The columns are from and increment.
pub fn read_increments(text: Str) -> Increments fails Invalid {
  claim if succeeds { not result.rounds_up }

  // Every row that isn't blank becomes one band.
  claim if succeeds { result.bands.size == row_count(text) }
  claim if succeeds {
    every csv.Reader.decode<BandRow> returned row {
      result.bands.has(Band { from: row.from, increment: row.increment })
    }
  }

  // No amount has a letter, or more than two digits after its point.
  claim if succeeds {
    every csv.Reader.decode<BandRow>(source) returned _ {
      is_plain_amount(source, "from") and is_plain_amount(source, "increment")
    }
  }

  span = Span.many_lines("increment")
  var bands = List<Band>(), reader = read_header<BandRow>(text, span)
  while next_row<BandRow>(edit reader, span, ["increment", "from"]) is some(row) {
    invariant bands.size + rows_left(reader) == row_count(text)
    invariant every csv.Reader.decode<BandRow> returned seen {
      bands.has(Band { from: seen.from, increment: seen.increment })
    }

    bands.push(Band { from: row.from, increment: row.increment })
  }

  Increments.new(bands) catch problem { fail Invalid { message: "{problem}" } }
}

// The columns are lot, opening and reserve. An empty reserve means that there's none.
pub fn read_lots(text: Str) -> BidBook fails Invalid {
  // Every row that isn't blank becomes one lot, which has no bids yet.
  claim if succeeds {
    result.lot_count() == row_count(text) and result.bid_count() == 0
  }

  claim if succeeds {
    every csv.Reader.decode<LotRow> returned row {
      result.has_lot(row.lot, Terms { opening: row.opening, reserve: row.reserve else 0 })
    }
  }

  // No amount has a letter, or more than two digits after its point.
  claim if succeeds {
    every csv.Reader.decode<LotRow>(source) returned _ {
      is_plain_amount(source, "opening") and is_plain_amount(source, "reserve")
    }
  }

  span = Span.many_lines("opening")
  var book = BidBook.new(), reader = read_header<LotRow>(text, span)
  while next_row<LotRow>(edit reader, span, ["opening", "reserve"]) is some(row) {
    invariant book.lot_count() + rows_left(reader) == row_count(text) and book.bid_count() == 0

    terms = Terms { opening: row.opening, reserve: row.reserve else 0 }
    book.add_lot(row.lot, terms) catch problem { fail invalid_at(reader.line, "{problem}") }
  }

  book
}

// Returns the book with the bids added. The columns are lot, bidder, maximum and placed.
pub fn read_bids(text: Str, take book: BidBook) -> BidBook fails Invalid {
  // Every row that isn't blank adds one bid, on its own lot, and the book loses nothing.
  claim if succeeds {
    result.bid_count() == (old book).bid_count() + row_count(text)
  }

  // No row runs over two lines, and nor does the header, so no bid can be inside another's cell.
  claim if succeeds { all_rows(text).all(is_one_line) }

  claim if succeeds { result.extends(old book) }
  claim if succeeds {
    every csv.Reader.decode<BidRow> returned row {
      result.has_bid(row.lot, Bid { bidder: row.bidder, maximum: row.maximum, placed: row.placed })
    }
  }

  // No amount has a letter, or more than two digits after its point.
  claim if succeeds {
    every csv.Reader.decode<BidRow>(source) returned _ { is_plain_amount(source, "maximum") }
  }

  // Every bidder's name has a letter or a digit.
  claim every csv.Reader.decode<BidRow> returned row { has_alphanumeric(row.bidder) }

  span = Span.one_line("a bid")
  var reader = read_header<BidRow>(text, span)
  while next_row<BidRow>(edit reader, span, ["maximum"]) is some(row) {
    invariant book.bid_count() + rows_left(reader) == (old book).bid_count() + row_count(text)
    invariant book.extends(old book)
    invariant if unread_rows(reader).all(is_one_line) { all_rows(text).all(is_one_line) }

    bid = Bid { bidder: row.bidder, maximum: row.maximum, placed: row.placed }
    book.add_bid(row.lot, bid) catch problem { fail invalid_at(reader.line, "{problem}") }
  }

  book
}

// Returns the book with the limits added. The columns are bidder and limit.
pub fn read_limits(text: Str, take book: BidBook) -> BidBook fails Invalid {
  // Every row that isn't blank adds one limit, for its own bidder.
  claim if succeeds {
    result.limit_count() == (old book).limit_count() + row_count(text)
  }

  claim if succeeds {
    every csv.Reader.decode<LimitRow> returned row { result.limit_of(row.bidder) == row.limit }
  }

  claim if succeeds { all_rows(text).all(is_one_line) }

  // No amount has a letter, or more than two digits after its point.
  claim if succeeds {
    every csv.Reader.decode<LimitRow>(source) returned _ { is_plain_amount(source, "limit") }
  }

  // Every bidder's name has a letter or a digit.
  claim every csv.Reader.decode<LimitRow> returned row { has_alphanumeric(row.bidder) }

  span = Span.one_line("a limit")
  var reader = read_header<LimitRow>(text, span)
  while next_row<LimitRow>(edit reader, span, ["limit"]) is some(row) {
    invariant book.limit_count() + rows_left(reader) == (old book).limit_count() + row_count(text)
    invariant if unread_rows(reader).all(is_one_line) { all_rows(text).all(is_one_line) }

    book.add_limit(row.bidder, row.limit) catch problem {
      fail invalid_at(reader.line, "{problem}")
    }
  }

  book
}

// Returns the book with the groups added. The columns are bidder, group and lot.
pub fn read_either(text: Str, take book: BidBook) -> BidBook fails Invalid {
  // Every row that's decoded puts its lot in its bidder's group.
  claim if succeeds {
    every csv.Reader.decode<EitherRow> returned row {
      result.group_holds(row.bidder, row.group, row.lot)
    }
  }

  claim if succeeds { all_rows(text).all(is_one_line) }

  // Every bidder's and group's name has a letter or a digit.
  claim every csv.Reader.decode<EitherRow> returned row {
    has_alphanumeric(row.bidder) and has_alphanumeric(row.group)
  }

  span = Span.one_line("an either/or row")
  var groups = Map<(Text, Text), GroupRows>(), reader = read_header<EitherRow>(text, span)
  while next_row<EitherRow>(edit reader, span, []) is some(row) {
    invariant if unread_rows(reader).all(is_one_line) { all_rows(text).all(is_one_line) }
    invariant every csv.Reader.decode<EitherRow> returned seen {
      groups.get((seen.bidder, seen.group)) is some(known) and known.lots.has(seen.lot)
    }

    // add_group checks this too, but only here is the row's line known.
    book.check_bid(row.bidder, row.lot) catch problem { fail invalid_at(reader.line, "{problem}") }

    edit rows = groups.get_or_insert((row.bidder, row.group), GroupRows { first_line: reader.line })
    if not rows.lots.add(row.lot) {
      group = "group \"{row.group}\" of \"{row.bidder}\""
      fail invalid_at(reader.line, "{group} already has lot \"{row.lot}\"")
    }
  }

  add_groups(edit book, groups)
  book
}

fn add_groups(edit book: BidBook, groups: Map<(Text, Text), GroupRows>) fails Invalid {
  claim if succeeds {
    every key, rows in groups {
      every lot in rows.lots { book.group_holds(key.0, key.1, lot) }
    }
  }

  for (bidder, group), rows in groups {
    invariant every key, done in groups {
      _rest.has(key) or every lot in done.lots { book.group_holds(key.0, key.1, lot) }
    }

    book.add_group(bidder, group, rows.lots) catch problem {
      fail invalid_at(rows.first_line, "{problem}")
    }
  }
}

fn read_header<Row: csv.Csv>(text: Str, span: Span) -> csv.Reader fails Invalid {
  claim if succeeds { rows_left(result) == row_count(text) }
  claim if succeeds { result.separator_byte() == ',' and not result.is_exact() }
  claim if succeeds and span is :one_line(_) and unread_rows(result).all(is_one_line) {
    all_rows(text).all(is_one_line)
  }

  var reader = csv.named_reader(text, ',') catch e { fail Invalid { message: "{e}" } }
  check_line_breaks(reader, :header, span)
  reader.rename_columns(name => column_name(name)) catch e { fail Invalid { message: "{e}" } }

  // This also refuses a file with no rows, if it's empty or its only bid was taken for the header.
  for column in csv.column_names<Row>() {
    if not reader.names.has(column) {
      fail Invalid { message: "the header has no column \"{column}\"" }
    }
  }

  reader
}

fn column_name(heading: Str) -> Text { heading.trim().lower_ascii() }

// Returns none at the end of the text. `amounts` names the columns that hold amounts.
fn next_row<Row: csv.Csv + Owned>(edit reader: csv.Reader, span: Span, amounts: [Str]) -> Row?
    fails Invalid {
  proved require reader.separator_byte() == ',' and not reader.is_exact()

  claim if succeeds {
    every csv.Reader.decode<Row>(source) returned _ {
      every column in amounts { is_plain_amount(source, column) }
    }
  }

  claim if succeeds and span is :one_line(_) and unread_rows(reader).all(is_one_line) {
    unread_rows(old reader).all(is_one_line)
  }

  if not advance(edit reader) { return none }
  check_line_breaks(reader, :row, span)
  row = reader.decode<Row>(csv.RecordOptions { trim_cells: true }) catch e {
    fail Invalid { message: "{e}" }
  }

  for column in amounts { check_amount(reader, column) }

  row
}

// Moves to the next row that isn't blank, or returns false at the end of the text. The reader
// refuses a row of the wrong size, even a blank one.
fn advance(edit reader: csv.Reader) -> Bool fails Invalid {
  proved require reader.separator_byte() == ',' and not reader.is_exact()

  claim reader.separator_byte() == ',' and not reader.is_exact()
  claim if succeeds { rows_left(old reader) == rows_left(reader) + Int(result) }
  claim if succeeds and not result { unread_rows(reader).is_empty() }
  claim if succeeds
      and not (result and has_line_break(reader.row))
      and unread_rows(reader).all(is_one_line) {
    unread_rows(old reader).all(is_one_line)
  }

  loop {
    invariant rows_left(reader) == rows_left(old reader)
    invariant if unread_rows(reader).all(is_one_line) { unread_rows(old reader).all(is_one_line) }

    has_row = reader.next() catch e { fail Invalid { message: "{e}" } }
    if not has_row { return false }
    if reader.row.any(cell => cell.bytes.any(byte => byte != ' ')) { return true }
  }
}

type Part = header | row

// Refuses the header, or the row that was just read, if it runs further than its file allows.
fn check_line_breaks(reader: csv.Reader, part: Part, span: Span) fails Invalid {
  if not has_line_break(if part is :header { reader.names } else { reader.row }) { return }
  match span {
    :one_line(row_name) => {
      rule = "{row_name} has to be on one line, and so does the header"
      fail invalid_at(reader.line, "a cell holds a line break ({rule})")
    }
    :many_lines(amount) => {
      hides_rows = match part {
        :header => header_hides_rows(reader, name => column_name(name) == amount)
        :row => row_hides_rows(reader, amount)
      }

      if hides_rows {
        fail invalid_at(reader.line, "a quoted cell seems to hold other rows")
      }
    }
  }
}
