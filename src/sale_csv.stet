// Reads a sale from CSV text. One bad row fails the whole read, since leaving a bid out could hand
// a lot to the wrong person.
import csv
import time { Timestamp }
import ./auction { Terms }
import ./bid_book { BidBook }
import ./bids { Bid }
import ./increments { Band, Increments }
import ./money { Money, PositiveMoney }
import ./names

// What's wrong with the text, in words for the person who keeps it.
pub data Invalid { message: Text }

pub Invalid is Shown {
  fn text(self) -> Text { @message }
}

// Names are printed in the results, where a line break could forge another lot's result.
type Name = Text where is_printable(it), "can't be blank or hold control characters"

data BandRow { from: Money, increment: PositiveMoney }
data LotRow { lot: Name, opening: Money, reserve: Money? }
data BidRow { lot: Name, bidder: Name, maximum: PositiveMoney, placed: Timestamp }

BandRow is csv.Csv
LotRow is csv.Csv
BidRow is csv.Csv

// The columns are from and increment.
pub fn read_increments(text: Str) -> Increments fails Invalid {
  var bands = List<Band>()
  each_row<BandRow>(text, (row, _) => bands.push(Band { from: row.from, increment: row.increment }))
  Increments.new(bands) catch problem { fail Invalid { message: "{problem}" } }
}

// The columns are lot, opening and reserve. An empty reserve means that there's none.
pub fn read_lots(text: Str) -> BidBook fails Invalid {
  var book = BidBook.new()
  each_row<LotRow>(text, (row, line) => {
    terms = Terms { opening: row.opening, reserve: row.reserve else 0 }
    book.add_lot(row.lot, terms) catch problem { fail invalid_at(line, "{problem}") }
  })

  book
}

// Returns the book with the bids added. The columns are lot, bidder, maximum and placed.
pub fn read_bids(text: Str, take book: BidBook) -> BidBook fails Invalid {
  each_row<BidRow>(text, (row, line) => {
    bid = Bid { bidder: row.bidder, maximum: row.maximum, placed: row.placed }
    book.add_bid(row.lot, bid) catch problem { fail invalid_at(line, "{problem}") }
  })

  book
}

// Passes each row to `handle`, with the number of its line.
fn each_row<Row: csv.Csv + Owned>(text: Str, handle: fn(Row, Int) fails Invalid) fails Invalid {
  var reader = csv.named_reader(text, ',') catch e { fail Invalid { message: "{e}" } }
  reader.rename_columns(name => name.trim().lower_ascii()) catch e {
    fail Invalid { message: "{e}" }
  }

  // This also refuses a file with no rows, if it's empty or its only bid was taken for the header.
  for column in csv.column_names<Row>() {
    if not reader.names.has(column) {
      fail Invalid { message: "the header has no column \"{column}\"" }
    }
  }

  while reader.next() catch e { fail Invalid { message: "{e}" } } {
    row = reader.decode<Row>(csv.RecordOptions { trim_cells: true }) catch e {
      fail Invalid { message: "{e}" }
    }

    handle(row, reader.line)
  }
}

fn invalid_at(line: Int, message: Str) -> Invalid {
  Invalid { message: "{message}, on line {line}" }
}

fn is_printable(name: Str) -> Bool {
  not names.is_blank(name) and not name.chars.any(c => c.is_unsafe_to_print())
}
