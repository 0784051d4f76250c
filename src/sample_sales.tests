// Generated sales, both as the library's values and as CSV in the ways that people write it.
import time { Timestamp }
import ./auction { Terms }
import ./bids { Bid }
import ./increments { Band, Increments }
import ./money { Amount }

pub table LotName | label: Str {
  first           | "1"
  padded          | "01"
  vase            | "Vase, \"Ming\""
}

pub table BidderName | label: Str {
  ann                | "Lee, Ann"
  bob                | "Bob \"Rob\" Ng"
  zoe                | "Zoë"
  paddle             | "#007"
}

pub type Cents = Int where 1 <= it <= 50_000
pub type Tick = Int where 0 <= it <= 3

pub data SampleBid {
  lot: LotName,
  bidder: BidderName,
  cents: Cents,
  second: Tick,
  nanosecond: Tick,
}

pub data SampleLot { opening: Cents, reserve: Cents? }
pub data SampleSale { lots: [SampleLot; 3], bids: List<SampleBid>, edge: Cents, steps: [Cents; 2] }

pub fn SampleBid.value(self) -> Bid {
  placed = Timestamp.parse("2027-01-05T09:00:0{@second}.00000000{@nanosecond}Z")
  Bid { bidder: @bidder.label, maximum: Amount.units(@cents), placed }
}

pub fn SampleSale.terms(self, lot: LotName) -> Terms {
  sample = @lots[Int(lot)]
  Terms { opening: Amount.units(sample.opening), reserve: Amount.units(sample.reserve else 0) }
}

pub fn SampleSale.increments(self) -> Increments {
  Increments.new([
    Band { from: 0, increment: Amount.units(@steps[0]) },
    Band { from: Amount.units(@edge), increment: Amount.units(@steps[1]) },
  ])
}

// Choices that mustn't change what a file means.
pub data Layout {
  rotation: u8,  // How far the columns are moved along.
  has_byte_order_mark: Bool,
  has_notes: Bool,
  has_blank_lines: Bool,
  blank_rows: [Tick; 2],  // How many come after the header, and after each row.
  ends_in_line_break: Bool,
  uses_crlf: Bool,
  quotes_every_cell: Bool,
  pads_cells: Bool,
  uses_capitals: Bool,
  drops_zero_cents: Bool,
  uses_local_time: Bool,
}

// A bid has to be on one line, so only the other files get this note.
const long_note = "Phoned,\nthen \"wrote\""

pub fn SampleSale.bids_csv(self, layout: Layout) -> Text {
  layout.file("lot,bidder,maximum,placed", "Phoned, then \"wrote\"", @bids.map(bid => {
    (hour, zone) = if layout.uses_local_time { ("10", "+01:00") } else { ("09", "Z") }
    placed = "2027-01-05T{hour}:00:0{bid.second}.00000000{bid.nanosecond}{zone}"
    [bid.lot.label, bid.bidder.label, layout.amount(bid.cents), placed].map(cell => "{cell}")
  }))
}

pub fn SampleSale.lots_csv(self, layout: Layout) -> Text {
  layout.file("lot,opening,reserve", long_note, LotName.all.map(lot => {
    sample = @lots[Int(lot)]
    reserve = sample.reserve.map(cents => layout.amount(cents)) else ""
    [lot.label, layout.amount(sample.opening), reserve].map(cell => "{cell}")
  }))
}

pub fn SampleSale.increments_csv(self, layout: Layout) -> Text {
  layout.file("from,increment", long_note, [
    [layout.amount(@edge), layout.amount(@steps[1])],
    [layout.amount(0), layout.amount(@steps[0])],
  ])
}

fn Layout.amount(self, cents: Int) -> Text {
  text = "{cents / 100}.{(cents % 100).zero_pad(2)}"
  if @drops_zero_cents { text.trim_suffix("0").trim_suffix(".0") } else { text }
}

pub fn Layout.file(self, header: Str, note: Str, rows: [List<Text>]) -> Text {
  names = header.split(',').map(name => if @uses_capitals { name.upper_ascii() } else { "{name}" })
  blank_row = @line(List.filled(names.size, ""), "").replace("\t", " ")
  lines = [@line(names, "note")]
    + List.filled(@blank_rows[0], blank_row)
    + rows.flat_map(row => [@line(row, note)] + List.filled(@blank_rows[1], blank_row))
  line_break = if @uses_crlf { "\r\n" } else { "\n" }
  var text: Text = if @has_byte_order_mark { "\u{feff}" } else { "" }
  text.add(lines.join(line_break.repeat(if @has_blank_lines { 2 } else { 1 })))
  if @ends_in_line_break { text.add(line_break) }
  text
}

fn Layout.line(self, take cells: List<Text>, note: Str) -> Text {
  if @has_notes { cells.push(note) }
  List.filled_by(cells.size, i => @cell(cells[(i + @rotation) % cells.size])).join(",")
}

fn Layout.cell(self, value: Str) -> Text {
  text = if @pads_cells { " {value}\t" } else { "{value}" }
  needs_quotes = @quotes_every_cell or text.has(',') or text.has('"')
  if needs_quotes { "\"{text.replace("\"", "\"\"")}\"" } else { text }
}
