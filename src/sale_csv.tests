import ./explain { explain }
import ./money { Amount }
import ./sample_files {
  bids_refusal, header, increments_refusal, lots, lots_refusal, noon, not_on_one_line, refusal,
  with_notes,
}
import ./sample_sales { Layout, LotName, SampleSale }

fn results(bids: Str) -> List<Text> {
  book = read_bids(bids, read_lots(lots))
  book.results(read_increments("from,increment\n0,10\n")).map(each => explain(each.outcome))
}

test "a spreadsheet's export is read by its column names" {
  text = "\u{feff}Placed, Maximum ,note,Bidder,LOT\r\n\r\n2027-01-05T09:00:00Z, 250.5 ,phoned,\"Lee, Ann\",1\r\n"
  expect results(text)
    == ["sold to Lee, Ann for 100.00 (the opening price, as the only bidder)", "unsold (no bids)"]
}

test "any sale reads back exactly, however its files are laid out" (
  sale: SampleSale,
  layout: Layout,
) {
  var book = BidBook.new()
  for lot in LotName.all { book.add_lot(lot.label, sale.terms(lot)) }
  for bid in sale.bids { book.add_bid(bid.lot.label, bid.value()) }
  expect read_bids(sale.bids_csv(layout), read_lots(sale.lots_csv(layout))) == book
  expect read_increments(sale.increments_csv(layout)) == sale.increments()
}

test "times are compared as instants, to the nanosecond" {
  earlier = each("2027-01-05T10:30:00+02:00", "2027-01-05T09:00:00.000000001Z")
  expect results("{header}1,Ann,150,2027-01-05T09:00:00.000000002Z\n1,Bob,150,{earlier}\n")[0]
    == "sold to Bob for 150.00 (the earliest of equal maximums)"
}

test "a time needs its zone" {
  expect bids_refusal("{header}1,Ann,150,2027-01-05T12:00:00")
    == "placed: must be a date and time, such as 2026-01-02T03:04:05Z, on line 2"
}

test "two spellings of one name can't bid against each other" {
  other = each("zoë", "Zoe\u{308}", "Zoë\u{a0}")
  expect bids_refusal("{header}1,Zoë,150,{noon}\n1,{other},200,{noon}")
    == "\"{other}\" looks like \"Zoë\", who also bid on this lot, on line 3"
  expect bids_refusal("{header}1,Zoë,150,{noon}\n2,{other},200,{noon}") == "accepted"
}

test "names that only look the same can't bid against each other" {
  (first, second) =
    each(("Ann  Lee", "Ann Lee"), ("Ann", "Ann\u{200b}"), ("O'Neil", "O\u{2019}Neil"))
  expect bids_refusal("{header}1,{first},300,{noon}\n1,{second},400,{noon}")
    == "\"{second}\" looks like \"{first}\", who also bid on this lot, on line 3"
}

test "two lots whose names only look the same are refused, and both are named" {
  other = each("12a", "12\u{200b}A", "12\u{410}")
  expect lots_refusal("lot,opening,reserve\n12A,100,\n7,100,\n{other},100,300")
    == "lot \"{other}\" looks like lot \"12A\", which is already listed, on line 4"
}

test "a second file of bids can't bring in another spelling" {
  book = read_bids("{header}1,Ann,300,{noon}", read_lots(lots))
  expect refusal(() => { _ = read_bids("{header}1,ann,400,{noon}", book) })
    == "\"ann\" looks like \"Ann\", who also bid on this lot, on line 2"
}

test "a missing column is refused, even if there are no rows" {
  expect lots_refusal("lot,opening,resreve\n1,100,300") == "the header has no column \"reserve\""
  expect bids_refusal(each("", "1,Ann,150,{noon}")) == "the header has no column \"lot\""
  expect bids_refusal(header) == "accepted"
}

test "a malformed row is refused" {
  expect bids_refusal("{header}1,Ann,1,500,{noon}")
    == "a row has a different number of cells than the header, on line 2"
  expect bids_refusal("{header}1,\"Ann") == "a quote isn't closed, on line 2"
}

test "a row is only skipped if it has the header's number of cells, and nothing but spaces" {
  (names, read) = each(
    ("lot,bidder,maximum,placed,note\n1,Ann,300,{noon},", bids_refusal(_)),
    ("lot,opening,reserve,note\n1,100,,", lots_refusal(_)),
    ("from,increment,note\n0,10,", increments_refusal(_)),
  )
  size = names.lines()[0].count(",") + 1
  var cells = List<Text>.filled(size, each("", "  ", "\"\"", "\" \""))
  blank = cells.join(",")
  expect read("{names}\n{blank}") == "accepted"
  expect read("{names}\n{blank}\n{each("{blank},", cells[1..].join(","))}")
    == "a row has a different number of cells than the header, on line 4"

  cells[each(0..size)] = each("5", " x", "\t", "\u{a0}", "\"\"\"\"", "\",\"", "\"\n\"")
  expect read("{names}\n{blank}\n{cells.join(",")}").ends_with(", on line 4")
}

test "a blank row above the header is taken for the header, and refused" {
  expect bids_refusal(",,,\n{header}") == "the header has no column \"lot\""
  expect bids_refusal(" , , , \n{header}") == "two columns have the same name, on line 1"
}

test "rows that don't fit together are refused" {
  expect bids_refusal("{header}1,Ann,150,{noon}\n\n3,Ann,150,{noon}\n")
    == "there's no lot \"3\" in this sale, on line 4"
  expect lots_refusal("{lots}1,5,") == "lot \"1\" is listed twice, on line 4"
  expect increments_refusal("from,increment\n50,5") == "the lowest band must start from 0"
  expect increments_refusal("from,increment\n0,5\n0,6") == "two bands start from 0.00"
}

// ---- The bids file's ban on line breaks ----

test "stray quotes in an extra column can't swallow a bid" {
  (open, close) = each(("\"", "\""), ("\"as before, by phone", "the big one, 12\""))
  rows = each(
    ["lot,bidder,maximum,placed,note", "1,Ann,300,{noon},{open}", "1,Bob,400,{noon},{close}"],
    ["lot,bidder,note,maximum,placed", "1,Ann,{open},300,{noon}", "1,Bob,{close},400,{noon}"],
    [
      "note,lot,bidder,maximum,placed",
      "{open},1,Ann,300,{noon}",
      ",1,Cy,5,{noon}",
      "{close},1,Bob,400,{noon}",
    ],
  )

  expect bids_refusal(rows.join(each("\n", "\r\n"))) == "{not_on_one_line}, on line 2"
}

test "a stray quote can't swallow a bid by closing on a line of its own" {
  close = each("\n\"", "the big one\nabout 12\"")
  expect bids_refusal(
    "lot,bidder,maximum,placed,note\n1,Ann,300,{noon},\"\n1,Bob,400,{noon},{close}"
  ) == "{not_on_one_line}, on line 2"
}

test "a stray quote can't give one bidder another's maximum" {
  expect bids_refusal(
    "lot,bidder,note,maximum,placed\n1,Ann,\"Phoned\ntwice,300,{noon}\n1,Bob,12\",400,{noon}"
  ) == "{not_on_one_line}, on line 2"
}

test "a swallowed bid is refused for its line break, even if it has a slip of its own" {
  row = each("1,Bob,£400,{noon}", "1,Bob,1,400,{noon}", "1,Ng, Bob,400,{noon}", "1,Bob,400,")
  end = each("\n", "\r")
  expect bids_refusal("lot,bidder,maximum,placed,note\n1,Ann,300,{noon},\"{end}{row},\"")
    == "{not_on_one_line}, on line 2"
}

test "a stray quote in the header can't swallow a bid" {
  row = each("1,Ann,300,{noon},12\"", "1\",Ann,300,{noon},ok")
  expect bids_refusal("lot,bidder,maximum,placed,\"note\n{row}\n") == "{not_on_one_line}, on line 1"
}

test "even an address can't run over two lines of the bids file" {
  expect bids_refusal(
    "lot,bidder,maximum,placed,note\n1,Ann,300,{noon},\"Send to\nFlat 2, High St, Ely, Cambs, UK\""
  ) == "{not_on_one_line}, on line 2"
}

test "a bids file is refused on the line where a cell with a line break starts, whatever it holds" (
  first: Text,
  second: Text,
) {
  lines = ["lot,bidder,maximum,placed,note", "1,Ann,300,{noon},", "1,Bob,400,{noon},"]
  var rows = lines.map(line => line.split(',').map(cell => "{cell}"))
  (row, column) = (each(0..3), each(0..5))
  quoted = "{first}{each("\n", "\r\n", "\r")}{second}".replace("\"", "\"\"")
  rows[row][column] = "\"{rows[row][column]}{quoted}\""
  expect bids_refusal("\n{rows.map(cells => cells.join(",")).join("\n")}")
    == "{not_on_one_line}, on line {row + 2}"
}

// ---- Damaged files ----

// Splits a line at the commas that are outside quotes.
fn model_cells(line: Str) -> List<Text> {
  var cells: List<Text> = [""], is_quoted = false
  chars = line.char_list()
  for at, c in chars {
    if c == '"' {
      // Inside a cell, two quotes stand for one.
      if not is_quoted and chars.get(at - 1) == '"' { cells[cells.size - 1].push('"') }
      is_quoted = not is_quoted
    } else if c == ',' and not is_quoted {
      cells.push("")
    } else {
      cells[cells.size - 1].push_char(c)
    }
  }

  cells.map(cell => "{cell.trim()}")
}

// Reads bids without the csv library. Every line below the header is one, unless it's empty or a
// blank row.
fn model_book(text: Str) -> BidBook {
  var book = read_lots(lots)
  lines = text.lines().filter(line => not line.is_empty())
  for line in lines[1..] {
    if model_cells(line) == List.filled(model_cells(lines[0]).size, "") { continue }
    [lot, bidder, maximum, placed, ..] = model_cells(line) else panic("\"{line}\" isn't a bid")
    amount = Amount.read(maximum) else panic("\"{maximum}\" isn't an amount")
    book.add_bid(lot, Bid { bidder, maximum: amount, placed: Timestamp.parse(placed) })
  }

  book
}

fn expect_whole_or_refused(damaged: [u8]) {
  text = damaged.utf8_lossy()
  book = read_bids(text, read_lots(lots)) catch Invalid(_) { return }
  expect book == model_book(text)
  expect book.results(read_increments("from,increment\n0,10\n")).size == 2
}

const samples: List<Text> = [
  "{header}1,\"Lee, Ann\",150.25,{noon}\n2,Bob,400,{noon}\n",
  "lot,bidder,maximum,placed,note\n1,Ann,150,{noon},\n1,Bob,400,{noon},\"\"\n2,Cy,9,{noon},ok\n",
]

test "damaged bids are refused, or every line of them is in the book" (
  position: u16,
  new_byte: u8?,
) {
  var damaged = copy samples[each(0, 1)].bytes
  index = Int(position) % damaged.size
  if new_byte is some(byte) { damaged[index] = byte } else { damaged.truncate(index) }
  expect_whole_or_refused(damaged)
}

test "no slip at any place in a file loses or alters a bid" {
  sample = samples[each(0, 1)].bytes
  expect read_bids(sample.utf8_lossy(), read_lots(lots)) == model_book(sample.utf8_lossy())
  for at in 0..sample.size {
    expect_whole_or_refused(sample[..at])
    expect_whole_or_refused(concat([sample[..at], sample[at + 1..]]))
    for byte in "\",\n\r\t #.-2\0".bytes {
      expect_whole_or_refused(concat([sample[..at], [byte], sample[at..]]))
      expect_whole_or_refused(concat([sample[..at], [byte], sample[at + 1..]]))
    }
  }
}

test "no pair of stray quotes loses or alters a bid" {
  sample = samples[each(0, 1)].bytes
  for second in 0..=sample.size {
    for first in 0..second {
      expect_whole_or_refused(concat([
        sample[..first],
        "\"",
        sample[first..second],
        "\"",
        sample[second..],
      ]))
    }
  }
}

// Each file's header and three rows, without notes.
const plain_bids: List<Text> = [
  "lot,bidder,maximum,placed",
  "1,Ann,300,{noon}",
  "1,Bob,400.50,{noon}",
  "2,Cy,9,{noon}",
]

const plain_lots: List<Text> = ["lot,opening,reserve", "A,100,", "B,5,300", "C,0,"]
const plain_bands: List<Text> = ["from,increment", "0,5", "100,10", "500,50"]

// Expects the notes to make no difference to any file that's read, and names those that are
// refused.
fn refusals_with(notes: [Str], column: Int, line_break: Str) -> List<Text> {
  var refusals = List<Text>()
  {
    book = read_bids(with_notes(plain_bids, column, notes, line_break), read_lots(lots))
    expect book == read_bids(plain_bids.join("\n"), read_lots(lots))
  } catch Invalid(_) {
    refusals.push("bids")
  }

  {
    book = read_lots(with_notes(plain_lots, column, notes, line_break))
    expect book == read_lots(plain_lots.join("\n"))
  } catch Invalid(_) {
    refusals.push("lots")
  }

  {
    increments = read_increments(with_notes(plain_bands, column, notes, line_break))
    expect increments == read_increments(plain_bands.join("\n"))
  } catch Invalid(_) {
    refusals.push("increments")
  }

  refusals
}

test "whatever quotes and line breaks its notes have, a file is refused or means the same" {
  (column, line_break) = (each(0..=4), each("\n", "\r\n"))
  scraps = [
    "",
    "\"",
    "12\"",
    "\"as before, by phone",
    "\"\n",
    "\n\"",
    "\"a\nb",
    "a\nb\"",
    "\"a\nb\"",
  ]
  for heading in ["note", "\"note", "\"our\nnote"] {
    for first in scraps {
      for second in scraps {
        for third in scraps {
          _ = refusals_with([heading, first, second, third], column, line_break)
        }
      }
    }
  }
}

table Phrase | words: Str {
  word       | "signed"
  size       | "30 x 40 cm"
  quote      | "\"\"Ming\"\""
  comma      | ", "
  commas     | ",,,"
  line_break | " \n"
}

test "a quoted note or heading with no bare number is refused only for a line break in the bids" (
  phrases: [List<Phrase>; 4],
) {
  notes = phrases.map(note => "\"{note.map(phrase => phrase.words).join("")}\"")
  refusals = refusals_with(notes.map(note => note[..]), each(0..=4), each("\n", "\r\n"))
  expect refusals.join(" ") == if notes.any(note => note.has('\n')) { "bids" } else { "" }
}
