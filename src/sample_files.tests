// A small sale's files, and what the readers say of a file that's put in place of one of them.
import ./bid_book { BidBook }
import ./invalid { Invalid }
import ./sale_csv { read_bids, read_either, read_increments, read_limits, read_lots }

pub const lots = "lot,opening,reserve\n1,100,\n2,100,300\n"
pub const header = "lot,bidder,maximum,placed\n"
pub const noon = "2027-01-05T12:00:00Z"

pub const not_on_one_line =
  "a cell holds a line break (a bid has to be on one line, and so does the header)"

// Ann has bid on both lots.
fn anns_book() -> BidBook {
  read_bids("{header}1,Ann,300,{noon}\n2,Ann,300,{noon}", read_lots(lots))
}

// Returns the message, or "accepted".
pub fn refusal(read: fn() fails Invalid) -> Text {
  read() catch problem { return problem.message }
  "accepted"
}

pub fn increments_refusal(text: Str) -> Text {
  refusal(() => { _ = read_increments(text) })
}

pub fn lots_refusal(text: Str) -> Text {
  refusal(() => { _ = read_lots(text) })
}

pub fn bids_refusal(text: Str) -> Text {
  refusal(() => { _ = read_bids(text, read_lots(lots)) })
}

pub fn limits_refusal(text: Str) -> Text {
  refusal(() => { _ = read_limits(text, anns_book()) })
}

pub fn either_refusal(text: Str) -> Text {
  refusal(() => { _ = read_either(text, anns_book()) })
}

// Puts a note on each line, just as it's written, as the cell at `column` or else the last.
pub fn with_notes(lines: [Text], column: Int, notes: [Str], line_break: Str) -> Text {
  var text = ""
  for index, line in lines {
    var cells = line.split(',').list()
    cells.insert(min(column, cells.size), notes[index])
    text.add("{cells.join(",")}\n")
  }

  text.replace("\n", line_break)
}
