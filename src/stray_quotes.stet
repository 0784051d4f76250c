// Two stray quotes, such as ditto marks in a column of notes, are valid CSV for a single cell that
// takes in the rows between them. This tells such a cell from a note that runs over several lines.
//
// It can only guess. Given a column of amounts that no row may leave empty, it takes a line for a
// row if it has a number in that column's place.
import csv
import unicode

const line_breaks = ascii_set("\r\n")

internal fn has_line_break(row: [Text]) -> Bool {
  row.any(cell => cell.bytes.find_in(line_breaks) is not none)
}

// Judges the row that was just read. `amount` is the name of one of the reader's columns.
internal fn row_hides_rows(reader: csv.Reader, amount: Str) -> Bool {
  amount_at = reader.names.find(amount) else panic("the header has every column")
  has_row_inside_a_cell(reader.row, amount_at)
}

// Judges the header as it's written, before any row is read. Its cells are judged as a row's are.
//
// But a row whose stray quote closes in another column is refused for its size, while a header sets
// the size. And its quotes may have taken in the amount's own heading. So unless that heading is
// there and the next row bears the size out, the header's later lines are judged whole too.
internal fn header_hides_rows(reader: csv.Reader, is_amount: fn(Str) -> Bool) -> Bool {
  if reader.names.find_where(name => is_amount(name)) is some(amount_at) {
    if has_row_inside_a_cell(reader.names, amount_at) { return true }
    if next_row_fits_header(reader) { return false }
  }

  has_row_below_first_line(reader.names, is_amount)
}

// Looks only between a cell's quotes, for a line with a second amount in the column `amount_at`.
fn has_row_inside_a_cell(row: [Text], amount_at: Int) -> Bool {
  for column, cell in row {
    if cell.bytes.find_in(line_breaks) is none { continue }
    lines = as_unquoted_rows(cell)

    // The row's own amount shares a line with the cell's start or its end, so that line is left
    // out.
    if amount_at < column {
      if lines[1..].any(cells => has_amount(cells, amount_at, column - amount_at)) { return true }
    } else {
      others = lines[..lines.size - 1]
      if others.any(cells => has_amount(cells, amount_at - column, row.size - 1 - amount_at)) {
        return true
      }
    }
  }

  false
}

// Ignores where the quotes are. It takes a header's first line for the whole header, and looks for
// an amount on each of the others.
fn has_row_below_first_line(header: [Text], is_amount: fn(Str) -> Bool) -> Bool {
  text = header.join(",")
  lines = as_unquoted_rows(text)
  headings = lines[0]
  amount_at = headings.find_where(name => is_amount(name)) else return false
  lines[1..].any(cells => has_amount(cells, amount_at, headings.size - 1 - amount_at))
}

fn next_row_fits_header(reader: csv.Reader) -> Bool {
  var ahead = copy reader
  ahead.next() catch _ { false }  // The real reader reports this when it gets there.
}

// Splits text into the lines and cells that it would be if it weren't in quotes.
fn as_unquoted_rows(text: Str) -> List<List<Str>> {
  text.split_in(line_breaks).map(line => line.split(',').list())
}

// Looks for a number with at least so many cells before it and after it. There may be more, since
// a note that isn't quoted is split at its commas.
fn has_amount(cells: [Str], before: Int, after: Int) -> Bool {
  before + after < cells.size and cells[before..cells.size - after].any(is_number)
}

// This allows more than an amount does, so that a hidden row with a slip such as £400 is found too.
fn is_number(cell: Str) -> Bool {
  cell.bytes.any(byte => byte.is_digit()) and not cell.chars.any(c => unicode.is_letter(c))
}
