// Two stray quotes, such as ditto marks in a column of notes, are valid CSV for a single cell that
// takes in the rows between them. This tells such a cell from a note that runs over several lines.
import unicode

const line_breaks = ascii_set("\r\n")

internal fn has_line_break(row: [Text]) -> Bool {
  row.any(cell => cell.bytes.find_in(line_breaks) is not none)
}

// Every row has an amount in the column `amount_at`. So a cell hides a row if it has a line with a
// second amount in that place.
internal fn hides_rows(row: [Text], amount_at: Int) -> Bool {
  for column, cell in row {
    if cell.bytes.find_in(line_breaks) is none { continue }
    lines = cell.split_in(line_breaks).map(line => line.split(',').list())

    // The row's own amount shares a line with the cell's start or its end, so that line is left
    // out.
    if amount_at < column {
      if lines[1..].any(cells => has_amount(cells, amount_at, column - amount_at)) { return true }
    } else {
      others = lines[..lines.size - 1]
      if others.any(cells => has_amount(cells, amount_at - column, row.size - 1 - amount_at)) {
        return true
      }
    }
  }

  false
}

// Takes a header's first line for the whole header, and looks for a row's amount on its other
// lines.
internal fn runs_into_rows(names: [Text], is_amount: fn(Str) -> Bool) -> Bool {
  text = names.join(",")
  lines = text.split_in(line_breaks).map(line => line.split(',').list())
  headings = lines[0]
  amount_at = headings.find_where(name => is_amount(name)) else return false
  lines[1..].any(cells => has_amount(cells, amount_at, headings.size - 1 - amount_at))
}

// Looks for a number with at least so many cells before it and after it. There may be more, since
// a note that isn't quoted is split at its commas.
fn has_amount(cells: [Str], before: Int, after: Int) -> Bool {
  before + after < cells.size and cells[before..cells.size - after].any(is_number)
}

// This allows more than an amount does, so that a hidden row with a slip such as £400 is found too.
fn is_number(cell: Str) -> Bool {
  cell.bytes.any(byte => byte.is_digit()) and not cell.chars.any(c => unicode.is_letter(c))
}
