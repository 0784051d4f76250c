// Walks over the rows of any of a sale's files, and checks what all of them have in common.
import csv
import ./amounts { check_amount, is_plain_amount }
import ./invalid { Invalid, invalid_at }
import ./stray_quotes { has_line_break, header_hides_rows, row_hides_rows }

// A row of one kind of file, and what else there is to know about that file.
pub trait FileRow: csv.Csv + Owned {
  const span: Span

  // The columns that hold amounts, in the order that check_amount is given them.
  const amounts: List<Str>
}

// How far a file's rows, and its header, may run. Over several lines, a row that's hidden by stray
// quotes can only be guessed at, so that isn't allowed of bids or instructions. The guess goes by
// `amount`, a column that no row may leave empty.
pub type Span = one_line(row_name: Str) | many_lines(amount: Str)

// Returns a reader that's just past the header, and knows the columns by their plain names.
internal fn read_header<Row: FileRow>(text: Str) -> csv.Reader fails Invalid {
  claim if succeeds { rows_left(result) == row_count(text) }
  claim if succeeds { result.separator_byte() == ',' and not result.is_exact() }
  claim if succeeds and Row.span is :one_line(_) and unread_rows(result).all(is_one_line) {
    all_rows(text).all(is_one_line)
  }

  var reader = csv.named_reader(text, ',') catch e { fail Invalid { message: "{e}" } }
  check_line_breaks(reader, :header, Row.span)
  reader.rename_columns(name => column_name(name)) catch e { fail Invalid { message: "{e}" } }

  // This also refuses a file with no rows, if it's empty or its only bid was taken for the header.
  for column in csv.column_names<Row>() {
    if not reader.names.has(column) {
      fail Invalid { message: "the header has no column \"{column}\"" }
    }
  }

  reader
}

fn column_name(heading: Str) -> Text { heading.trim().lower_ascii() }

// Returns none at the end of the text.
internal fn next_row<Row: FileRow>(edit reader: csv.Reader) -> Row? fails Invalid {
  proved require reader.separator_byte() == ',' and not reader.is_exact()

  claim if succeeds {
    every csv.Reader.decode<Row>(source) returned _ {
      every column in Row.amounts { is_plain_amount(source, column) }
    }
  }

  claim if succeeds and Row.span is :one_line(_) and unread_rows(reader).all(is_one_line) {
    unread_rows(old reader).all(is_one_line)
  }

  if not advance(edit reader) { return none }
  check_line_breaks(reader, :row, Row.span)
  row = reader.decode<Row>(csv.RecordOptions { trim_cells: true }) catch e {
    fail Invalid { message: "{e}" }
  }

  for column in Row.amounts { check_amount(reader, column) }

  row
}

// Moves to the next row that isn't blank, or returns false at the end of the text. The reader
// refuses a row of the wrong size, even a blank one.
fn advance(edit reader: csv.Reader) -> Bool fails Invalid {
  proved require reader.separator_byte() == ',' and not reader.is_exact()

  claim reader.separator_byte() == ',' and not reader.is_exact()
  claim if succeeds { rows_left(old reader) == rows_left(reader) + Int(result) }
  claim if succeeds and not result { unread_rows(reader).is_empty() }
  claim if succeeds
      and not (result and has_line_break(reader.row))
      and unread_rows(reader).all(is_one_line) {
    unread_rows(old reader).all(is_one_line)
  }

  loop {
    invariant rows_left(reader) == rows_left(old reader)
    invariant if unread_rows(reader).all(is_one_line) { unread_rows(old reader).all(is_one_line) }

    has_row = reader.next() catch e { fail Invalid { message: "{e}" } }
    if not has_row { return false }
    if reader.row.any(cell => cell.bytes.any(byte => byte != ' ')) { return true }
  }
}

type Part = header | row

// Refuses the header, or the row that was just read, if it runs further than its file allows.
fn check_line_breaks(reader: csv.Reader, part: Part, span: Span) fails Invalid {
  match span {
    :one_line(row_name) => {
      if has_line_break(if part is :header { reader.names } else { reader.row }) {
        rule = "{row_name} has to be on one line, and so does the header"
        fail invalid_at(reader.line, "a cell holds a line break ({rule})")
      }
    }
    :many_lines(amount) => {
      hides_rows = match part {
        :header => header_hides_rows(reader, name => column_name(name) == amount)
        :row => row_hides_rows(reader, amount)
      }

      if hides_rows {
        fail invalid_at(reader.line, "a quoted cell seems to hold other rows")
      }
    }
  }
}

// The header and the rows below it, by the grammar of CSV and not by any reader.
pub spec fn all_rows(text: Str) -> List<List<List<u8>>> {
  csv.table_of(csv.without_bom(text, true), ',')
}

// The number of rows below the header that aren't blank.
pub spec fn row_count(text: Str) -> Int {
  if all_rows(text).is_empty() { 0 } else { all_rows(text)[1..].count(is_filled) }
}

pub spec fn is_filled(row: [List<u8>]) -> Bool {
  any cell in row {
    any byte in cell { byte != ' ' }
  }
}

pub spec fn is_one_line(row: [List<u8>]) -> Bool {
  every cell in row { not cell.has('\n') and not cell.has('\r') }
}

pub spec fn unread_rows(reader: csv.Reader) -> List<List<List<u8>>> {
  csv.table_of(reader.remaining(), ',')
}

pub spec fn rows_left(reader: csv.Reader) -> Int { unread_rows(reader).count(is_filled) }
