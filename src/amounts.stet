// How an amount may be written in a file. Decoding a row refuses most slips, and this refuses the
// two that it lets through.
import csv
import ./invalid { Invalid, invalid_at }

// Checks a cell of the row that was just decoded.
internal fn check_amount(reader: csv.Reader, column: Str) fails Invalid {
  claim succeeds == is_plain_amount(reader, column)

  cell = reader.get(column) else panic("the header has every column")

  // Decoding allows zeros past the second place, but whoever wrote 1.500 may have meant 1500. These
  // are the words that it has for 1.005.
  if has_long_fraction(cell) {
    fail invalid_at(reader.line, "{column}: must be a number with at most 2 decimal places")
  }

  // Decoding has refused every odd character but the e of a negative exponent, as in 1500e-3, so
  // the message names that. Looking for all of them keeps the claim from resting on what it allows.
  if has_odd_character(cell) {
    fail invalid_at(reader.line, "{column}: must be a plain number with no exponent")
  }
}

fn has_long_fraction(cell: [u8]) -> Bool {
  claim result == has_third_place(cell)

  for at, byte in cell {
    if byte == '.' and cell.slice(at + 1, at + 4) is some(next) and next.all(c => c.is_digit()) {
      return true
    }
  }

  false
}

fn has_odd_character(cell: [u8]) -> Bool {
  claim result == not is_in_figures(cell)

  not cell.all(byte => byte.is_digit() or byte is '.' | '+' | '-' | ' ' | '\t')
}

// The rest is for claims. It says the rules again on purpose, so that one slip can't change both.
pub spec fn is_plain_amount(reader: csv.Reader, column: Str) -> Bool {
  opaque

  reader.get(column) is some(cell) and is_in_figures(cell) and not has_third_place(cell)
}

// The cell has a point with three digits after it.
spec fn has_third_place(cell: [u8]) -> Bool {
  opaque

  any at in 0..cell.size - 3 {
    cell[at] == '.'
      and cell[at + 1].is_digit()
      and cell[at + 2].is_digit()
      and cell[at + 3].is_digit()
  }
}

// The cell has only digits, points, signs, spaces and tabs, and so no letter of any script.
spec fn is_in_figures(cell: [u8]) -> Bool {
  opaque

  every byte in cell { byte is '0'..='9' | '.' | '+' | '-' | ' ' | '\t' }
}
