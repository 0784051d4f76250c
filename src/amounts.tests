import ./sale_csv { read_bids, read_limits, read_lots }
import ./sample_files {
  bids_refusal, header, increments_refusal, lots, lots_refusal, noon, refusal,
}

type Digit = Int where 0 <= it <= 9

const two_places = "a number with at most 2 decimal places"

// Tries the cell in every column of amounts, in a file's first row and in its second. It has to be
// refused for not being `wanted`, or accepted if that's none.
//
// Only amounts are held to these rules, so `decoy` is put in names and notes, and the time has
// three digits after its point.
fn expect_in_every_amount_column(cell: Str, decoy: Str, wanted: Str?) {
  rest = "{decoy},2027-01-05T12:00:00.000Z,{decoy}"
  book = read_bids("{header}1,Ann,5,{noon}\n1,{decoy},5,{noon}", read_lots(lots))
  for (column, names, row, other_row) in [
    ("from", "from,increment", "{cell},10", "0,5"),
    ("increment", "from,increment", "0,{cell}", "100,5"),
    ("opening", "lot,opening,reserve", "{decoy},{cell},", "1,5,"),
    ("reserve", "LOT,OPENING, RESERVE", "{decoy},5,{cell}", "1,5,"),
    ("maximum", "lot,maximum,bidder,placed,note", "1,{cell},{rest}", "1,5,{rest}"),
    ("limit", "bidder,limit", "{decoy},{cell}", "Ann,5"),
  ] {
    for (line, text) in [(2, "{names}\n{row}\n{other_row}"), (3, "{names}\n{other_row}\n{row}")] {
      answer = match column {
        "from" | "increment" => increments_refusal(text)
        "opening" | "reserve" => lots_refusal(text)
        "maximum" => bids_refusal(text)
        else => refusal(() => { _ = read_limits(text, copy book) })
      }

      expect answer
        == (wanted.map(kind => "{column}: must be {kind}, on line {line}") else "accepted")
    }
  }
}

test "a maximum is never rounded or guessed" {
  maximum = each("1.005", "1.23E+05", "\"1,500\"", "$5", "99999999999999999999")
  expect bids_refusal("{header}1,Ann,{maximum},{noon}")
    == "maximum: must be {two_places}, on line 2"
}

test "an amount in any column is accepted exactly when it has at most two digits after its point" (
  whole: u16,
  digits: List<Digit>,
) {
  fraction =
    digits.first_items(each(0..=2)).map(digit => "{digit}").join("") + "0".repeat(each(0..=4))
  number = "{Int(whole) + 1}.{fraction}"
  cell = each(number, " +{number}\t", "\"{number}\"")
  expect_in_every_amount_column(cell, "1.500", if fraction.size <= 2 { none } else { two_places })
}

test "an amount in any column is refused if it has an exponent" (digit: Digit) {
  number = "{digit + 1}{each("000", "000.", "000.00")}"
  expect_in_every_amount_column(number, "1e-1", none)
  for exponent in ["e-0", "e-1", "E-3", "e-002"] {
    expect_in_every_amount_column("{number}{exponent}", "1e-1", "a plain number with no exponent")
  }

  // The CSV library refuses the exponents that have no minus sign, in its own words.
  for exponent in ["e0", "e1", "E+2"] {
    expect_in_every_amount_column("{number}{exponent}", "1e-1", two_places)
  }
}

test "amounts have to be in range" {
  expect bids_refusal("{header}1,Ann,{each(0, -5)},{noon}")
    == "maximum: must be more than 0, on line 2"
  expect lots_refusal("lot,opening,reserve\n1,-1,") == "opening: can't be negative, on line 2"
  expect lots_refusal("lot,opening,reserve\n1,5,-1") == "reserve: can't be negative, on line 2"
  expect increments_refusal("from,increment\n0,0") == "increment: must be more than 0, on line 2"
}
