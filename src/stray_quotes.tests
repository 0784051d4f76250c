// These test the guess through the lots and increments files. The other files need no guess, since
// they allow no line break in a cell.
import ./sale_csv { read_lots }
import ./sample_files { increments_refusal, lots, lots_refusal, with_notes }

const hidden_rows = "a quoted cell seems to hold other rows"

test "stray quotes in an extra column can't swallow a lot or a band" {
  (open, close) = each(("\"", "\""), ("\"as before, by phone", "the big one, 12\""))
  end = each("\n", "\r\n")
  message = "{hidden_rows}, on line 2"
  expect lots_refusal("lot,opening,reserve,note{end}1,100,,{open}{end}2,100,,{close}") == message
  expect lots_refusal("lot,note,opening,reserve{end}1,{open},100,{end}2,{close},100,") == message
  expect lots_refusal("note,lot,opening,reserve{end}{open},1,5,{end},2,5,{end}{close},3,5,")
    == message
  expect increments_refusal("from,increment,note{end}0,5,{open}{end}100,10,{close}") == message
}

test "a stray quote can't swallow a band by closing on a line of its own" {
  close = each("\n\"", "the big one\nabout 12\"")
  expect increments_refusal("from,increment,note\n0,5,\"\n100,50,{close}")
    == "{hidden_rows}, on line 2"
}

test "a stray quote can't give one lot another's terms" {
  expect lots_refusal("lot,note,opening,reserve\n1,\"Blue\nvase,300,900\n2,12\",5,")
    == "{hidden_rows}, on line 2"
}

test "a swallowed lot is noticed despite a currency sign, an extra comma or a missing name" {
  lot = each("2,£400,", "2,1,400,", "2, Ming,400,", ",400,")
  expect lots_refusal("lot,opening,reserve,note\n1,300,,\"{each("\n", "\r")}{lot},\"")
    == "{hidden_rows}, on line 2"
}

// README.md warns of these.
test "a swallowed lot isn't noticed if it's short of a cell, or its opening isn't a number" {
  lot = each("2,400", "2,,", "2,500 GBP,")
  expect lots_refusal("lot,opening,reserve,note\n1,300,,\"\n{lot},\"") == "accepted"
}

test "a stray quote in the header can't swallow a lot" {
  expect lots_refusal("lot,opening,reserve,\"note\n{each("1,100,,12\"", "1\",100,,ok")}\n")
    == "{hidden_rows}, on line 1"
}

test "a cell of several lines is refused in the header exactly when it is below the header" {
  (names, row, read) = each(
    ("lot,opening,reserve", "1,50,", lots_refusal(_)),
    ("lot,reserve,seller, OPENING,2024,2025,2026", "1,,Cy,50,,,", lots_refusal(_)),
    ("from,increment,note", "0,10,", increments_refusal(_)),
    ("Increment,from,2026,note", "10,0,,", increments_refusal(_)),
  )
  column = each(0..=4)
  lines = ["", "Estimate", "2027", "2,50", "50,x", "2,50,,", "a,b,c,d", ",,,,£5,,,,", "a\n,5,,,"]
  for first in lines {
    for second in lines {
      cell = "\"{first}\n{second}\""
      below = read(with_notes([names, row], column, ["extra", cell], "\n"))
      expect read(with_notes([names, row], column, [cell, ""], "\n"))
        == below.replace("line 2", "line 1")
    }
  }
}

test "a header that has swallowed a row is told from a good one, with or without rows below it" {
  expect lots_refusal("lot,opening,reserve,\"Estimate\n2027\",seller,description") == "accepted"
  damaged = each(
    "lot,opening,reserve,\"note\n1\",100,,ok",
    "lot,\"note,opening,reserve\n1,12\",100,",
    "\"note,lot,opening,reserve\n\",1,100,5",
  )
  expect lots_refusal("{damaged}{each("", "\n2,5,6,")}") == "{hidden_rows}, on line 1"
}

test "a lot's note, or its heading, may run over several lines" {
  note = "\"Phoned, twice.\n1 High St, Town, County\nSaid \"\"yes\"\", I think\""
  expect read_lots("lot,opening,reserve,\"our\nnote\"\n1,100,,{note}\n2,100,300,")
    == read_lots(lots)
}

test "commas in a catalog's description don't stop the sale" {
  expect lots_refusal(
    each(
      "lot,opening,reserve,description\n1,100,,\"A Ming vase\nBlue, white, chipped, no lid\"",
      "lot,description,opening,reserve\n1,\"Vase, blue, 30 cm\nChipped, no lid\",100,",
      "lot,opening,reserve,\"Seller's\nname\",phone,email\n1,100,,,,",
    )
  ) == "accepted"
}
