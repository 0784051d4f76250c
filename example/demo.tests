import server/scenarios { CommandResult, run_command }

const readme: [u8] = embed "../README.md"
const source: [u8] = embed "demo.stet"

test "README.md shows this very program" {
  expect readme.contains(concat(["```stet\n", source, "```\n"]))
}

test "it prints what it says that it prints" with scenarios {
  line = "sold to Ann for 190.00 (one increment of 10.00 above the runner-up's 180.00)\n"
  expect source.contains("// This prints: {line}")
  scenarios.run(main, autostart: false, () => {
    expect run_command("") == CommandResult { stdout: line }
  })
}

test "a user of the library can read a sale, add a bid and settle it" {
  lots = absentee.read_lots("lot,opening,reserve\n1,100,\n")
  var book = absentee.read_bids("lot,bidder,maximum,placed\n1,Ann,300,2027-01-05T09:00:00Z\n", lots)
  bid = Bid { bidder: "Bob", maximum: 180, placed: Timestamp.parse("2027-01-05T09:30:00Z") }
  expect book.add_bid("2", bid) fails :unknown_lot("2")
  book.add_bid("1", bid)
  results = book.results(absentee.read_increments("from,increment\n0,10\n"))
  expect results[0].outcome is :sold(sale) and sale.winner == "Ann" and sale.price == 190
  expect absentee.read_lots("") fails absentee.Invalid { .. }
}

test "a user of the library can give instructions, and ask for a statement" {
  rows = ["1", "2", "3"].map(lot => "{lot},Ann,300,2027-01-05T09:00:00Z\n").join("")
  var book = absentee.read_lots("lot,opening,reserve\n1,100,\n2,100,\n3,100,\n")
  book = absentee.read_bids("lot,bidder,maximum,placed\n{rows}", book)
  book = absentee.read_limits("bidder,limit\nAnn,150\n", book)
  book = absentee.read_either("bidder,group,lot\nAnn,a,1\nAnn,a,2\n", book)
  expect book.add_limit("Ann", 5) fails :repeated_limit("Ann")
  expect book.add_group("Ann", "b", Set()) fails :too_few_lots("Ann", "b")

  statement = book.statement("Ann", absentee.read_increments("from,increment\n0,10\n"))
  expect statement.lines.map(line => line.fate)
    == [:bought(100), :not_bought(:bought_instead("1")), :not_bought(:cut_to(50))]
  expect statement.total_cents() == 10_000
  expect absentee.explain_statement(statement).ends_with("by the limit)\nTotal: 100.00\n")
}

test "a user of the library can round prices up" {
  increments = absentee.read_increments("from,increment\n0,10\n").rounding_up()
  bid = Bid { bidder: "Ann", maximum: 300, placed: Timestamp.parse("2027-01-05T09:00:00Z") }
  expect settle(Terms { opening: 52 }, increments, [bid]) is :sold(sale)
    and sale.price == 60
    and sale.rounding == absentee.Rounding.up_to_step
}
