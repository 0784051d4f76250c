import server/scenarios { CommandResult, run_command }

const readme: [u8] = embed "../README.md"
const source: [u8] = embed "demo.stet"

test "README.md shows this very program" {
  expect readme.contains(concat(["```stet\n", source, "```\n"]))
}

test "it prints what it says that it prints" with scenarios {
  line = "sold to Ann for 190.00 (one increment of 10.00 above the runner-up's 180.00)\n"
  expect source.contains("// This prints: {line}")
  scenarios.run(main, autostart: false, () => {
    expect run_command("") == CommandResult { stdout: line }
  })
}

test "a user of the library can read a sale, add a bid and settle it" {
  lots = absentee.read_lots("lot,opening,reserve\n1,100,\n")
  var book = absentee.read_bids("lot,bidder,maximum,placed\n1,Ann,300,2027-01-05T09:00:00Z\n", lots)
  bid = Bid { bidder: "Bob", maximum: 180, placed: Timestamp.parse("2027-01-05T09:30:00Z") }
  expect book.add_bid("2", bid) fails :unknown_lot("2")
  book.add_bid("1", bid)
  results = book.results(absentee.read_increments("from,increment\n0,10\n"))
  expect results[0].outcome is :sold(sale) and sale.winner == "Ann" and sale.price == 190
  expect absentee.read_lots("") fails absentee.Invalid { .. }
}
