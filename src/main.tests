// These tests run the real main on a simulated machine.
import server/scenarios { CommandResult, run_command, start_command, write_file }
import ./auction { settle }
import ./sample_sales { Layout, LotName, SampleSale }

const arguments = "bids.csv --lots lots.csv --increments increments.csv"

const bids =
  "lot,bidder,maximum,placed\n1,Ann,300,2027-01-05T09:00:00Z\n1,Bob,180,2027-01-05T09:30:00Z\n"

fn with_tool(scene: fn()) {
  scenarios.run(
    main,
    autostart: false,
    files: [
      ("bids.csv", bids),
      ("lots.csv", "lot,opening,reserve\n1,100,\n2,100,\n"),
      ("increments.csv", "from,increment\n0,10\n"),
    ],
    scene,
  )
}

test "it prints a line for each lot" with scenarios {
  with_tool(() => {
    expect run_command(arguments) == CommandResult {
      stdout: "Lot 1: sold to Ann for 190.00 (one increment of 10.00 above the runner-up's 180.00)\n"
        + "Lot 2: unsold (no bids)\n",
    }
  })
}

test "it prints what the library says of each lot, for any sale" (sale: SampleSale, layout: Layout)
    with scenarios {
  var expected = ""
  for lot in LotName.all {
    own_bids = sale.bids.filter(bid => bid.lot == lot).map(bid => bid.value())
    expected.add(
      "Lot {lot.label}: {explain(settle(sale.terms(lot), sale.increments(), own_bids))}\n"
    )
  }

  with_tool(() => {
    write_file("bids.csv", sale.bids_csv(layout))
    write_file("lots.csv", sale.lots_csv(layout))
    write_file("increments.csv", sale.increments_csv(layout))
    expect run_command(arguments) == CommandResult { stdout: expected }
  })
}

test "one bad bid settles nothing, and the message says where it is" with scenarios {
  with_tool(() => {
    write_file("bids.csv", "{bids}2,Cy,0,2027-01-05T10:00:00Z\n")
    expect run_command(arguments) == CommandResult {
      exit_code: 1,
      stderr: "absentee: bids.csv: maximum: must be more than 0, on line 4\n",
    }
  })
}

test "a file that can't be read, or a wrong command line, exits with 2" with scenarios {
  with_tool(() => {
    expect run_command("x --lots lots.csv --increments increments.csv")
      == CommandResult { exit_code: 2, stderr: "absentee: x: no such file or folder\n" }
    expect run_command("bids.csv").exit_code == 2
    write_file("lots.csv", [0xff])
    expect run_command(arguments).exit_code == 2
  })
}

test "lost output exits with 3" with scenarios {
  with_tool(() => {
    process = start_command(arguments)
    process.close_output()
    expect process.wait_for_exit(1m) == 3
  })
}

// Runs a sale of one lot, which opens at 100. A bid is a name and a maximum, as in "Ann,300", and
// each is placed a second after the one before it.
fn run_lot(reserve: Str, offers: [Str]) -> CommandResult {
  var rows = "lot,bidder,maximum,placed\n"
  for second, offer in offers {
    rows.add("1,{offer},2027-01-05T09:00:{second.zero_pad(2)}Z\n")
  }

  write_file("bids.csv", rows)
  write_file("lots.csv", "lot,opening,reserve\n1,100,{reserve}\n")
  run_command(arguments)
}

// Expects two sales that differ in a secret to give the same output, which has these words.
fn expect_alike(first: CommandResult, second: CommandResult, words: Str) {
  expect first == second
  expect (first.stdout + first.stderr).contains(words)
}

test "the output doesn't depend on a maximum that's above the price" with scenarios {
  (reserve, rival, price, words) = each(
    ("", "Ann,50", 100, "only bidder"),
    ("", "Bob,50", 100, "raised to the opening"),
    ("", "Bob,180", 190, "one increment"),
    ("250", "Bob,180", 250, "raised to the reserve"),
  )

  with_tool(() => {
    expect_alike(
      run_lot(reserve, [rival, "Ann,300"]),
      run_lot(reserve, ["Ann,7000", rival, "Ann,{each(price, price + 1, 9000)}"]),
      words,
    )
  })
}

test "the output doesn't depend on a reserve that's below the price" with scenarios {
  (rival, price, words) = each(
    ("Ann,50", 100, "only bidder"),
    ("Bob,50", 100, "raised to the opening"),
    ("Bob,180", 190, "one increment"),
    ("Bob,295", 300, "their maximum"),
    ("Bob,300", 300, "equal maximums"),
  )

  with_tool(() => {
    offers = [rival, "Ann,300"]
    expect_alike(run_lot("", offers), run_lot("{each(1, price - 1, price)}", offers), words)
  })
}

test "the output doesn't depend on who lost, or on bids below the runner-up's" with scenarios {
  (reserve, maximum, words) = each(
    ("", 50, "raised to the opening"),
    ("", 180, "one increment"),
    ("", 295, "their maximum"),
    ("", 300, "equal maximums"),
    ("250", 180, "raised to the reserve"),
    ("400", 180, "unsold"),
  )

  with_tool(() => {
    expect_alike(
      run_lot(reserve, ["Ann,300", "Bob,{maximum}"]),
      run_lot(reserve, ["Ann,300", "Cy,900", "Cy,{maximum}", "Di,{each(1, maximum)}"]),
      words,
    )
  })
}

test "an unsold lot's output doesn't depend on how far short it fell" with scenarios {
  with_tool(() => {
    expect_alike(run_lot("301", ["Ann,300"]), run_lot("9000", ["Bob,100"]), "reached the reserve")
    expect_alike(run_lot("", ["Ann,99"]), run_lot("9000", ["Bob,1"]), "reached the opening")
    expect_alike(run_lot("", []), run_lot("9000", []), "no bids")
  })
}

test "a refusal doesn't depend on the maximums or the reserve" with scenarios {
  (bidder, suffix, words) = each(
    ("ann", "", "looks like"),
    ("", "", "can't be blank"),
    ("Bob", ".001", "decimal places"),
    ("Bob", ",000", "number of cells"),
  )

  with_tool(() => {
    expect_alike(
      run_lot("250", ["Ann,300", "{bidder},400{suffix}"]),
      run_lot("770", ["Ann,880", "{bidder},660{suffix}"]),
      words,
    )
  })
}

test "a reserve written 1.500 isn't taken for 1.50" with scenarios {
  with_tool(() => {
    expect run_lot("1.500", ["Ann,900"]) == CommandResult {
      exit_code: 1,
      stderr: "absentee: lots.csv: reserve: must be a number with at most 2 decimal places, on line 2\n",
    }

    expect run_lot("1500", ["Ann,900"])
      == CommandResult { stdout: "Lot 1: unsold (no maximum reached the reserve)\n" }
  })
}

test "a maximum or an increment can't have a third decimal place, even a zero" with scenarios {
  reason = "must be a number with at most 2 decimal places"
  with_tool(() => {
    expect run_lot("", ["Ann,1500.5", "Bob,200.25"]) == CommandResult {
      stdout: "Lot 1: sold to Ann for 210.25 (one increment of 10.00 above the runner-up's 200.25)\n",
    }

    expect run_lot("", ["Ann,1500.5", "Bob,200.250"]) == CommandResult {
      exit_code: 1,
      stderr: "absentee: bids.csv: maximum: {reason}, on line 3\n",
    }

    write_file("increments.csv", "from,increment\n0,10.0000\n")
    expect run_lot("", ["Ann,1500.5", "Bob,200.25"]) == CommandResult {
      exit_code: 1,
      stderr: "absentee: increments.csv: increment: {reason}, on line 2\n",
    }
  })
}

test "a bid can't vanish between two ditto marks, or run over two lines" with scenarios {
  rest = each("\"\n1,Bob,500 GBP,2027-01-05T10:00:00Z,\"", "\"Ring first\nafter six\"")
  reason = "a cell holds a line break (a bid has to be on one line, and so does the header)"
  with_tool(() => {
    write_file(
      "bids.csv",
      "lot,bidder,maximum,placed,note\n1,Ann,300,2027-01-05T09:00:00Z,{rest}\n",
    )
    expect run_command(arguments)
      == CommandResult { exit_code: 1, stderr: "absentee: bids.csv: {reason}, on line 2\n" }
  })
}

const ann = "1,Ann,300,2027-01-05T09:00:00Z"
const bob = "1,Bob,200,2027-01-05T10:00:00Z"

const sold_to_ann =
  "Lot 1: sold to Ann for 210.00 (one increment of 10.00 above the runner-up's 200.00)\n"

test "a bid's note may have commas, and a lot's description may run over lines" with scenarios {
  with_tool(() => {
    write_file("bids.csv", "lot,bidder,maximum,placed,note\n{ann},\"Ring first, please\"\n{bob},\n")
    write_file(
      "lots.csv",
      "lot,opening,reserve,description\n1,100,,\"A jar.\nBlue, white, chipped, no lid\"\n",
    )
    expect run_command(arguments) == CommandResult { stdout: sold_to_ann }
  })
}

test "one item can't be sold twice, as 12A and as 12a" with scenarios {
  with_tool(() => {
    write_file("bids.csv", "lot,bidder,maximum,placed\n")
    write_file("lots.csv", "lot,opening,reserve\n12A,100,\n12a,100,\n")
    expect run_command(arguments) == CommandResult {
      exit_code: 1,
      stderr: "absentee: lots.csv: lot \"12a\" looks like lot \"12A\", which is already listed, on line 3\n",
    }

    write_file("lots.csv", "lot,opening,reserve\n12A,100,\n12B,100,\n")
    expect run_command(arguments)
      == CommandResult { stdout: "Lot 12A: unsold (no bids)\nLot 12B: unsold (no bids)\n" }
  })
}

test "--lots or --increments given twice is a wrong command line" with scenarios {
  (option, contents) =
    each(("--lots", "lot,opening,reserve\n1,100,500\n"), ("--increments", "from,increment\n0,50\n"))

  with_tool(() => {
    write_file("other.csv", contents)
    extra = "{option}{each(" ", "=")}other.csv"
    result = run_command(each("{extra} {arguments}", "{arguments} {extra}"))
    expect result.exit_code == 2 and result.stdout == ""
    expect result.stderr.contains("{option} was given twice")
  })
}

test "a spreadsheet's blank rows don't stop the sale" with scenarios {
  with_tool(() => {
    write_file("bids.csv", "lot,bidder,maximum,placed\n{ann}\n,,,\n{bob}\n , ,,\n")
    write_file("lots.csv", "lot,opening,reserve\n1,100,\n,,\n")
    write_file("increments.csv", "from,increment\n0,10\n,\n")
    expect run_command(arguments) == CommandResult { stdout: sold_to_ann }
  })
}

test "a refusal's line number counts the blank rows above it" with scenarios {
  with_tool(() => {
    write_file("bids.csv", "lot,bidder,maximum,placed\n{ann}\n,,,\n,,500,\n")
    expect run_command(arguments) == CommandResult {
      exit_code: 1,
      stderr: "absentee: bids.csv: lot: can't be blank or hold control characters, on line 4\n",
    }
  })
}

// Writes a sale whose lots open at 100. A bid is a lot, a name and a maximum, as in "1,Ann,300".
// Bob's are placed an hour after anyone else's.
fn write_sale(lots: [Str], offers: [Str]) {
  write_rows("lots.csv", "lot,opening,reserve", lots.map(lot => "{lot},100,").join(" "))
  write_file(
    "bids.csv",
    "lot,bidder,maximum,placed\n"
      + offers
        .map(offer => {
          "{offer},2027-01-05T{if offer.contains("Bob") { "10" } else { "09" }}:00:00Z\n"
        })
        .join(""),
  )
}

// `rows` has a space between each row and the next.
fn write_rows(path: Str, header: Str, rows: Str) {
  write_file(path, "{header}\n{rows.replace(" ", "\n")}")
}

// Writes the limits file, and returns the option that names it.
fn limits(rows: Str) -> Text {
  write_rows("limits.csv", "bidder,limit", rows)
  "--limits limits.csv"
}

fn either(rows: Str) -> Text {
  write_rows("either.csv", "bidder,group,lot", rows)
  "--either either.csv"
}

fn run_with(options: Str) -> CommandResult { run_command("{arguments} {options}") }

fn printed(lines: [Str]) -> CommandResult { CommandResult { stdout: "{lines.join("\n")}\n" } }

fn refused(message: Str) -> CommandResult {
  CommandResult { exit_code: 1, stderr: "absentee: {message}\n" }
}

fn write_four_lots() {
  write_sale(
    ["1", "2", "3", "4"],
    ["1,Ann,300", "2,Ann,300", "3,Ann,300", "4,Ann,300", "1,Bob,200", "2,Bob,250", "3,Bob,185"],
  )
}

test "a limit cuts a bidder's later bids, and then makes them lapse" with scenarios {
  with_tool(() => {
    write_four_lots()
    expect run_with(limits("Ann,400")) == printed([
      "Lot 1: sold to Ann for 210.00 (one increment of 10.00 above the runner-up's 200.00)",
      "Lot 2: sold to Bob for 200.00 (one increment of 10.00 above the runner-up's 190.00)",
      "Lot 3: sold to Ann for 190.00 (their maximum, less than an increment of 10.00 above the runner-up's 185.00)",
      "Lot 4: unsold (no bids left in force)",
    ])

    expect run_with("{limits("Ann,400")} --statement Ann") == printed([
      "Lot 1: bought for 210.00",
      "Lot 2: not bought (bid cut to 190.00 by the limit)",
      "Lot 3: bought for 190.00",
      "Lot 4: not bought (lapsed, limit used up)",
      "Total: 400.00",
    ])
  })
}

test "a cut bid keeps its time, which is that of its last revision" with scenarios {
  with_tool(() => {
    write_sale(["1"], ["1,Ann,300", "1,Bob,200"])
    expect run_with(limits("Ann,200"))
      == printed(["Lot 1: sold to Ann for 200.00 (the earliest of equal maximums)"])

    write_file(
      "bids.csv",
      "lot,bidder,maximum,placed\n{ann}\n{bob}\n1,Ann,500,2027-01-05T11:00:00Z",
    )
    expect run_with(limits("Ann,200"))
      == printed(["Lot 1: sold to Bob for 200.00 (the earliest of equal maximums)"])
    expect run_with("{limits("Ann,200")} --statement Ann")
      == printed(["Lot 1: not bought (bid cut to 200.00 by the limit)", "Total: 0.00"])
  })
}

test "a slip in the limits file settles nothing, and its limit isn't quoted" with scenarios {
  (rows, message) = each(
    ("Anne,400", "\"Anne\" has no bid in this sale, on line 2"),
    ("Ann,", "limit: is empty, but must be a number with at most 2 decimal places, on line 2"),
    ("Ann,1.500", "limit: must be a number with at most 2 decimal places, on line 2"),
    ("Ann,-400", "limit: can't be negative, on line 2"),
    ("Ann,400 Ann,400", "\"Ann\" already has a limit, on line 3"),
    ("Bob,400 , ANN,400", "\"ANN\" looks like \"Ann\", who has bid in this sale, on line 4"),
    (
      "\"Ann,400 Bob\",400",
      "a cell holds a line break (a limit has to be on one line, and so does the header), on line 2",
    ),
  )

  with_tool(() => {
    write_four_lots()
    expect run_with(limits(rows)) == refused("limits.csv: {message}")
  })
}

test "lookalikes on different lots only matter once one of them is named" with scenarios {
  with_tool(() => {
    write_sale(["1", "2"], ["1,Ann,300", "2,ann,300"])
    expect run_with(each("", "{limits("")} {either("")}")) == printed([
      "Lot 1: sold to Ann for 100.00 (the opening price, as the only bidder)",
      "Lot 2: sold to ann for 100.00 (the opening price, as the only bidder)",
    ])

    message = "\"Ann\" looks like \"ann\", who has bid in this sale"
    expect run_with(limits("Ann,100")) == refused("limits.csv: {message}, on line 2")
    expect run_with(either("Ann,a,1 Ann,a,2")) == refused("either.csv: {message}, on line 2")
    expect run_with("--statement Ann") == refused("--statement: {message}")
  })
}

test "an optional file or name can't be given twice" with scenarios {
  with_tool(() => {
    option = each(limits("Ann,400"), either(""), "--statement Ann")
    result = run_with("{option} {option}")
    expect result.exit_code == 2 and result.stdout == ""
    expect result.stderr.contains("was given twice")
  })
}

const bids_on_clocks: List<Str> = [
  "1,Ann,300", "2,Ann,300", "3,Ann,300", "1,Bob,400", "2,Bob,150", "3,Bob,150",
]

test "a bidder buys the first lot of a group that they can, in the lots file's order"
    with scenarios {
  with_tool(() => {
    option = either("Ann,clocks,1 Ann,clocks,2 Ann,clocks,3")
    write_sale(["1", "2", "3"], bids_on_clocks)
    expect run_with(option) == printed([
      "Lot 1: sold to Bob for 310.00 (one increment of 10.00 above the runner-up's 300.00)",
      "Lot 2: sold to Ann for 160.00 (one increment of 10.00 above the runner-up's 150.00)",
      "Lot 3: sold to Bob for 100.00 (the opening price, as the only bidder)",
    ])

    write_sale(["3", "2", "1"], bids_on_clocks)
    expect run_with(option) == printed([
      "Lot 3: sold to Ann for 160.00 (one increment of 10.00 above the runner-up's 150.00)",
      "Lot 2: sold to Bob for 100.00 (the opening price, as the only bidder)",
      "Lot 1: sold to Bob for 100.00 (the opening price, as the only bidder)",
    ])
  })
}

test "a lot that stays unsold uses up neither a limit nor a group" with scenarios {
  with_tool(() => {
    write_sale(["1", "2"], ["1,Ann,300", "2,Ann,300"])
    write_rows("lots.csv", "lot,opening,reserve", "1,100,250 2,100,")
    option = either("Ann,a,1 Ann,a,2")
    expect run_with("{option} {limits("Ann,200")}") == printed([
      "Lot 1: unsold (no maximum reached the reserve)",
      "Lot 2: sold to Ann for 100.00 (the opening price, as the only bidder)",
    ])

    expect run_with("{option} {limits("Ann,0")}")
      == printed(["Lot 1: unsold (no bids left in force)", "Lot 2: unsold (no bids left in force)"])
  })
}

test "a slip in the either/or file settles nothing" with scenarios {
  (rows, message) = each(
    ("Bob,a,3 Bob,a,4", `"Bob" has no bid on lot "4", on line 3`),
    ("Bob,a,3 Bob,a,03", `"Bob" has no bid on lot "03", on line 3`),
    ("Ann,a,1 Anne,a,2", `"Anne" has no bid in this sale, on line 3`),
    ("Ann,a,1 Bob,a,2", `group "a" of "Ann" needs at least two lots, on line 2`),
    ("Ann,a,1 ,, Ann,b,3 Ann,a,2", `group "b" of "Ann" needs at least two lots, on line 4`),
    ("Ann,a,1 Ann,a,2 Ann,a,1", `group "a" of "Ann" already has lot "1", on line 4`),
    ("Ann,a,1 Ann,a,2 Ann,A,3 Ann,A,4", `group "A" of "Ann" looks like their group "a", on line 4`),
    ("Ann,,1 Ann,,2", "group: can't be blank or hold control characters, on line 2"),
    (
      `Ann,"a,1 Ann,a",2`,
      "a cell holds a line break (an either/or row has to be on one line, and so does the header), on line 2",
    ),
  )

  with_tool(() => {
    write_four_lots()
    expect run_with(either(rows)) == refused("either.csv: {message}")
  })
}

test "a statement needs neither a limit nor a group, but does need a bid" with scenarios {
  with_tool(() => {
    write_sale(["1", "2", "3", "4"], bids_on_clocks)
    expect run_with("--statement Bob") == printed([
      "Lot 1: bought for 310.00",
      "Lot 2: not bought",
      "Lot 3: not bought",
      "Total: 310.00",
    ])

    write_four_lots()
    expect run_with("--statement Cy") == refused(`--statement: "Cy" has no bid in this sale`)
    expect run_with("--statement=") == refused(`--statement: "" has no bid in this sale`)
  })
}

test "a statement names the first sold of the purchases that made a bid lapse" with scenarios {
  with_tool(() => {
    write_sale(["1", "2", "3"], ["1,Ann,300", "2,Ann,300", "3,Ann,300"])
    groups = each("Ann,a,2 Ann,a,3 Ann,b,1 Ann,b,3", "Ann,b,3 Ann,a,3 Ann,b,1 Ann,a,2")
    expect run_with("{limits("Ann,200")} {either(groups)} --statement Ann") == printed([
      "Lot 1: bought for 100.00",
      "Lot 2: bought for 100.00",
      "Lot 3: not bought (lapsed, lot 1 was bought instead)",
      "Total: 200.00",
    ])
  })
}

test "a statement's total is exact, even above the largest amount" with scenarios {
  most = "92233720368547758.07"
  with_tool(() => {
    write_sale(["1", "2", "3"], ["1,Ann,{most}", "2,Ann,{most}", "3,Ann,1"])
    write_rows("lots.csv", "lot,opening,reserve", "1,{most}, 2,{most}, 3,0.91,")
    expect run_with("--statement Ann") == printed([
      "Lot 1: bought for {most}",
      "Lot 2: bought for {most}",
      "Lot 3: bought for 0.91",
      "Total: 184467440737095517.05",
    ])
  })
}

// Writes a sale whose lots open at 50, with the increments of README.md's example.
fn write_stepped_sale(lots: [Str], offers: [Str]) {
  write_sale(lots, offers)
  write_rows("lots.csv", "lot,opening,reserve", lots.map(lot => "{lot},50,").join(" "))
  write_rows("increments.csv", "from,increment", "0,5 100,10 500,50")
}

test "--round-up takes a price that's between two steps to the higher one" with scenarios {
  (maximum, words) = each(
    ("183", "200.00 (one increment of 10.00 above the runner-up's 183.00, rounded up)"),
    ("180", "190.00 (one increment of 10.00 above the runner-up's 180.00)"),
    ("180.01", "200.00 (one increment of 10.00 above the runner-up's 180.01, rounded up)"),
    ("98", "110.00 (one increment of 5.00 above the runner-up's 98.00, rounded up)"),
    ("495", "550.00 (one increment of 10.00 above the runner-up's 495.00, rounded up)"),
  )

  with_tool(() => {
    write_stepped_sale(["1"], ["1,Ann,1000", "1,Bob,{maximum}"])
    expect run_with("--round-up") == printed(["Lot 1: sold to Ann for {words}"])
  })
}

test "without --round-up, a price stays between steps" with scenarios {
  with_tool(() => {
    write_stepped_sale(["1"], ["1,Ann,1000", "1,Bob,183"])
    expect run_command(arguments) == printed([
      "Lot 1: sold to Ann for 193.00 (one increment of 10.00 above the runner-up's 183.00)",
    ])
  })
}

test "an opening price or a reserve is rounded too" with scenarios {
  with_tool(() => {
    write_stepped_sale([], ["1,Ann,1000", "2,Ann,1000", "3,Ann,1000", "4,Ann,1000"])
    write_rows("lots.csv", "lot,opening,reserve", "1,52, 2,50,333 3,0, 4,50,2000")
    expect run_with("--round-up") == printed([
      "Lot 1: sold to Ann for 55.00 (the opening price, as the only bidder, rounded up)",
      "Lot 2: sold to Ann for 340.00 (raised to the reserve, rounded up)",
      "Lot 3: sold to Ann for 0.00 (the opening price, as the only bidder)",
      "Lot 4: unsold (no maximum reached the reserve)",
    ])
  })
}

test "each band's steps count from its own start" with scenarios {
  (maximum, words) = each(
    (65, "100.00 (one increment of 30.00 above the runner-up's 65.00, rounded up)"),
    (101, "180.00 (one increment of 40.00 above the runner-up's 101.00, rounded up)"),
  )

  with_tool(() => {
    write_stepped_sale(["1"], ["1,Ann,1000", "1,Bob,{maximum}"])
    write_rows("increments.csv", "from,increment", "0,30 100,40")
    expect run_with("--round-up") == printed(["Lot 1: sold to Ann for {words}"])
  })
}

test "a statement gives the rounded prices" with scenarios {
  with_tool(() => {
    write_stepped_sale(["1", "2"], ["1,Ann,1000", "2,Ann,1000", "1,Bob,183", "2,Bob,98"])
    expect run_with("--round-up --statement Ann")
      == printed(["Lot 1: bought for 200.00", "Lot 2: bought for 110.00", "Total: 310.00"])
  })
}

test "a rounded price uses up a limit, and rounding never goes past what's left" with scenarios {
  with_tool(() => {
    write_stepped_sale(
      ["1", "2", "3"],
      ["1,Ann,1000", "2,Ann,1000", "3,Ann,1000", "1,Bob,183", "2,Bob,98"],
    )
    expect run_with("--round-up {limits("Ann,305")}") == printed([
      "Lot 1: sold to Ann for 200.00 (one increment of 10.00 above the runner-up's 183.00, rounded up)",
      "Lot 2: sold to Ann for 105.00 (one increment of 5.00 above the runner-up's 98.00, rounded up to their maximum)",
      "Lot 3: unsold (no bids left in force)",
    ])

    expect run_with("{limits("Ann,305")} {either("Ann,a,1 Ann,a,3")} --statement Ann --round-up")
      == printed([
        "Lot 1: bought for 200.00",
        "Lot 2: bought for 105.00",
        "Lot 3: not bought (lapsed, lot 1 was bought instead)",
        "Total: 305.00",
      ])
  })
}

test "--round-up takes no value, and can't be given twice" with scenarios {
  (options, words) = each(
    ("--round-up --round-up", "--round-up was given twice"),
    ("--round-up --statement Ann --round-up", "--round-up was given twice"),
    ("--round-up={each("true", "false")}", "--round-up doesn't take a value"),
  )

  with_tool(() => {
    write_stepped_sale(["1"], ["1,Ann,1000", "1,Bob,183"])
    expect run_with(options)
      == CommandResult { exit_code: 2, stderr: "absentee: {words} (see --help)\n" }
  })
}

test "a file that's called --round-up isn't a second use of the option" with scenarios {
  with_tool(() => {
    write_file("--round-up", bids)
    expect run_command("--lots lots.csv --increments increments.csv --round-up -- --round-up")
      == run_command(arguments)
  })
}

// Writes a sale whose one lot opens at 50. A bid is a name and a maximum, as in "Ann,300", and the
// first is placed an hour before the others.
fn write_one_lot(offers: [Str]) {
  var rows = "lot,bidder,maximum,placed\n"
  for index, offer in offers {
    rows.add("1,{offer},2027-01-05T{if index == 0 { "09" } else { "10" }}:00:00Z\n")
  }

  write_file("bids.csv", rows)
  write_rows("lots.csv", "lot,opening,reserve", "1,50,")
}

fn sold_over(runner_up: Int, winner: Str) -> CommandResult {
  reason = "one increment of 10.00 above the runner-up's {runner_up}.00"
  printed(["Lot 1: sold to {winner} for {runner_up + 10}.00 ({reason})"])
}

test "a ditto mark can't bid against the person that it stands for" with scenarios {
  with_tool(() => {
    write_one_lot(["Ann,500", "{each(`""""`, "\u{3003}", "-")},1000"])
    expect run_command(arguments)
      == refused("bids.csv: bidder: must have a letter or a digit, on line 3")

    write_one_lot(["Ann,500", "李,1000"])
    expect run_command(arguments) == sold_over(500, "李")
  })
}

test "ditto marks can't split a group in two" with scenarios {
  with_tool(() => {
    write_sale([], ["1,Ann,100", "2,Ann,100", "3,Ann,100", "4,Ann,100"])
    write_rows("lots.csv", "lot,opening,reserve", "1,50, 2,50, 3,50, 4,50,")
    expect run_with(either(`Ann,g,1 Ann,g,2 Ann,"""",3 Ann,"""",4`))
      == refused("either.csv: group: must have a letter or a digit, on line 4")
  })
}

test "two clients can't be merged under what a spreadsheet made of their numbers" with scenarios {
  name = each("1.23457E+11", "1e+11", `"1,23457E+11"`, "#N/A", "#ref!")
  reason = "can't be a spreadsheet's shortened number or error code"
  with_tool(() => {
    write_one_lot(["{name},1000", "{name},100", "Bob,183"])
    expect run_command(arguments) == refused("bids.csv: bidder: {reason}, on line 2")

    write_one_lot(["#1017,1000", "12E4,183"])
    expect run_command(arguments) == sold_over(183, "#1017")
  })
}

test "nobody bids against themselves from a second keyboard" with scenarios {
  (comma, cedilla) = ("\u{218}tefan", "\u{15e}tefan")
  with_tool(() => {
    write_one_lot(["{comma},500", "{cedilla},1000"])
    expect run_command(arguments) == refused(
      "bids.csv: \"{cedilla}\" looks like \"{comma}\", who also bid on this lot, on line 3"
    )

    write_one_lot(["{comma},500", "Stefan,1000"])
    expect run_command(arguments) == sold_over(500, "Stefan")
  })
}

test "nobody escapes their limit from a second keyboard" with scenarios {
  (stroke, eth) = ("\u{110}ức", "\u{d0}ức")
  with_tool(() => {
    write_sale([], ["1,{stroke},100", "2,{eth},100"])
    write_rows("lots.csv", "lot,opening,reserve", "1,50, 2,50,")
    expect run_with(limits("{stroke},50")) == refused(
      "limits.csv: \"{stroke}\" looks like \"{eth}\", who has bid in this sale, on line 2"
    )
  })
}

test "an amount with an exponent settles nothing, and isn't quoted" with scenarios {
  reason = "must be a plain number with no exponent, on line 2"
  with_tool(() => {
    write_one_lot(["Ann,15000E-2", "Bob,183"])
    expect run_command(arguments) == refused("bids.csv: maximum: {reason}")

    write_one_lot(["Ann,1000", "Bob,183"])
    write_rows("lots.csv", "lot,opening,reserve", "1,50,1500e-3")
    expect run_command(arguments) == refused("lots.csv: reserve: {reason}")

    write_one_lot(["Ann,1000", "Bob,183"])
    expect run_with(limits("Ann,4000e-1")) == refused("limits.csv: limit: {reason}")

    write_rows("increments.csv", "from,increment", "0,100e-1")
    expect run_command(arguments) == refused("increments.csv: increment: {reason}")
  })
}

test "a heading may wrap onto a year, but can't hide a lot" with scenarios {
  with_tool(() => {
    write_one_lot(["Ann,1000", "Bob,183"])
    write_file(
      "lots.csv",
      "lot,opening,reserve,\"Estimate\n2027\",seller,description\n1,50,,300,Cy,Jar\n",
    )
    expect run_command(arguments) == sold_over(183, "Ann")

    write_file("increments.csv", "from,increment,\"Revised\n2027\",note\n0,10,,\n")
    expect run_command(arguments) == sold_over(183, "Ann")

    write_file("lots.csv", "lot,opening,reserve,\"\n2,50,5000,\"\n1,50,,\n")
    expect run_command(arguments)
      == refused("lots.csv: a quoted cell seems to hold other rows, on line 1")
  })
}
