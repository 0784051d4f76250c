// These tests run the real main on a simulated machine.
import server/scenarios { CommandResult, run_command, start_command, write_file }
import ./auction { settle }
import ./sample_sales { Layout, LotName, SampleSale }

// The text of each file. A test gives only those that differ from this usual sale's.
data Sale {
  increments: Text = increments_csv(["0,10"]),
  lots: Text = lots_named(["1"]),
  bids: Text = bids_csv(["1,Ann,1000", "1,Bob,183"]),
  limits: Text? = none,
  either: Text? = none,
}

fn csv(header: Str, rows: [Str]) -> Text { "{header}\n{rows.map(row => "{row}\n").join("")}" }

fn increments_csv(rows: [Str]) -> Text { csv("from,increment", rows) }
fn lots_csv(rows: [Str]) -> Text { csv("lot,opening,reserve", rows) }
fn limits_csv(rows: [Str]) -> Text { csv("bidder,limit", rows) }
fn either_csv(rows: [Str]) -> Text { csv("bidder,group,lot", rows) }

// Each of these lots opens at 50, and has no reserve.
fn lots_named(names: [Str]) -> Text { lots_csv([]) + names.map(name => "{name},50,\n").join("") }

// A row has no time, as in "1,Ann,300". Each is placed an hour after the one before it.
fn bids_csv(rows: [Str]) -> Text {
  var text = "lot,bidder,maximum,placed\n"
  for index, row in rows {
    text.add("{row},2027-01-05T{(9 + index).zero_pad(2)}:00:00Z\n")
  }

  text
}

// Writes the files, and returns the arguments that name them.
fn Sale.write(self) -> Text {
  write_file("increments.csv", @increments)
  write_file("lots.csv", @lots)
  write_file("bids.csv", @bids)
  var arguments = "bids.csv --lots lots.csv --increments increments.csv"
  for (name, file) in [("limits", @limits), ("either", @either)] {
    if file is some(text) {
      write_file("{name}.csv", text)
      arguments.add(" --{name} {name}.csv")
    }
  }

  arguments
}

fn run(sale: Sale, options: Str = "") -> CommandResult { run_command("{sale.write()} {options}") }

fn with_tool(scene: fn()) { scenarios.run(main, autostart: false, scene) }

fn printed(lines: [Str]) -> CommandResult { CommandResult { stdout: "{lines.join("\n")}\n" } }

// The one lot is sold for the usual increment above the runner-up's maximum.
fn sold_over(runner_up: Int, winner: Str) -> CommandResult {
  reason = "one increment of 10.00 above the runner-up's {runner_up}.00"
  printed(["Lot 1: sold to {winner} for {runner_up + 10}.00 ({reason})"])
}

fn refused(message: Str) -> CommandResult {
  CommandResult { exit_code: 1, stderr: "absentee: {message}\n" }
}

// The command line is wrong, or names a file that can't be read.
fn misused(message: Str) -> CommandResult {
  CommandResult { exit_code: 2, stderr: "absentee: {message}\n" }
}

// Expects two sales that differ in a secret to give the same output, which has these words.
fn expect_alike(first: Sale, second: Sale, words: Str) {
  result = run(first)
  expect result == run(second)
  expect (result.stdout + result.stderr).contains(words)
}

// The one lot has this reserve, or none if it's empty.
fn with_reserve(reserve: Str, bids: [Str]) -> Sale {
  Sale { lots: lots_csv(["1,50,{reserve}"]), bids: bids_csv(bids) }
}

const four_lots = Sale {
  lots: lots_named(["1", "2", "3", "4"]),
  bids: bids_csv([
    "1,Ann,300", "2,Ann,300", "3,Ann,300", "4,Ann,300", "1,Bob,200", "2,Bob,250", "3,Bob,185",
  ]),
}

const bids_on_clocks =
  bids_csv(["1,Ann,300", "2,Ann,300", "3,Ann,300", "1,Bob,400", "2,Bob,150", "3,Bob,150"])

// These are the bands of README.md's example.
const three_bands = increments_csv(["0,5", "100,10", "500,50"])

// These are whole rows, for the tests that lay out a bids file themselves.
const ann = "1,Ann,300,2027-01-05T09:00:00Z"
const bob = "1,Bob,200,2027-01-05T10:00:00Z"

// ---- Results ----

test "it prints a line for each lot" with scenarios {
  with_tool(() => {
    expect run(Sale { lots: lots_named(["1", "2"]) }) == printed([
      "Lot 1: sold to Ann for 193.00 (one increment of 10.00 above the runner-up's 183.00)",
      "Lot 2: unsold (no bids)",
    ])
  })
}

test "it prints what the library says of each lot, for any sale" (sale: SampleSale, layout: Layout)
    with scenarios {
  lines = LotName.all.map(lot => {
    own_bids = sale.bids.filter(bid => bid.lot == lot).map(bid => bid.value())
    "Lot {lot.label}: {explain(settle(sale.terms(lot), sale.increments(), own_bids))}"
  })

  files = Sale {
    increments: sale.increments_csv(layout),
    lots: sale.lots_csv(layout),
    bids: sale.bids_csv(layout),
  }

  with_tool(() => { expect run(files) == printed(lines) })
}

// ---- The command line and exit codes ----

test "a file that can't be read, or a wrong command line, exits with 2" with scenarios {
  with_tool(() => {
    arguments = Sale {}.write()
    expect run_command(arguments.replace("bids.csv", "x")) == misused("x: no such file or folder")
    expect run_command("bids.csv").exit_code == 2
    write_file("lots.csv", [0xff])
    expect run_command(arguments).exit_code == 2
  })
}

test "lost output exits with 3" with scenarios {
  with_tool(() => {
    process = start_command(Sale {}.write())
    process.close_output()
    expect process.wait_for_exit(1m) == 3
  })
}

test "--lots or --increments given twice is a wrong command line" with scenarios {
  (option, contents) =
    each(("--lots", lots_csv(["1,50,500"])), ("--increments", increments_csv(["0,50"])))

  with_tool(() => {
    arguments = Sale {}.write()
    write_file("other.csv", contents)
    extra = "{option}{each(" ", "=")}other.csv"
    expect run_command(each("{extra} {arguments}", "{arguments} {extra}"))
      == misused("{option} was given twice (see --help)")
  })
}

test "an optional file or name can't be given twice" with scenarios {
  (option, value) =
    each(("--limits", "limits.csv"), ("--either", "either.csv"), ("--statement", "Ann"))

  with_tool(() => {
    write_file("limits.csv", limits_csv(["Ann,400"]))
    write_file("either.csv", either_csv([]))
    expect run(Sale {}, "{option} {value} {option} {value}")
      == misused("{option} was given twice (see --help)")
  })
}

test "--round-up takes no value, and can't be given twice" with scenarios {
  (options, words) = each(
    ("--round-up --round-up", "--round-up was given twice"),
    ("--round-up --statement Ann --round-up", "--round-up was given twice"),
    ("--round-up={each("true", "false")}", "--round-up doesn't take a value"),
  )

  with_tool(() => {
    expect run(Sale {}, options) == misused("{words} (see --help)")
  })
}

test "a file that's called --round-up isn't a second use of the option" with scenarios {
  sale = Sale { bids: bids_csv(["1,Ann,300", "1,Bob,180"]) }
  with_tool(() => {
    usual = run(sale)
    write_file("--round-up", sale.bids)
    expect run_command("--lots lots.csv --increments increments.csv --round-up -- --round-up")
      == usual
  })
}

// ---- Rows and cells ----

test "one bad bid settles nothing, and the message says where it is" with scenarios {
  bids = bids_csv(["1,Ann,300", "1,Bob,180", "2,Cy,0"])
  with_tool(() => {
    expect run(Sale { lots: lots_named(["1", "2"]), bids })
      == refused("bids.csv: maximum: must be more than 0, on line 4")
  })
}

test "a spreadsheet's blank rows don't stop the sale" with scenarios {
  sale = Sale {
    increments: increments_csv(["0,10", ","]),
    lots: lots_csv(["1,50,", ",,"]),
    bids: csv("lot,bidder,maximum,placed", [ann, ",,,", bob, " , ,,"]),
  }

  with_tool(() => { expect run(sale) == sold_over(200, "Ann") })
}

test "a refusal's line number counts the blank rows above it" with scenarios {
  with_tool(() => {
    expect run(Sale { bids: csv("lot,bidder,maximum,placed", [ann, ",,,", ",,500,"]) })
      == refused("bids.csv: lot: can't be blank or hold control characters, on line 4")
  })
}

test "a bid can't vanish between two ditto marks, or run over two lines" with scenarios {
  rest = each("\"\n1,Bob,500 GBP,2027-01-05T10:00:00Z,\"", "\"Ring first\nafter six\"")
  reason = "a cell holds a line break (a bid has to be on one line, and so does the header)"
  with_tool(() => {
    expect run(Sale { bids: csv("lot,bidder,maximum,placed,note", ["{ann},{rest}"]) })
      == refused("bids.csv: {reason}, on line 2")
  })
}

test "a bid's note may have commas, and a lot's description may run over lines" with scenarios {
  sale = Sale {
    lots: "lot,opening,reserve,description\n1,50,,\"A jar.\nBlue, white, chipped, no lid\"\n",
    bids: csv("lot,bidder,maximum,placed,note", ["{ann},\"Ring first, please\"", "{bob},"]),
  }

  with_tool(() => { expect run(sale) == sold_over(200, "Ann") })
}

test "a heading may wrap onto a year, but can't hide a lot" with scenarios {
  lots = "lot,opening,reserve,\"Estimate\n2027\",seller,description\n1,50,,300,Cy,Jar\n"
  increments = "from,increment,\"Revised\n2027\",note\n0,10,,\n"
  with_tool(() => {
    expect run(Sale { lots }) == sold_over(183, "Ann")
    expect run(Sale { increments, lots }) == sold_over(183, "Ann")
    expect run(Sale { increments, lots: "lot,opening,reserve,\"\n2,50,5000,\"\n1,50,,\n" })
      == refused("lots.csv: a quoted cell seems to hold other rows, on line 1")
  })
}

test "the files are checked in a fixed order, and then a statement's name" with scenarios {
  var sale = Sale { increments: "", lots: "", bids: "", limits: "", either: "" }
  (usual, option) = (Sale {}, "--statement Cy")
  with_tool(() => {
    expect run(sale, option) == refused(`increments.csv: the header has no column "from"`)
    sale.increments = usual.increments
    expect run(sale, option) == refused(`lots.csv: the header has no column "lot"`)
    sale.lots = usual.lots
    expect run(sale, option) == refused(`bids.csv: the header has no column "lot"`)
    sale.bids = usual.bids
    expect run(sale, option) == refused(`limits.csv: the header has no column "bidder"`)
    sale.limits = limits_csv([])
    expect run(sale, option) == refused(`either.csv: the header has no column "bidder"`)
    sale.either = either_csv([])
    expect run(sale, option) == refused(`--statement: "Cy" has no bid in this sale`)
  })
}

test "an empty line is skipped, but a line of spaces is refused" with scenarios {
  bids = Sale {}.bids
  with_tool(() => {
    expect run(Sale { bids: bids.replace("1,Bob", "\n1,Bob") }) == sold_over(183, "Ann")
    expect run(Sale { bids: bids.replace("1,Bob", "   \n1,Bob") })
      == refused("bids.csv: a row has a different number of cells than the header, on line 3")
  })
}

test "an extra column is ignored, even one called limit, but can't be repeated" with scenarios {
  bids = csv("lot,bidder,maximum,placed,limit", [
    "1,Ann,1000,2027-01-05T09:00:00Z,100",
    "1,Bob,183,2027-01-05T10:00:00Z,",
  ])

  with_tool(() => {
    expect run(Sale { bids }) == sold_over(183, "Ann")
    expect run(Sale { lots: csv("lot,opening,reserve,note,Note", ["1,50,,,"]) })
      == refused("lots.csv: two columns have the same name, on line 1")
  })
}

// ---- Amounts ----

test "a reserve written 1.500 isn't taken for 1.50" with scenarios {
  with_tool(() => {
    expect run(with_reserve("1.500", ["1,Ann,900"]))
      == refused("lots.csv: reserve: must be a number with at most 2 decimal places, on line 2")
    expect run(with_reserve("1500", ["1,Ann,900"]))
      == printed(["Lot 1: unsold (no maximum reached the reserve)"])
  })
}

test "a maximum or an increment can't have a third decimal place, even a zero" with scenarios {
  reason = "must be a number with at most 2 decimal places"
  bids = bids_csv(["1,Ann,1500.5", "1,Bob,200.25"])
  with_tool(() => {
    expect run(Sale { bids }) == printed([
      "Lot 1: sold to Ann for 210.25 (one increment of 10.00 above the runner-up's 200.25)",
    ])

    expect run(Sale { bids: bids_csv(["1,Ann,1500.5", "1,Bob,200.250"]) })
      == refused("bids.csv: maximum: {reason}, on line 3")
    expect run(Sale { increments: increments_csv(["0,10.0000"]), bids })
      == refused("increments.csv: increment: {reason}, on line 2")
  })
}

test "an amount with an exponent settles nothing, and isn't quoted" with scenarios {
  reason = "must be a plain number with no exponent, on line 2"
  with_tool(() => {
    expect run(Sale { bids: bids_csv(["1,Ann,15000E-2", "1,Bob,183"]) })
      == refused("bids.csv: maximum: {reason}")
    expect run(Sale { lots: lots_csv(["1,50,1500e-3"]) }) == refused("lots.csv: reserve: {reason}")
    expect run(Sale { limits: limits_csv(["Ann,4000e-1"]) })
      == refused("limits.csv: limit: {reason}")
    expect run(Sale { increments: increments_csv(["0,100e-1"]) })
      == refused("increments.csv: increment: {reason}")
  })
}

test "of two bad amounts in a row, the increment or the opening price is named" with scenarios {
  reason = "must be a number with at most 2 decimal places, on line 2"
  with_tool(() => {
    expect run(Sale { increments: increments_csv(["0.000,10.000"]) })
      == refused("increments.csv: increment: {reason}")
    expect run(Sale { lots: lots_csv(["1,50.000,100.000"]) })
      == refused("lots.csv: opening: {reason}")
  })
}

test "a maximum may start with a zero, or be the largest amount, but not a cent more"
    with scenarios {
  maximum = each("01000", "92233720368547758.07")
  with_tool(() => {
    expect run(Sale { bids: bids_csv(["1,Ann,{maximum}", "1,Bob,183"]) }) == sold_over(183, "Ann")
    expect run(Sale { bids: bids_csv(["1,Ann,92233720368547758.08", "1,Bob,183"]) })
      == refused("bids.csv: maximum: must be a number with at most 2 decimal places, on line 2")
  })
}

// ---- Names ----

test "one item can't be sold twice, as 12A and as 12a" with scenarios {
  with_tool(() => {
    expect run(Sale { lots: lots_named(["12A", "12a"]), bids: bids_csv([]) })
      == refused(`lots.csv: lot "12a" looks like lot "12A", which is already listed, on line 3`)
    expect run(Sale { lots: lots_named(["12A", "12B"]), bids: bids_csv([]) })
      == printed(["Lot 12A: unsold (no bids)", "Lot 12B: unsold (no bids)"])
  })
}

test "lookalikes on different lots only matter once one of them is named" with scenarios {
  sale = Sale { lots: lots_named(["1", "2"]), bids: bids_csv(["1,Ann,300", "2,ann,300"]) }
  with_tool(() => {
    expect run(each(sale, Sale { ..sale, limits: limits_csv([]), either: either_csv([]) }))
      == printed([
        "Lot 1: sold to Ann for 50.00 (the opening price, as the only bidder)",
        "Lot 2: sold to ann for 50.00 (the opening price, as the only bidder)",
      ])

    message = "\"Ann\" looks like \"ann\", who has bid in this sale"
    expect run(Sale { ..sale, limits: limits_csv(["Ann,100"]) })
      == refused("limits.csv: {message}, on line 2")
    expect run(Sale { ..sale, either: either_csv(["Ann,a,1", "Ann,a,2"]) })
      == refused("either.csv: {message}, on line 2")
    expect run(sale, "--statement Ann") == refused("--statement: {message}")
  })
}

test "nobody bids against themselves from a second keyboard" with scenarios {
  (comma, cedilla) = ("\u{218}tefan", "\u{15e}tefan")
  with_tool(() => {
    expect run(Sale { bids: bids_csv(["1,{comma},500", "1,{cedilla},1000"]) }) == refused(
      "bids.csv: \"{cedilla}\" looks like \"{comma}\", who also bid on this lot, on line 3"
    )

    expect run(Sale { bids: bids_csv(["1,{comma},500", "1,Stefan,1000"]) })
      == sold_over(500, "Stefan")
  })
}

test "nobody escapes their limit from a second keyboard" with scenarios {
  (stroke, eth) = ("\u{110}ức", "\u{d0}ức")
  sale = Sale {
    lots: lots_named(["1", "2"]),
    bids: bids_csv(["1,{stroke},100", "2,{eth},100"]),
    limits: limits_csv(["{stroke},50"]),
  }

  with_tool(() => {
    expect run(sale) == refused(
      "limits.csv: \"{stroke}\" looks like \"{eth}\", who has bid in this sale, on line 2"
    )
  })
}

test "a ditto mark can't bid against the person that it stands for" with scenarios {
  mark = each(`""""`, "\u{3003}", "-")
  with_tool(() => {
    expect run(Sale { bids: bids_csv(["1,Ann,500", "1,{mark},1000"]) })
      == refused("bids.csv: bidder: must have a letter or a digit, on line 3")
    expect run(Sale { bids: bids_csv(["1,Ann,500", "1,李,1000"]) }) == sold_over(500, "李")
  })
}

test "ditto marks can't split a group in two" with scenarios {
  either = either_csv(["Ann,g,1", "Ann,g,2", `Ann,"""",3`, `Ann,"""",4`])
  with_tool(() => {
    expect run(Sale { ..four_lots, either })
      == refused("either.csv: group: must have a letter or a digit, on line 4")
  })
}

test "two clients can't be merged under what a spreadsheet made of their numbers" with scenarios {
  name = each("1.23457E+11", "1e+11", `"1,23457E+11"`, "#N/A", "#ref!")
  reason = "can't be a spreadsheet's shortened number or error code"
  with_tool(() => {
    expect run(Sale { bids: bids_csv(["1,{name},1000", "1,{name},100", "1,Bob,183"]) })
      == refused("bids.csv: bidder: {reason}, on line 2")
    expect run(Sale { bids: bids_csv(["1,#1017,1000", "1,12E4,183"]) }) == sold_over(183, "#1017")
  })
}

test "a name is trimmed in a file, but not after --statement" with scenarios {
  with_tool(() => {
    expect run(Sale {}, `--statement "Ann "`)
      == refused(`--statement: "Ann " looks like "Ann", who has bid in this sale`)
    expect run(Sale { limits: limits_csv(["Ann ,190"]) }) == printed([
      "Lot 1: sold to Ann for 190.00 (their maximum, less than an increment of 10.00 above the runner-up's 183.00)",
    ])
  })
}

test "007 and 7 are two bidders, and a name with a direction mark is refused" with scenarios {
  with_tool(() => {
    expect run(Sale { bids: bids_csv(["1,007,500", "1,7,1000"]) }) == sold_over(500, "7")
    expect run(Sale { bids: bids_csv(["1,\u{5d3}\u{5e0}\u{5d4}\u{200f},500", "1,7,1000"]) })
      == refused("bids.csv: bidder: can't be blank or hold control characters, on line 2")
  })
}

// ---- Limits and groups ----

test "a limit cuts a bidder's later bids, and then makes them lapse" with scenarios {
  sale = Sale { ..four_lots, limits: limits_csv(["Ann,400"]) }
  with_tool(() => {
    expect run(sale) == printed([
      "Lot 1: sold to Ann for 210.00 (one increment of 10.00 above the runner-up's 200.00)",
      "Lot 2: sold to Bob for 200.00 (one increment of 10.00 above the runner-up's 190.00)",
      "Lot 3: sold to Ann for 190.00 (their maximum, less than an increment of 10.00 above the runner-up's 185.00)",
      "Lot 4: unsold (no bids left in force)",
    ])

    expect run(sale, "--statement Ann") == printed([
      "Lot 1: bought for 210.00",
      "Lot 2: not bought (bid cut to 190.00 by the limit)",
      "Lot 3: bought for 190.00",
      "Lot 4: not bought (lapsed, limit used up)",
      "Total: 400.00",
    ])
  })
}

test "a cut bid keeps its time, which is that of its last revision" with scenarios {
  limits = limits_csv(["Ann,200"])
  with_tool(() => {
    expect run(Sale { bids: bids_csv(["1,Ann,300", "1,Bob,200"]), limits })
      == printed(["Lot 1: sold to Ann for 200.00 (the earliest of equal maximums)"])

    revised = Sale { bids: bids_csv(["1,Ann,300", "1,Bob,200", "1,Ann,500"]), limits }
    expect run(revised)
      == printed(["Lot 1: sold to Bob for 200.00 (the earliest of equal maximums)"])
    expect run(revised, "--statement Ann")
      == printed(["Lot 1: not bought (bid cut to 200.00 by the limit)", "Total: 0.00"])
  })
}

test "a bidder buys the first lot of a group that they can, in the lots file's order"
    with scenarios {
  either = either_csv(["Ann,clocks,1", "Ann,clocks,2", "Ann,clocks,3"])
  with_tool(() => {
    expect run(Sale { lots: lots_named(["1", "2", "3"]), bids: bids_on_clocks, either })
      == printed([
        "Lot 1: sold to Bob for 310.00 (one increment of 10.00 above the runner-up's 300.00)",
        "Lot 2: sold to Ann for 160.00 (one increment of 10.00 above the runner-up's 150.00)",
        "Lot 3: sold to Bob for 50.00 (the opening price, as the only bidder)",
      ])

    expect run(Sale { lots: lots_named(["3", "2", "1"]), bids: bids_on_clocks, either })
      == printed([
        "Lot 3: sold to Ann for 160.00 (one increment of 10.00 above the runner-up's 150.00)",
        "Lot 2: sold to Bob for 50.00 (the opening price, as the only bidder)",
        "Lot 1: sold to Bob for 50.00 (the opening price, as the only bidder)",
      ])
  })
}

test "a lot that stays unsold uses up neither a limit nor a group" with scenarios {
  sale = Sale {
    lots: lots_csv(["1,50,250", "2,50,"]),
    bids: bids_csv(["1,Ann,300", "2,Ann,300"]),
    either: either_csv(["Ann,a,1", "Ann,a,2"]),
  }

  with_tool(() => {
    expect run(Sale { ..sale, limits: limits_csv(["Ann,200"]) }) == printed([
      "Lot 1: unsold (no maximum reached the reserve)",
      "Lot 2: sold to Ann for 50.00 (the opening price, as the only bidder)",
    ])

    expect run(Sale { ..sale, limits: limits_csv(["Ann,0"]) })
      == printed(["Lot 1: unsold (no bids left in force)", "Lot 2: unsold (no bids left in force)"])
  })
}

test "a slip in the limits file settles nothing, and its limit isn't quoted" with scenarios {
  (rows, message) = each(
    ("Anne,400", "\"Anne\" has no bid in this sale, on line 2"),
    ("Ann,", "limit: is empty, but must be a number with at most 2 decimal places, on line 2"),
    ("Ann,1.500", "limit: must be a number with at most 2 decimal places, on line 2"),
    ("Ann,-400", "limit: can't be negative, on line 2"),
    ("Ann,400 Ann,400", "\"Ann\" already has a limit, on line 3"),
    ("Bob,400 , ANN,400", "\"ANN\" looks like \"Ann\", who has bid in this sale, on line 4"),
    (
      "\"Ann,400 Bob\",400",
      "a cell holds a line break (a limit has to be on one line, and so does the header), on line 2",
    ),
  )

  with_tool(() => {
    expect run(Sale { ..four_lots, limits: limits_csv(rows.words().list()) })
      == refused("limits.csv: {message}")
  })
}

test "a slip in the either/or file settles nothing" with scenarios {
  (rows, message) = each(
    ("Bob,a,3 Bob,a,4", `"Bob" has no bid on lot "4", on line 3`),
    ("Bob,a,3 Bob,a,03", `"Bob" has no bid on lot "03", on line 3`),
    ("Ann,a,1 Anne,a,2", `"Anne" has no bid in this sale, on line 3`),
    ("Ann,a,1 Bob,a,2", `group "a" of "Ann" needs at least two lots, on line 2`),
    ("Ann,a,1 ,, Ann,b,3 Ann,a,2", `group "b" of "Ann" needs at least two lots, on line 4`),
    ("Ann,a,1 Ann,a,2 Ann,a,1", `group "a" of "Ann" already has lot "1", on line 4`),
    ("Ann,a,1 Ann,a,2 Ann,A,3 Ann,A,4", `group "A" of "Ann" looks like their group "a", on line 4`),
    ("Ann,,1 Ann,,2", "group: can't be blank or hold control characters, on line 2"),
    (
      `Ann,"a,1 Ann,a",2`,
      "a cell holds a line break (an either/or row has to be on one line, and so does the header), on line 2",
    ),
  )

  with_tool(() => {
    expect run(Sale { ..four_lots, either: either_csv(rows.words().list()) })
      == refused("either.csv: {message}")
  })
}

// ---- Statements ----

test "a statement needs neither a limit nor a group, but does need a bid" with scenarios {
  with_tool(() => {
    expect run(Sale { ..four_lots, bids: bids_on_clocks }, "--statement Bob") == printed([
      "Lot 1: bought for 310.00",
      "Lot 2: not bought",
      "Lot 3: not bought",
      "Total: 310.00",
    ])

    expect run(four_lots, "--statement Cy") == refused(`--statement: "Cy" has no bid in this sale`)
    expect run(four_lots, "--statement=") == refused(`--statement: "" has no bid in this sale`)
  })
}

test "a statement names the first sold of the purchases that made a bid lapse" with scenarios {
  sale = Sale {
    lots: lots_named(["1", "2", "3"]),
    bids: bids_csv(["1,Ann,300", "2,Ann,300", "3,Ann,300"]),
    limits: limits_csv(["Ann,100"]),
    either: either_csv(
      each(
        ["Ann,a,2", "Ann,a,3", "Ann,b,1", "Ann,b,3"],
        ["Ann,b,3", "Ann,a,3", "Ann,b,1", "Ann,a,2"],
      )
    ),
  }

  with_tool(() => {
    expect run(sale, "--statement Ann") == printed([
      "Lot 1: bought for 50.00",
      "Lot 2: bought for 50.00",
      "Lot 3: not bought (lapsed, lot 1 was bought instead)",
      "Total: 100.00",
    ])
  })
}

test "a statement's total is exact, even above the largest amount" with scenarios {
  most = "92233720368547758.07"
  sale = Sale {
    lots: lots_csv(["1,{most},", "2,{most},", "3,0.91,"]),
    bids: bids_csv(["1,Ann,{most}", "2,Ann,{most}", "3,Ann,1"]),
  }

  with_tool(() => {
    expect run(sale, "--statement Ann") == printed([
      "Lot 1: bought for {most}",
      "Lot 2: bought for {most}",
      "Lot 3: bought for 0.91",
      "Total: 184467440737095517.05",
    ])
  })
}

// ---- Rounding up ----

test "--round-up takes a price that's between two steps to the higher one" with scenarios {
  (maximum, words) = each(
    ("183", "200.00 (one increment of 10.00 above the runner-up's 183.00, rounded up)"),
    ("180", "190.00 (one increment of 10.00 above the runner-up's 180.00)"),
    ("180.01", "200.00 (one increment of 10.00 above the runner-up's 180.01, rounded up)"),
    ("98", "110.00 (one increment of 5.00 above the runner-up's 98.00, rounded up)"),
    ("495", "550.00 (one increment of 10.00 above the runner-up's 495.00, rounded up)"),
  )

  sale = Sale { increments: three_bands, bids: bids_csv(["1,Ann,1000", "1,Bob,{maximum}"]) }
  with_tool(() => {
    expect run(sale, "--round-up") == printed(["Lot 1: sold to Ann for {words}"])
  })
}

test "without --round-up, a price stays between steps" with scenarios {
  with_tool(() => {
    expect run(Sale { increments: three_bands }) == sold_over(183, "Ann")
  })
}

test "an opening price or a reserve is rounded too" with scenarios {
  sale = Sale {
    increments: three_bands,
    lots: lots_csv(["1,52,", "2,50,333", "3,0,", "4,50,2000"]),
    bids: bids_csv(["1,Ann,1000", "2,Ann,1000", "3,Ann,1000", "4,Ann,1000"]),
  }

  with_tool(() => {
    expect run(sale, "--round-up") == printed([
      "Lot 1: sold to Ann for 55.00 (the opening price, as the only bidder, rounded up)",
      "Lot 2: sold to Ann for 340.00 (raised to the reserve, rounded up)",
      "Lot 3: sold to Ann for 0.00 (the opening price, as the only bidder)",
      "Lot 4: unsold (no maximum reached the reserve)",
    ])
  })
}

test "each band's steps count from its own start" with scenarios {
  (maximum, words) = each(
    (65, "100.00 (one increment of 30.00 above the runner-up's 65.00, rounded up)"),
    (101, "180.00 (one increment of 40.00 above the runner-up's 101.00, rounded up)"),
  )

  sale = Sale {
    increments: increments_csv(["0,30", "100,40"]),
    bids: bids_csv(["1,Ann,1000", "1,Bob,{maximum}"]),
  }

  with_tool(() => {
    expect run(sale, "--round-up") == printed(["Lot 1: sold to Ann for {words}"])
  })
}

test "a band that starts from 101 rounds to odd prices" with scenarios {
  (band, words) = each(
    ("101,10", "191.00 (one increment of 10.00 above the runner-up's 180.00, rounded up)"),
    ("100,10", "190.00 (one increment of 10.00 above the runner-up's 180.00)"),
  )

  sale = Sale {
    increments: increments_csv(["0,5", band]),
    bids: bids_csv(["1,Ann,1000", "1,Bob,180"]),
  }

  with_tool(() => {
    expect run(sale, "--round-up") == printed(["Lot 1: sold to Ann for {words}"])
  })
}

test "a statement gives the rounded prices" with scenarios {
  sale = Sale {
    increments: three_bands,
    lots: lots_named(["1", "2"]),
    bids: bids_csv(["1,Ann,1000", "2,Ann,1000", "1,Bob,183", "2,Bob,98"]),
  }

  with_tool(() => {
    expect run(sale, "--round-up --statement Ann")
      == printed(["Lot 1: bought for 200.00", "Lot 2: bought for 110.00", "Total: 310.00"])
  })
}

test "a rounded price uses up a limit, and rounding never goes past what's left" with scenarios {
  sale = Sale {
    increments: three_bands,
    lots: lots_named(["1", "2", "3"]),
    bids: bids_csv(["1,Ann,1000", "2,Ann,1000", "3,Ann,1000", "1,Bob,183", "2,Bob,98"]),
    limits: limits_csv(["Ann,305"]),
  }

  with_tool(() => {
    expect run(sale, "--round-up") == printed([
      "Lot 1: sold to Ann for 200.00 (one increment of 10.00 above the runner-up's 183.00, rounded up)",
      "Lot 2: sold to Ann for 105.00 (one increment of 5.00 above the runner-up's 98.00, rounded up to their maximum)",
      "Lot 3: unsold (no bids left in force)",
    ])

    grouped = Sale { ..sale, either: either_csv(["Ann,a,1", "Ann,a,3"]) }
    expect run(grouped, "--statement Ann --round-up") == printed([
      "Lot 1: bought for 200.00",
      "Lot 2: bought for 105.00",
      "Lot 3: not bought (lapsed, lot 1 was bought instead)",
      "Total: 305.00",
    ])
  })
}

// ---- Secrets ----

test "the output doesn't depend on a maximum that's above the price" with scenarios {
  (reserve, rival, price, words) = each(
    ("", "1,Ann,25", 50, "only bidder"),
    ("", "1,Bob,25", 50, "raised to the opening"),
    ("", "1,Bob,180", 190, "one increment"),
    ("250", "1,Bob,180", 250, "raised to the reserve"),
  )

  with_tool(() => {
    expect_alike(
      with_reserve(reserve, [rival, "1,Ann,300"]),
      with_reserve(reserve, ["1,Ann,7000", rival, "1,Ann,{each(price, price + 1, 9000)}"]),
      words,
    )
  })
}

test "the output doesn't depend on a reserve that's below the price" with scenarios {
  (rival, price, words) = each(
    ("1,Ann,25", 50, "only bidder"),
    ("1,Bob,25", 50, "raised to the opening"),
    ("1,Bob,180", 190, "one increment"),
    ("1,Bob,295", 300, "their maximum"),
    ("1,Bob,300", 300, "equal maximums"),
  )

  with_tool(() => {
    bids = [rival, "1,Ann,300"]
    expect_alike(with_reserve("", bids), with_reserve("{each(1, price - 1, price)}", bids), words)
  })
}

test "the output doesn't depend on who lost, or on bids below the runner-up's" with scenarios {
  (reserve, maximum, words) = each(
    ("", 25, "raised to the opening"),
    ("", 180, "one increment"),
    ("", 295, "their maximum"),
    ("", 300, "equal maximums"),
    ("250", 180, "raised to the reserve"),
    ("400", 180, "unsold"),
  )

  with_tool(() => {
    expect_alike(
      with_reserve(reserve, ["1,Ann,300", "1,Bob,{maximum}"]),
      with_reserve(reserve, ["1,Ann,300", "1,Cy,900", "1,Cy,{maximum}", "1,Di,{each(1, maximum)}"]),
      words,
    )
  })
}

test "an unsold lot's output doesn't depend on how far short it fell" with scenarios {
  with_tool(() => {
    expect_alike(
      with_reserve("301", ["1,Ann,300"]),
      with_reserve("9000", ["1,Bob,50"]),
      "reached the reserve",
    )
    expect_alike(
      with_reserve("", ["1,Ann,49"]),
      with_reserve("9000", ["1,Bob,1"]),
      "reached the opening",
    )
    expect_alike(with_reserve("", []), with_reserve("9000", []), "no bids")
  })
}

test "a refusal doesn't depend on the maximums or the reserve" with scenarios {
  (bidder, suffix, words) = each(
    ("ann", "", "looks like"),
    ("", "", "can't be blank"),
    ("Bob", ".001", "decimal places"),
    ("Bob", ",000", "number of cells"),
  )

  with_tool(() => {
    expect_alike(
      with_reserve("250", ["1,Ann,300", "1,{bidder},400{suffix}"]),
      with_reserve("770", ["1,Ann,880", "1,{bidder},660{suffix}"]),
      words,
    )
  })
}
