// These tests run the real main on a simulated machine.
import server/scenarios { CommandResult, run_command, start_command, write_file }

const arguments = "bids.csv --lots lots.csv --increments increments.csv"

const bids =
  "lot,bidder,maximum,placed\n1,Ann,300,2027-01-05T09:00:00Z\n1,Bob,180,2027-01-05T09:30:00Z\n"

fn with_tool(scene: fn()) {
  scenarios.run(
    main,
    autostart: false,
    files: [
      ("bids.csv", bids),
      ("lots.csv", "lot,opening,reserve\n1,100,\n2,100,\n"),
      ("increments.csv", "from,increment\n0,10\n"),
    ],
    scene,
  )
}

test "it prints a line for each lot" with scenarios {
  with_tool(() => {
    expect run_command(arguments) == CommandResult {
      stdout: "Lot 1: sold to Ann for 190.00 (one increment of 10.00 above the runner-up's 180.00)\n"
        + "Lot 2: unsold (no bids)\n",
    }
  })
}

test "one bad bid settles nothing, and the message says where it is" with scenarios {
  with_tool(() => {
    write_file("bids.csv", "{bids}2,Cy,0,2027-01-05T10:00:00Z\n")
    expect run_command(arguments) == CommandResult {
      exit_code: 1,
      stderr: "absentee: bids.csv: maximum: must be more than 0, on line 4\n",
    }
  })
}

test "a file that can't be read, or a wrong command line, exits with 2" with scenarios {
  with_tool(() => {
    expect run_command("x --lots lots.csv --increments increments.csv")
      == CommandResult { exit_code: 2, stderr: "absentee: x: no such file or folder\n" }
    expect run_command("bids.csv").exit_code == 2
    write_file("lots.csv", [0xff])
    expect run_command(arguments).exit_code == 2
  })
}

test "lost output exits with 3" with scenarios {
  with_tool(() => {
    process = start_command(arguments)
    process.close_output()
    expect process.wait_for_exit(1m) == 3
  })
}
