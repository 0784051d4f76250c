import server/scenarios { CommandResult, run_command }

const readme: [u8] = embed "../README.md"
const source: [u8] = embed "demo.stet"

test "README.md shows this very program" {
  expect readme.contains(concat(["```stet\n", source, "```\n"]))
}

test "it prints what it says that it prints" with scenarios {
  line = "sold to Ann for 190.00 (one increment of 10.00 above the runner-up's 180.00)\n"
  expect source.contains("// This prints: {line}")
  scenarios.run(main, autostart: false, () => {
    expect run_command("") == CommandResult { stdout: line }
  })
}
