import server/scenarios { CommandResult, run_command }

fn with_tool(scene: fn()) {
  files: [(Str, [u8])] = [
    ("clocks", "clock core 1000\n"),
    ("checks", "setup core a b 1500 950\n"),
    ("exceptions", "multicycle a b 2\n"),
    ("bad", "hold core a b 40 30\nhold core a b 40\n"),
  ]

  scenarios.run(main, autostart: false, files: files, scene)
}

// The exit code, and the last line of the report.
fn outcome(arguments: Str, input: Str = "") -> Text {
  result = run_command(arguments, input: input)
  expect result.stderr == ""
  "{result.exit_code} {result.stdout.lines().last() else "no report"}"
}

test "the exit code follows the verdict" with scenarios {
  with_tool(() => {
    expect outcome("clocks checks")
      == "1 FAIL: 1 of 1 check failed at 1 endpoint, WNS -550 ps, TNS -550 ps"
    expect outcome("checks clocks exceptions") == "0 PASS: 0 of 1 check failed"
    expect outcome("clocks") == "1 FAIL: there are no checks"
    expect outcome("", "clock c 5\nhold c a b 1 1") == "0 PASS: 0 of 1 check failed"
  })
}

test "an error gives no report" with scenarios {
  with_tool(() => {
    expect run_command("clocks bad") == CommandResult {
      exit_code: 2,
      stderr: "slack: bad:2: expected setup or hold, then CLOCK START END ARRIVAL REQUIRED\n",
    }

    expect run_command("", input: "hold c a b 1 1") == CommandResult {
      exit_code: 2,
      stderr: "slack: stdin:1: this check's clock isn't defined\n",
    }

    expect run_command("clocks missing")
      == CommandResult { exit_code: 2, stderr: "slack: \"missing\": no such file or folder\n" }
    expect run_command("--nope").exit_code == 2
  })
}
