// --strict, which refuses an exception that matches no check.

import server/scenarios { CommandResult, run_command }
import ../main { refusal, with_tool }

test "with --strict, misspelled multicycles are refused and don't hide a violation" with scenarios {
  with_tool(() => {
    input = "clock c 1000\nmulticycle a zz 2\nmulticycle b wrong_q 2\nhold c a z 100 30\n"
    expect run_command("--strict", input: input) == CommandResult {
      exit_code: 2,
      stderr: "slack: no check matches the multicycle exception from a to zz\n"
        + "slack: no check matches the multicycle exception from b to wrong_q\n",
    }
  })
}

test "with --strict, a misspelled false path is refused, after the multicycles" with scenarios {
  with_tool(() => {
    input = "clock c 100\nfalsepath snyc/* *\nsetup c sync/a z 0 50\n"
    unmatched = "no check matches the false path from snyc/* to *"
    expect run_command("--strict", input: input) == refusal(unmatched)
    expect run_command("--strict", input: "{input}multicycle z* * 2\n")
      == refusal("no check matches the multicycle exception from z* to *\nslack: {unmatched}")
  })
}

test "with --strict, a run whose multicycles all match gets its usual report" with scenarios {
  with_tool(() => {
    stdout = """
      Endpoint  Clock  Fails  WNS ps  TNS ps  Failing  Checks
      z         c      hold     -930    -930        1       1

      Clock       Kind   WNS ps  TNS ps  Failing  Checks
      c           setup       0       0        0       0
      c           hold     -930    -930        1       1
      c           both     -930    -930        1       1
      all clocks  setup       0       0        0       0
      all clocks  hold     -930    -930        1       1
      all clocks  both     -930    -930        1       1

      FAIL: 1 of 1 check failed at 1 endpoint, WNS -930 ps, TNS -930 ps

      """

    expect run_command("--strict", input: "clock c 1000\nmulticycle a z 2\nhold c a z 100 30\n")
      == CommandResult { exit_code: 1, stdout }
  })
}

type Pin = a | b | c
type Arrival = Int where 0 <= it <= 1999

data Hop { start: Pin, end: Pin }
data Hold { hop: Hop, arrival: Arrival }

test "--strict names just the multicycles that match no check, and else changes nothing" (
  multicycles: List<Hop>,
  holds: List<Hold>,
) with scenarios {
  var input = "clock core 1000\n"
  for hop in multicycles { input.add("multicycle {hop.start.name} {hop.end.name} 2\n") }
  for hold in holds {
    input.add("hold core {hold.hop.start.name} {hold.hop.end.name} {hold.arrival} 30\n")
  }

  var stderr = ""
  for start in Pin.all {
    for end in Pin.all {
      hop = Hop { start, end }
      if multicycles.has(hop) and not holds.any(hold => hold.hop == hop) {
        stderr.add(
          "slack: no check matches the multicycle exception from {start.name} to {end.name}\n"
        )
      }
    }
  }

  with_tool(() => {
    usual = run_command("", input: input)
    expect usual.exit_code < 2 and usual.stderr == ""
    expect run_command("--strict", input: input)
      == if stderr.is_empty() { usual } else { CommandResult { exit_code: 2, stderr } }
  })
}

test "--strict shows a long name whole, and sends no escape codes to the terminal" with scenarios {
  with_tool(() => {
    long = "top/u1".repeat(5000)
    result = run_command("--strict", input: "multicycle {long} x\u{1b}[31my 2\n")
    expect result.exit_code == 2 and result.stdout == ""
    expect result.stderr.contains(" from {long} to x") and not result.stderr.has('\u{1b}')
  })
}
