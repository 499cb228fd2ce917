// A run that states how many checks it has, with a `checks N` line.

import server/scenarios { CommandResult, run_command, write_file }
import ../main { cut_short, refusal, with_tool }

test "a run that has the checks it states gets its usual report" with scenarios {
  with_tool(() => {
    write_file(
      "design.txt",
      "checks 3 # from the timing run\nclock core 1000\nmulticycle op_a mul_q 2\n",
    )
    write_file("setup.txt", "setup core op_a mul_q 3000 950\r\nsetup core op_b flag 800 950\r\n")
    write_file("hold.txt", "hold core op_a mul_q 1000 30\n# hold core op_b flag 0 30\nchecks 3\n")
    write_file("none.txt", "")
    stdout = """
      Endpoint  Clock  Fails  WNS ps  TNS ps  Failing  Checks
      mul_q     core   both      -50     -80        2       2

      Clock       Kind   WNS ps  TNS ps  Failing  Checks
      core        setup     -50     -50        1       2
      core        hold      -30     -30        1       1
      core        both      -50     -80        2       3
      all clocks  setup     -50     -50        1       2
      all clocks  hold      -30     -30        1       1
      all clocks  both      -50     -80        2       3

      FAIL: 2 of 3 checks failed at 1 endpoint, WNS -50 ps, TNS -80 ps

      """

    expect run_command("design.txt setup.txt hold.txt none.txt")
      == CommandResult { exit_code: 1, stdout }
  })
}

test "a run with fewer or more checks than it states is refused" with scenarios {
  with_tool(() => {
    write_file("good.txt", "checks 417\nclock c 1000\nhold c a z 100 30\n")
    write_file("empty.txt", "")
    expect run_command("good.txt empty.txt")
      == refusal("good.txt:1: this line's count of checks is 417, but the run has 1")
    expect run_command("", input: "checks 1\nclock c 1000\nhold c a z 100 30\nhold c a z 100 30\n")
      == refusal("stdin:1: this line's count of checks is 1, but the run has 2")
  })
}

test "a run that states its count doesn't pass on a number that was cut short" with scenarios {
  with_tool(() => {
    write_file("design.txt", "checks 1\nclock c 1000\n")
    write_file("died.txt", "hold c a z 20 3")
    expect run_command("design.txt died.txt") == refusal("died.txt:1: {cut_short}")
    expect run_command("", input: "checks 1\nclock c 1000\nhold c a z 20 3")
      == refusal("stdin:3: {cut_short}")
  })
}
