// --keep-going, which leaves out bad check lines.

import server/scenarios { CommandResult, run_command, write_file }
import ../main { bad_fields, bad_time, cut_short, refusal, with_tool }

test "--keep-going names each bad check line, and reports on the rest" with scenarios {
  with_tool(() => {
    run = """
      setup core op_a mul_q 3000 950
      setup core in_a sum_q INF 950
      hold core op_a mul_q 1100 30
      setup core in_b sum_q 1010 950
      hold core in_b sum_q 20
      hold core in_c sum_q 40 99999999999999999999

      """

    stdout = """
      Endpoint  Clock  Fails  WNS ps  TNS ps  Failing  Checks
      sum_q     core   setup     -60     -60        1       1
      mul_q     core   setup     -50     -50        1       2

      Clock       Kind   WNS ps  TNS ps  Failing  Checks
      core        setup     -60    -110        2       2
      core        hold        0       0        0       1
      core        both      -60    -110        2       3
      all clocks  setup     -60    -110        2       2
      all clocks  hold        0       0        0       1
      all clocks  both      -60    -110        2       3

      Warning: 3 lines were left out

      FAIL: 2 of 3 checks failed at 2 endpoints, WNS -60 ps, TNS -110 ps

      """

    stderr = """
      slack: run.txt:2: {bad_time}
      slack: run.txt:5: {bad_fields}
      slack: run.txt:6: {bad_time}

      """

    write_file("design.txt", "clock core 1000\nmulticycle op_a mul_q 2\n")
    write_file("run.txt", run)
    expect run_command("--keep-going design.txt run.txt")
      == CommandResult { exit_code: 1, stdout, stderr }
    expect run_command("design.txt run.txt") == refusal("run.txt:2: {bad_time}")
  })
}

test "with no bad line, --keep-going changes nothing" with scenarios {
  with_tool(() => {
    input = """
      clock core 1000
      multicycle op_a mul_q 2
      setup core op_a mul_q 2950 950
      hold core op_a mul_q 1030 30

      """

    stdout = """
      Clock       Kind   WNS ps  TNS ps  Failing  Checks
      core        setup       0       0        0       1
      core        hold        0       0        0       1
      core        both        0       0        0       2
      all clocks  setup       0       0        0       1
      all clocks  hold        0       0        0       1
      all clocks  both        0       0        0       2

      PASS: 0 of 2 checks failed

      """

    expect run_command(each("", "--keep-going", "--keep-going --strict"), input: input)
      == CommandResult { exit_code: 0, stdout }
  })
}

test "a line that's left out counts as stated, and matches no exception" with scenarios {
  with_tool(() => {
    input = """
      checks 3
      clock io 800
      falsepath cfg[*] *
      multicycle pad_in rx_q 2
      setup io cfg[0] rx_q 5000 760
      setup io pad_in rx_q N/A 760
      hold io tx_d tx_q 25 30

      """

    stdout = """
      Endpoint  Clock  Fails  WNS ps  TNS ps  Failing  Checks
      tx_q      io     hold       -5      -5        1       1

      Clock       Kind   WNS ps  TNS ps  Failing  Checks
      io          setup       0       0        0       0
      io          hold       -5      -5        1       1
      io          both       -5      -5        1       1
      all clocks  setup       0       0        0       0
      all clocks  hold       -5      -5        1       1
      all clocks  both       -5      -5        1       1

      Exception  Start   End  Cycles  Checks
      falsepath  cfg[*]  *         -       1

      Warning: no check matches the multicycle exception from pad_in to rx_q
      Warning: 1 line was left out

      FAIL: 1 of 1 check failed at 1 endpoint, WNS -5 ps, TNS -5 ps, 1 waived

      """

    expect run_command("--keep-going", input: input)
      == CommandResult { exit_code: 1, stdout, stderr: "slack: stdin:6: {bad_time}\n" }
  })
}

test "--keep-going can't turn a violation into a pass" with scenarios {
  with_tool(() => {
    result = run_command(
      each("--keep-going", "--keep-going --strict"),
      input: "clock core 1000\nsetup core a q 900 950\nsetup core b q 9000 950 ps\n",
    )
    expect result.exit_code == 1 and result.stderr == "slack: stdin:3: {bad_fields}\n"
    expect result.stdout.ends_with(
      "\nWarning: 1 line was left out\n\nFAIL: 0 of 1 check failed, but 1 line was left out\n"
    )
  })
}

test "a line that's left out keeps a run from passing, even on a false path" with scenarios {
  with_tool(() => {
    input = """
      clock c 1000
      falsepath cfg *
      setup c a z 900 950
      setup c cfg z 990 950
      hold c cfg z INF 30

      """

    stdout = """
      Clock       Kind   WNS ps  TNS ps  Failing  Checks
      c           setup       0       0        0       1
      c           hold        0       0        0       0
      c           both        0       0        0       1
      all clocks  setup       0       0        0       1
      all clocks  hold        0       0        0       0
      all clocks  both        0       0        0       1

      Exception  Start  End  Cycles  Checks
      falsepath  cfg    *         -       1

      Warning: 1 line was left out

      FAIL: 0 of 1 check failed, but 1 line was left out, 1 waived

      """

    expect run_command("--keep-going", input: input)
      == CommandResult { exit_code: 1, stdout, stderr: "slack: stdin:5: {bad_time}\n" }
  })
}

test "a run whose checks are all left out has none, whatever their clocks" with scenarios {
  with_tool(() => {
    stdout = """
      Clock       Kind   WNS ps  TNS ps  Failing  Checks
      c           setup       0       0        0       0
      c           hold        0       0        0       0
      c           both        0       0        0       0
      all clocks  setup       0       0        0       0
      all clocks  hold        0       0        0       0
      all clocks  both        0       0        0       0

      Warning: 2 lines were left out

      FAIL: there are no checks

      """

    stderr = "slack: stdin:3: {bad_time}\nslack: stdin:4: {bad_fields}\n"
    expect run_command("--keep-going", input: "checks 2\nclock c 100\nsetup nope a z INF 0\nhold\n")
      == CommandResult { exit_code: 1, stdout, stderr }
  })
}

test "with --keep-going, any other error still gives no report" with scenarios {
  with_tool(() => {
    expect run_command(
      "--keep-going",
      input: "clock core 1000\nmulticycle op_a mul_q two\nsetup core op_a mul_q 3000 950\n",
    ) == refusal("stdin:2: a cycle count must be a whole number, at least 1, that fits in 64 bits")

    expect run_command(
      "--keep-going",
      input: "clock core 1000\nsetup core a q INF 950\nsetup core b q 990 950\nsetup cor c q 900 950\n",
    ) == refusal("stdin:2: {bad_time}\nslack: stdin:4: this check's clock isn't defined")

    unmatched = "no check matches the multicycle exception from op_a to mul_q"
    expect run_command(
      "--strict --keep-going",
      input: "clock core 1000\nmulticycle op_a mul_q 2\nsetup core op_a mul_q 3000 950 ps\nsetup core b q 990 950\n",
    ) == refusal("stdin:3: {bad_fields}\nslack: {unmatched}")

    write_file("design.txt", "checks 2\nclock core 1000\n")
    write_file("run.txt", "setup core b q 990 950\nhold core b q 4")
    expect run_command("--keep-going design.txt run.txt")
      == refusal("run.txt:2: {bad_fields}\nslack: run.txt:2: {cut_short}")
  })
}

test "a line that's left out is named before a later file's conflict" with scenarios {
  with_tool(() => {
    write_file("a.txt", "clock c 1000\nsetup c a z N/A 950\n")
    write_file("b.txt", "# block\nclock c 999\n")
    expect run_command("--keep-going a.txt b.txt")
      == refusal("a.txt:2: {bad_time}\nslack: b.txt:2: this clock already has a period of 1000")
  })
}

test "--keep-going doesn't pass over a check that a bare CR hides in a comment" with scenarios {
  with_tool(() => {
    input = "clock c 1000\nsetup c a z 900 950\n# old\rsetup c a z 990 950\n"
    expect run_command("--keep-going", input: input)
      == refusal("stdin:3: lines must end in LF or CR LF")
  })
}
