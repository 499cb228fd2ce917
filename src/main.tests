// Runs the whole command on a simulated machine. The tests in end_to_end/ do too, a subject to each
// file, with the helpers here.

import file_details
import sim
import server/scenarios { CommandResult, run_command, write_file }

pub const bad_time = "a time must be a whole number of picoseconds that fits in 64 bits"
pub const bad_fields = "expected setup or hold, then CLOCK START END ARRIVAL REQUIRED"
pub const cut_short = "this line may have been cut short, as it doesn't end in LF or CR LF"

pub fn with_tool(scene: fn()) {
  files: [(Str, [u8])] = [
    ("clocks", "clock core 1000\n"),
    ("checks", "setup core a b 1500 950\n"),
    ("exceptions", "multicycle a b 2\n"),
    ("bad", "hold core a b 40 30\nhold core a b 40\n"),
  ]

  scenarios.run(main, autostart: false, files: files, scene)
}

// What a run gives when it stops with this error.
pub fn refusal(message: Str) -> CommandResult {
  CommandResult { exit_code: 2, stderr: "slack: {message}\n" }
}

// The exit code, and the last line of the report.
fn outcome(arguments: Str, input: Str = "") -> Text {
  result = run_command(arguments, input: input)
  expect result.stderr == ""
  "{result.exit_code} {result.stdout.lines().last() else "no report"}"
}

test "the exit code follows the verdict" with scenarios {
  with_tool(() => {
    expect outcome("clocks checks")
      == "1 FAIL: 1 of 1 check failed at 1 endpoint, WNS -550 ps, TNS -550 ps"
    expect outcome("checks clocks exceptions") == "0 PASS: 0 of 1 check failed"
    expect outcome("clocks") == "1 FAIL: there are no checks"
    expect outcome("", "clock c 5\nhold c a b 1 1") == "0 PASS: 0 of 1 check failed"
  })
}

test "an error gives no report" with scenarios {
  with_tool(() => {
    expect run_command("clocks bad") == refusal("bad:2: {bad_fields}")
    expect run_command("", input: "hold c a b 1 1")
      == refusal("stdin:1: this check's clock isn't defined")
    expect run_command("clocks missing") == refusal("\"missing\": no such file or folder")
    expect run_command("--nope").exit_code == 2
  })
}

const last_operation = 40

// Runs the command on a file that's given new contents just before one of its file operations.
fn run_while_written(before: Str, after: Str, operation: Int) -> CommandResult {
  write_file("run", before)
  (result, written) = sim.pause_at_file_operation(
    operation,
    1m,
    () => run_command("clocks run"),
    _ => write_file("run", after),
  )

  if operation == last_operation { expect written is none }  // So no operation was left out.
  result
}

const refused_as_changed = CommandResult {
  exit_code: 2,
  stderr: "slack: \"run\": it has changed since it was read\n",
}

test "a failing run that's overwritten by another while it's read doesn't pass" with scenarios {
  // The start of the first and the end of the second would pass.
  passing = "setup core a b 100 950\n".repeat(4000)
  failing = "setup core a b 999 950\n"
  with_tool(() => {
    result = run_while_written(passing + failing, failing + passing, each(1..=last_operation))
    expect result == run_command("clocks run") or result == refused_as_changed
  })
}

type Arrival = Int where 0 <= it <= 1999
type Arrivals = List<Arrival> where it.size <= 6

// The lines are long, so that even a few checks take several reads.
fn run_of(arrivals: Arrivals) -> Text {
  arrivals
    .map(arrival => "setup core a b {arrival.zero_pad(4)} 950 #{"x".repeat(20_000)}\n")
    .join("")
}

test "a report is that of a file as it was before a write or after it, and never of a mix" (
  before: Arrivals,
  after: Arrivals,
) with scenarios {
  with_tool(() => {
    whole_reports = [before, after].map(arrivals => {
      write_file("run", run_of(arrivals))
      run_command("clocks run")
    })

    for operation in 1..=last_operation {
      result = run_while_written(run_of(before), run_of(after), operation)
      expect whole_reports.has(result) or result == refused_as_changed

      // A write that comes before the first read, or after the last, is no reason to refuse.
      if operation == 1 { expect result == whole_reports[1] }
      if operation == last_operation { expect result == whole_reports[0] }
    }
  })
}

test "a file that's named twice is refused" with scenarios {
  with_tool(() => {
    write_file("run.txt", each("clock c 1000\nsetup c a z 1010 950\n", ""))
    expect run_command("run.txt ./run.txt")
      == refusal("./run.txt: this file is already named as run.txt")
  })
}

test "a file that's named twice is refused, even if that makes up the count" with scenarios {
  with_tool(() => {
    write_file("a", "checks 3\nclock c 1000\nsetup c a z 900 950\n")
    write_file("run/b", "hold c a z 40 30\n")
    expect run_command("a run/b run/../a") == refusal("run/../a: this file is already named as a")
  })
}

test "different files with the same text each count" with scenarios {
  with_tool(() => {
    for name in ["one.txt", "two.txt"] {
      write_file(name, "clock c 1000\nmulticycle a zz 2\nsetup c a z 1010 950")
    }

    stdout = """
      Endpoint  Clock  Fails  WNS ps  TNS ps  Failing  Checks
      z         c      setup     -60    -120        2       2

      Clock       Kind   WNS ps  TNS ps  Failing  Checks
      c           setup     -60    -120        2       2
      c           hold        0       0        0       0
      c           both      -60    -120        2       2
      all clocks  setup     -60    -120        2       2
      all clocks  hold        0       0        0       0
      all clocks  both      -60    -120        2       2

      Warning: no check matches the multicycle exception from a to zz

      FAIL: 2 of 2 checks failed at 1 endpoint, WNS -60 ps, TNS -120 ps

      """

    expect run_command("one.txt two.txt") == CommandResult { exit_code: 1, stdout }
  })
}

test "files that don't change are accepted, even an empty one and a copy" with scenarios {
  with_tool(() => {
    write_file("a", "checks 2\nclock c 1000\n")
    write_file("none", "")
    for name in ["run/b", "run/copy"] { write_file(name, "hold c a z 40 30\n") }
    stdout = """
      Clock       Kind   WNS ps  TNS ps  Failing  Checks
      c           setup       0       0        0       0
      c           hold        0       0        0       2
      c           both        0       0        0       2
      all clocks  setup       0       0        0       0
      all clocks  hold        0       0        0       2
      all clocks  both        0       0        0       2

      PASS: 0 of 2 checks failed

      """

    expect run_command("a none run/b run/copy") == CommandResult { exit_code: 0, stdout }
  })
}

type Twin = left | middle | right

table Spelling | prefix: Str {
  plain        | ""
  dotted       | "./"
  roundabout   | "folder/../"
  absolute     | "/here/"
  symlink      | "soft-"
  hard_link    | "hard-"
}

data Naming { twin: Twin, spelling: Spelling }
type Namings = List<Naming> where it.size <= 4

fn Naming.name(self) -> Text { "{@spelling.prefix}{@twin.name}" }

// Makes each twin anew, with both of its links.
fn make_twins(contents: fn(Twin) -> Text) {
  write_file("folder/other", "")
  for twin in Twin.all {
    text = contents(twin)
    scenarios.main_host().run_function(() => {
      for prefix in ["", "soft-", "hard-"] { io.remove("./{prefix}{twin.name}") }
      io.save("./{twin.name}", text)
      here = io.Folder.open_to_edit(".")
      file_details.make_symlink_below(here, "soft-{twin.name}", twin.name)
      file_details.make_hard_link_in(here, twin.name, "hard-{twin.name}")
    })
  }
}

test "each file is counted once or the run is refused, however its files are named" (
  namings: Namings,
) with scenarios {
  with_tool(() => {
    make_twins(_ => "hold core a b 20 30\n")
    result = run_command("clocks {namings.map(naming => naming.name()).join(" ")}")
    for at, naming in namings {
      earlier = namings[..at].first_where(other => other.twin == naming.twin) else continue
      expect result == refusal("{naming.name()}: this file is already named as {earlier.name()}")
      return
    }

    expect result == run_command("clocks {namings.map(naming => naming.twin.name).join(" ")}")
    expect result.exit_code == 1
    expect namings.is_empty() or result.stdout.ends_with(" TNS {-10 * namings.size} ps\n")
  })
}

// What a rerun or a sync tool may do to the twins.
type Change =
  | overwrite(Twin)
  | replace_by_copy(Twin)
  | remove(Twin)
  | move(from: Twin, to: Twin)
  | move_link(from: Twin, to: Twin)

type Changes = List<Change> where it.size <= 3

fn Change.make(self) {
  match self {
    :overwrite(twin) => io.open_to_write("./{twin.name}").write_at(0, "hold core a b 10 90\n")
    :replace_by_copy(twin) => {
      file_details.copy_with_times("./{twin.name}", "new")
      io.rename("new", "./{twin.name}")
    }
    :remove(twin) => io.remove("./{twin.name}")
    :move(from, to) => io.rename("./{from.name}", "./{to.name}")
    :move_link(from, to) => {
      io.remove("./soft-{from.name}")
      file_details.make_symlink_below(io.Folder.open_to_edit("."), "soft-{from.name}", to.name)
    }
  }
}

// A change to a file that's no longer there does nothing.
fn make_changes(changes: Changes) {
  scenarios.main_host().run_function(() => {
    for change in changes {
      change.make() catch io.Error { reason: :missing, .. } {}
    }
  })
}

fn make_distinct_twins() { make_twins(twin => "hold core a b 2{Int(twin)} 30\n") }

fn stats_of(names: [Text]) -> List<io.Stat?> {
  scenarios.main_host().run_function(() => names.map(name => io.stat(system.any_path(name))))
}

// Every error that's true of these names, given what they led to before and after a change.
fn true_refusals(names: [Text], before: [io.Stat?], after: [io.Stat?]) -> List<CommandResult> {
  var errors = List<Text>()
  for at, name in names {
    if before[at] != after[at] { errors.push("\"{name}\": it has changed since it was read") }
    if after[at] is none { errors.push("\"{name}\": no such file or folder") }
    for stats in [before, after] {
      stat = stats[at] else continue
      for earlier in 0..at {
        if stats[earlier] is some(other) and other.is_same_file(stat) {
          errors.push("{name}: this file is already named as {names[earlier]}")
        }
      }
    }
  }

  errors.map(error => refusal(error))
}

test "whatever happens to the files, a report is of them all at one moment and an error is true" (
  namings: Namings,
  changes: Changes,
) with scenarios {
  with_tool(() => {
    names = namings.map(naming => naming.name())
    command = "clocks {names.join(" ")}"
    make_distinct_twins()
    before = run_command(command)
    stats_before = stats_of(names)
    make_changes(changes)
    after = run_command(command)
    refusals = true_refusals(names, stats_before, stats_of(names))

    var operation = 0
    loop {
      operation += 1
      make_distinct_twins()
      (result, changed) = sim.pause_at_file_operation(
        operation,
        1m,
        () => run_command(command),
        _ => make_changes(changes),
      )

      expect result == before or result == after or refusals.has(result)
      if operation == 1 { expect result == after }
      if changed is none {
        expect result == before
        break
      }
    }
  })
}

test "patterns move and waive checks, and the report shows how far each reached" with scenarios {
  with_tool(() => {
    design = """
      checks 7
      clock core 1000
      multicycle alu/* alu/* 2
      falsepath cfg[*] *

      """

    run = """
      setup core alu/op[0] alu/res[0] 3000 950
      hold core alu/op[0] alu/res[0] 1100 30
      setup core alu/op[1] alu/mul/res[1] 2900 950
      hold core alu/op[1] alu/mul/res[1] 1000 30
      setup core cfg[3] alu/res[0] 9000 950
      hold core cfg[12] io/q 0 30
      setup core io/d alu/res[0] 900 950

      """

    stdout = """
      Endpoint        Clock  Fails  WNS ps  TNS ps  Failing  Checks
      alu/res[0]      core   setup     -50     -50        1       3
      alu/mul/res[1]  core   hold      -30     -30        1       2

      Clock       Kind   WNS ps  TNS ps  Failing  Checks
      core        setup     -50     -50        1       3
      core        hold      -30     -30        1       2
      core        both      -50     -80        2       5
      all clocks  setup     -50     -50        1       3
      all clocks  hold      -30     -30        1       2
      all clocks  both      -50     -80        2       5

      Exception   Start   End    Cycles  Checks
      multicycle  alu/*   alu/*       2       4
      falsepath   cfg[*]  *           -       2

      FAIL: 2 of 5 checks failed at 2 endpoints, WNS -50 ps, TNS -80 ps, 2 waived

      """

    write_file("design.txt", design)
    write_file("run.txt", run)
    expect run_command("--strict design.txt run.txt") == CommandResult { exit_code: 1, stdout }
  })
}

test "each check is decided by its narrowest multicycles, and counted in their rows"
    with scenarios {
  with_tool(() => {
    input = """
      clock c 100
      multicycle alu/div1 q3 1
      multicycle alu/* * 2
      multicycle alu/div* q* 8
      multicycle *u/add q1 2
      multicycle a* * 5
      setup c alu/add q1 1000 0
      setup c alu/div0 q2 1000 0
      setup c alu/div1 q3 1000 0
      setup c alu/div1 r 1000 0
      setup c io s 1000 0

      """

    stdout = """
      Endpoint  Clock  Fails  WNS ps  TNS ps  Failing  Checks
      s         c      setup   -1000   -1000        1       1
      q3        c      setup    -900    -900        1       1
      q1        c      setup    -800    -800        1       1
      r         c      setup    -800    -800        1       1
      q2        c      setup    -200    -200        1       1

      Clock       Kind   WNS ps  TNS ps  Failing  Checks
      c           setup   -1000   -3700        5       5
      c           hold        0       0        0       0
      c           both    -1000   -3700        5       5
      all clocks  setup   -1000   -3700        5       5
      all clocks  hold        0       0        0       0
      all clocks  both    -1000   -3700        5       5

      Exception   Start     End  Cycles  Checks
      multicycle  *u/add    q1        2       1
      multicycle  a*        *         5       0
      multicycle  alu/*     *         2       2
      multicycle  alu/div*  q*        8       1

      FAIL: 5 of 5 checks failed at 5 endpoints, WNS -1000 ps, TNS -3700 ps

      """

    expect run_command("", input: input) == CommandResult { exit_code: 1, stdout }
  })
}

test "overlaps are harmless where a check is waived, or a narrower multicycle decides"
    with scenarios {
  with_tool(() => {
    input = """
      clock c 100
      multicycle a* * 2
      multicycle * q 3
      multicycle a q 4
      multicycle a2 q 9
      falsepath a2 *
      falsepath *2 q
      falsepath a2 *
      setup c a q 400 0
      setup c b q 300 0
      setup c a1 z 200 0
      hold c a2 q -9223372036854775808 9223372036854775807
      setup c a3x2 q 5000 0

      """

    stdout = """
      Clock       Kind   WNS ps  TNS ps  Failing  Checks
      c           setup       0       0        0       3
      c           hold        0       0        0       0
      c           both        0       0        0       3
      all clocks  setup       0       0        0       3
      all clocks  hold        0       0        0       0
      all clocks  both        0       0        0       3

      Exception   Start  End  Cycles  Checks
      multicycle  *      q         3       1
      multicycle  a*     *         2       1
      falsepath   *2     q         -       2
      falsepath   a2     *         -       1

      PASS: 0 of 3 checks failed, 2 waived

      """

    expect run_command("--strict", input: input) == CommandResult { exit_code: 0, stdout }
  })
}

test "only a star is special, and a pattern matches a whole name" with scenarios {
  with_tool(() => {
    input = """
      clock c 100
      falsepath r[0] *
      falsepath r? *
      falsepath ab*ba *
      falsepath x *
      multicycle r0 *z 1
      multicycle r0 y* 3
      setup c r0 z 101 0
      setup c r[0] z 10 0
      setup c aba z 2 0
      setup c abba z 20 0
      setup c xx z 4 0
      setup c * z 8 0

      """

    stdout = """
      Endpoint  Clock  Fails  WNS ps  TNS ps  Failing  Checks
      z         c      setup      -8     -15        4       4

      Clock       Kind   WNS ps  TNS ps  Failing  Checks
      c           setup      -8     -15        4       4
      c           hold        0       0        0       0
      c           both       -8     -15        4       4
      all clocks  setup      -8     -15        4       4
      all clocks  hold        0       0        0       0
      all clocks  both       -8     -15        4       4

      Exception   Start  End  Cycles  Checks
      multicycle  r0     *z        1       1
      multicycle  r0     y*        3       0
      falsepath   ab*ba  *         -       1
      falsepath   r?     *         -       0
      falsepath   r[0]   *         -       1
      falsepath   x      *         -       0

      Warning: no check matches the multicycle exception from r0 to y*
      Warning: no check matches the false path from r? to *
      Warning: no check matches the false path from x to *

      FAIL: 4 of 4 checks failed at 1 endpoint, WNS -8 ps, TNS -15 ps, 2 waived

      """

    expect run_command("", input: input) == CommandResult { exit_code: 1, stdout }
  })
}

test "a run whose checks are all waived fails" with scenarios {
  with_tool(() => {
    input = """
      checks 2
      clock c 100
      falsepath * *
      setup c a z 0 50
      hold c a z 0 50

      """

    stdout = """
      Clock       Kind   WNS ps  TNS ps  Failing  Checks
      c           setup       0       0        0       0
      c           hold        0       0        0       0
      c           both        0       0        0       0
      all clocks  setup       0       0        0       0
      all clocks  hold        0       0        0       0
      all clocks  both        0       0        0       0

      Exception  Start  End  Cycles  Checks
      falsepath  *      *         -       2

      FAIL: no check was timed, 2 waived

      """

    expect run_command("", input: input) == CommandResult { exit_code: 1, stdout }
  })
}

test "a check whose narrowest multicycles disagree is refused" with scenarios {
  with_tool(() => {
    write_file("design.txt", "clock c 100\nmulticycle a * 2\nmulticycle * long_name_q 3\n")
    write_file("run.txt", "setup c a z 0 0\nsetup c a long_name_q 0 0\n")
    expect run_command("design.txt run.txt") == refusal(
      "run.txt:2: this check's multicycles disagree: multicycle * long_name_q 3 and multicycle a * 2"
    )
  })
}

test "a disagreement shows long names whole, and sends no escape codes" with scenarios {
  with_tool(() => {
    long = "top/u1".repeat(5000)
    result = run_command(
      "",
      input: "clock c 1\nmulticycle * {long} 2\nmulticycle x\u{1b}[31my * 3\nhold c x\u{1b}[31my {long} 0 0\n",
    )
    expect result.exit_code == 2 and result.stdout == "" and not result.stderr.has('\u{1b}')
    expect result.stderr.contains(" * {long} 2 and ") and result.stderr.ends_with("y * 3\n")
  })
}

test "a waived check's clock must be defined" with scenarios {
  with_tool(() => {
    write_file("run.txt", "clock c 100\nfalsepath a *\nsetup c b z 0 50\nsetup nope a z 0 50\n")
    expect run_command("run.txt") == refusal("run.txt:4: this check's clock isn't defined")
  })
}

test "--keep-going names each bad check line, and reports on the rest" with scenarios {
  with_tool(() => {
    run = """
      setup core op_a mul_q 3000 950
      setup core in_a sum_q INF 950
      hold core op_a mul_q 1100 30
      setup core in_b sum_q 1010 950
      hold core in_b sum_q 20
      hold core in_c sum_q 40 99999999999999999999

      """

    stdout = """
      Endpoint  Clock  Fails  WNS ps  TNS ps  Failing  Checks
      sum_q     core   setup     -60     -60        1       1
      mul_q     core   setup     -50     -50        1       2

      Clock       Kind   WNS ps  TNS ps  Failing  Checks
      core        setup     -60    -110        2       2
      core        hold        0       0        0       1
      core        both      -60    -110        2       3
      all clocks  setup     -60    -110        2       2
      all clocks  hold        0       0        0       1
      all clocks  both      -60    -110        2       3

      Warning: 3 lines were left out

      FAIL: 2 of 3 checks failed at 2 endpoints, WNS -60 ps, TNS -110 ps

      """

    stderr = """
      slack: run.txt:2: {bad_time}
      slack: run.txt:5: {bad_fields}
      slack: run.txt:6: {bad_time}

      """

    write_file("design.txt", "clock core 1000\nmulticycle op_a mul_q 2\n")
    write_file("run.txt", run)
    expect run_command("--keep-going design.txt run.txt")
      == CommandResult { exit_code: 1, stdout, stderr }
    expect run_command("design.txt run.txt") == refusal("run.txt:2: {bad_time}")
  })
}

test "with no bad line, --keep-going changes nothing" with scenarios {
  with_tool(() => {
    input = """
      clock core 1000
      multicycle op_a mul_q 2
      setup core op_a mul_q 2950 950
      hold core op_a mul_q 1030 30

      """

    stdout = """
      Clock       Kind   WNS ps  TNS ps  Failing  Checks
      core        setup       0       0        0       1
      core        hold        0       0        0       1
      core        both        0       0        0       2
      all clocks  setup       0       0        0       1
      all clocks  hold        0       0        0       1
      all clocks  both        0       0        0       2

      PASS: 0 of 2 checks failed

      """

    expect run_command(each("", "--keep-going", "--keep-going --strict"), input: input)
      == CommandResult { exit_code: 0, stdout }
  })
}

test "a line that's left out counts as stated, and matches no exception" with scenarios {
  with_tool(() => {
    input = """
      checks 3
      clock io 800
      falsepath cfg[*] *
      multicycle pad_in rx_q 2
      setup io cfg[0] rx_q 5000 760
      setup io pad_in rx_q N/A 760
      hold io tx_d tx_q 25 30

      """

    stdout = """
      Endpoint  Clock  Fails  WNS ps  TNS ps  Failing  Checks
      tx_q      io     hold       -5      -5        1       1

      Clock       Kind   WNS ps  TNS ps  Failing  Checks
      io          setup       0       0        0       0
      io          hold       -5      -5        1       1
      io          both       -5      -5        1       1
      all clocks  setup       0       0        0       0
      all clocks  hold       -5      -5        1       1
      all clocks  both       -5      -5        1       1

      Exception  Start   End  Cycles  Checks
      falsepath  cfg[*]  *         -       1

      Warning: no check matches the multicycle exception from pad_in to rx_q
      Warning: 1 line was left out

      FAIL: 1 of 1 check failed at 1 endpoint, WNS -5 ps, TNS -5 ps, 1 waived

      """

    expect run_command("--keep-going", input: input)
      == CommandResult { exit_code: 1, stdout, stderr: "slack: stdin:6: {bad_time}\n" }
  })
}

test "--keep-going can't turn a violation into a pass" with scenarios {
  with_tool(() => {
    result = run_command(
      each("--keep-going", "--keep-going --strict"),
      input: "clock core 1000\nsetup core a q 900 950\nsetup core b q 9000 950 ps\n",
    )
    expect result.exit_code == 1 and result.stderr == "slack: stdin:3: {bad_fields}\n"
    expect result.stdout.ends_with(
      "\nWarning: 1 line was left out\n\nFAIL: 0 of 1 check failed, but 1 line was left out\n"
    )
  })
}

test "a line that's left out keeps a run from passing, even on a false path" with scenarios {
  with_tool(() => {
    input = """
      clock c 1000
      falsepath cfg *
      setup c a z 900 950
      setup c cfg z 990 950
      hold c cfg z INF 30

      """

    stdout = """
      Clock       Kind   WNS ps  TNS ps  Failing  Checks
      c           setup       0       0        0       1
      c           hold        0       0        0       0
      c           both        0       0        0       1
      all clocks  setup       0       0        0       1
      all clocks  hold        0       0        0       0
      all clocks  both        0       0        0       1

      Exception  Start  End  Cycles  Checks
      falsepath  cfg    *         -       1

      Warning: 1 line was left out

      FAIL: 0 of 1 check failed, but 1 line was left out, 1 waived

      """

    expect run_command("--keep-going", input: input)
      == CommandResult { exit_code: 1, stdout, stderr: "slack: stdin:5: {bad_time}\n" }
  })
}

test "with --keep-going, any other error still gives no report" with scenarios {
  with_tool(() => {
    expect run_command(
      "--keep-going",
      input: "clock core 1000\nmulticycle op_a mul_q two\nsetup core op_a mul_q 3000 950\n",
    ) == refusal("stdin:2: a cycle count must be a whole number, at least 1, that fits in 64 bits")

    expect run_command(
      "--keep-going",
      input: "clock core 1000\nsetup core a q INF 950\nsetup core b q 990 950\nsetup cor c q 900 950\n",
    ) == refusal("stdin:2: {bad_time}\nslack: stdin:4: this check's clock isn't defined")

    unmatched = "no check matches the multicycle exception from op_a to mul_q"
    expect run_command(
      "--strict --keep-going",
      input: "clock core 1000\nmulticycle op_a mul_q 2\nsetup core op_a mul_q 3000 950 ps\nsetup core b q 990 950\n",
    ) == refusal("stdin:3: {bad_fields}\nslack: {unmatched}")

    write_file("design.txt", "checks 2\nclock core 1000\n")
    write_file("run.txt", "setup core b q 990 950\nhold core b q 4")
    expect run_command("--keep-going design.txt run.txt")
      == refusal("run.txt:2: {bad_fields}\nslack: run.txt:2: {cut_short}")
  })
}

test "the help covers the count, the options, patterns and false paths" with scenarios {
  with_tool(() => {
    help = run_command("--help").stdout
    expect help.contains("checks N") and help.contains("--strict") and help.contains("--keep-going")
    expect help.contains("falsepath START END") and help.contains("* matches any run")
  })
}
