// Files that are named twice, or that change during a run. The scripts in test/ try real ones.

import file_details
import io
import sim
import system
import server/scenarios { CommandResult, run_command, write_file }
import ../main { refusal, with_tool }

test "a file that's named twice is refused" with scenarios {
  with_tool(() => {
    write_file("run.txt", each("clock c 1000\nsetup c a z 1010 950\n", ""))
    expect run_command("run.txt ./run.txt")
      == refusal("./run.txt: this file is already named as run.txt")
  })
}

test "a file that's named twice is refused, even if that makes up the count" with scenarios {
  with_tool(() => {
    write_file("a", "checks 3\nclock c 1000\nsetup c a z 900 950\n")
    write_file("run/b", "hold c a z 40 30\n")
    expect run_command("a run/b run/../a") == refusal("run/../a: this file is already named as a")
  })
}

test "different files with the same text each count" with scenarios {
  with_tool(() => {
    for name in ["one.txt", "two.txt"] {
      write_file(name, "clock c 1000\nmulticycle a zz 2\nsetup c a z 1010 950")
    }

    stdout = """
      Endpoint  Clock  Fails  WNS ps  TNS ps  Failing  Checks
      z         c      setup     -60    -120        2       2

      Clock       Kind   WNS ps  TNS ps  Failing  Checks
      c           setup     -60    -120        2       2
      c           hold        0       0        0       0
      c           both      -60    -120        2       2
      all clocks  setup     -60    -120        2       2
      all clocks  hold        0       0        0       0
      all clocks  both      -60    -120        2       2

      Warning: no check matches the multicycle exception from a to zz

      FAIL: 2 of 2 checks failed at 1 endpoint, WNS -60 ps, TNS -120 ps

      """

    expect run_command("one.txt two.txt") == CommandResult { exit_code: 1, stdout }
  })
}

test "files that don't change are accepted, even an empty one and a copy" with scenarios {
  with_tool(() => {
    write_file("a", "checks 2\nclock c 1000\n")
    write_file("none", "")
    for name in ["run/b", "run/copy"] { write_file(name, "hold c a z 40 30\n") }
    stdout = """
      Clock       Kind   WNS ps  TNS ps  Failing  Checks
      c           setup       0       0        0       0
      c           hold        0       0        0       2
      c           both        0       0        0       2
      all clocks  setup       0       0        0       0
      all clocks  hold        0       0        0       2
      all clocks  both        0       0        0       2

      PASS: 0 of 2 checks failed

      """

    expect run_command("a none run/b run/copy") == CommandResult { exit_code: 0, stdout }
  })
}

type Twin = left | middle | right

table Spelling | prefix: Str {
  plain        | ""
  dotted       | "./"
  roundabout   | "folder/../"
  absolute     | "/here/"
  symlink      | "soft-"
  hard_link    | "hard-"
}

data Naming { twin: Twin, spelling: Spelling }
type Namings = List<Naming> where it.size <= 4

fn Naming.name(self) -> Text { "{@spelling.prefix}{@twin.name}" }

// Makes each twin anew, with both of its links.
fn make_twins(contents: fn(Twin) -> Text) {
  write_file("folder/other", "")
  for twin in Twin.all {
    text = contents(twin)
    scenarios.main_host().run_function(() => {
      for prefix in ["", "soft-", "hard-"] { io.remove("./{prefix}{twin.name}") }
      io.save("./{twin.name}", text)
      here = io.Folder.open_to_edit(".")
      file_details.make_symlink_below(here, "soft-{twin.name}", twin.name)
      file_details.make_hard_link_in(here, twin.name, "hard-{twin.name}")
    })
  }
}

test "each file is counted once or the run is refused, however its files are named" (
  namings: Namings,
) with scenarios {
  with_tool(() => {
    make_twins(_ => "hold core a b 20 30\n")
    result = run_command("clocks {namings.map(naming => naming.name()).join(" ")}")
    for at, naming in namings {
      earlier = namings[..at].first_where(other => other.twin == naming.twin) else continue
      expect result == refusal("{naming.name()}: this file is already named as {earlier.name()}")
      return
    }

    expect result == run_command("clocks {namings.map(naming => naming.twin.name).join(" ")}")
    expect result.exit_code == 1
    expect namings.is_empty() or result.stdout.ends_with(" TNS {-10 * namings.size} ps\n")
  })
}

// Runs the command with the files changed just before its first file operation, then just before
// its second, and so on until it has no more. `reset` puts the files back before each run. Every
// result has to be that of the files before the change or after it, or one of the refusals.
fn expect_no_mix(command: Str, refusals: [CommandResult], reset: fn(), change: concurrent fn()) {
  reset()
  before = run_command(command)
  change()
  after = run_command(command)

  var operation = 0
  loop {
    operation += 1
    reset()
    (result, changed) =
      sim.pause_at_file_operation(operation, 1m, () => run_command(command), _ => change())
    expect result == before or result == after or refusals.has(result)

    // A change that comes before the first operation, or after the last, is no reason to refuse.
    if operation == 1 { expect result == after }
    if changed is none {
      expect result == before
      return
    }
  }
}

fn expect_no_mix_of_texts(before: Str, after: Str) {
  expect_no_mix(
    "clocks run",
    refusals: [refusal("\"run\": it has changed since it was read")],
    reset: () => write_file("run", before),
    change: () => write_file("run", after),
  )
}

test "a failing run that's overwritten by another while it's read doesn't pass" with scenarios {
  // The start of the first and the end of the second would pass.
  passing = "setup core a b 100 950\n".repeat(4000)
  failing = "setup core a b 999 950\n"
  with_tool(() => expect_no_mix_of_texts(passing + failing, failing + passing))
}

type Arrival = Int where 0 <= it <= 1999
type Arrivals = List<Arrival> where it.size <= 6

// The lines are long, so that even a few checks take several reads.
fn run_of(arrivals: Arrivals) -> Text {
  arrivals
    .map(arrival => "setup core a b {arrival.zero_pad(4)} 950 #{"x".repeat(20_000)}\n")
    .join("")
}

test "a report is that of a file as it was before a write or after it, and never of a mix" (
  before: Arrivals,
  after: Arrivals,
) with scenarios {
  with_tool(() => expect_no_mix_of_texts(run_of(before), run_of(after)))
}

// What a rerun or a sync tool may do to the twins.
type Change =
  | overwrite(Twin)
  | replace_by_copy(Twin)
  | remove(Twin)
  | move(from: Twin, to: Twin)
  | move_link(from: Twin, to: Twin)

type Changes = List<Change> where it.size <= 3

fn Change.make(self) {
  match self {
    :overwrite(twin) => io.open_to_write("./{twin.name}").write_at(0, "hold core a b 10 90\n")
    :replace_by_copy(twin) => {
      file_details.copy_with_times("./{twin.name}", "new")
      io.rename("new", "./{twin.name}")
    }
    :remove(twin) => io.remove("./{twin.name}")
    :move(from, to) => io.rename("./{from.name}", "./{to.name}")
    :move_link(from, to) => {
      io.remove("./soft-{from.name}")
      file_details.make_symlink_below(io.Folder.open_to_edit("."), "soft-{from.name}", to.name)
    }
  }
}

// A change to a file that's no longer there does nothing.
fn make_changes(changes: Changes) {
  scenarios.main_host().run_function(() => {
    for change in changes {
      change.make() catch io.Error { reason: :missing, .. } {}
    }
  })
}

fn make_distinct_twins() { make_twins(twin => "hold core a b 2{Int(twin)} 30\n") }

fn stats_of(names: [Text]) -> List<io.Stat?> {
  scenarios.main_host().run_function(() => names.map(name => io.stat(system.any_path(name))))
}

// Every error that's true of these names, given what they led to before and after a change.
fn true_refusals(names: [Text], before: [io.Stat?], after: [io.Stat?]) -> List<CommandResult> {
  var errors = List<Text>()
  for at, name in names {
    if before[at] != after[at] { errors.push("\"{name}\": it has changed since it was read") }
    if after[at] is none { errors.push("\"{name}\": no such file or folder") }
    for stats in [before, after] {
      stat = stats[at] else continue
      for earlier in 0..at {
        if stats[earlier] is some(other) and other.is_same_file(stat) {
          errors.push("{name}: this file is already named as {names[earlier]}")
        }
      }
    }
  }

  errors.map(error => refusal(error))
}

test "whatever happens to the files, a report is of them all at one moment and an error is true" (
  namings: Namings,
  changes: Changes,
) with scenarios {
  with_tool(() => {
    names = namings.map(naming => naming.name())
    make_distinct_twins()
    stats_before = stats_of(names)
    make_changes(changes)
    expect_no_mix(
      "clocks {names.join(" ")}",
      refusals: true_refusals(names, stats_before, stats_of(names)),
      reset: make_distinct_twins,
      change: () => make_changes(changes),
    )
  })
}
