import ./report

fn source(name: Str, text: Str) -> Source { Source { name, contents: copy text.bytes } }

fn error_of(text: Str) -> Text {
  _ = load([source("good", "clock core 10\nmulticycle a b 2\n"), source("bad", text)]) catch e {
    return "{e}"
  }

  "no error"
}

test "clocks and multicycles may come after their checks, in another source" {
  ledger = load([
    source("checks", "setup core a b 50 10"),
    source("rules", "multicycle a b 3\nclock core 10\n"),
  ])
  expect ledger.totals.both.total == -10
}

test "a Windows file loads" {
  ledger = load([source("in", "\u{feff}clock core 10\r\n\r\nhold core a b 1 3\r\n")])
  expect ledger.totals.hold.total == -2
}

test "an error names its source and line" {
  expect error_of("\n# note\nclock io") == "bad:3: expected clock NAME PERIOD"
  expect error_of("clock core 11") == "bad:1: this clock already has a period of 10"
  expect error_of("multicycle a b 3") == "bad:1: this path already has a cycle count of 2"
  expect error_of("hold core a b 1 1\nhold io a b 1 1") == "bad:2: this check's clock isn't defined"
  expect error_of("setup core a b 0 9223372036854775807")
    == "bad:1: this check's slack, or the total with it, doesn't fit in 64 bits"
}

test "a disagreement names its check and the same two multicycles, whatever their order" {
  rules: List<Text> = [
    "multicycle x* * 2\n",
    "multicycle * q 3\n",
    "multicycle * *r* 9\n",
    "multicycle *y * 3\n",
  ]
  for ordered in [rules, rules.reversed()] {
    expect error_of("hold core xy q 1 1\n{ordered.join("")}")
      == "bad:1: this check's multicycles disagree: multicycle * q 3 and multicycle x* * 2"
  }
}

test "a pattern can't be given two counts, even if it matches no check" {
  expect error_of("multicycle x* * 2\nmulticycle x* * 3")
    == "bad:2: this path already has a cycle count of 2"
}

test "a count may be repeated, but not changed" {
  check = "hold core a b 1 1\n"
  expect error_of("checks 2\n{check}{check}checks 2\n") == "no error"
  expect error_of("checks 2\n{check}{check}checks 3\n")
    == "bad:4: this line's count of checks is 3, but the run has 2"
  expect error_of("checks 1\n{check}{check}checks 2\n")
    == "bad:1: this line's count of checks is 1, but the run has 2"
}

test "a waived check counts toward a run's count, and a false path doesn't" {
  run = "falsepath a *\nhold core a b 1 1\nhold core b b 1 1\n"
  expect error_of("checks 2\n{run}") == "no error"
  expect error_of("checks 1\n{run}") == "bad:1: this line's count of checks is 1, but the run has 2"
}

test "a run that states its count and has no checks is refused" {
  expect error_of("checks 1\n") == "bad:1: this line's count of checks is 1, but the run has 0"
}

test "with a count, even a source that has no checks must end its last line" {
  run = "clock core 10\nhold core a b 1 1\n"
  rest = source("rest", each("multicycle a b 1", "# note", " ", "\r", "\u{feff}"))
  expect load([rest, source("run", run)]).meets_timing()
  expect load([rest, source("run", "{run}checks 1\n")]) fails LoadError {
    source: "rest",
    line: 1,
    problem: :unfinished_line,
  }

  expect error_of("hold core a b 1 1\nchecks 1")
    == "bad:2: this line may have been cut short, as it doesn't end in LF or CR LF"
}

// The errors that a load which keeps going passes over, and then its own error or its counts.
fn kept_going(contents: [u8]) -> List<Text> {
  sources = [source("good", "clock core 10\n"), Source { name: "bad", contents: copy contents }]
  var said = List<Text>()
  ledger = load(sources, keep_going: true, on_left_out: e => said.push("{e}")) catch e {
    return said + ["stopped at {e}"]
  }

  said + ["{ledger.totals.both.checks} timed, {ledger.left_out} left out"]
}

test "a bad check line is left out, with the error that would have stopped the load" {
  kind = each("setup", "hold", " \thold")
  fields = each(
    "",
    "core a b 1",
    "core a b 1 2 ps",
    "core a #b 1 2",
    "core a b INF 2",
    "core a b 1 N/A\r",
    "core a b 1.5 2.5",
    "core a b 9223372036854775808 0",
    "core a b 0 -9223372036854775809",
    "undefined a b INF 2",
  )
  run = "hold core a b 1 1\n{kind} {fields}\nhold core a b 1 1\n"
  expect kept_going(run) == [error_of(run), "2 timed, 1 left out"]
}

test "a check that can be understood isn't left out" {
  time = each("9223372036854775807", "-9223372036854775808", "+1", "-0", "0".repeat(30))
  expect kept_going("hold core INF N/A {time} {time} # INF\r\n") == ["1 timed, 0 left out"]
}

test "any other error stops a load that keeps going" {
  run = each(
    "Setup core a b INF 2",
    "setup# core a b INF 2",
    "checks INF",
    "clock io",
    "clock core 11",
    "multicycle a b INF",
    "falsepath a",
    "setup core a b 1 2\rsetup core a b 9 2",
    "setup io a b 1 2",
    "setup core a b -9223372036854775808 1",
    "multicycle x * 2\nmulticycle * y 3\nhold core x y 1 1",
  )
  expect kept_going(run) == ["stopped at {error_of(run)}"]
  expect kept_going(concat(["setup core a b INF ", [0xff]]))
    == ["stopped at bad:1: the line isn't UTF-8"]
}

test "a line that's left out counts toward a run's count, and still has to be finished" {
  left_out = "bad:2: expected setup or hold, then CLOCK START END ARRIVAL REQUIRED"
  expect kept_going("checks 2\nhold\nhold core a b 1 1\n") == [left_out, "1 timed, 1 left out"]
  expect kept_going("checks 1\nhold\nhold core a b 1 1\n")
    == [left_out, "stopped at bad:1: this line's count of checks is 1, but the run has 2"]
  expect kept_going("checks 1\nhold") == [
    left_out,
    "stopped at bad:2: this line may have been cut short, as it doesn't end in LF or CR LF",
  ]
}

type Required = Int where 0 <= it <= 120
type Line = check(Required) | comment | blank
type Lines = List<Line> where it.size <= 4
type Files = List<Lines> where it.size <= 3

fn text_of(lines: [Line], ending: Str) -> Text {
  lines
    .map(line => match line {
      :check(required) => "hold core a b 20 {required}{ending}"
      :comment => "# hold core a b 0 1{ending}"
      :blank => "{ending}"
    })
    .join("")
}

// None if the sources are refused.
fn report_on(sources: [Source]) -> Text? {
  ledger = load(sources) catch _ { return none }
  report.render(ledger)
}

test "a run that states its count has its whole report or none, wherever a file is cut" (
  files: Files,
  has_cr: Bool,
) {
  ending = if has_cr { "\r\n" } else { "\n" }
  rules = source("rules", "clock core 10\nhold core a b 20 20\n")
  run = [rules] + files.map(lines => source("checks", text_of(lines, ending)))
  checks = 1 + files.sum(lines => lines.count(line => line is :check(_)))
  count = source("count", "checks {checks}{ending}")
  whole = report.render(load(run))
  expect report_on(run + [count]) == whole

  for at, lines in files {
    // Only a cut that's between lines, and after the file's last check, loses nothing.
    harmless = List
      .filled_by(lines.size + 1, kept => kept)
      .filter(kept => not lines[kept..].any(line => line is :check(_)))
      .map(kept => text_of(lines[..kept], ending).size)

    for size in 0..run[1 + at].contents.size {
      var cut = copy run
      cut[1 + at].contents.truncate(size)
      expected: Text? = if harmless.has(size) { whole } else { none }
      expect report_on([count] + cut) == expected
      expect report_on(cut + [count]) == expected
    }
  }
}
