fn source(name: Str, text: Str) -> Source { Source { name, contents: copy text.bytes } }

fn error_of(text: Str) -> Text {
  _ = load([source("good", "clock core 10\nmulticycle a b 2\n"), source("bad", text)]) catch e {
    return "{e}"
  }

  "no error"
}

test "clocks and exceptions may come after their checks, in another source" {
  ledger = load([
    source("checks", "setup core a b 50 10"),
    source("rules", "multicycle a b 3\nclock core 10\n"),
  ])
  expect ledger.totals.both.total == -10
}

test "a Windows file loads" {
  ledger = load([source("in", "\u{feff}clock core 10\r\n\r\nhold core a b 1 3\r\n")])
  expect ledger.totals.hold.total == -2
}

test "an error names its source and line" {
  expect error_of("\n# note\nclock io") == "bad:3: expected clock NAME PERIOD"
  expect error_of("clock core 11") == "bad:1: this clock already has a period of 10"
  expect error_of("multicycle a b 3") == "bad:1: this path already has a cycle count of 2"
  expect error_of("hold core a b 1 1\nhold io a b 1 1") == "bad:2: this check's clock isn't defined"
  expect error_of("setup core a b 0 9223372036854775807")
    == "bad:1: this check's slack, or the total with it, doesn't fit in 64 bits"
}
