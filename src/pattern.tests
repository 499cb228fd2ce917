fn accepts(pattern: Str, name: Str) -> Bool { Pattern(pattern).accepts(name) }

test "a star matches any run of characters, including none and slashes" {
  expect accepts("alu/*", each("alu/", "alu/q", "alu/mul/res[1]", "alu/*"))
  expect accepts("*/u*_reg[*]", "top/u1/ÿ_reg[12]")
  expect accepts(each("*", "**", "a**", "*a*"), "a")
}

test "a pattern has to match the whole name" {
  expect not accepts("x", each("xx", "ax", "xa", "X"))
  expect not accepts("a*b", each("xab", "abx"))
}

test "two parts of a pattern can't share a character" {
  expect not accepts(each("ab*ba", "*ab*ba", "ab*ba*", "*ab*ba*"), "aba")
  expect accepts(each("ab*ba", "*ab*ba", "ab*ba*", "*ab*ba*"), "abba")
}

test "nothing else is special, and nor is a star in the name" {
  expect accepts("r[0]", "r[0]") and not accepts("r[0]", "r0")
  expect accepts("r?", "r?") and not accepts("r?", "r0")
  expect accepts(`r\*`, `r\0`) and not accepts(`r\*`, "r*")
  expect not accepts("a", "*") and not accepts("ab*", "a*")
}

test "many stars don't stall a match" {
  name = "a".repeat(100_000)
  expect not accepts("{"*a".repeat(5000)}*b*", name)
  expect accepts("{"*a".repeat(5000)}{"*".repeat(100_000)}", name)
}

table Symbol | label: Str {
  star       | "*"
  a          | "a"
  b          | "b"
  wide       | "ÿ"
}

type Symbols = List<Symbol> where it.size <= 8

fn text_of(symbols: [Symbol]) -> Text { symbols.map(symbol => symbol.label).join("") }

// Tries every run of whole characters for every star.
fn slowly_matches(pattern: [Symbol], name: [Symbol]) -> Bool {
  first = pattern.first() else return name.is_empty()
  if first is not :star {
    return name.first() == first and slowly_matches(pattern[1..], name[1..])
  }

  for run in 0..=name.size {
    if slowly_matches(pattern[1..], name[run..]) { return true }
  }

  false
}

test "a pattern accepts just the names that a slow search does" (pattern: Symbols, name: Symbols) {
  expect accepts(text_of(pattern), text_of(name)) == slowly_matches(pattern, name)
}

test "a pattern accepts whatever is put in place of its stars" (pattern: Symbols, run: Symbols) {
  expect accepts(text_of(pattern), text_of(pattern).replace("*", text_of(run)))
}
