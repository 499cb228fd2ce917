expect parse("checks 417") == :count(417)
expect parse("clock core 1000") == :clock("core", 1000)

expect parse("multicycle u/a[0] u/b#1 3")
  == :multicycle(Patterns { start: "u/a[0]", end: "u/b#1" }, 3)

expect parse("falsepath cfg[*] *") == :false_path(Patterns { start: "cfg[*]", end: "*" })

test "a check reads back as it was written" (kind: Kind, arrival: Int, required: Int) {
  route = Route { start: "a", end: "b" }
  expect parse("{kind.name} core a b {arrival} {required}")
    == :check(Check { kind, clock: "core", route, arrival, required })
}

test "spacing and comments are ignored" {
  expect parse(each("", " \t\r", "# clock a 1", "  #")) is none
  expect parse(['#', 0xff]) is none
  expect parse("\tclock   core\t5  # the main one\r") == :clock("core", 5)
}

test "a line with the wrong fields is refused" {
  expect parse("Setup core a b 1 2") fails :unknown_keyword
  expect parse(each("checks", "checks 1 2", "checks #1")) fails :count_fields
  expect parse(each("clock", "clock core", "clock core 1 2")) fails :clock_fields
  expect parse(each("multicycle a 2", "multicycle a b 2 3")) fails :multicycle_fields
  expect parse(each("falsepath", "falsepath a", "falsepath a b 2")) fails :false_path_fields
  expect parse(
    each("hold core a b 1", "hold core a b 1 2 3", "hold core a #b 1 2")
  ) fails :check_fields
  expect parse(['a', 0xff]) fails :not_utf8
  expect parse("# old Mac\rsetup core a b 9 1") fails :carriage_return
}

test "a number that's out of range, or not whole, is refused" {
  bad = each("1.5", "1ns", "1e3", "9223372036854775808")
  expect parse("setup core a b {bad} 0") fails :bad_time
  expect parse("setup core a b 0 {bad}") fails :bad_time
  for number in [bad, "0", "-1"] {
    expect parse("checks {number}") fails :bad_count
    expect parse("clock core {number}") fails :bad_period
    expect parse("multicycle a b {number}") fails :bad_cycles
  }
}
