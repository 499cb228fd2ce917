fn may_match(pattern: [u8], name: [u8]) -> Bool {
  Signature.of(pattern).is_part_of(Signature.of(name))
}

test "a pattern is ruled out by a part that the name lacks" {
  expect may_match("*/u12/*", "top/u12/q_reg[3]")
  expect not may_match("*/u12/*", "top/u13/q_reg[3]")
}

test "a pattern isn't ruled out for a name that it matches" (parts: List<List<u8>>, run: List<u8>) {
  expect may_match(parts.join("*".bytes), parts.join(run))
}
