// A quick way to rule out most of the patterns that don't match a name, without searching the name
// for each of them.

import ./pattern { matches }

// Each run of three bytes in a text sets one of these 256 bits, unless the run has a star.
pub type Signature { words: [u64; 4] }

type Bit = Int where 0 <= it < 256

spec fn Signature.has(self, bit: Bit) -> Bool { ((@words[bit / 64] >> (bit % 64)) & 1) == 1 }

// A run is hashed as a number in this base, the usual one for short text. It's odd, so runs that
// differ in just one byte get different bits. Any other hash would give the same matches, but might
// rule out fewer patterns.
const hash_base = 31

fn bit_for(first: u8, second: u8, third: u8) -> Bit? {
  if first == '*' or second == '*' or third == '*' { return none }
  (Int(first) * hash_base * hash_base + Int(second) * hash_base + Int(third)) % 256
}

// Whether a run that ends before `limit` sets this bit.
spec fn sets(text: [u8], limit: Int, bit: Bit) -> Bool {
  any end in 2..min(limit, text.size) { bit_for(text[end - 2], text[end - 1], text[end]) == bit }
}

pub spec fn Signature.is_of(self, text: [u8]) -> Bool {
  every bit: Bit { @has(bit) == sets(text, text.size, bit) }
}

pub fn Signature.of(text: [u8]) -> Signature {
  claim result.is_of(text)

  var signature = Signature { words: [0; 4] }
  for end in 2..text.size {
    if bit_for(text[end - 2], text[end - 1], text[end]) is some(bit) { signature.add(bit) }
  }

  signature
}

fn Signature.add(edit self, bit: Bit) {
  claim every other: Bit { @has(other) == (other == bit or (old self).has(other)) }

  @words[bit / 64] |= u64(1) << (bit % 64)
}

// Whether the other has all of this one's bits.
pub fn Signature.is_part_of(self, other: Signature) -> Bool {
  var missing = u64(0)
  for i in 0..4 { missing |= @words[i] & ~other.words[i] }
  missing == 0
}

// A pattern is never ruled out for a name that it matches.
pub proof fn keeps_every_match(pattern: [u8], name: [u8], needed: Signature, found: Signature) {
  require needed.is_of(pattern) and found.is_of(name)

  claim if matches(pattern, name) { needed.is_part_of(found) }

  if matches(pattern, name) {
    prove every bit: Bit {
      if needed.has(bit) { found.has(bit) }
    } by {
      prove every end in 2..pattern.size {
        if bit_for(pattern[end - 2], pattern[end - 1], pattern[end]) == bit {
          sets(name, name.size, bit)
        }
      } by {
        run_is_in_name(pattern, name, end)
      }
    }

    prove every i in 0..4 { (needed.words[i] & ~found.words[i]) == 0 }
  }
}

spec fn has_run_at(name: [u8], at: Int, pattern: [u8], end: Int) -> Bool {
  2 <= at < name.size
    and 2 <= end < pattern.size
    and name[at - 2] == pattern[end - 2]
    and name[at - 1] == pattern[end - 1]
    and name[at] == pattern[end]
}

proof fn run_is_in_name(pattern: [u8], name: [u8], end: Int) {
  require matches(pattern, name) and 2 <= end < pattern.size
  require pattern[end - 2] != '*' and pattern[end - 1] != '*' and pattern[end] != '*'
  decreases pattern.size + name.size

  claim any at in 2..name.size { has_run_at(name, at, pattern, end) }

  // A run at the pattern's start is at the name's start. For any other, follow the match a step.
  if end == 2 { return }
  if pattern[0] != '*' {
    run_is_in_name(pattern[1..], name[1..], end - 1)
  } else if matches(pattern[1..], name) {
    run_is_in_name(pattern[1..], name, end - 1)
  } else {
    run_is_in_name(pattern, name[1..], end)
  }
}
