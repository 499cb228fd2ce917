// A quick way to rule out most of the patterns that don't match a name, without searching the name
// for each of them.

import ./pattern { matches }

// Each run of three bytes in a text sets one of these 256 bits, unless the run has a star.
pub type Signature { words: [u64; 4] }

pub fn Signature.of(text: [u8]) -> Signature {
  var words = [u64(0); 4]
  for end in 2..text.size {
    if text[end - 2] == '*' or text[end - 1] == '*' or text[end] == '*' { continue }
    bit = (Int(text[end - 2]) * 961 + Int(text[end - 1]) * 31 + Int(text[end])) % 256
    words[bit / 64] |= u64(1) << (bit % 64)
  }

  Signature { words }
}

// Whether the other has all of this one's bits.
pub fn Signature.is_part_of(self, other: Signature) -> Bool {
  var missing = u64(0)
  for i in 0..4 { missing |= @words[i] & ~other.words[i] }
  missing == 0
}

// A pattern is never ruled out for a name that it matches.
pub proof fn keeps_every_match(pattern: [u8], name: [u8]) {
  claim if matches(pattern, name) { Signature.of(pattern).is_part_of(Signature.of(name)) }
}
