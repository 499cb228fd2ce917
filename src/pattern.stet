// A pattern for a name, in which `*` matches any run of characters and nothing else is special.

// Bytes will do for characters, since no UTF-8 character's bytes can be found inside another's.
pub spec fn matches(pattern: [u8], name: [u8]) -> Bool {
  decreases pattern.size + name.size

  if pattern.is_empty() { return name.is_empty() }
  if pattern[0] == '*' {
    return matches(pattern[1..], name) or (name.size > 0 and matches(pattern, name[1..]))
  }

  name.size > 0 and name[0] == pattern[0] and matches(pattern[1..], name[1..])
}

// A pattern that has been cut at its stars, to be tried on many names.
pub type Pattern {
  pub readonly text: Text,
  head: List<u8>,          // before the first star
  blocks: List<List<u8>>,  // between the stars
  tail: List<u8>?,         // after the last star, or none if there's no star
}

pub fn Pattern.new(text: Text) -> Pattern {
  claim result.text == text

  (head, after_star) = text.bytes.cut('*')
  var rest = after_star else return Pattern { text, head, blocks: [], tail: none }
  var blocks = List<List<u8>>()
  while rest.find('*') is some(star) {
    // Each block that's kept uses up some of a name, so more stars than that cost nothing.
    if star > 0 { blocks.push(rest[..star]) }
    rest = rest[star + 1..]
  }

  Pattern { text, head, blocks, tail: rest }
}

// The first place for a block leaves the most room for the others, so no other is ever tried.
pub fn Pattern.accepts(self, name: [u8]) -> Bool {
  claim result == matches(@text, name)

  var rest = name.strip_prefix(@head) else return false
  tail = @tail else return rest.is_empty()
  if not rest.ends_with(tail) { return false }
  for block in @blocks {
    found = rest.find_bytes(block) else return false
    rest = rest[found + block.size..]
  }

  rest.size >= tail.size
}
