// A pattern for a name, in which `*` matches any run of characters and nothing else is special.

part proofs/pattern

// Bytes will do for characters, since no UTF-8 character's bytes can be found inside another's.
pub spec fn matches(pattern: [u8], name: [u8]) -> Bool {
  decreases pattern.size + name.size

  if pattern.is_empty() { return name.is_empty() }
  if pattern[0] == '*' {
    return matches(pattern[1..], name) or (name.size > 0 and matches(pattern, name[1..]))
  }

  name.size > 0 and name[0] == pattern[0] and matches(pattern[1..], name[1..])
}

pub proof fn plain_pattern_matches_only_itself(pattern: [u8], name: [u8]) {
  require not pattern.has('*')

  claim matches(pattern, name) == (name == pattern)
}

// A pattern that's within another, by its spelling, matches no name that the other doesn't.
pub proof fn matching_is_transitive(outer: [u8], inner: [u8], name: [u8]) {
  decreases outer.size + inner.size + name.size

  claim if matches(outer, inner) and matches(inner, name) { matches(outer, name) }

  if outer.size > 0 { matching_is_transitive(outer[1..], inner, name) }
  if inner.size > 0 { matching_is_transitive(outer, inner[1..], name) }
  if name.size > 0 { matching_is_transitive(outer, inner, name[1..]) }
  if inner.size > 0 and name.size > 0 {
    matching_is_transitive(outer, inner[1..], name[1..])
    if outer.size > 0 { matching_is_transitive(outer[1..], inner[1..], name[1..]) }
  }
}

// A pattern that has been cut at its stars, to be tried on many names.
pub type Pattern {
  pub readonly text: ProofOnly<Text>,
  head: List<u8>,          // before the first star
  blocks: List<List<u8>>,  // between the stars
  tail: List<u8>?,         // after the last star, or none if there's no star
}
  claim match @text.bytes.find('*') {
    none => @head == @text and @tail is none
    some(star) => @head == @text.bytes[..star]
      and @blocks == blocks_of(@text.bytes[star + 1..])
      and @tail == tail_of(@text.bytes[star + 1..])
  }

pub fn Pattern.new(text: Text) -> Pattern {
  claim result.text == text

  (head, after_star) = text.bytes.cut('*')
  var rest = after_star else return Pattern { text: proof_only(text), head, blocks: [], tail: none }
  var blocks = List<List<u8>>()
  spec whole = rest
  while rest.find('*') is some(star) {
    invariant blocks_of(whole) == blocks + blocks_of(rest) and tail_of(whole) == tail_of(rest)

    // Each block that's kept uses up some of a name, so more stars than that cost nothing.
    if star > 0 { blocks.push(rest[..star]) }
    rest = rest[star + 1..]
  }

  Pattern { text: proof_only(text), head, blocks, tail: rest }
}

// The first place for a block leaves the most room for the others, so no other is ever tried.
pub fn Pattern.accepts(self, name: [u8]) -> Bool {
  claim result == matches(@text, name)

  proof if @text.bytes.find('*') is some(star) {
    cut_at_star(@text, star, name)
    if star <= name.size { blocks_fit(@text.bytes[star + 1..], name[star..]) }
  } else {
    plain_pattern_matches_only_itself(@text, name)
  }

  var rest = name.strip_prefix(@head) else return false
  tail = @tail else return rest.is_empty()
  if not rest.ends_with(tail) { return false }
  for at, block in @blocks {
    invariant matches(@text, name) == fits(@blocks[at..], tail, rest)

    found = rest.find_bytes(block) else return false
    rest = rest[found + block.size..]
  }

  rest.size >= tail.size
}
