// Why placing each block at its first match is the same as trying every run for every star.

part of pattern

// Whether the name matches a star and then the rest of a pattern.
spec fn matches_later(rest: [u8], name: [u8]) -> Bool {
  any skipped in 0..=name.size { matches(rest, name[skipped..]) }
}

// What's between the stars, in the part of a pattern that follows a star.
spec fn blocks_of(rest: [u8]) -> List<List<u8>> {
  decreases rest.size

  star = rest.find('*') else return []
  if star == 0 { blocks_of(rest[star + 1..]) } else { [rest[..star]] + blocks_of(rest[star + 1..]) }
}

spec fn tail_of(rest: [u8]) -> [u8] {
  decreases rest.size

  star = rest.find('*') else return rest
  tail_of(rest[star + 1..])
}

// Whether the name still ends with the tail, once each block has been put in its first place.
spec fn fits(blocks: [List<u8>], tail: [u8], name: [u8]) -> Bool {
  decreases blocks.size
  claim if result { name.ends_with(tail) }

  block = blocks.first() else return name.ends_with(tail)
  found = name.find_bytes(block) else return false
  fits(blocks[1..], tail, name[found + block.size..])
}

proof fn cut_at_star(pattern: [u8], star: Int, name: [u8]) {
  require pattern.find('*') == star

  claim matches(pattern, name)
    == (name.starts_with(pattern[..star]) and matches_later(pattern[star + 1..], name[star..]))
}

proof fn star_takes_more(rest: [u8], name: [u8], from: Int, to: Int) {
  require 0 <= from <= to <= name.size and matches_later(rest, name[to..])

  claim matches_later(rest, name[from..])
}

proof fn first_place_is_best(rest: [u8], star: Int, name: [u8]) {
  require rest.find('*') == star

  claim matches_later(rest, name)
    == (name.find_bytes(rest[..star]) is some(found)
      and matches_later(rest[star + 1..], name[found + star..]))

  prove every at in 0..=name.size {
    matches(rest, name[at..])
      == (appears_at(name, rest[..star], at) and matches_later(rest[star + 1..], name[at + star..]))
  } by {
    cut_at_star(rest, star, name[at..])
  }

  if name.find_bytes(rest[..star]) is some(found) {
    prove every at in 0..=name.size {
      if matches(rest, name[at..]) { matches_later(rest[star + 1..], name[found + star..]) }
    } by {
      star_takes_more(rest[star + 1..], name, found + star, at + star)
    }

    prove if matches_later(rest[star + 1..], name[found + star..]) { matches(rest, name[found..]) }
  }
}

proof fn blocks_fit(rest: [u8], name: [u8]) {
  decreases rest.size

  claim matches_later(rest, name) == fits(blocks_of(rest), tail_of(rest), name)

  if rest.find('*') is some(star) {
    first_place_is_best(rest, star, name)
    if name.find_bytes(rest[..star]) is some(found) {
      blocks_fit(rest[star + 1..], name[found + star..])
    }
  } else {
    prove every at in 0..=name.size { matches(rest, name[at..]) == (name[at..] == rest) } by {
      plain_pattern_matches_only_itself(rest, name[at..])
    }
  }
}
