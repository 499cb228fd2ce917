// One line of the input format, which README.md describes.

import ./timing { Check, Cycles, Kind, Patterns, Period, Route }

// How many setup and hold lines a whole run says that it has.
pub type CheckCount = Int where it >= 1

pub type Statement =
  | count(CheckCount)
  | clock(name: Text, period: Period)
  | multicycle(Patterns, Cycles)
  | false_path(Patterns)
  | check(Check)

pub table Malformed | message: LogLine {
  not_utf8          | "the line isn't UTF-8"
  carriage_return   | "lines must end in LF or CR LF"
  unknown_keyword   | "expected checks, clock, multicycle, falsepath, setup or hold"
  count_fields      | "expected checks N"
  clock_fields      | "expected clock NAME PERIOD"
  multicycle_fields | "expected multicycle START END CYCLES"
  false_path_fields | "expected falsepath START END"
  check_fields      | "expected setup or hold, then CLOCK START END ARRIVAL REQUIRED"
  bad_count         | "a count of checks must be a whole number, at least 1, that fits in 64 bits"
  bad_period        | "a period must be a whole number of picoseconds, at least 1, that fits in 64 bits"
  bad_cycles        | "a cycle count must be a whole number, at least 1, that fits in 64 bits"
  bad_time          | "a time must be a whole number of picoseconds that fits in 64 bits"
}

// A run that keeps going may leave out a setup or hold line with the wrong number of words or a bad
// time, and no other.
pub fn Malformed.may_be_left_out(self) -> Bool { self is :check_fields | :bad_time }

pub type Words = List<List<u8>>

// The words of a line, without its comment.
pub spec fn words_of(line: [u8]) -> Words {
  words = line.word_list()
  words[..words.find_where(word => word.starts_with("#")) else words.size]
}

// Whether these words are how README.md says to write this statement.
pub spec fn spells(words: Words, statement: Statement) -> Bool {
  match statement {
    :count(count) => words.size == 2 and words[0] == "checks" and parsed_int(words[1]) == count
    :clock(name, period) => words.size == 3
      and words[0] == "clock"
      and words[1] == name
      and parsed_int(words[2]) == period
    :multicycle(patterns, cycles) => words.size == 4
      and words[0] == "multicycle"
      and words[1] == patterns.start
      and words[2] == patterns.end
      and parsed_int(words[3]) == cycles
    :false_path(patterns) => words.size == 3
      and words[0] == "falsepath"
      and words[1] == patterns.start
      and words[2] == patterns.end
    :check(check) => words.size == 6
      and words[0] == (if check.kind is :setup { "setup" } else { "hold" })
      and words[1] == check.clock
      and words[2] == check.route.start
      and words[3] == check.route.end
      and parsed_int(words[4]) == check.arrival
      and parsed_int(words[5]) == check.required
  }
}

spec fn is_time(word: [u8]) -> Bool {
  parsed_int(word) is some(time) and Int.min_value() <= time <= Int.max_value()
}

// Whether these words begin as a check does, but are too few or too many, or have a bad time.
pub spec fn is_bad_check(words: Words) -> Bool {
  words.size > 0
    and (words[0] == "setup" or words[0] == "hold")
    and not (words.size == 6 and is_time(words[4]) and is_time(words[5]))
}

// So a line that can be understood is never left out.
pub proof fn no_statement_is_a_bad_check(words: Words, statement: Statement) {
  claim not (spells(words, statement) and is_bad_check(words))
}

// Returns none for a line that's blank or only a comment.
pub fn parse(line: [u8]) -> Statement? fails Malformed {
  claim if succeeds { (result is none) == words_of(line).is_empty() }
  claim if succeeds and result is some(statement) { spells(words_of(line), statement) }
  claim every statement: Statement {
    if spells(words_of(line), statement) and not line.trim().has('\r') { succeeds }
  }

  claim (fails :check_fields or fails :bad_time)
    == (is_bad_check(words_of(line))
      and not line.trim().has('\r')
      and every word in words_of(line) { is_utf8(word) })

  // If lines ended in a bare CR, one comment would hide every check after it.
  if line.trim().has('\r') { fail :carriage_return }

  words = words_before_comment(line)
  keyword = try words.first()
  fields = words[1..]
  if keyword == "checks" { return parse_count(fields) }
  if keyword == "clock" { return parse_clock(fields) }
  if keyword == "multicycle" { return parse_multicycle(fields) }
  if keyword == "falsepath" { return parse_false_path(fields) }
  parse_check(Kind.from_name(keyword) else fail :unknown_keyword, fields)
}

fn words_before_comment(line: [u8]) -> List<Str> fails Malformed {
  claim if succeeds { result.map(word => word.bytes) == words_of(line) }
  claim succeeds == every word in words_of(line) { is_utf8(word) }

  var words = List<Str>()
  for word in line.words() {
    invariant words.map(done => done.bytes) + _rest.remaining() == line.word_list()

    if word.starts_with("#") { break }
    words.push(word.utf8() else fail :not_utf8)
  }

  words
}

fn parse_count(fields: [Str]) -> Statement fails Malformed {
  [count] = fields else fail :count_fields
  :count(positive(count) else fail :bad_count)
}

fn parse_clock(fields: [Str]) -> Statement fails Malformed {
  [name, period] = fields else fail :clock_fields
  :clock(name, positive(period) else fail :bad_period)
}

fn parse_multicycle(fields: [Str]) -> Statement fails Malformed {
  [start, end, cycles] = fields else fail :multicycle_fields
  :multicycle(Patterns { start, end }, positive(cycles) else fail :bad_cycles)
}

fn parse_false_path(fields: [Str]) -> Statement fails Malformed {
  [start, end] = fields else fail :false_path_fields
  :false_path(Patterns { start, end })
}

fn parse_check(kind: Kind, fields: [Str]) -> Statement fails Malformed {
  [clock, start, end, arrival, required] = fields else fail :check_fields
  :check(Check {
    kind,
    clock,
    route: Route { start, end },
    arrival: arrival.to_int() else fail :bad_time,
    required: required.to_int() else fail :bad_time,
  })
}

fn positive(word: Str) -> Int? {
  claim if result is some(number) { number >= 1 }

  number = try word.to_int()
  if number >= 1 { number } else { none }
}
