// Why a ledger that meets timing has no failing check on any line.

part of loading

proof fn no_failure_is_missed(sources: [Source], ledger: Ledger) {
  require has_checks(all_lines(sources), ledger.checks)

  claim if ledger.meets_timing() {
    every source in sources { all_pass(lines_of(source), ledger.constraints) }
  }

  prove every source in sources {
    every words in lines_of(source) { all_lines(sources).has(words) }
  }

  prove every words in all_lines(sources) {
    not is_check(words)
      or is_bad_check(words)
      or any check in ledger.checks { spells(words, :check(check)) }
  }
}
