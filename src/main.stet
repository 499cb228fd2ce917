// slack [--strict] [--keep-going] [FILE...]
//
// Prints the signoff report for a timing run. This and reading.stet are the command. The other
// modules are the library, and use no ports.

must be proved
must only panic explicitly

import cli
import io
import ./ledger { every_exception_matches }
import ./loading
import ./reading { read_sources }
import ./report

const timing_met: u8 = 0
const timing_not_met: u8 = 1
const no_verdict: u8 = 2

// Reports the failing endpoints of a timing run, and its worst and total negative slack.
// Reads the files, or standard input. Times are whole picoseconds, and each line is one of:
//   checks N
//   clock NAME PERIOD
//   multicycle START END CYCLES
//   falsepath START END
//   setup CLOCK START END ARRIVAL REQUIRED
//   hold CLOCK START END ARRIVAL REQUIRED
// In an exception's START and END, * matches any run of characters. A false path waives every check
// that it matches. Any other check is moved by the narrowest multicycles that match it, which must
// have the same count. The report shows how many checks each pattern and false path reached.
// The checks line is optional. With it, all the files together must have exactly N setup and hold
// lines, and each that isn't empty must end in LF or CR LF.
// With --keep-going, a setup or hold line with the wrong number of words or a bad time is named on
// standard error and left out. It counts toward N, and a run that leaves a line out never passes.
// Exits with 0 if timing is met, 1 if it isn't, and 2 for an error.
data Options {
  strict: Bool,      // make it an error if a multicycle or a false path matches no check
  keep_going: Bool,  // leave out bad setup and hold lines, and report on the rest
  files: List<cli.File>,
}

Options is cli.Cli { files as "FILE" }

fn main() -> u8 {
  // A verdict is that of all the files that were named, and its whole report has been printed.
  // With --strict, there's one only if every exception matches a check.
  // Without --keep-going, there's one only if no line was left out.
  claim cli.read failed _ or result == 2 or any cli.read<Options>(_, _, _, _, _) returned options {
    any read_sources(files) returned sources {
      files == options.files and any loading.load(loaded, _, _) returned ledger {
        loaded == sources
          and (not options.strict or every_exception_matches(ledger))
          and (options.keep_going or ledger.left_out == 0)
          and io.printed() == report.render(ledger)
          and result == if ledger.meets_timing() { 0 } else { 1 }
      }
    }
  }

  // Only an error leaves it without one.
  claim result != 2
    or cli.read failed _
    or read_sources failed _
    or loading.load failed _
    or io.write_stdout failed _
    or any cli.read<Options>(_, _, _, _, _) returned options {
      options.strict
        and any loading.load(_, _, _) returned ledger { not every_exception_matches(ledger) }
    }

  options = cli.read<Options>("slack") catch e { return cli.report(e) }
  sources = read_sources(options.files) catch e { return io.report(no_verdict, "slack: {e}") }

  ledger = loading.load(sources, options.keep_going, error => Log.line("slack: {error}")) catch e {
    return io.report(no_verdict, "slack: {e}")
  }

  if options.strict and not ledger.unused_exceptions().is_empty() {
    for message in report.unused_exception_messages(ledger) { io.print_error("slack: {message}") }
    return no_verdict
  }

  io.write_stdout(report.render(ledger)) catch e {
    return io.report(no_verdict, "slack: the report is incomplete: {e}")
  }

  if ledger.meets_timing() { timing_met } else { timing_not_met }
}
