// slack [FILE...]
//
// Prints the signoff report for a timing run. The other modules are the library, and use no ports.

must be proved
must only panic explicitly

import cli
import io
import ./loading { Source }
import ./report

const timing_met: u8 = 0
const timing_not_met: u8 = 1
const no_verdict: u8 = 2

// Reports the failing endpoints of a timing run, and its worst and total negative slack.
// Reads the files, or standard input. Times are whole picoseconds, and each line is one of:
//   clock NAME PERIOD
//   multicycle START END CYCLES
//   setup CLOCK START END ARRIVAL REQUIRED
//   hold CLOCK START END ARRIVAL REQUIRED
// Exits with 0 if timing is met, 1 if it isn't, and 2 for an error.
data Options { files: List<cli.File> }

Options is cli.Cli { files as "FILE" }

fn read_sources(files: [cli.File]) -> List<Source> {
  if files.is_empty() { return [Source { name: "stdin", contents: io.read_stdin() }] }
  files.map(file => Source { name: "{file}", contents: io.reader(file.path()).read_all() })
}

fn main() -> u8 {
  options = cli.read<Options>("slack") catch e { return cli.report(e) }
  sources = read_sources(options.files) catch e { return io.report(no_verdict, "slack: {e}") }
  ledger = loading.load(sources) catch e { return io.report(no_verdict, "slack: {e}") }
  io.write_stdout(report.render(ledger)) catch e {
    return io.report(no_verdict, "slack: the report is incomplete: {e}")
  }

  if ledger.meets_timing() { timing_met } else { timing_not_met }
}
