// slack [FILE...]
//
// Prints the signoff report for a timing run. The other modules are the library, and use no ports.

must be proved
must only panic explicitly

import cli
import io
import system
import ./ledger { every_exception_matches }
import ./loading { Source }
import ./report

const timing_met: u8 = 0
const timing_not_met: u8 = 1
const no_verdict: u8 = 2

// Reports the failing endpoints of a timing run, and its worst and total negative slack.
// Reads the files, or standard input. Times are whole picoseconds, and each line is one of:
//   checks N
//   clock NAME PERIOD
//   multicycle START END CYCLES
//   falsepath START END
//   setup CLOCK START END ARRIVAL REQUIRED
//   hold CLOCK START END ARRIVAL REQUIRED
// In an exception's START and END, * matches any run of characters. A false path waives every check
// that it matches. Any other check is moved by the narrowest multicycles that match it, which must
// have the same count. The report shows how many checks each pattern and false path reached.
// The checks line is optional. With it, all the files together must have exactly N setup and hold
// lines, and each that isn't empty must end in LF or CR LF.
// With --keep-going, a setup or hold line with the wrong number of words or a bad time is named on
// standard error and left out. It counts toward N, and a run that leaves a line out never passes.
// Exits with 0 if timing is met, 1 if it isn't, and 2 for an error.
data Options {
  strict: Bool,      // make it an error if a multicycle or a false path matches no check
  keep_going: Bool,  // leave out bad setup and hold lines, and report on the rest
  files: List<cli.File>,
}

Options is cli.Cli { files as "FILE" }

data NamedTwice { name: Text, earlier: Text }

NamedTwice is Shown {
  fn text(self) -> LogLine {
    "{system.unquoted_line(@name)}: this file is already named as {system.unquoted_line(@earlier)}"
  }
}

// The start of one run and the end of the next could pass, though both fail. Reading the file again
// would be no safer, since its writer may not have finished.
fn read_unchanged(file: io.File) -> List<u8> {
  claim if succeeds {
    any io.File.read_all(input, _) returned contents {
      input.name == file.name and result == contents
    }
  }

  if file.stat().kind is not :file { return file.read_all() }
  file.fail_if_changed(() => file.read_all())
}

// What a name leads to now, which is nothing if its links form a loop or its folder has been shut.
fn stat_now(path: Path) -> io.Stat? {
  claim before io.stat(asked) { asked.bytes == path.bytes }
  claim if succeeds {
    io.stat returned result or (result is none and io.stat failed _)
  }

  io.stat(path) catch io.Error { reason: :invalid | :denied, .. } { none }
}

fn read_stdin() -> List<u8> {
  // A stream may be an ordinary file too, so what's behind it is looked at before it's read. If it
  // is one, it's found to be the same afterward.
  claim before stat_now(path) { path.bytes == "/dev/stdin".bytes }
  claim before io.read_stdin(_) { stat_now called }
  claim if succeeds {
    every stat_now(_) returned first {
      first?.kind != :file or after io.read_stdin(_) returned _ { stat_now returned first }
    }
  }

  if io.open_stdin() is some(file) { return read_unchanged(file) }

  // This may be a file that's partly read. Opening /dev/stdin would read it again from its start.
  first = stat_now("/dev/stdin")
  contents = io.read_stdin()
  if first?.kind == :file and stat_now("/dev/stdin") != first {
    fail io.Error { path: "standard input", reason: :changed }
  }

  contents
}

// Whether no two of these are the same ordinary file.
spec fn are_different_files(stats: [io.Stat]) -> Bool {
  every later in 0..stats.size {
    every earlier in 0..later {
      stats[earlier].kind is not :file
        or stats[later].kind is not :file
        or not stats[earlier].is_same_file(stats[later])
    }
  }
}

// Files that were each read unchanged may still be of different runs. But if every name still leads
// to what was opened, they all stood that way when the last read ended. This goes by name, since a
// link may have moved, and a run may have more files than can be kept open.
fn confirm_names(files: [cli.File], opened: [io.Stat]) {
  proved require opened.size == files.size

  // Each name that led to an ordinary file still does, and it has the same size and time.
  claim if succeeds {
    every i, first in opened {
      first.kind is not :file or any io.stat(path) returned some(now) {
        path.display() == files[i].path().display()
          and now.is_same_file(first)
          and now.size == first.size
          and now.modified == first.modified
      }
    }
  }

  // No ordinary file was read twice, whatever its names.
  claim if succeeds { are_different_files(opened) }

  var names = Map<(Int, Int), cli.File>()  // by device and inode
  for at, file in files {
    invariant every stat in opened[..at] {
      stat.kind is not :file or names.has((stat.device, stat.inode))
    }

    now = stat_now(file.path())
    if opened[at].kind is :file and now != opened[at] { fail io.error(file.path(), :changed) }

    // A pipe may be replaced, so its name could have been opened twice as two different files.
    stat = now else continue
    identity = (stat.device, stat.inode)
    if names.get(identity) is some(earlier) {
      fail NamedTwice { name: "{file}", earlier: "{earlier}" }
    }

    names[identity] = file
  }
}

// Whether these are the stats of these files, taken while each was open.
spec fn were_opened(files: [cli.File], stats: [io.Stat]) -> Bool {
  stats.size == files.size and every i, file in files {
    any io.File.stat(input) returned stat {
      input.name == file.path().display() and stat == stats[i]
    }
  }
}

// Whether this name was found to lead somewhere other than to this file.
spec fn led_elsewhere(file: cli.File, stat: io.Stat) -> Bool {
  any stat_now(path) returned found {
    path.display() == file.path().display() and not (found is some(now) and now.is_same_file(stat))
  }
}

fn read_sources(files: [cli.File]) -> List<Source> {
  claim if succeeds and files.is_empty() {
    result.size == 1
      and ((any io.read_stdin(_) returned contents { result[0].contents == contents })
        or any io.open_stdin() returned some(redirected) {
          any read_unchanged(input) returned contents {
            input.name == redirected.name and result[0].contents == contents
          }
        })
  }

  // Each file is read whole.
  claim if succeeds and not files.is_empty() {
    result.size == files.size and every i, file in files {
      any read_unchanged(input) returned contents {
        input.name == file.path().display() and result[i].contents == contents
      }
    }
  }

  // Once the last file has been read, every name is checked against what it led to when opened.
  // And two names opened one inode, even a pipe's, only if the first was found to lead elsewhere.
  claim before io.File.read_all(_, _) { confirm_names never called }
  claim if succeeds and not files.is_empty() {
    any confirm_names(confirmed, opened) returned _ {
      confirmed == files and were_opened(files, opened) and every later in 0..files.size {
        every earlier in 0..later {
          not opened[earlier].is_same_file(opened[later])
            or led_elsewhere(files[earlier], opened[earlier])
        }
      }
    }
  }

  if files.is_empty() { return [Source { name: "stdin", contents: read_stdin() }] }

  var sources = List<Source>(), stats = List<io.Stat>()
  var names = Map<(Int, Int), cli.File>()  // by device and inode
  for at, file in files {
    invariant were_opened(files[..at], stats)
    invariant every i, stat in stats {
      names.get((stat.device, stat.inode)) == files[i] or led_elsewhere(files[i], stat)
    }

    invariant every later in 0..at {
      every earlier in 0..later {
        not stats[earlier].is_same_file(stats[later])
          or led_elsewhere(files[earlier], stats[earlier])
      }
    }

    // This is tested before the read, which for a named pipe would wait for a second writer. The
    // earlier name is looked up again, since a file that's been removed gives up its inode.
    input = io.open(file.path())
    stat = input.stat()
    identity = (stat.device, stat.inode)
    if names.get(identity) is some(earlier)
        and stat_now(earlier.path()) is some(now)
        and now.is_same_file(stat) {
      fail NamedTwice { name: "{file}", earlier: "{earlier}" }
    }

    names[identity] = file
    stats.push(stat)
    sources.push(Source { name: "{file}", contents: read_unchanged(input) })
  }

  confirm_names(files, stats)
  sources
}

fn main() -> u8 {
  // A verdict is that of all the files that were named, and its whole report has been printed.
  // With --strict, there's one only if every exception matches a check.
  // Without --keep-going, there's one only if no line was left out.
  claim cli.read failed _ or result == 2 or any cli.read<Options>(_, _, _, _, _) returned options {
    any read_sources(files) returned sources {
      files == options.files and any loading.load(loaded, _, _) returned ledger {
        loaded == sources
          and (not options.strict or every_exception_matches(ledger))
          and (options.keep_going or ledger.left_out == 0)
          and io.printed() == report.render(ledger)
          and result == if ledger.meets_timing() { 0 } else { 1 }
      }
    }
  }

  // Only an error leaves it without one.
  claim result != 2
    or cli.read failed _
    or read_sources failed _
    or loading.load failed _
    or io.write_stdout failed _
    or any cli.read<Options>(_, _, _, _, _) returned options {
      options.strict
        and any loading.load(_, _, _) returned ledger { not every_exception_matches(ledger) }
    }

  options = cli.read<Options>("slack") catch e { return cli.report(e) }
  sources = read_sources(options.files) catch e { return io.report(no_verdict, "slack: {e}") }
  ledger = loading.load(sources, options.keep_going, error => Log.line("slack: {error}")) catch e {
    return io.report(no_verdict, "slack: {e}")
  }

  if options.strict and not ledger.unused_exceptions().is_empty() {
    for message in report.unused_exception_messages(ledger) { io.print_error("slack: {message}") }
    return no_verdict
  }

  io.write_stdout(report.render(ledger)) catch e {
    return io.report(no_verdict, "slack: the report is incomplete: {e}")
  }

  if ledger.meets_timing() { timing_met } else { timing_not_met }
}
