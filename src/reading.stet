// Reads the command's input: the files that it names, or else standard input.
//
// The start of one timing run and the end of the next could pass together, though both fail. So an
// ordinary file that changes is refused, by one of three checks:
// - `read_unchanged` catches a write to an open file while it's being read. That covers each named
//   file, and standard input after a plain `< file`.
// - `read_stdin` catches such a write when standard input has to be read as a stream, because it's
//   partly read already or open for writing too.
// - `confirm_names` catches a named file that's written, replaced or removed after its own read.
//
// A file that's named twice would have its checks counted twice. `Names.add` refuses that as each
// file is opened, and again in `confirm_names`, since a name may lead somewhere new by then.

import cli
import io
import ./loading { Source }
import ./safe_text

pub fn read_sources(files: [cli.File]) -> List<Source> {
  claim if succeeds and files.is_empty() {
    result.size == 1
      and ((any io.read_stdin(_) returned contents { result[0].contents == contents })
        or any io.open_stdin() returned some(redirected) {
          any read_unchanged(input) returned contents {
            input.name == redirected.name and result[0].contents == contents
          }
        })
  }

  // Each file is read whole.
  claim if succeeds and not files.is_empty() {
    result.size == files.size and every i, file in files {
      any read_unchanged(input) returned contents {
        input.name == file.path().display() and result[i].contents == contents
      }
    }
  }

  // Once the last file has been read, every name is checked against what it led to when opened.
  // And two names opened one inode, even a pipe's, only if the first was found to lead elsewhere.
  claim before io.File.read_all(_, _) { confirm_names never called }
  claim if succeeds and not files.is_empty() {
    any confirm_names(confirmed, opened) returned _ {
      confirmed == files and were_opened(files, opened) and every later in 0..files.size {
        every earlier in 0..later {
          not opened[earlier].is_same_file(opened[later])
            or led_elsewhere(files[earlier], opened[earlier])
        }
      }
    }
  }

  if files.is_empty() { return [Source { name: "stdin", contents: read_stdin() }] }

  var sources = List<Source>(), stats = List<io.Stat>(), names = Names {}
  for at, file in files {
    invariant were_opened(files[..at], stats)
    invariant every i, stat in stats {
      names.get(stat) == files[i] or led_elsewhere(files[i], stat)
    }

    invariant every later in 0..at {
      every earlier in 0..later {
        not stats[earlier].is_same_file(stats[later])
          or led_elsewhere(files[earlier], stats[earlier])
      }
    }

    input = io.open(file.path())
    stat = input.stat()

    // This comes before the read, which for a named pipe would wait for a second writer.
    names.add(file, stat, recheck_earlier: true)
    stats.push(stat)
    sources.push(Source { name: "{file}", contents: read_unchanged(input) })
  }

  confirm_names(files, stats)
  sources
}

// A file that changed isn't read again, since its writer may not have finished.
fn read_unchanged(file: io.File) -> List<u8> {
  claim if succeeds {
    any io.File.read_all(input, _) returned contents {
      input.name == file.name and result == contents
    }
  }

  if file.stat().kind is not :file { return file.read_all() }
  file.fail_if_changed(() => file.read_all())
}

fn read_stdin() -> List<u8> {
  // A stream may be an ordinary file too, so what's behind it is looked at before it's read. If it
  // is one, it's found to be the same afterward.
  claim before stat_now(path) { path.bytes == "/dev/stdin".bytes }
  claim before io.read_stdin(_) { stat_now called }
  claim if succeeds {
    every stat_now(_) returned first {
      first?.kind != :file or after io.read_stdin(_) returned _ { stat_now returned first }
    }
  }

  if io.open_stdin() is some(file) { return read_unchanged(file) }

  // This may be a file that's partly read. Opening /dev/stdin would read it again from its start.
  first = stat_now("/dev/stdin")
  contents = io.read_stdin()
  if first?.kind == :file and stat_now("/dev/stdin") != first {
    fail io.Error { path: "standard input", reason: :changed }
  }

  contents
}

// If every name still leads to what was opened, the files all stood that way when the last read
// ended. This goes by name, since a link may have moved, and a run may have more files than can be
// kept open.
fn confirm_names(files: [cli.File], opened: [io.Stat]) {
  proved require opened.size == files.size

  // Each name that led to an ordinary file still does, and it has the same size and time.
  claim if succeeds {
    every i, first in opened {
      first.kind is not :file or any io.stat(path) returned some(now) {
        path.display() == files[i].path().display()
          and now.is_same_file(first)
          and now.size == first.size
          and now.modified == first.modified
      }
    }
  }

  // No ordinary file was read twice, whatever its names.
  claim if succeeds { are_different_files(opened) }

  var names = Names {}
  for at, file in files {
    invariant every stat in opened[..at] { stat.kind is not :file or names.get(stat) is not none }

    now = stat_now(file.path())
    if opened[at].kind is :file and now != opened[at] { fail io.error(file.path(), :changed) }

    // A pipe may be replaced, so its name could have been opened twice as two different files.
    if now is some(stat) { names.add(file, stat, recheck_earlier: false) }
  }
}

// The latest name that was found to lead to each file.
type Names { by_device_and_inode: Map<(Int, Int), cli.File> = Map() }

fn Names.get(self, stat: io.Stat) -> cli.File? {
  @by_device_and_inode.get((stat.device, stat.inode))
}

// Notes that this name leads to this file, and fails if an earlier one does too. A file that's been
// removed gives up its inode, so if anything was read since the earlier names were looked up, pass
// `recheck_earlier` to have that name looked up again.
fn Names.add(edit self, name: cli.File, stat: io.Stat, recheck_earlier: Bool) {
  if @get(stat) is some(earlier) and (not recheck_earlier or leads_to(earlier, stat)) {
    fail NamedTwice { name: "{name}", earlier: "{earlier}" }
  }

  @by_device_and_inode[(stat.device, stat.inode)] = name
}

fn leads_to(name: cli.File, stat: io.Stat) -> Bool {
  stat_now(name.path()) is some(now) and now.is_same_file(stat)
}

// What a name leads to now, which is nothing if its links form a loop or its folder has been shut.
fn stat_now(path: Path) -> io.Stat? {
  claim before io.stat(asked) { asked.bytes == path.bytes }
  claim if succeeds {
    io.stat returned result or (result is none and io.stat failed _)
  }

  io.stat(path) catch io.Error { reason: :invalid | :denied, .. } { none }
}

data NamedTwice { name: Text, earlier: Text }

NamedTwice is Shown {
  fn text(self) -> LogLine {
    "{safe_text.for_error(@name)}: this file is already named as {safe_text.for_error(@earlier)}"
  }
}

// Whether these are the stats of these files, taken while each was open.
spec fn were_opened(files: [cli.File], stats: [io.Stat]) -> Bool {
  stats.size == files.size and every i, file in files {
    any io.File.stat(input) returned stat {
      input.name == file.path().display() and stat == stats[i]
    }
  }
}

// Whether this name was found to lead somewhere other than to this file.
spec fn led_elsewhere(file: cli.File, stat: io.Stat) -> Bool {
  any stat_now(path) returned found {
    path.display() == file.path().display() and not (found is some(now) and now.is_same_file(stat))
  }
}

// Whether no two of these are the same ordinary file.
spec fn are_different_files(stats: [io.Stat]) -> Bool {
  every later in 0..stats.size {
    every earlier in 0..later {
      stats[earlier].kind is not :file
        or stats[later].kind is not :file
        or not stats[earlier].is_same_file(stats[later])
    }
  }
}
