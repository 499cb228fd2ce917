// Makes a name from the input safe to print, so that it can't send codes to a terminal.
//
// There are three ways, one for each place that shows a name. Each is how Stet's standard library
// treats that kind of text, and they differ, so using one for another would change the output:
//
//   Place      An escape   A left-to-right mark
//   a table    U+FFFD      is dropped
//   a warning  U+FFFD      U+FFFD
//   an error   \x1b        \xe2\x80\x8e

import printf
import system
import unicode

// The tables are to look as `unicode.format_table` would make them, apart from very wide cells. It
// has no call for cleaning one cell, so this formats a table of just that.
pub fn for_table(cell: Text) -> Text { unicode.format_table([[cell]], []).trim_suffix("\n") }

// A warning is plain text in the report. --strict prints the same text as its error.
pub fn for_warning(text: Str) -> Text { printf.replace_control_chars(text) }

// An error is a LogLine, which would otherwise put quotes around a name that isn't a plain word.
pub fn for_error(text: Str) -> LogLine { system.unquoted_line(text) }
