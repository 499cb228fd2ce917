// Lays out the report's tables.

import unicode { Align }
import ./safe_text

// A wider cell sticks out of its column, or one very long name would swell every row.
const max_column_width = 300

const printable_ascii = ascii_set_where(byte => byte is ' '..='~')

// Gives each row a line, with two spaces between its cells. A column is as wide as its widest cell
// of up to `max_column_width` terminal columns. A wider cell is printed whole, with no padding.
pub fn table(take rows: List<List<Text>>, alignments: [Align]) -> Text {
  proved require every row in rows { row.size == alignments.size }

  var widths = alignments.map(_ => 0)
  for edit row in rows {
    for column, edit cell in row {
      if has_unsafe_char(cell) { cell = safe_text.for_table(cell) }
      width = unicode.display_width(cell)
      if width <= max_column_width { widths[column] = max(widths[column], width) }
    }
  }

  var text = ""
  for row in rows {
    for column, cell in row {
      padding = widths[column] - unicode.display_width(cell)
      if column > 0 { text.add("  ") }
      if alignments[column] is :left { text.add(cell) }
      for _ in 0..padding { text.push(' ') }
      if alignments[column] is :right { text.add(cell) }
    }

    text.push('\n')
  }

  text
}

// Nearly every cell is printable ASCII, which is much quicker to test for.
fn has_unsafe_char(cell: Str) -> Bool {
  cell.bytes.skip(0, printable_ascii) < cell.size
    and cell.chars.any(char => char.is_unsafe_to_print())
}
