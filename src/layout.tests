const alignments: List<Align> = [:left, :left, :right]

// The last cell is a number, as it is in each of the report's tables.
test "with no cell over the limit, the layout is format_table's" (cells: List<(Text, Text, Int)>) {
  rows: List<List<Text>> =
    cells.map(((one, other, number)) => [one.first_bytes(300), other.first_bytes(300), "{number}"])
  expect table(rows, alignments) == unicode.format_table(rows, alignments)
}

test "every character is shown and measured as format_table does it" {
  for plane in 0..=16 {
    rows: List<List<Text>> = List
      .filled_by(0x10000, code => u32(plane * 0x10000 + code))
      .filter_map(code => Char.of(code))
      .map(char => ["a{char}", "{char}b", "1"])
    expect table(rows, alignments) == unicode.format_table(rows, alignments)
  }
}
