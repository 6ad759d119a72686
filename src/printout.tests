// The library's tables are the model for all but the marks around a code.

test "any table with no codes is laid out as the library does it" (rows: List<List<Text>>) {
  edges: List<List<Text>> = [["a ", "", "茶"], ["", "\u{200e}"], [], [" ", "👍🏽", "", ""]]
  printout = Printout { columns: [("Title", :words)], rows: edges + rows }
  expect printout.aligned() == unicode.format_table([["Title"]] + printout.rows, [])
}

test "each character is kept, left out or replaced as in the library's tables" {
  for block in 0..0x110000 by 0x100 {
    text = Text.from_chars(List.filled_by(0x100, n => Char.of(u32(block + n)) else '?'))
    expect "{printed_text(text)}\n" == unicode.format_table([[text]], [])
  }
}

expect printed_code("ללג") == "\u{200e}ללג\u{200e}" and printed_code("992") == "992"
expect printed_code("ל\nג") == "ל\u{fffd}ג"
