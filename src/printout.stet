// Writes a table for people, to print or to open in a spreadsheet.

import csv
import unicode

import ./characters { is_of_right_to_left_script }

const left_to_right_mark = '\u{200e}'

// A column's title, and how to keep a spreadsheet from changing its cells, as from 012 to 12.
// Names are :codes too, since :words would let a sample such as MAR12 become a date.
pub type Column = (Text, csv.ColumnFormat)

pub data Printout {
  columns: List<Column>,
  rows: List<List<Text>>,
  code_column: Size? = none,  // The codes in this column are kept in place when it's printed.
}

pub fn Printout.aligned(self) -> Text {
  rows = [@titles()] + @rows
  table = unicode.format_table(rows, [])
  column = @code_column else return table
  if not @rows.any(row => is_right_to_left(row[column])) { return table }

  // `format_table` drops marks, so they go in afterward. A table that stops at the codes shows
  // where each one ends.
  up_to_codes = unicode.format_table(rows.map(row => copy row[..=column]), [])
  starts = up_to_codes.lines()
  var marked = ""
  for at, line in table.lines() {
    marked.add("{with_code_in_place(line, rows[at][column], end: starts[at].size)}\n")
  }

  marked
}

// In print, a right-to-left code would change places with a number or such a name beside it. So
// this puts an invisible mark on each side of the code that ends at `end`, if it's one of those.
pub fn with_code_in_place(line: Str, code: Str, end: Size) -> Text {
  if is_right_to_left(code) and line[..end].strip_suffix(code) is some(before) {
    "{before}{left_to_right_mark}{code}{left_to_right_mark}{line[end..]}"
  } else {
    line
  }
}

fn is_right_to_left(code: Str) -> Bool { code.chars.any(is_of_right_to_left_script) }

pub fn Printout.spreadsheet(self) -> Text {
  var writer = csv.Writer.for_people(',', @columns.map(((_, format)) => format))
  writer.write_row(@titles())
  for row in @rows { writer.write_row(row) }

  // Without this mark, Excel garbles letters that aren't ASCII.
  "\u{feff}{writer.take_text()}"
}

fn Printout.titles(self) -> List<Text> { @columns.map(((title, _)) => title) }
