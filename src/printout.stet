// Writes a table for people, to print or to open in a spreadsheet. The log prints its names and
// codes as a table's cells do.

import csv
import unicode

import ./characters { is_direction_mark, is_of_right_to_left_script, left_to_right_mark }

const column_gap = 2

// A column's title, and how to keep a spreadsheet from changing its cells, as from 012 to 12.
// Names are :codes too, since :words would let a sample such as MAR12 become a date.
pub type Column = (Text, csv.ColumnFormat)

pub data Printout {
  columns: List<Column>,
  rows: List<List<Text>>,
  code_column: Size? = none,  // The codes in this column are kept in place when it's printed.
}

// Lays the table out as `unicode.format_table` does. That can't be used, since it would drop the
// marks around a code.
pub fn Printout.aligned(self) -> Text {
  var rows: List<List<Text>> = [@titles()]
  for row in @rows { rows.push(@printed_cells(row)) }

  widths = widths_of(rows)
  var table = ""
  for row in rows { add_line(edit table, row, widths) }
  table
}

fn Printout.printed_cells(self, row: [Text]) -> List<Text> {
  List.filled_by(row.size, column => {
    if column == @code_column { printed_code(row[column]) } else { printed_text(row[column]) }
  })
}

fn widths_of(rows: [List<Text>]) -> List<Int> {
  var widths = List.filled(rows.map(row => row.size).max() else 0, 0)
  for row in rows {
    for column, cell in row {
      widths[column] = max(widths[column], unicode.display_width(cell))
    }
  }

  widths
}

fn add_line(edit table: Text, cells: [Text], widths: [Int]) {
  // Padding waits for the next cell that has something in it, so no line ends with any.
  var padding = 0
  for column, cell in cells {
    if not cell.is_empty() {
      for _ in 0..padding { table.push(' ') }
      table.add(cell)
      padding = 0
    }

    padding += widths[column] - unicode.display_width(cell) + column_gap
  }

  table.push('\n')
}

// A caller's text mustn't break its line or change that line's direction. So its marks of direction
// are left out, and anything else that's unsafe to print is replaced.
pub fn printed_text(text: Str) -> Text {
  if is_safe_to_print(text) { return text }

  var printed = ""
  for c in text.chars {
    if is_direction_mark(c) { continue }
    printed.push_char(if c.is_unsafe_to_print() { '\u{fffd}' } else { c })
  }

  printed
}

// In print, a right-to-left code would change places with a number or such a name beside it, so it
// gets an invisible mark on each side. What's unsafe to print is no new alphabet's code, and is
// taken for any other text.
pub fn printed_code(code: Str) -> Text {
  if code.chars.any(is_of_right_to_left_script) and is_safe_to_print(code) {
    "{left_to_right_mark}{code}{left_to_right_mark}"
  } else {
    printed_text(code)
  }
}

fn is_safe_to_print(text: Str) -> Bool { not text.chars.any(c => c.is_unsafe_to_print()) }

pub fn Printout.spreadsheet(self) -> Text {
  var writer = csv.Writer.for_people(',', @columns.map(((_, format)) => format))
  writer.write_row(@titles())
  for row in @rows { writer.write_row(row) }

  // Without this mark, Excel garbles letters that aren't ASCII.
  "\u{feff}{writer.take_text()}"
}

fn Printout.titles(self) -> List<Text> { @columns.map(((title, _)) => title) }
