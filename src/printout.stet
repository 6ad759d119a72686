// Writes a table for people, to print or to open in a spreadsheet.

import csv
import unicode

// A column's title, and how to keep a spreadsheet from changing its cells, as from 012 to 12.
// Names are :codes too, since :words would let a sample such as MAR12 become a date.
pub type Column = (Text, csv.ColumnFormat)

pub data Printout { columns: List<Column>, rows: List<List<Text>> }

pub fn Printout.aligned(self) -> Text { unicode.format_table([@titles()] + @rows, []) }

pub fn Printout.spreadsheet(self) -> Text {
  var writer = csv.Writer.for_people(',', @columns.map(((_, format)) => format))
  writer.write_row(@titles())
  for row in @rows { writer.write_row(row) }

  // Without this mark, Excel garbles letters that aren't ASCII.
  "\u{feff}{writer.take_text()}"
}

fn Printout.titles(self) -> List<Text> { @columns.map(((title, _)) => title) }
