// How often each group was served at each position on the sheets, for a report to show its design.

import ./printout { Column, Printout }

// The rows are in the order A to Z, AA, AB and so on.
pub data PositionTable { rows: List<PositionRow> }

pub data PositionRow {
  group: Text,
  sample: Text?,      // This is none until some row of the key names it.
  counts: List<Int>,  // The opened servings at the first position, the second, and so on.
  total: Int,
}

PositionTable is Shown {
  fn text(self) -> Text { @printout().aligned() }
}

pub fn PositionTable.csv(self) -> Text { @printout().spreadsheet() }

fn PositionTable.printout(self) -> Printout {
  var columns: List<Column> = [("Group", :words), ("Sample", :codes)]
  if @rows.first() is some(row) {
    for position in 1..=row.counts.size { columns.push(("{position}", :general)) }
  }

  columns.push(("Total", :general))
  Printout {
    columns,
    rows: @rows.map(row => {
      [row.group, row.sample else ""] + row.counts.map(count => "{count}") + ["{row.total}"]
    }),
  }
}
