// How samples get under their codes while nobody knows both. One person fills numbered cups, and
// another replaces each number with a code. The numbers are shuffled, so neither list alone says
// what's under a code, or which codes are repeats.

import ./printout { Printout }

pub data FillingList { rows: List<FillingRow> }
pub data FillingRow { sample: Text, cup: Int }

pub data LabelingList { rows: List<LabelingRow> }
pub data LabelingRow { cup: Int, judge: Text, code: Text }

FillingList is Shown {
  fn text(self) -> Text { @printout().aligned() }
}

pub fn FillingList.csv(self) -> Text { @printout().spreadsheet() }

fn FillingList.printout(self) -> Printout {
  Printout {
    columns: [("Sample", :codes), ("Cup", :general)],
    rows: @rows.map(row => [row.sample, "{row.cup}"]),
  }
}

LabelingList is Shown {
  fn text(self) -> Text { @printout().aligned() }
}

pub fn LabelingList.csv(self) -> Text { @printout().spreadsheet() }

fn LabelingList.printout(self) -> Printout {
  Printout {
    columns: [("Cup", :general), ("Judge", :codes), ("Code", :codes)],
    rows: @rows.map(row => ["{row.cup}", row.judge, row.code]),
    code_column: 2,
  }
}
