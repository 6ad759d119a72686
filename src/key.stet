// As much of a study's key as has been opened. It can be handed on, since it holds nothing else.

import ./consistency { Consistency, measure }
import ./event { Score, score_text }
import ./positions { PositionRow, PositionTable }
import ./printout { Printout }

// The rows are in the plan's order of judges, and then in the order of serving.
pub data Key { rows: List<KeyRow> }

pub data KeyRow {
  judge: Text,
  code: Text,
  score: Score?,
  group: Text,    // A sample's servings share a group, whichever judge had them.
  sample: Text?,  // This is none until the judge's identities are opened.
}

Key is Shown {
  fn text(self) -> Text { @printout().aligned() }
}

pub fn Key.csv(self) -> Text { @printout().spreadsheet() }

fn Key.printout(self) -> Printout {
  Printout {
    columns: [
      ("Judge", :codes),
      ("Code", :codes),
      ("Score", :general),
      ("Group", :words),
      ("Sample", :codes),
    ],
    rows: @rows.map(row => {
      score = row.score.map(score_text) else ""
      [row.judge, row.code, score, row.group, row.sample else ""]
    }),
    code_column: 1,
  }
}

// Measures each judge who is in the key. It only needs their groups, so it can be done blind.
pub fn Key.consistency(self) -> List<Consistency> {
  var judges = Map<Text, Map<Text, List<Score>>>()
  for row in @rows {
    edit groups = judges.get_or_insert(row.judge, Map())
    if row.score is some(score) { groups.get_or_insert(row.group, []).push(score) }
  }

  judges.map((judge, groups) => measure(judge, groups.values()))
}

// Counts each group's servings at each position, whether they were scored or not.
pub fn Key.positions(self) -> PositionTable {
  var sheets = Map<Text, List<Text>>(), samples = Map<Text, Text>()
  for row in @rows {
    sheets.get_or_insert(row.judge, []).push(row.group)
    if row.sample is some(sample) { samples[row.group] = sample }
  }

  sheet_size = sheets.map((_, groups) => groups.size).max() else 0
  var counts_of = Map<Text, List<Int>>()
  for _, groups in sheets {
    for position, group in groups {
      counts_of.get_or_insert_by(group, () => List.filled(sheet_size, 0))[position] += 1
    }
  }

  var rows = counts_of.map((group, counts) => {
    PositionRow { group, sample: samples.get(group), counts, total: counts.sum() }
  })

  rows.sort_by(row => (row.group.size, row.group[..]))
  PositionTable { rows }
}
