// As much of a study's key as has been opened. It can be handed on, since it holds nothing else.

import ./consistency { Consistency, measure }
import ./event { Score, score_text }
import ./printout { Printout }

// The rows are in the plan's order of judges, and then in the order of serving.
pub data Key { rows: List<KeyRow> }

pub data KeyRow {
  judge: Text,
  code: Text,
  score: Score?,
  group: Text,    // A sample's servings share a group, whichever judge had them.
  sample: Text?,  // This is none until the judge's identities are opened.
}

Key is Shown {
  fn text(self) -> Text { @printout().aligned() }
}

pub fn Key.csv(self) -> Text { @printout().spreadsheet() }

fn Key.printout(self) -> Printout {
  Printout {
    columns: [
      ("Judge", :codes),
      ("Code", :codes),
      ("Score", :general),
      ("Group", :words),
      ("Sample", :codes),
    ],
    rows: @rows.map(row => {
      score = row.score.map(score_text) else ""
      [row.judge, row.code, score, row.group, row.sample else ""]
    }),
  }
}

// Measures each judge who is in the key. It only needs their groups, so it can be done blind.
pub fn Key.consistency(self) -> List<Consistency> {
  var judges = Map<Text, Map<Text, List<Score>>>()
  for row in @rows {
    edit groups = judges.get_or_insert(row.judge, Map())
    if row.score is some(score) { groups.get_or_insert(row.group, []).push(score) }
  }

  judges.map((judge, groups) => measure(judge, groups.values()))
}
