// As much of a study's key as has been opened. It can be handed on, since it holds nothing else.

import ./consistency { Consistency, measure }
import ./event { Score, score_text }
import ./printout { Printout }

// The rows are in the plan's order of judges, and then in the order of serving.
pub data Key { rows: List<KeyRow> }

pub data KeyRow {
  judge: Text,
  code: Text,
  score: Score?,
  group: Text,    // A sample's servings share a group, whichever judge had them.
  sample: Text?,  // This is none until the judge's identities are opened.
}

Key is Shown {
  fn text(self) -> Text { @printout().aligned() }
}

pub fn Key.csv(self) -> Text { @printout().spreadsheet() }

fn Key.printout(self) -> Printout {
  Printout {
    columns: [
      ("Judge", :codes),
      ("Code", :codes),
      ("Score", :general),
      ("Group", :words),
      ("Sample", :codes),
    ],
    rows: @rows.map(row => {
      score = row.score.map(score_text) else ""
      [row.judge, row.code, score, row.group, row.sample else ""]
    }),
  }
}

// Measures each judge who is in the key. It only needs their groups, so it can be done blind.
pub fn Key.consistency(self) -> List<Consistency> {
  var judges = Map<Text, Map<Text, List<Score>>>()
  for row in @rows {
    edit groups = judges.get_or_insert(row.judge, Map())
    if row.score is some(score) { groups.get_or_insert(row.group, []).push(score) }
  }

  judges.map((judge, groups) => measure(judge, groups.values()))
}

// Names the groups A to Z, then AA, AB and so on.
pub fn group_name(number: Size) -> Text {
  claim utf8_chars(result) == letters_for(number + 1)

  var letters = List<Char>(), left = number + 1
  while left > 0 {
    invariant letters_for(left) + letters.map(c => Int(u32(c))) == letters_for(number + 1)

    letters.insert(0, Char(u8('A' + (left - 1) % 26)))
    left = (left - 1) / 26
  }

  Text.from_chars(letters)
}

pub spec fn letters_for(n: Int) -> [Int] {
  if n <= 0 { [] } else { letters_for((n - 1) / 26) + [65 + (n - 1) % 26] }
}

pub proof fn letters_differ(a: Int, b: Int) {
  require a >= 0 and b >= 0 and a != b
  claim letters_for(a) != letters_for(b)

  if a > 0 and b > 0 and (a - 1) / 26 != (b - 1) / 26 { letters_differ((a - 1) / 26, (b - 1) / 26) }
}

expect [0, 25, 26, 27, 701, 702].map(n => group_name(n)) == ["A", "Z", "AA", "AB", "ZZ", "AAA"]
