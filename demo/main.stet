// A tea tasting from start to finish. Ann tastes with care, and Bo guesses.

import blindlabels { Plan, Score, Stamp, Study }

const quality: Map<Text, Int> = Map.of_pairs([("Assam", 6), ("Ceylon", 3), ("Keemun", 8)])

fn main() {
  plan = Plan { samples: quality.keys(), judges: ["Ann", "Bo"], repeats: 2 }
  var study = Study(plan, Random.bytes(32))
  cups = prepare_cups(edit study)

  for judge in plan.judges {
    sheet = study.sheet(judge)
    Console.print("{sheet}")
    for code in sheet.codes {
      study.score(judge, code, taste(judge, cups[code]), signed(judge))
    }

    study.lock(judge, signed(judge))
  }

  for judge in plan.judges { study.open_groups(judge, signed("Dee")) }
  Console.print("The key, opened to groups:\n{study.key()}")
  for found in study.key().consistency() {
    if found.mean_gap is some(gap) {
      Console.print(
        "{found.judge}'s repeats differ by {gap.text().without_trailing_zeros()} on average"
      )
    }
  }

  for judge in plan.judges { study.open_identities(judge, signed("Dee")) }
  Console.print("\nThe key, opened to identities:\n{study.key()}")
  for event in study.log() { Console.print("{event}") }
}

fn signed(name: Str) -> Stamp { Stamp { by: name, at: Clock.now() } }

// Stands in for the kitchen, where Eve fills numbered cups and Fay swaps the numbers for codes.
// Returns the tea that ends up under each code, which neither of them knows.
fn prepare_cups(edit study: Study) -> Map<Text, Text> {
  filled = Map.of(study.take_filling_list(signed("Eve")).rows, row => (row.cup, row.sample))
  Map.of(study.take_labeling_list(signed("Fay")).rows, row => (row.code, filled[row.cup]))
}

// Stands in for a judge's palate.
fn taste(judge: Str, tea: Str) -> Score {
  half: Score = 0.5
  half * if judge == "Ann" { 2 * quality[tea] + Random.below(2) } else { Random.below(21) }
}
