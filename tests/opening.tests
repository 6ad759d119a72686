import blindlabels { Consistency, Plan, Score, Sheet, Stage, Study }

import ../src/study { Call, reply_to }
import ./helpers {
  Design, force_open, open_all, random, score_and_lock, signed, tea_plan, tea_study,
}

test "a judge's key opens to groups and then to identities, once they've locked" {
  var study = tea_study()
  dee = signed("Dee")
  expect study.open_groups("Ann", dee) fails :still_scoring("Ann")
  expect study.open_identities("Ann", dee) fails :still_scoring("Ann")

  score_and_lock(edit study, "Ann")
  expect study.open_identities("Ann", dee) fails :groups_come_first("Ann")
  expect study.key().rows.is_empty()

  study.open_groups("Ann", dee)
  expect study.key().rows.map(row => row.code) == study.sheet("Ann").codes
  expect study.key().rows.all(row => row.sample is none and row.score == 5)
  expect study.open_groups("Ann", dee) fails :already_open("Ann")

  study.open_identities("Ann", dee)
  expect Set.of(study.key().rows.filter_map(row => row.sample)) == Set.of(tea_plan().samples)
  expect study.open_groups("Bo", dee) fails :still_scoring("Bo")
  expect study.open_groups("Cy", dee) fails :unknown_judge("Cy")
}

test "each sample has a group of its own, which is the same for every judge" (seed: u32) {
  var study = Study(tea_plan(), seed.zero_pad(16))
  open_all(edit study)
  rows = study.key().rows
  expect Set.of(rows.map(row => row.group)).keys().sorted() == ["A", "B", "C"]
  expect Set.of(rows.map(row => (row.group, row.sample))).size == 3
}

test "in any study, the key has each opened serving, and a group for each sample" (design: Design) {
  var study = design.study()
  judges = study.plan.judges

  // The last judge is opened first, and the rows still come in the plan's order.
  for opened in reverse 0..judges.size {
    force_open(edit study, judges[opened])
    expect study.key().rows.map(row => (row.judge, row.code))
      == judges[opened..].flat_map(judge => study.sheet(judge).codes.map(code => (judge, code)))
  }

  rows = study.key().rows
  expect Set.of(rows.map(row => row.group)).size == design.sample_count
  expect Set.of(rows.map(row => (row.group, row.sample))).size == design.sample_count
  for judge in judges {
    served = rows.filter(row => row.judge == judge).filter_map(row => row.sample)
    expect Set.of(served) == Set.of(study.plan.samples)
  }
}

test "neither the lowest code nor group A favors a sample" {
  var lowest = Map<Text?, Int>(), in_group_a = Map<Text?, Int>()
  for seed in 0..3000 {
    var study = Study(Plan { ..tea_plan(), judges: ["Ann"] }, seed.zero_pad(16))
    force_open(edit study, "Ann")
    rows = study.key().rows
    lowest.increment(rows.sorted_by(row => row.code[..])[0].sample)
    in_group_a.increment(rows.filter(row => row.group == "A")[0].sample)
  }

  for counts in [lowest, in_group_a] {
    expect counts.size == 3 and counts.all((_, count) => 900 <= count <= 1100)
  }
}

test "consistency is measured for the judges whose groups are open" {
  var study = Study(Plan { samples: ["Assam"], judges: ["Ann", "Bo", "Cy"], repeats: 2 }, random)
  codes = study.sheet("Ann").codes
  study.score("Ann", codes[0], 6, signed("Ann"))
  study.score("Ann", codes[2], 8.25, signed("Ann"))
  score_and_lock(edit study, "Cy")
  for judge in ["Ann", "Bo"] {
    study.lock(judge, signed(judge), allow_unscored: true)
    study.open_groups(judge, signed("Dee"))
  }

  expect study.key().consistency() == [
    Consistency { judge: "Ann", pairs: 1, mean_gap: 2.25, widest_gap: 2.25 },
    Consistency { judge: "Bo", pairs: 0, mean_gap: none, widest_gap: none },
  ]
}

type Position = Int where 0 <= it < 5
type Move = score(Position, Score) | lock | override_lock | unlock | open_groups | open_identities

fn Move.call(self, sheet: Sheet) -> Call {
  dee = signed("Dee")
  match self {
    :score(position, score) => :score(sheet.judge, sheet.codes[position], score, dee)
    :lock => :lock(sheet.judge, dee, allow_unscored: true)
    :override_lock => :override_lock(sheet.judge, "why", dee)
    :unlock => :unlock(sheet.judge, "why", dee)
    :open_groups => :open_groups(sheet.judge, dee)
    :open_identities => :open_identities(sheet.judge, dee)
  }
}

// The model has a judge take three steps: a lock or an override, the groups, and the identities.
// An unlock takes back the first, if it's the only one.
table steps_before(move: Move) -> Int {
  :unlock          => 1
  :open_groups     => 1
  :open_identities => 2
  _                => 0
}

// With balance, one judge can't be scoring while the other's groups are open.
table breaks_balance(move: Move, others_steps: Int) -> Bool {
  :open_groups | 0     => true
  :unlock      | 2..=3 => true
  _            | _     => false
}

test "any calls in any order show just what a simple model does" (moves: List<(Bool, Move)>) {
  balanced = each(false, true)
  var study = Study(Plan { ..tea_plan(), balanced }, random)
  var steps = Map<Text, Int>(), scores = Map<Text, Score>(), accepted = 0
  for (is_ann, move) in moves {
    (judge, other) = if is_ann { ("Ann", "Bo") } else { ("Bo", "Ann") }
    reply = reply_to(edit study, move.call(study.sheet(judge)))
    if (steps.get(judge) else 0) == steps_before(move)
        and not (balanced and breaks_balance(move, steps.get(other) else 0)) {
      expect reply == :done
      accepted += 1
      if move is :score(position, score) {
        scores[study.sheet(judge).codes[position]] = score
      } else if move == :unlock {
        steps[judge] = 0
      } else {
        steps.increment(judge)
      }
    } else {
      expect reply is :refused(_)
    }

    var expected = List<(Text, Score?, Bool)>()
    for name in ["Ann", "Bo"] {
      taken = steps.get(name) else 0
      expect study.stage(name) == Stage.all[taken]
      if taken < 2 { continue }
      for code in study.sheet(name).codes { expected.push((code, scores.get(code), taken == 3)) }
    }

    expect study.key().rows.map(row => (row.code, row.score, row.sample is not none)) == expected
    expect study.log().size == accepted
  }

  loaded = Study.load(study.save())
  expect loaded.key() == study.key() and loaded.log() == study.log()
}
