import blindlabels { Plan, PositionRow, Study }

import ../src/study { reply_to }
import ./helpers { Design, close_all, force_open, random, score_and_lock, signed, small_study }
import ./steps { Step }

test "the table of positions counts the open rows, and names the groups that any row names" {
  var study = small_study()
  expect study.key().positions().rows.is_empty()

  score_and_lock(edit study, "Ann")
  study.open_groups("Ann", signed("Dee"))
  expect study.key().positions().rows == [
    PositionRow { group: "A", sample: none, counts: [1, 0, 0, 0], total: 1 },
    PositionRow { group: "B", sample: none, counts: [0, 0, 1, 0], total: 1 },
    PositionRow { group: "C", sample: none, counts: [0, 1, 0, 1], total: 2 },
  ]

  study.open_identities("Ann", signed("Dee"))
  study.lock("Bo", signed("Bo"), allow_unscored: true)
  study.open_groups("Bo", signed("Dee"))
  expect study.key().positions().rows == [
    PositionRow { group: "A", sample: "Keemun", counts: [2, 0, 0, 1], total: 3 },
    PositionRow { group: "B", sample: "Assam", counts: [0, 0, 2, 0], total: 2 },
    PositionRow { group: "C", sample: "Ceylon", counts: [0, 2, 0, 1], total: 3 },
  ]
}

test "the table of positions has Z before AA, and no row for a name that was passed over" {
  samples = List.filled_by(27, n => "Lot B{n}")
  var study = Study(Plan { samples, judges: ["Ann"], repeats: 0 }, random)
  force_open(edit study, "Ann")
  expect study.key().positions().rows.map(row => row.group).join(" ")
    == "A C D E F G H I J K L M N O P Q R S T U V W X Y Z AA AB"
}

test "the table of positions agrees with the sheets, however much is open" (
  design: Design,
  steps: List<Step>,
) {
  var study = design.study()
  for step in steps {
    for call in step.calls(study) { _ = reply_to(edit study, call) }
  }

  expect_true_table(study)
  close_all(edit study)
  for judge in copy study.plan.judges {
    if study.stage(judge) == :closed { study.open_groups(judge, signed("Dee")) }
    expect_true_table(study)
  }
}

fn expect_true_table(study: Study) {
  key = study.key()
  rows = key.positions().rows
  sheets = study.plan.judges.map(judge => study.sheet(judge).codes)
  expect rows.map(row => row.group).sorted()
    == Set.of(key.rows.map(row => row.group)).keys().sorted()
  for row in rows {
    servings = key.rows.filter(serving => serving.group == row.group)
    expect row.sample == servings.filter_map(serving => serving.sample).first()
    expect row.total == servings.size
    expect row.counts == List.filled_by(sheets[0].size, at => {
      servings.count(serving => sheets.any(codes => codes[at] == serving.code))
    })
  }
}
