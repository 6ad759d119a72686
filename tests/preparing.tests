import blindlabels { Study }

import ./helpers { Design, force_open, open_all, signed, tea_plan, tea_study }

test "following both lists puts each sample under the code that the key gives" (seed: u32) {
  var study = Study(tea_plan(), seed.zero_pad(16))
  filling = study.take_filling_list(signed("Eve")).rows
  labeling = study.take_labeling_list(signed("Fay")).rows
  expect filling.size == 10 and labeling.map(row => row.cup) == [1, 2, 3, 4, 5, 6, 7, 8, 9, 10]

  contents = Map.of(filling, row => (row.cup, row.sample))
  served = labeling.map(row => (row.judge, row.code, some(contents[row.cup])))
  open_all(edit study)
  expect Set.of(served) == Set.of(study.key().rows.map(row => (row.judge, row.code, row.sample)))
}

test "in any study, the lists give every judge every sample, as the key says" (design: Design) {
  var study = design.study()
  filling = study.take_filling_list(signed("Eve")).rows
  labeling = study.take_labeling_list(signed("Fay")).rows
  cups = List.filled_by(design.judge_count * (design.sample_count + design.repeats), at => at + 1)
  expect filling.map(row => row.cup).sorted() == cups and labeling.map(row => row.cup) == cups

  contents = Map.of(filling, row => (row.cup, row.sample))
  for judge in copy study.plan.judges {
    served =
      Map.of(labeling.filter(row => row.judge == judge), row => (row.code, contents[row.cup]))
    expect Set.of(served.values()) == Set.of(study.plan.samples)

    force_open(edit study, judge)
    named = study.key().rows.filter(row => row.judge == judge).map(row => row.sample)
    expect named == study.sheet(judge).codes.map(code => some(served[code]))
  }
}

test "neither a cup's number nor its place in the filling list says when it's served" {
  var first_cups = Map<Int, Int>()
  for seed in 0..1000 {
    var study = Study(tea_plan(), seed.zero_pad(16))
    expect study.take_filling_list(signed("Eve")).rows.map(row => (row.sample, row.cup)).is_sorted()
    first_code = study.sheet("Ann").codes[0]
    for row in study.take_labeling_list(signed("Fay")).rows {
      if row.code == first_code { first_cups.increment(row.cup) }
    }
  }

  expect first_cups.size == 10 and first_cups.all((_, count) => 65 <= count <= 135)
}

test "one person gets both lists only after an override of their own" {
  var study = tea_study()
  filling = study.take_filling_list(signed("Eve"))
  labeling = study.take_labeling_list(signed("Fay"))
  expect study.take_filling_list(signed("Eve")) == filling
  expect study.take_labeling_list(signed(" EVE")) fails :has_other_list(" EVE")
  expect study.override_split(" ", signed("Eve")) fails :no_reason

  study.override_split("Fay is ill", signed("Eve"))
  expect study.take_labeling_list(signed("Eve")) == labeling
  expect study.take_filling_list(signed("Fay")) fails :has_other_list("Fay")
  expect study.log().map(event => event.action) == [
    :took_filling_list,
    :took_labeling_list,
    :took_filling_list,
    :overrode_split("Fay is ill"),
    :took_labeling_list,
  ]
}

test "a judge gets neither list" {
  var study = tea_study()
  expect study.take_filling_list(signed("ann")) fails :judge_cannot_prepare("ann")
  expect study.take_labeling_list(signed("Bo")) fails :judge_cannot_prepare("Bo")
  expect study.override_split("no helpers", signed("Bo")) fails :judge_cannot_prepare("Bo")
}
