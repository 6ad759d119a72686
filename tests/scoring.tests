import blindlabels { Alphabet, Plan, Stamp, Study }

import ./helpers { random, score_and_lock, signed, tea_plan, tea_study }

test "a correction is recorded after the score that it replaces, even if the clock went back" {
  var study = tea_study()
  code = study.sheet("Ann").codes[0]
  study.score("Ann", code, 7, Stamp { by: "Ann", at: Moment.epoch() + 1h })
  study.score("Ann", code, 7.5, signed("Dee"))
  expect study.log().map(event => event.action)
    == [:scored("Ann", code, 7), :scored("Ann", code, 7.5)]
  expect study.log()[1].stamp == signed("Dee")
}

test "a code may be typed in either case, with spaces around it" {
  var study = Study(Plan { ..tea_plan(), alphabet: Alphabet("CFHJK") }, random)
  codes = study.sheet("Ann").codes
  study.score("Ann", " {codes[0].lower_ascii()} ", 1, signed("Ann"))
  expect study.unscored("Ann") == codes[1..]
}

// The claim on `score` starts from the code as it's read, so this covers the reading.
test "a code that's typed as it was printed is accepted, in any alphabet" (chars: List<Char>) {
  var text = "47"
  for c in chars {
    _ = Alphabet("{text}{c}", allow_look_alikes: true) catch _ { continue }
    text.push_char(c)
  }

  var study =
    Study(Plan { ..tea_plan(), alphabet: Alphabet(text, allow_look_alikes: true) }, random)
  score_and_lock(edit study, "Ann")
  expect study.stage("Ann") == :closed
}

test "a score needs a judge, one of their codes and a signature" {
  var study = tea_study()
  code = study.sheet("Ann").codes[0]
  misread = "{code[..2]}{if code[2] == '0' { 8 } else { 0 }}"
  expect study.score("Ann", misread, 1, signed("Ann")) fails :unknown_code(_)
  expect study.score("Bo", code, 1, signed("Bo")) fails :another_judges_code(_)
  expect study.score("Cy", code, 1, signed("Cy")) fails :unknown_judge("Cy")
  expect study.score("Ann", code, 1, signed(" ")) fails :unsigned
  expect study.log().is_empty()
}

test "a lock waits for every score, unless it's told not to" {
  var study = tea_study()
  codes = study.sheet("Ann").codes
  for code in codes[1..] { study.score("Ann", code, 1, signed("Ann")) }
  expect study.lock("Ann", signed("Ann")) fails :unscored([_])
  expect study.stage("Ann") == :scoring and study.unscored("Ann") == codes[..1]
  study.lock("Ann", signed("Ann"), allow_unscored: true)
  expect study.stage("Ann") == :closed
}

test "a lock or an override ends one judge's scoring" {
  var study = tea_study()
  if each(true, false) {
    score_and_lock(edit study, "Ann")
  } else {
    study.override_lock("Ann", "went home ill", signed("Dee"))
  }

  code = study.sheet("Ann").codes[0]
  expect study.score("Ann", code, 1, signed("Ann")) fails :scoring_closed("Ann")
  expect study.lock("Ann", signed("Ann")) fails :scoring_closed("Ann")
  expect study.override_lock("Ann", "again", signed("Dee")) fails :scoring_closed("Ann")
  expect study.stage("Ann") == :closed and study.stage("Bo") == :scoring
}

test "an override needs a judge and a reason" {
  var study = tea_study()
  expect study.override_lock("Ann", each("", "\u{a0}"), signed("Dee")) fails :no_reason
  expect study.override_lock("Cy", "absent", signed("Dee")) fails :unknown_judge("Cy")
  expect study.stage("Ann") == :scoring and study.log().is_empty()
}
