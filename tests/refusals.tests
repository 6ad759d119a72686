// The words of a refusal, and which one is given when a call has several faults.

import blindlabels { Plan, Study }

import ./helpers { force_open, random, refusal_text, signed, small_study }

test "a missing score, or another judge's code, is reported before a blank stamp" {
  var study = small_study()
  study.score("Ann", "925", 5, signed("Ann"))
  expect refusal_text(() => study.lock("Ann", signed(each("Ann", " "))))
    == "there's no score for 992, 247, 343"
  expect refusal_text(() => study.score("Ann", "968", 5, signed(" ")))
    == "968 is on another judge's sheet"
}

test "a judge has to be spelled as in the plan" {
  var study = small_study()
  expect refusal_text(() => { _ = study.sheet("ann") }) == "ann isn't one of the judges"
  expect refusal_text(() => study.score("ann", "992", 5, signed("Ann")))
    == "ann isn't one of the judges"
}

test "a misread code is reported before the end of the judge's scoring" {
  var study = small_study()
  study.override_lock("Ann", "absent", signed("Dee"))
  expect refusal_text(() => study.score("Ann", "952", 5, signed("Ann")))
    == "952 isn't a code in this study, and may have been misread"
}

test "a judge's identities are opened only once" {
  var study = small_study()
  force_open(edit study, "Ann")
  expect refusal_text(() => study.open_identities("Ann", signed("Dee")))
    == "that stage of Ann's key is already open"
}

test "a plan is refused for its bytes, then its samples, its judges and its code length" {
  empty = Plan { samples: [], judges: [], repeats: 0 }
  twice = Plan { samples: ["a", "A"], judges: [" "], repeats: 0 }
  short = Plan { samples: ["Assam"], judges: ["Ann"], repeats: 1, code_length: 1 }
  (plan, byte_count, why) = each(
    (empty, 3, "a study needs at least 16 random bytes"),
    (empty, 16, "a study needs at least one sample"),
    (twice, 16, "A is listed twice"),
    (short, 16, "this study needs a code_length of at least 2"),
  )

  expect refusal_text(() => { _ = Study(plan, random[..byte_count]) }) == why
}
