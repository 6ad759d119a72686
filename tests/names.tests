// Names are often pasted, or read from a file, and bring along characters that nobody can see.

import blindlabels { Plan, Study }

import ./helpers { random, signed, tea_plan, tea_study }

test "a judge gets no list, even if the plan has their name with a file's byte-order mark" {
  var study = Study(Plan { ..tea_plan(), judges: ["\u{feff}Ann", "Bo"] }, random)
  expect study.take_filling_list(signed("Ann")) fails :judge_cannot_prepare("Ann")
}

test "an override isn't recorded with a name or a reason that prints as nothing" {
  var study = tea_study()
  expect study.override_lock("Ann", "absent", signed("\u{200e}")) fails :unsigned
  expect study.override_lock("Ann", "\u{200e}", signed("Dee")) fails :no_reason
}
