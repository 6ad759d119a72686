import blindlabels { Alphabet, Plan, Study }

import ./helpers { Design, random, tea_plan, tea_study }

test "each judge has a separate set of codes" {
  study = tea_study()
  codes = study.sheet("Ann").codes + study.sheet("Bo").codes
  expect codes.size == 10 and Set.of(codes).size == 10
  expect study.sheet("Cy") fails :unknown_judge("Cy")
}

test "the codes follow the random bytes, and not the samples" {
  renamed = Plan { ..tea_plan(), samples: ["Placebo", "Low dose", "High dose"] }
  expect Study(renamed, random).sheet("Ann") == tea_study().sheet("Ann")
  expect Study(tea_plan(), "{random}!").sheet("Ann") != tea_study().sheet("Ann")
}

test "a study has the sheets of one that serves a single sample throughout" (design: Design) {
  study = design.study()
  plain = Plan {
    ..study.plan,
    samples: ["Water"],
    repeats: design.sample_count + design.repeats - 1,
  }

  blank = Study(plain, design.seed.zero_pad(16))
  for judge in plain.judges { expect study.sheet(judge) == blank.sheet(judge) }
}

fn code_length(plan: Plan) -> Int { Study(plan, random).sheet("Ann").codes[0].char_count() }

test "codes have three characters, unless the plan needs or asks for another length" {
  full = Plan { samples: ["Assam"], judges: ["Ann"], repeats: 89 }
  expect code_length(Plan { ..full, repeats: 0 }) == 3
  expect code_length(full) == 3
  expect code_length(Plan { ..full, repeats: 90 }) == 4
  expect code_length(Plan { ..full, alphabet: Alphabet("ЖЯ") }) == 9
  expect code_length(Plan { ..full, code_length: 40 }) == 40
  expect code_length(Plan { ..full, repeats: 8, code_length: 2 }) == 2
  expect code_length(Plan { ..full, code_length: each(0..3) }) fails :codes_too_short(3)
}

test "a plan that can't be run is refused" {
  plan = tea_plan()
  expect Study(Plan { ..plan, samples: [] }, random) fails :no_samples
  expect Study(Plan { ..plan, judges: [] }, random) fails :no_judges
  expect Study(Plan { ..plan, samples: ["Assam", "\u{a0}"] }, random) fails :blank_name
  expect Study(Plan { ..plan, judges: ["Ann", "ann "] }, random) fails :repeated_name("ann ")
  expect Study(Plan { ..plan, repeats: 1 << 56 }, random) fails :too_many_servings
  expect Study(plan, random[..15]) fails :too_few_random_bytes
  expect Study(plan, random[..16]).plan.judges == plan.judges
}
