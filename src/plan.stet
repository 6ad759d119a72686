// What the coordinator asks for.

import ./alphabet { Alphabet }
import ./codes { shortest_length }
import ./edition { Edition }

// Shorter codes look like ranks or grades, which sway a judge.
const usual_code_length = 3

// With fewer, a judge could try them all until one gave their sheet, and so have the key.
pub const min_random_bytes = 16

pub data Plan {
  samples: List<Text>,
  judges: List<Text>,
  repeats: Size,  // How many extra servings each judge gets.
  alphabet: Alphabet = Alphabet.digits(),
  code_length: Size? = none,  // If this is none, it's 3, or more if the study needs more codes.
  balanced: Bool = false,  // Whether the orders are balanced over the panel, or each drawn alone.
}

// All that the draw is told of a plan. It has no names, so a code can't depend on one.
pub data Shape {
  sample_count: Size,
  judge_count: Size,
  repeats: Size,
  alphabet: Alphabet,
  code_length: Size,
  balanced: Bool,
  edition: Edition,
}

pub type PlanError =
  | no_samples
  | no_judges
  | blank_name
  | repeated_name(Text)
  | too_many_servings
  | too_few_random_bytes
  | codes_too_short(shortest: Int)

PlanError is Shown {
  fn text(self) -> Text {
    match self {
      :no_samples => "a study needs at least one sample"
      :no_judges => "a study needs at least one judge"
      :blank_name => "every sample and judge needs a name"
      :repeated_name(name) => "{name} is listed twice"
      :too_many_servings => "the study has more servings than a list can hold"
      :too_few_random_bytes => "a study needs at least {min_random_bytes} random bytes"
      :codes_too_short(shortest) => "this study needs a code_length of at least {shortest}"
    }
  }
}

// Checks the plan, and leaves its names behind.
pub fn shape_of(plan: Plan, edition: Edition) -> Shape fails PlanError {
  claim succeeds == can_be_run(plan, edition)

  if plan.samples.is_empty() { fail :no_samples }
  if plan.judges.is_empty() { fail :no_judges }
  check_names(plan.samples, edition)
  check_names(plan.judges, edition)

  servings =
    Size.of(i128(plan.samples.size + plan.repeats) * plan.judges.size) else fail :too_many_servings
  shortest = shortest_length(plan.alphabet, servings, edition)
  code_length = plan.code_length else max(shortest, usual_code_length)
  if code_length < shortest { fail :codes_too_short(shortest) }

  Shape {
    sample_count: plan.samples.size,
    judge_count: plan.judges.size,
    repeats: plan.repeats,
    alphabet: plan.alphabet,
    code_length,
    balanced: plan.balanced,
    edition,
  }
}

pub spec fn can_be_run(plan: Plan, edition: Edition) -> Bool {
  servings = (plan.samples.size + plan.repeats) * plan.judges.size
  not plan.samples.is_empty()
    and not plan.judges.is_empty()
    and are_good_names(plan.samples, edition)
    and are_good_names(plan.judges, edition)
    and servings <= 1 << 56
    and if plan.code_length is some(length) {
      length >= shortest_length(plan.alphabet, servings, edition)
    }
}

pub spec fn are_good_names(names: [Text], edition: Edition) -> Bool {
  (every name in names { not edition.name_key(name).is_empty() }) and every i in 0..names.size {
    every j in 0..i { edition.name_key(names[i]) != edition.name_key(names[j]) }
  }
}

// Nobody who read the key could tell "Ann" from "ann ", so those count as one name.
fn check_names(names: [Text], edition: Edition) fails PlanError {
  claim succeeds == are_good_names(names, edition)

  var seen = Set<Text>()
  for name in names {
    key = edition.name_key(name)
    if key.is_empty() { fail :blank_name }
    if not seen.add(key) { fail :repeated_name(name) }
  }
}
