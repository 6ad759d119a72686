import unicode

import blindlabels { Alphabet, Plan, Stamp, Study }

pub const random = "these stand in for random bytes"

pub fn tea_plan() -> Plan {
  Plan { samples: ["Assam", "Ceylon", "Keemun"], judges: ["Ann", "Bo"], repeats: 2 }
}

pub fn tea_study() -> Study { Study(tea_plan(), random) }

pub fn small_plan() -> Plan { Plan { ..tea_plan(), repeats: 1 } }

// The study for tests that spell out their codes, or a variation of it. Ann's codes are 992, 925,
// 247 and 343, and Bo's are 968, 124, 474 and 255.
pub fn small_study(plan: Plan = small_plan()) -> Study { Study(plan, "0000000000000003") }

type SampleCount = Int where 1 <= it <= 30  // Past 26, a group takes two letters.
type JudgeCount = Int where 1 <= it <= 4
type Repeats = Int where 0 <= it <= 12

// A test that takes one of these is run on studies of many shapes.
pub data Design {
  sample_count: SampleCount,
  judge_count: JudgeCount,
  repeats: Repeats,
  has_letters: Bool,
  balanced: Bool,
  seed: u32,
}

// The names are out of alphabetical order, so a sorted list doesn't line up with the plan by luck.
pub fn Design.study(self) -> Study {
  plan = Plan {
    samples: List.filled_by(@sample_count, n => "Tea {(7 * n + 20) % 31}"),
    judges: List.filled_by(@judge_count, n => "Judge {(3 * n + 2) % 5}"),
    repeats: @repeats,
    alphabet: if @has_letters { Alphabet("CFЖ茶") } else { Alphabet.digits() },
    balanced: @balanced,
  }

  Study(plan, @seed.zero_pad(16))
}

pub fn signed(name: Str) -> Stamp { Stamp { by: name, at: Moment.epoch() } }

pub fn score_and_lock(edit study: Study, judge: Str) {
  for code in study.sheet(judge).codes { study.score(judge, code, 5, signed(judge)) }
  study.lock(judge, signed(judge))
}

// Opens all of a judge's rows. In a balanced study, this has to end every judge's scoring.
pub fn force_open(edit study: Study, judge: Str) {
  if study.plan.balanced { close_all(edit study) } else { close(edit study, judge) }
  study.open_groups(judge, signed("Dee"))
  study.open_identities(judge, signed("Dee"))
}

pub fn close_all(edit study: Study) {
  for judge in copy study.plan.judges { close(edit study, judge) }
}

// Overrides the judge's lock, if they're still scoring.
fn close(edit study: Study, judge: Str) {
  if study.stage(judge) == :scoring { study.override_lock(judge, "a test", signed("Dee")) }
}

pub fn open_all(edit study: Study) {
  for judge in copy study.plan.judges { force_open(edit study, judge) }
}

// The characters that have a property or are of a script, by Unicode's name for it.
pub fn chars_with(property: Str) -> List<Char> {
  ranges = unicode.property_ranges(property) else panic("Unicode has this property")
  var chars = List<Char>()
  for at in 0..ranges.size by 2 {
    for code in ranges[at]..=ranges[at + 1] {
      if Char.of(u32(code)) is some(c) { chars.push(c) }
    }
  }

  chars
}

// The words that a call is refused with, or none if it's accepted.
pub fn refusal_text<E: Shown>(call: fn() fails E) -> Text? {
  call() catch refusal { return "{refusal}" }
  none
}
