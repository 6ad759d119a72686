// Rules that compare several calls. This file is only here for its proofs.

import ./src/codes { are_apart }
import ./src/plan { Plan }
import ./src/study { Study }

// Any two codes are apart, whether they're on one sheet or on two.
pub proof fn no_slip_gives_another_code(study: Study, judge: Str, i: Size, other: Str, j: Size) {
  require judge != other or i != j
  claim if study.sheet(judge) returns a and study.sheet(other) returns b {
    if i < a.codes.size and j < b.codes.size {
      are_apart(utf8_chars(a.codes[i]), utf8_chars(b.codes[j]))
    }
  }
}

// Whatever the samples are, the same random bytes give the same sheets.
pub proof fn sheets_ignore_identities(plan: Plan, samples: List<Text>, random: [u8], judge: Str) {
  require samples.size == plan.samples.size and plan.judges.has(judge)
  claim if Study.new(plan, random) returns a
      and Study.new(Plan { ..plan, samples }, random) returns b {
    a.sheet(judge) == b.sheet(judge)
  }
}
