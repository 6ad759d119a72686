// Rules that compare several calls. This file is only here for its proofs.

import ./src/alphabet { Alphabet }
import ./src/codes { are_apart, flips_into }
import ./src/event { Score, Stamp }
import ./src/groups { names_ignore_the_order }
import ./src/plan { Plan }
import ./src/study {
  Study, codes_in_rows, counts_follow_the_draw, lists_serve, lists_serve_the_draw,
  opened_servings_of, sample_on_sheet, sheet_serves,
}

// Any two codes are apart, whether they're on one sheet or on two.
pub proof fn no_slip_gives_another_code(study: Study, judge: Str, i: Size, other: Str, j: Size) {
  require judge != other or i != j
  claim if study.sheet(judge) returns a and study.sheet(other) returns b {
    if i < a.codes.size and j < b.codes.size {
      are_apart(utf8_chars(a.codes[i]), utf8_chars(b.codes[j]))
    }
  }
}

// With the default alphabet, no code of a new study is another of its codes upside down.
pub proof fn no_flip_gives_another_code(
  plan: Plan,
  random: [u8],
  judge: Str,
  i: Size,
  other: Str,
  j: Size,
) {
  require plan.alphabet.chars == ['0', '1', '2', '3', '4', '5', '6', '7', '8', '9']
  require judge != other or i != j
  claim if Study.new(plan, random) returns study
      and study.sheet(judge) returns a
      and study.sheet(other) returns b {
    if i < a.codes.size and j < b.codes.size {
      not flips_into(utf8_chars(a.codes[i]), utf8_chars(b.codes[j]))
    }
  }
}

// The same random bytes give the same sheets, whatever the samples are and however many of the
// servings are repeats. They're the sheets of a study that has one sample throughout, so no code
// can follow a sample's place in the plan, or mark a repeat.
pub proof fn sheets_ignore_what_is_served(
  plan: Plan,
  samples: List<Text>,
  repeats: Size,
  random: [u8],
  judge: Str,
) {
  require samples.size + repeats == plan.samples.size + plan.repeats and plan.judges.has(judge)
  claim if Study.new(plan, random) returns a
      and Study.new(Plan { ..plan, samples, repeats }, random) returns b {
    a.sheet(judge) == b.sheet(judge)
  }
}

// Nor can a sample follow a code. With other codes, each judge is served just the same.
pub proof fn servings_ignore_the_codes(
  plan: Plan,
  alphabet: Alphabet,
  code_length: Size?,
  random: [u8],
  judge: Str,
  at: Size,
) {
  require plan.judges.has(judge) and at < plan.samples.size + plan.repeats
  claim if Study.new(plan, random) returns a
      and Study.new(Plan { ..plan, alphabet, code_length }, random) returns b {
    a.sample_under(a.sheet(judge).codes[at]) == b.sample_under(b.sheet(judge).codes[at])
  }

  if Study.new(plan, random) returns a { sample_on_sheet(a, judge, at) }
  if Study.new(Plan { ..plan, alphabet, code_length }, random) returns b {
    sample_on_sheet(b, judge, at)
  }
}

// In a balanced study, no sample is served more than once more than another, at a position or in
// all.
pub proof fn balance_favors_no_sample(study: Study, a: Text, b: Text, at: Size) {
  require study.plan.balanced and study.plan.samples.has(a) and study.plan.samples.has(b)
  require at < study.plan.samples.size + study.plan.repeats
  claim study.times_at(at, a) <= study.times_at(at, b) + 1
  claim study.times_in_all(a) <= study.times_in_all(b) + 1

  counts_follow_the_draw(study, a, at)
  counts_follow_the_draw(study, b, at)
}

// While anyone in a balanced study can still enter a score, its key shows nothing.
pub fn no_score_follows_a_balanced_key(
  edit study: Study,
  judge: Str,
  code: Str,
  score: Score,
  stamp: Stamp,
) -> ProofOnly<Bool> {
  require study.plan.balanced
  claim if succeeds { result }

  key = study.key()
  study.score(judge, code, score, stamp)
  proof_only(key.rows.is_empty())
}

// Nobody is unlocked who has a row in the key, and in a balanced study, nobody once it has any.
pub fn no_unlock_follows_a_key(
  edit study: Study,
  judge: Str,
  reason: Str,
  stamp: Stamp,
) -> ProofOnly<Bool> {
  claim if succeeds { result }

  key = study.key()
  study.unlock(judge, reason, stamp)
  proof_only(every row in key.rows { row.judge != judge and not study.plan.balanced })
}

// Once a judge's groups are open, the key has one row for each of their codes, in the sheet's
// order.
pub proof fn the_key_has_every_opened_row(study: Study, judge: Str) {
  require study.log().any(event => event.action == :opened_groups(judge))
  claim if study.key() returns key and study.sheet(judge) returns sheet {
    key.rows.filter(row => row.judge == judge).map(row => row.code) == sheet.codes
  }

  opened_servings_of(study, judge, study.plan.judges.size)
  if study.key() returns key { codes_in_rows(key.rows, judge) }
}

// This holds for the rows of one judge or of two, and before the samples are named as well as
// after.
pub proof fn rows_share_a_group_just_when_they_share_a_sample(study: Study, i: Size, j: Size) {
  claim if study.key() returns key and key.rows.get(i) is some(a) and key.rows.get(j) is some(b) {
    (a.group == b.group) == (study.sample_under(a.code) == study.sample_under(b.code))
      and (a.sample is none or b.sample is none or (a.group == b.group) == (a.sample == b.sample))
  }
}

// If the samples trade places, each code stays in the group of the same name. So any group can hold
// any sample, and the name doesn't say which.
pub proof fn groups_ignore_identities(plan: Plan, samples: List<Text>, random: [u8], code: Str) {
  require is_permutation(samples, plan.samples)
  claim if Study.new(plan, random) returns a
      and Study.new(Plan { ..plan, samples }, random) returns b {
    a.group_under(code) == b.group_under(code)
  }

  names_ignore_the_order(plan.samples, samples)
}

pub proof fn the_key_gives_every_judge_every_sample(study: Study, judge: Str, sample: Str) {
  require study.plan.judges.has(judge) and study.plan.samples.has(sample)
  require study.log().any(event => event.action == :opened_identities(judge))
  claim if study.key() returns key {
    any row in key.rows { row.judge == judge and row.sample == sample }
  }

  the_key_has_every_opened_row(study, judge)
  sheet_serves(study, judge, sample)
}

// Following both lists puts the sample that the key names under each code, and no other.
pub fn the_lists_agree_with_the_key(
  edit study: Study,
  filler: Stamp,
  labeler: Stamp,
  at: Size,
  sample: Str,
) -> ProofOnly<Bool> {
  claim if succeeds { result }

  filling = study.take_filling_list(filler).rows
  labeling = study.take_labeling_list(labeler).rows
  key = study.key()
  row = key.rows.get(at) else return proof_only(true)
  proof lists_serve_the_draw(study, filling, labeling, row.judge, row.code, sample)
  proof_only(
    row.sample is none
      or (row.sample == sample) == lists_serve(filling, labeling, row.judge, row.code, sample)
  )
}

pub fn the_lists_give_every_judge_every_sample(
  edit study: Study,
  filler: Stamp,
  labeler: Stamp,
  judge: Str,
  sample: Str,
) -> ProofOnly<Bool> {
  require study.plan.judges.has(judge) and study.plan.samples.has(sample)
  claim if succeeds { result }

  filling = study.take_filling_list(filler).rows
  labeling = study.take_labeling_list(labeler).rows
  sheet = study.sheet(judge)
  proof sheet_serves(study, judge, sample)
  prove every code in sheet.codes {
    study.sample_under(code) != sample or lists_serve(filling, labeling, judge, code, sample)
  } by {
    lists_serve_the_draw(study, filling, labeling, judge, code, sample)
  }

  proof_only(any code in sheet.codes { lists_serve(filling, labeling, judge, code, sample) })
}
