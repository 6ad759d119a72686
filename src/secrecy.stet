// Proves that what's under a judge's codes changes nothing that a caller sees before it's opened.
// Only proofs and tests use this. A new method of Study belongs in `Call`.

part of study

// Every method but `key`, which has its own law below, and `save`, which holds the whole key.
pub type Call =
  | sheet(judge: Text)
  | stage(judge: Text)
  | unscored(judge: Text)
  | log
  | take_filling_list(Stamp)
  | take_labeling_list(Stamp)
  | override_split(reason: Text, stamp: Stamp)
  | score(judge: Text, code: Text, score: Score, stamp: Stamp)
  | lock(judge: Text, stamp: Stamp, allow_unscored: Bool)
  | override_lock(judge: Text, reason: Text, stamp: Stamp)
  | unlock(judge: Text, reason: Text, stamp: Stamp)
  | open_groups(judge: Text, stamp: Stamp)
  | open_identities(judge: Text, stamp: Stamp)

// The filling list is meant to name samples, so its reply only says whether it was given.
pub type Reply =
  | sheet(Sheet)
  | stage(Stage)
  | codes(List<Text>)
  | log(List<Event>)
  | labels(LabelingList)
  | done
  | refused(Refusal)

pub fn reply_to(edit study: Study, call: Call) -> Reply fails nothing {
  match call {
    :sheet(judge) => return :sheet(study.sheet(judge))
    :stage(judge) => return :stage(study.stage(judge))
    :unscored(judge) => return :codes(study.unscored(judge))
    :log => return :log(copy study.log())
    :take_filling_list(stamp) => _ = study.take_filling_list(stamp)
    :take_labeling_list(stamp) => return :labels(study.take_labeling_list(stamp))
    :override_split(reason, stamp) => study.override_split(reason, stamp)
    :score(judge, code, score, stamp) => study.score(judge, code, score, stamp)
    :lock(judge, stamp, allow_unscored) => study.lock(judge, stamp, allow_unscored)
    :override_lock(judge, reason, stamp) => study.override_lock(judge, reason, stamp)
    :unlock(judge, reason, stamp) => study.unlock(judge, reason, stamp)
    :open_groups(judge, stamp) => study.open_groups(judge, stamp)
    :open_identities(judge, stamp) => study.open_identities(judge, stamp)
  } catch refusal {
    return :refused(refusal)
  }

  :done
}

// Two studies have the same judges, codes, cups and record, and both are balanced or neither is.
// Their samples, repeats, orders, groups and groups' names may all differ.
spec fn look_the_same(a: Study, b: Study) -> Bool {
  have_the_same_labels(a, b)
    and a.plan.balanced == b.plan.balanced
    and identical(a.plan.alphabet, b.plan.alphabet)
    and a.log() == b.log()
}

spec fn have_the_same_labels(a: Study, b: Study) -> Bool {
  a.plan.judges == b.plan.judges and a.layout.has_labels_of(b.layout)
}

// They give the same reply to any call, and then still look the same, so that goes for any series.
pub fn hidden_servings_change_no_reply(edit a: Study, edit b: Study, call: Call) -> Bool
    fails nothing {
  // As a `proved require`, this would have every importer prove the package's claims again.
  spec were_alike = look_the_same(old a, old b)

  claim if were_alike { result and look_the_same(a, b) }

  proof if were_alike {
    same_lookups(a, b)
    same_wait(a, b)
  }

  prove if were_alike and call is :lock(judge, _, _) and a.plan.judges.has(judge) {
    a.unscored(judge) == b.unscored(judge)
  }

  x = reply_to(edit a, call)
  y = reply_to(edit b, call)
  proof if were_alike and x is :labels(of_a) and y is :labels(of_b) {
    same_labels(a, b, of_a.rows, of_b.rows)
  }

  // Taking the longest calls one at a time keeps the search short.
  prove if were_alike and call is :score(_, _, _, _) { x == y }
  prove if were_alike and call is :lock(_, _, _) { x == y }
  prove if were_alike and call is :override_lock(_, _, _) { x == y }
  prove if were_alike and call is :unlock(_, _, _) { x == y }
  prove if were_alike and call is :open_groups(_, _) { x == y }
  prove if were_alike and call is :open_identities(_, _) { x == y }
  prove if were_alike { x == y }
  x == y
}

// Their keys are the same too, unless they differ in something that has been opened.
pub proof fn hidden_servings_change_no_key(a: Study, b: Study) {
  require look_the_same(a, b)
  require every judge: Text {
    every code: Text {
      if a.has_code(judge, code) {
        (not a.logbook.progress.are_groups_open(judge)
            or a.group_under(code) == b.group_under(code))
          and (not a.is_at(judge, :identities_open) or a.sample_under(code) == b.sample_under(code))
      }
    }
  }

  claim if a.key() returns x and b.key() returns y { x == y }

  same_opened_servings(a, b, a.plan.judges.size)
  if a.key() returns x and b.key() returns y {
    prove every at in 0..x.rows.size { x.rows[at] == y.rows[at] }
  }
}

proof fn same_lookups(a: Study, b: Study) {
  require look_the_same(a, b)
  claim every judge: Text {
    a.logbook.progress.stage(judge) == b.logbook.progress.stage(judge)
  }

  claim every code: Text { a.layout.owner_of(code) == b.layout.owner_of(code) } by {
    same_owner(a, b, code)
  }
}

proof fn same_wait(a: Study, b: Study) {
  require look_the_same(a, b)
  claim a.logbook.progress.still_scoring() == b.logbook.progress.still_scoring()

  filter_same(
    a.logbook.progress.awaited(),
    judge => a.logbook.progress.stage(judge) == :scoring,
    judge => b.logbook.progress.stage(judge) == :scoring,
  )
}

proof fn same_owner(a: Study, b: Study, code: Str) {
  require have_the_same_labels(a, b)
  claim a.layout.owner_of(code) == b.layout.owner_of(code)

  if a.layout.owner_of(code) is some(seat) { prove b.layout.codes_of(seat).has(code) }
  if b.layout.owner_of(code) is some(seat) { prove a.layout.codes_of(seat).has(code) }
}

proof fn same_labels(a: Study, b: Study, x: [LabelingRow], y: [LabelingRow]) {
  require have_the_same_labels(a, b) and a.is_labeling_list(x) and b.is_labeling_list(y)
  claim x == y

  prove every at in 0..x.size { x[at] == y[at] } by { same_owner(a, b, x[at].code) }
}

proof fn same_opened_servings(a: Study, b: Study, judge_count: Int) {
  require look_the_same(a, b) and judge_count >= 0
  claim a.opened_servings(judge_count) == b.opened_servings(judge_count)

  if judge_count > 0 { same_opened_servings(a, b, judge_count - 1) }
}

// The draw itself puts nothing of the servings into the codes or the cups' numbers.
pub proof fn new_studies_look_the_same(
  plan: Plan,
  samples: List<Text>,
  repeats: Size,
  random: [u8],
) {
  require samples.size + repeats == plan.samples.size + plan.repeats
  claim if Study.new(plan, random) returns a
      and Study.new(Plan { ..plan, samples, repeats }, random) returns b {
    look_the_same(a, b)
  }
}

// Nor does balance change the sheets or the labeling list.
pub proof fn labels_ignore_balance(plan: Plan, balanced: Bool, random: [u8], judge: Str) {
  require plan.judges.has(judge)
  claim if Study.new(plan, random) returns a
      and Study.new(Plan { ..plan, balanced }, random) returns b {
    a.sheet(judge) == b.sheet(judge) and a.labeling_rows() == b.labeling_rows()
  }

  if Study.new(plan, random) returns a and Study.new(Plan { ..plan, balanced }, random) returns b {
    prove have_the_same_labels(a, b)
    if a.labeling_rows() returns x and b.labeling_rows() returns y { same_labels(a, b, x, y) }
  }
}
