// The terms that a study's claims are written in. None of this runs.

part of study

spec fn is_signed(stamp: Stamp) -> Bool { not spelling_key(stamp.by).is_empty() }

spec fn is_given(reason: Str) -> Bool { not is_blank(reason) }

// This is one of the judges, and they've got just this far.
spec fn Study.is_at(self, judge: Str, stage: Stage) -> Bool {
  @plan.judges.has(judge) and @logbook.progress.stage(judge) == stage
}

// The study is balanced, and one of its judges can still score.
spec fn Study.is_waiting(self) -> Bool {
  @plan.balanced and any judge in @plan.judges { @is_at(judge, :scoring) }
}

// The study is balanced, and somebody's groups have been opened.
spec fn Study.has_opened_balance(self) -> Bool { @plan.balanced and has_opening(@log()) }

// The stamp is signed, and not by a judge.
spec fn Study.is_helper(self, stamp: Stamp) -> Bool {
  is_signed(stamp) and not is_among(stamp.by, @plan.judges, latest)
}

// A helper signs, who hasn't taken the other list or else has overridden the split.
spec fn Study.may_take_list(self, stamp: Stamp, other: Action) -> Bool {
  @is_helper(stamp) and may_take(@log(), latest, stamp.by, other)
}

// Why this step in a judge's stages would be refused.
spec fn Study.refusal_of(self, judge: Str, stamp: Stamp, action: Action) -> Refusal? {
  if not @plan.judges.has(judge) { return :unknown_judge(judge) }
  @logbook.refusal_of(Event { stamp, action }, latest)
}

// The log is the earlier one, and then this event.
spec fn Study.logged(self, earlier: Study, stamp: Stamp, action: Action) -> Bool {
  @log() == earlier.log() + [Event { stamp, action }]
}

// One of the names is this person's.
spec fn is_among(name: Str, names: [Text], edition: Edition) -> Bool {
  any other in names { edition.person_key(other) == edition.person_key(name) }
}

// The judge's lock or override stands, and the log has an opening for all that the row shows.
spec fn is_cleared(row: KeyRow, log: [Event]) -> Bool {
  is_closed(log, row.judge)
    and log.any(event => event.action == :opened_groups(row.judge))
    and (row.sample is none or log.any(event => event.action == :opened_identities(row.judge)))
}

spec fn Study.has_code(self, judge: Str, code: Str) -> Bool {
  @plan.judges.find(judge) is some(seat) and @layout.codes_of(seat).has(code)
}

// The sample that the draw put under a code. The key and the lists are held to this.
pub spec fn Study.sample_under(self, code: Str) -> Text? {
  @plan.samples.get(try @layout.sample_under(code))
}

pub spec fn Study.group_under(self, code: Str) -> Text? {
  @group_names.names.get(try @layout.groups.get(try @layout.sample_under(code)))
}

// The samples under a judge's codes, in the order of serving.
pub spec fn Study.served_to(self, judge: Str) -> [Text?] {
  seat = @plan.judges.find(judge) else return []
  @layout.codes_of(seat).map(code => @sample_under(code))
}

pub spec fn Study.times_at(self, position: Int, sample: Text) -> Int {
  @plan.judges.count(judge => @served_to(judge).get(position) is some(served) and served == sample)
}

pub spec fn Study.times_in_all(self, sample: Text) -> Int {
  @plan.judges.sum(judge => @times_for(judge, sample))
}

spec fn Study.times_for(self, judge: Str, sample: Text) -> Int {
  @served_to(judge).count(served => served == sample)
}

// The judge and code of each serving whose group is open, for the first few judges.
spec fn Study.opened_servings(self, judge_count: Int) -> [(Text, Text)] {
  if judge_count <= 0 or judge_count > @plan.judges.size { return [] }
  seat = judge_count - 1
  judge = @plan.judges[seat]
  @opened_servings(seat)
    + if @logbook.progress.are_groups_open(judge) {
      @layout.codes_of(seat).map(code => (judge, code))
    } else {
      []
    }
}

// The row has the code's last score and its group, and its sample just if that has been opened.
spec fn Study.is_true(self, row: KeyRow) -> Bool {
  @has_code(row.judge, row.code)
    and row.score == last_score(@log(), row.judge, row.code)
    and @group_under(row.code) == row.group
    and @sample_under(row.code) is some(sample)
    and row.sample == if @is_at(row.judge, :identities_open) { some(sample) } else { none }
}

spec fn Study.sample_in(self, cup: Int) -> Text? { @sample_under(try @layout.code_on(cup)) }

// The numbers from 1 to the count of all servings.
spec fn Study.all_cups(self) -> [Int] {
  range_list(1, @plan.judges.size * (@plan.samples.size + @plan.repeats) + 1)
}

// Each cup comes once, with the sample that belongs under its code.
spec fn Study.is_filling_list(self, rows: [FillingRow]) -> Bool {
  is_permutation(rows.map(row => row.cup), @all_cups())
    and every row in rows { @sample_in(row.cup) == row.sample }
}

// Each cup comes once and in order, with its code and the judge who has that code.
spec fn Study.is_labeling_list(self, rows: [LabelingRow]) -> Bool {
  rows.map(row => row.cup) == @all_cups() and every row in rows { @is_true_label(row) }
}

spec fn Study.is_true_label(self, row: LabelingRow) -> Bool {
  @layout.code_on(row.cup) == row.code and @has_code(row.judge, row.code)
}

// One cup is filled with this sample, and labeled with this judge's code.
pub spec fn lists_serve(
  filling: [FillingRow],
  labeling: [LabelingRow],
  judge: Str,
  code: Str,
  sample: Str,
) -> Bool {
  any label in labeling {
    label.judge == judge
      and label.code == code
      and any fill in filling { fill.cup == label.cup and fill.sample == sample }
  }
}
