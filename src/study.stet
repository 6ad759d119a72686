// A study holds the key. This is the only module that sees names and the layout together.

part saving, secrecy, terms, lemmas/study

import ./alphabet { Alphabet, restore_alphabet }
import ./archive { Archive, LoadError, digest }
import ./balance { are_triangles_within, is_within, servings_at, servings_in_all }
import ./cups { FillingList, FillingRow, LabelingList, LabelingRow }
import ./edition { Edition, latest }
import ./event { Action, Event, Score, Stamp }
import ./groups { GroupNames, has_word }
import ./history { has_opening, is_closed, last_score }
import ./key { Key, KeyRow }
import ./layout { Layout, sample_under_code }
import ./logbook { Logbook }
import ./plan { Plan, PlanError, are_good_names, can_be_run, min_random_bytes, shape_of }
import ./progress { Stage }
import ./reading { is_blank, one_i_key, spelling_key }
import ./refusal { Refusal }
import ./sheet { Sheet }
import ./split { keeps_split, may_take, split_is_kept }

pub type Study {
  pub readonly plan: Plan,
  edition: Edition,        // The rules that it was drawn under.
  seats: Map<Text, Size>,  // A judge's seat is their position in the plan.
  random: List<u8>,
  layout: Layout,
  group_names: GroupNames,
  logbook: Logbook,
}
  claim every judge: Text { @seats.get(judge) == @plan.judges.find(judge) }
  claim @layout.sample_count == @plan.samples.size and @layout.orders.size == @plan.judges.size
  claim @layout.sheet_size == @plan.samples.size + @plan.repeats
  claim @group_names.names.size == @plan.samples.size
  claim are_good_names(@plan.samples, @edition) and are_good_names(@plan.judges, @edition)
  claim @logbook.progress.awaited() == if @plan.balanced { @plan.judges } else { [] }
  claim if @plan.balanced {
    is_within(1, @layout.orders, @layout.sample_count, @layout.sheet_size)
  }

  // No list was ever given to a judge, even after an override.
  claim every event in @logbook.events {
    if event.action is :took_filling_list | :took_labeling_list {
      not is_among(event.stamp.by, @plan.judges, @edition)
    }
  }

  // Whoever took both lists has an override of their own on record.
  claim keeps_split(@logbook.events, @edition)

  // The key never changes, the log only grows, and a lock or an override holds until an unlock.
  claim every pub method {
    identical(@plan, old @plan)
      and @edition == old @edition
      and identical(@layout, old @layout)
      and identical(@group_names, old @group_names)
      and @log().size >= (old self).log().size
      and @log()[..(old self).log().size] == (old self).log()
      and @logbook.keeps_closed_scores(old @logbook)
  }

  claim every pub method { succeeds or identical(self, old self) }

// Draws a study. The same plan and bytes always give the same one, so `random` has to be secret,
// and new for each study.
pub fn Study.new(take plan: Plan, random: [u8]) -> Study fails PlanError {
  claim succeeds == (random.size >= 16 and can_be_run(old plan, latest))
  claim if succeeds { identical(result.plan, old plan) and result.log().is_empty() }
  claim if succeeds { result.edition == latest }
  claim if succeeds and result.plan.alphabet.chars == Alphabet.digits().chars {
    result.layout.is_upright()
  }

  claim if succeeds {
    every group in result.group_names.names { not has_word(result.plan.samples, one_i_key(group)) }
  }

  claim if succeeds
      and result.plan.balanced
      and result.plan.samples.size == 2
      and result.plan.repeats == 1 {
    are_triangles_within(1, result.layout.orders)
  }

  draw(plan, random, latest)
}

fn draw(take plan: Plan, random: [u8], edition: Edition) -> Study fails PlanError {
  if random.size < min_random_bytes { fail :too_few_random_bytes }
  layout = Layout.draw(shape_of(plan, edition), random)
  group_names = GroupNames(plan.samples.size, plan.samples)
  seats = seats_of(plan.judges)
  logbook = if plan.balanced { Logbook(awaited: plan.judges) } else { Logbook(awaited: []) }
  Study { plan, edition, seats, random: copy random, layout, group_names, logbook }
}

fn seats_of(judges: [Text]) -> Map<Text, Size> {
  proved require judges.all_distinct(judge => judge)
  claim every judge: Text { result.get(judge) == judges.find(judge) }

  var seats = Map<Text, Size>()
  for seat, judge in judges { seats[judge] = seat }

  seats
}

pub fn Study.sheet(self, judge: Str) -> Sheet fails Refusal {
  claim succeeds == @plan.judges.has(judge)
  claim if succeeds { result.codes.size == @plan.samples.size + @plan.repeats }

  Sheet { judge, codes: copy @layout.codes_of(@seat_of(judge)) }
}

// Everything that has been done, in the order of the calls, whatever their stamps' times are.
pub fn Study.log(self) -> [Event] { @logbook.events }

pub fn Study.stage(self, judge: Str) -> Stage fails Refusal {
  claim succeeds == @plan.judges.has(judge)
  claim if succeeds { @is_at(judge, result) }

  _ = @seat_of(judge)
  @logbook.progress.stage(judge)
}

// Returns the codes on a judge's sheet that have no score.
pub fn Study.unscored(self, judge: Str) -> List<Text> fails Refusal {
  claim succeeds == @plan.judges.has(judge)
  claim if succeeds {
    result == @sheet(judge).codes.filter(code => last_score(@log(), judge, code) is none)
  }

  @layout.codes_of(@seat_of(judge)).filter(code => @logbook.progress.score(judge, code) is none)
}

// Says which sample goes in each numbered cup, and records who was told.
pub fn Study.take_filling_list(edit self, stamp: Stamp) -> FillingList fails Refusal {
  claim succeeds == (old self).may_take_list(stamp, other: :took_labeling_list)
  claim if succeeds { @logged(old self, stamp, :took_filling_list) }
  claim if succeeds { @is_filling_list(result.rows) }
  claim if succeeds {
    result.rows.sorted((a, b) => (a.sample[..], a.cup) < (b.sample[..], b.cup))
  }

  @record(stamp, :took_filling_list)
  FillingList { rows: @filling_rows() }
}

fn Study.filling_rows(self) -> List<FillingRow> {
  claim @is_filling_list(result)
  claim result.sorted((a, b) => (a.sample[..], a.cup) < (b.sample[..], b.cup))

  var rows = List<FillingRow>()
  for seat, order in @layout.orders {
    invariant rows.map(row => row.cup) == @layout.cup_numbers()[..seat * @layout.sheet_size]
    invariant every row in rows { @sample_in(row.cup) == row.sample }

    for position, sample in order {
      invariant rows.map(row => row.cup)
        == @layout.cup_numbers()[..seat * @layout.sheet_size + position]

      // Each row pairs a cup with the sample that belongs under its code.
      invariant every row in rows { @sample_in(row.cup) == row.sample }

      proof sample_under_code(@layout, seat, position)
      rows.push(FillingRow {
        sample: @plan.samples[sample],
        cup: @layout.cup_number(seat, position),
      })
    }
  }

  // In the order of serving, these rows would line up with the sheets.
  spec unsorted = rows
  rows.sort_by(row => (row.sample[..], row.cup))
  proof permutation_map(rows, unsorted, row => row.cup)
  rows
}

// Says which code replaces each cup's number, and records who was told.
pub fn Study.take_labeling_list(edit self, stamp: Stamp) -> LabelingList fails Refusal {
  claim succeeds == (old self).may_take_list(stamp, other: :took_filling_list)
  claim if succeeds { @logged(old self, stamp, :took_labeling_list) }
  claim if succeeds { @is_labeling_list(result.rows) }

  @record(stamp, :took_labeling_list)
  LabelingList { rows: @labeling_rows() }
}

fn Study.labeling_rows(self) -> List<LabelingRow> {
  claim @is_labeling_list(result)

  var rows = List<LabelingRow>()
  for seat, judge in @plan.judges {
    invariant rows.map(row => row.cup) == @layout.cup_numbers()[..seat * @layout.sheet_size]
    invariant every row in rows { @is_true_label(row) }

    for position, code in @layout.codes_of(seat) {
      invariant rows.map(row => row.cup)
        == @layout.cup_numbers()[..seat * @layout.sheet_size + position]

      // Each row pairs a cup with its own code, on its own judge's sheet.
      invariant every row in rows { @is_true_label(row) }

      rows.push(LabelingRow { cup: @layout.cup_number(seat, position), judge, code })
    }
  }

  spec unsorted = rows
  rows.sort_by_int(row => row.cup)
  proof permutation_map(rows, unsorted, row => row.cup)
  proof permutation_sorted(rows.map(row => row.cup), @all_cups(), (a, b) => a < b)
  rows
}

// Lets the person who signs take both lists, which together are the whole key.
pub fn Study.override_split(edit self, reason: Str, stamp: Stamp) fails Refusal {
  claim succeeds == (@is_helper(stamp) and is_given(reason))
  claim if succeeds { @logged(old self, stamp, :overrode_split(reason)) }
  claim if fails why {
    if is_among(stamp.by, @plan.judges, latest) {
      why == :judge_cannot_prepare(stamp.by)
    } else {
      why == if is_signed(stamp) { Refusal.no_reason } else { :unsigned }
    }
  }

  @record(stamp, :overrode_split(reason))
}

// A second score for a code replaces the first, and both stay in the log.
pub fn Study.score(edit self, judge: Str, code: Str, score: Score, stamp: Stamp) fails Refusal {
  spec printed = (old @plan).alphabet.normalize(code)

  claim succeeds
    == (is_signed(stamp) and (old self).is_at(judge, :scoring) and @sheet(judge).codes.has(printed))
  claim if succeeds { @logged(old self, stamp, :scored(judge, printed, score)) }

  @record(stamp, :scored(judge, @plan.alphabet.normalize(code), score))
}

// Ends a judge's scoring. An opening makes that final, so a missing score is refused by default.
pub fn Study.lock(edit self, judge: Str, stamp: Stamp, allow_unscored: Bool = false) fails Refusal {
  claim succeeds
    == (is_signed(stamp)
      and (old self).is_at(judge, :scoring)
      and (allow_unscored or (old self).unscored(judge).is_empty()))

  claim if succeeds {
    @logged(old self, stamp, :locked(judge)) and @is_at(judge, :closed)
  }

  claim if succeeds and not allow_unscored {
    every code in @sheet(judge).codes { last_score(@log(), judge, code) is not none }
  }

  if not allow_unscored and @stage(judge) == :scoring {
    codes = @unscored(judge)
    if not codes.is_empty() { fail :unscored(codes) }
  }

  @record(stamp, :locked(judge))
}

// Stands in for a judge's lock. It ends their scoring too, since later scores might not be blind.
pub fn Study.override_lock(edit self, judge: Str, reason: Str, stamp: Stamp) fails Refusal {
  claim succeeds == (is_signed(stamp) and (old self).is_at(judge, :scoring) and is_given(reason))
  claim if succeeds {
    @logged(old self, stamp, :overrode_lock(judge, reason)) and @is_at(judge, :closed)
  }

  claim if fails why {
    (old self).refusal_of(judge, stamp, :overrode_lock(judge, reason)) == why
  }

  @record(stamp, :overrode_lock(judge, reason))
}

// Takes back a judge's lock or override, so that they're scoring again. It's too late once their
// groups are open, or in a balanced study, anybody's.
pub fn Study.unlock(edit self, judge: Str, reason: Str, stamp: Stamp) fails Refusal {
  claim succeeds
    == (is_signed(stamp)
      and is_given(reason)
      and (old self).is_at(judge, :closed)
      and not (old self).has_opened_balance())

  claim if succeeds {
    @logged(old self, stamp, :unlocked(judge, reason)) and @is_at(judge, :scoring)
  }

  claim if fails why {
    (old self).refusal_of(judge, stamp, :unlocked(judge, reason)) == why
  }

  // Nobody's scores change, and nobody else's stage.
  claim every name: Text {
    (name == judge or @logbook.progress.stage(name) == (old @logbook).progress.stage(name))
      and every code: Text {
        last_score(@log(), name, code) == last_score((old self).log(), name, code)
      }
  }

  @record(stamp, :unlocked(judge, reason))
}

// Adds a judge's rows to the key, with each serving's group but not its sample. In a balanced
// study, that waits until nobody is scoring.
pub fn Study.open_groups(edit self, judge: Str, stamp: Stamp) fails Refusal {
  claim succeeds
    == (is_signed(stamp) and (old self).is_at(judge, :closed) and not (old self).is_waiting())
  claim if is_signed(stamp) and (old self).is_at(judge, :closed) and (old self).is_waiting() {
    fails :others_still_scoring(named)
      and named == @plan.judges.filter(other => @logbook.progress.stage(other) == :scoring)
  }

  claim if succeeds {
    @logged(old self, stamp, :opened_groups(judge)) and @is_at(judge, :groups_open)
  }

  claim if fails why {
    (old self).refusal_of(judge, stamp, :opened_groups(judge)) == why
  }

  @record(stamp, :opened_groups(judge))
}

// Adds the samples' names to a judge's rows of the key.
pub fn Study.open_identities(edit self, judge: Str, stamp: Stamp) fails Refusal {
  claim succeeds == (is_signed(stamp) and (old self).is_at(judge, :groups_open))
  claim if succeeds {
    @logged(old self, stamp, :opened_identities(judge)) and @is_at(judge, :identities_open)
  }

  claim if fails why {
    (old self).refusal_of(judge, stamp, :opened_identities(judge)) == why
  }

  @record(stamp, :opened_identities(judge))
}

// Returns as much of the key as has been opened.
pub fn Study.key(self) -> Key {
  claim every row in result.rows { is_cleared(row, @log()) }
  claim every row in result.rows { @is_true(row) }
  claim result.rows.map(row => (row.judge, row.code)) == @opened_servings(@plan.judges.size)
  claim if @is_waiting() { result.rows.is_empty() }

  prove if @is_waiting() {
    every judge: Text { not @logbook.progress.are_groups_open(judge) }
  }

  var rows = List<KeyRow>()
  for seat, judge in @plan.judges {
    invariant every row in rows { @is_true(row) }
    invariant rows.map(row => (row.judge, row.code)) == @opened_servings(seat)
    invariant if @is_waiting() { rows.is_empty() }

    if not @logbook.progress.are_groups_open(judge) { continue }
    is_named = @logbook.progress.stage(judge) == :identities_open
    for position, code in @layout.codes_of(seat) {
      invariant every row in rows { @is_true(row) }
      invariant rows.map(row => (row.judge, row.code))
        == @opened_servings(seat) + @layout.codes_of(seat)[..position].map(done => (judge, done))

      proof sample_under_code(@layout, seat, position)
      sample = @layout.orders[seat][position]
      rows.push(KeyRow {
        judge,
        code,
        score: @logbook.progress.score(judge, code),
        group: @group_names.names[@layout.groups[sample]],
        sample: if is_named { @plan.samples[sample] } else { none },
      })
    }
  }

  Key { rows }
}

// A new call follows the latest rule on names, whatever the study's edition.
fn Study.record(edit self, stamp: Stamp, action: Action) fails Refusal {
  @apply(Event { stamp, action }, checked_under: latest)
}

// Every change to a study goes through here, whether it's a new call or is replayed from a save.
fn Study.apply(edit self, event: Event, checked_under: Edition) fails Refusal {
  require checked_under == latest or checked_under == @edition
  claim if succeeds { @log() == (old self).log() + [event] } else { identical(self, old self) }

  match event.action {
    :took_filling_list | :took_labeling_list | :overrode_split(_) =>
      @check_preparer(event.stamp.by, checked_under)
    :scored(judge, code, _) => @check_code(judge, code)
    :locked(judge) | :overrode_lock(judge, _) | :unlocked(judge, _) => _ = @seat_of(judge)
    :opened_groups(judge) | :opened_identities(judge) => _ = @seat_of(judge)
  }

  spec earlier = @logbook.events
  @logbook.add(event, checked_under)
  proof split_is_kept(earlier, @edition, event, checked_under)
}

fn Study.check_preparer(self, name: Str, checked_under: Edition) fails Refusal {
  claim fails == is_among(name, @plan.judges, checked_under)

  person = checked_under.person_key(name)
  if @plan.judges.any(judge => checked_under.person_key(judge) == person) {
    fail :judge_cannot_prepare(name)
  }
}

fn Study.check_code(self, judge: Str, code: Str) fails Refusal {
  claim succeeds == (@plan.judges.has(judge) and @sheet(judge).codes.has(code))

  owner = @layout.owner_of(code)
  if owner is some(seat) and @plan.judges[seat] == judge { return }
  _ = @seat_of(judge)
  if owner is none { fail :unknown_code(code) }
  fail :another_judges_code(code)
}

fn Study.seat_of(self, judge: Str) -> Size fails Refusal {
  @seats.get(judge) else fail :unknown_judge(judge)
}
