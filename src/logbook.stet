// The record of a study, and the rules on what may follow what. It knows nothing of the key.

import ./edition { Edition }
import ./event { Action, Event, Score }
import ./reading { is_blank, spelling_key }
import ./refusal { Refusal }
import ./split { Split, may_take }

// How far a judge has got. Scoring is closed by a lock or an override, until that's taken back.
pub type Stage = scoring | closed | groups_open | identities_open

pub type Logbook {
  pub readonly events: List<Event> = [],
  pub readonly awaited: List<Text>,  // No groups open until all of these judges are closed.
  awaited_set: Set<Text>,            // The same, to look one up.
  unfinished: Set<Text>,             // Those of them who are still scoring.
  has_opening: Bool = false,         // Somebody's groups are open.
  stages: Map<Text, Stage> = Map(),
  scores: Map<(Text, Text), Score> = Map(),  // By judge and code.
  split: Split = Split(),
}
  // The other fields only repeat what the events say.
  claim every judge: Text { (@stage(judge) != :scoring) == is_closed(@events, judge) }
  claim every judge: Text { @awaited_set.has(judge) == @awaited.has(judge) }
  claim @has_opening == @events.any(event => event.action is :opened_groups(_))
  claim every judge: Text {
    @unfinished.has(judge) == (@awaited.has(judge) and @stage(judge) == :scoring)
  }

  claim every judge: Text {
    @are_groups_open(judge) == @events.any(event => event.action == :opened_groups(judge))
  }

  claim every judge: Text {
    (@stage(judge) == :identities_open)
      == @events.any(event => event.action == :opened_identities(judge))
  }

  claim every judge: Text {
    every code: Text { @score(judge, code) == last_score(@events, judge, code) }
  }

  claim @split.agrees_with(@events)

  // Every opening comes after a lock or override of that judge's that hasn't been taken back.
  claim every at, event in @events {
    if event.action is :opened_groups(judge) | :opened_identities(judge) {
      is_closed(@events[..at], judge)
    }
  }

  // It also comes after such a lock or override for every judge who is awaited.
  claim every at, event in @events {
    if event.action is :opened_groups(_) | :opened_identities(_) {
      every judge in @awaited { is_closed(@events[..at], judge) }
    }
  }

  // A judge's identities are opened only after their groups.
  claim every at, event in @events {
    if event.action is :opened_identities(judge) {
      any earlier in 0..at { @events[earlier].action == :opened_groups(judge) }
    }
  }

  // No score comes from a judge who could have seen their key, and no such judge is unlocked.
  claim every at, event in @events {
    if event.action is :scored(judge, _, _) | :unlocked(judge, _) {
      every earlier in 0..at { not opens(@events[earlier].action, judge) }
    }
  }

  // For an awaited judge, that goes for anybody's key.
  claim if @has_opening {
    every judge in @awaited { @stage(judge) != :scoring }
  }
  claim every at, event in @events {
    if event.action is :scored(judge, _, _) | :unlocked(judge, _) and @awaited.has(judge) {
      every earlier in 0..at { @events[earlier].action is not :opened_groups(_) }
    }
  }

// The log has a lock or an override for the judge, and no unlock after it.
pub spec fn is_closed(log: [Event], judge: Str) -> Bool {
  claim if result { log.any(event => closes(event.action, judge)) }

  last = log.last() else return false
  closes(last.action, judge)
    or (not unlocks(last.action, judge) and is_closed(log[..log.size - 1], judge))
}

spec fn unlocks(action: Action, judge: Str) -> Bool {
  action is :unlocked(name, _) and name == judge
}

spec fn closes(action: Action, judge: Str) -> Bool {
  action is :locked(name) | :overrode_lock(name, _) and name == judge
}

spec fn opens(action: Action, judge: Str) -> Bool {
  action is :opened_groups(name) | :opened_identities(name) and name == judge
}

pub spec fn last_score(log: [Event], judge: Str, code: Str) -> Score? {
  last = try log.last()
  if last.action is :scored(name, scored, score) and name == judge and scored == code {
    return score
  }

  last_score(log[..log.size - 1], judge, code)
}

pub fn Logbook.new(awaited: [Text]) -> Logbook {
  Logbook { awaited: copy awaited, awaited_set: Set.of(awaited), unfinished: Set.of(awaited) }
}

pub fn Logbook.stage(self, judge: Str) -> Stage { @stages.get(judge) else :scoring }

pub fn Logbook.are_groups_open(self, judge: Str) -> Bool {
  @stage(judge) is :groups_open | :identities_open
}

// The awaited judges who have no lock or override that still counts.
pub fn Logbook.still_scoring(self) -> List<Text> {
  @awaited.filter(judge => @stage(judge) == :scoring)
}

pub fn Logbook.score(self, judge: Str, code: Str) -> Score? { @scores.get((judge, code)) }

// `checked_under` is the edition that says which names are one person's.
pub fn Logbook.add(edit self, event: Event, checked_under: Edition) fails Refusal {
  claim if succeeds { @events == old @events + [event] } else { identical(self, old self) }
  claim @keeps_closed_scores(old self) and @awaited == old @awaited
  claim succeeds == ((old self).refusal_of(event, checked_under) is none)
  claim if fails refusal { (old self).refusal_of(event, checked_under) == refusal }

  signer = event.stamp.by
  if spelling_key(signer).is_empty() { fail :unsigned }
  match event.action {
    :took_filling_list => @split.give_filling_list(signer, checked_under)
    :took_labeling_list => @split.give_labeling_list(signer, checked_under)
    :overrode_split(reason) => {
      if is_blank(reason) { fail :no_reason }
      @split.excuse(signer)
    }
    :scored(judge, code, score) => {
      @check_scoring(judge)
      @scores[(judge, code)] = score
    }
    :locked(judge) => {
      @check_scoring(judge)
      @stages[judge] = :closed
      _ = @unfinished.swap_remove(judge)
    }
    :overrode_lock(judge, reason) => {
      if is_blank(reason) { fail :no_reason }
      @check_scoring(judge)
      @stages[judge] = :closed
      _ = @unfinished.swap_remove(judge)
    }
    :unlocked(judge, reason) => {
      if is_blank(reason) { fail :no_reason }
      if @stage(judge) == :scoring { fail :not_locked(judge) }

      // Scores that followed an opening might not be blind.
      if @are_groups_open(judge) { fail :key_opened(judge) }
      if @awaited_set.has(judge) {
        if @has_opening { fail :balanced_key_opened }
        @unfinished.add(judge)
      }

      @stages[judge] = :scoring
    }
    :opened_groups(judge) => match @stage(judge) {
      :scoring => fail :still_scoring(judge)
      :closed => {
        @check_all_finished()
        @stages[judge] = :groups_open
        @has_opening = true
      }
      :groups_open | :identities_open => fail :already_open(judge)
    }
    :opened_identities(judge) => match @stage(judge) {
      :scoring => fail :still_scoring(judge)
      :closed => fail :groups_come_first(judge)
      :groups_open => @stages[judge] = :identities_open
      :identities_open => fail :already_open(judge)
    }
  }

  @events.push(event)
}

// Why the event can't be added, or none if it can.
pub spec fn Logbook.refusal_of(self, event: Event, checked_under: Edition) -> Refusal? {
  signer = event.stamp.by
  if spelling_key(signer).is_empty() { return :unsigned }
  match event.action {
    :took_filling_list
      if not may_take(@events, checked_under, signer, other: :took_labeling_list) =>
        :has_other_list(signer)
    :took_labeling_list
      if not may_take(@events, checked_under, signer, other: :took_filling_list) =>
        :has_other_list(signer)
    :overrode_split(reason) | :overrode_lock(_, reason) | :unlocked(_, reason)
      if is_blank(reason) => :no_reason
    :unlocked(judge, _) if @stage(judge) == :scoring => :not_locked(judge)
    :unlocked(judge, _) if @stage(judge) != :closed => :key_opened(judge)
    :unlocked(judge, _) if @awaited.has(judge) and @has_opening => :balanced_key_opened
    :scored(judge, _, _) | :locked(judge) | :overrode_lock(judge, _) if @stage(judge) != :scoring =>
      :scoring_closed(judge)
    :opened_groups(judge) | :opened_identities(judge) if @stage(judge) == :scoring =>
      :still_scoring(judge)
    :opened_groups(judge) if @stage(judge) != :closed => :already_open(judge)
    :opened_groups(_) if not @still_scoring().is_empty() => :others_still_scoring(@still_scoring())
    :opened_identities(judge) if @stage(judge) == :closed => :groups_come_first(judge)
    :opened_identities(judge) if @stage(judge) != :groups_open => :already_open(judge)
    else => none
  }
}

// A closed judge's scores stay the same, and only a new unlock in the log lets them score again.
pub spec fn Logbook.keeps_closed_scores(self, earlier: Logbook) -> Bool {
  every judge: Text {
    if earlier.stage(judge) != :scoring {
      (@stage(judge) != :scoring
          or (@events.get(earlier.events.size) is some(event) and unlocks(event.action, judge)))
        and every code: Text { @score(judge, code) == earlier.score(judge, code) }
    }
  }
}

fn Logbook.check_scoring(self, judge: Str) fails Refusal {
  if @stage(judge) != :scoring { fail :scoring_closed(judge) }
}

fn Logbook.check_all_finished(self) fails Refusal {
  claim succeeds == every judge in @awaited { @stage(judge) != :scoring }

  if @unfinished.is_empty() { return }
  fail :others_still_scoring(@still_scoring())
}
