// The record of a study. It takes an event only if the split of the lists, or the judge's progress,
// allows it. It knows nothing of the key.

import ./edition { Edition }
import ./event { Action, Event }
import ./history {
  has_opening, identities_follow_groups, openings_follow_locks, scores_are_blind, unlocks,
}
import ./progress { Progress }
import ./reading { is_blank, spelling_key }
import ./refusal { Refusal }
import ./split { Split, bars_follow_the_log, may_take, split_keeps_up }

pub type Logbook {
  pub readonly events: List<Event> = [],
  pub readonly progress: Progress,
  split: Split = Split(),
}
  claim @split.agrees_with(@events)
  claim @progress.agrees_with(@events)
  claim openings_follow_locks(@events, @progress.awaited())
  claim identities_follow_groups(@events)
  claim scores_are_blind(@events, @progress.awaited())

pub fn Logbook.new(awaited: [Text]) -> Logbook { Logbook { progress: Progress(awaited) } }

// `checked_under` is the edition that says which names are one person's.
pub fn Logbook.add(edit self, event: Event, checked_under: Edition) fails Refusal {
  claim if succeeds { @events == old @events + [event] } else { identical(self, old self) }
  claim @keeps_closed_scores(old self) and @progress.awaited() == (old @progress).awaited()
  claim succeeds == ((old self).refusal_of(event, checked_under) is none)
  claim if fails refusal { (old self).refusal_of(event, checked_under) == refusal }

  signer = event.stamp.by
  if spelling_key(signer).is_empty() { fail :unsigned }
  if lacks_reason(event.action) { fail :no_reason }

  spec earlier = @split
  proof bars_follow_the_log(@split, @events, signer, checked_under)
  match event.action {
    :took_filling_list => @split.give_filling_list(signer, checked_under)
    :took_labeling_list => @split.give_labeling_list(signer, checked_under)
    :overrode_split(_) => @split.excuse(signer)
    :scored(judge, code, score) => @progress.enter_score(judge, code, score)
    :locked(judge) | :overrode_lock(judge, _) => @progress.close(judge)
    :unlocked(judge, _) => @progress.unlock(judge)
    :opened_groups(judge) => @progress.open_groups(judge)
    :opened_identities(judge) => @progress.open_identities(judge)
  }

  proof split_keeps_up(earlier, @split, @events, event)
  @events.push(event)
}

fn lacks_reason(action: Action) -> Bool {
  action is :overrode_split(reason) | :overrode_lock(_, reason) | :unlocked(_, reason)
    and is_blank(reason)
}

// Why the event can't be added, or none if it can.
pub spec fn Logbook.refusal_of(self, event: Event, checked_under: Edition) -> Refusal? {
  signer = event.stamp.by
  if spelling_key(signer).is_empty() { return :unsigned }
  match event.action {
    :took_filling_list
      if not may_take(@events, checked_under, signer, other: :took_labeling_list) =>
        :has_other_list(signer)
    :took_labeling_list
      if not may_take(@events, checked_under, signer, other: :took_filling_list) =>
        :has_other_list(signer)
    :overrode_split(reason) | :overrode_lock(_, reason) | :unlocked(_, reason)
      if is_blank(reason) => :no_reason
    :unlocked(judge, _) if @progress.stage(judge) == :scoring => :not_locked(judge)
    :unlocked(judge, _) if @progress.stage(judge) != :closed => :key_opened(judge)
    :unlocked(judge, _) if @progress.awaited().has(judge) and has_opening(@events) =>
      :balanced_key_opened
    :scored(judge, _, _) | :locked(judge) | :overrode_lock(judge, _)
      if @progress.stage(judge) != :scoring => :scoring_closed(judge)
    :opened_groups(judge) | :opened_identities(judge) if @progress.stage(judge) == :scoring =>
      :still_scoring(judge)
    :opened_groups(judge) if @progress.stage(judge) != :closed => :already_open(judge)
    :opened_groups(_) if not @progress.still_scoring().is_empty() =>
      :others_still_scoring(@progress.still_scoring())
    :opened_identities(judge) if @progress.stage(judge) == :closed => :groups_come_first(judge)
    :opened_identities(judge) if @progress.stage(judge) != :groups_open => :already_open(judge)
    else => none
  }
}

// A closed judge's scores stay the same, and only a new unlock in the log lets them score again.
pub spec fn Logbook.keeps_closed_scores(self, earlier: Logbook) -> Bool {
  every judge: Text {
    if earlier.progress.stage(judge) != :scoring {
      (@progress.stage(judge) != :scoring
          or (@events.get(earlier.events.size) is some(event) and unlocks(event.action, judge)))
        and every code: Text {
          @progress.score(judge, code) == earlier.progress.score(judge, code)
        }
    }
  }
}
