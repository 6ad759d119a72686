// How far each judge has got, and the scores that they've entered.

import ./event { Event, Score }
import ./history { has_opening, is_closed, last_score }
import ./refusal { Refusal }
import ./wait { Wait }

// Scoring is closed by a lock or an override, until that's taken back.
pub type Stage = scoring | closed | groups_open | identities_open

pub type Progress {
  stages: Map<Text, Stage> = Map(),
  scores: Map<(Text, Text), Score> = Map(),  // By judge and code.
  wait: Wait,
}
  claim every judge: Text {
    @wait.is_for(judge) == (@awaited().has(judge) and @stage(judge) == :scoring)
  }

// No groups open until all of the awaited judges are closed.
pub fn Progress.new(awaited: [Text]) -> Progress { Progress { wait: Wait(awaited) } }

pub fn Progress.stage(self, judge: Str) -> Stage { @stages.get(judge) else :scoring }

pub fn Progress.are_groups_open(self, judge: Str) -> Bool {
  @stage(judge) is :groups_open | :identities_open
}

pub fn Progress.score(self, judge: Str, code: Str) -> Score? { @scores.get((judge, code)) }

pub fn Progress.enter_score(edit self, judge: Str, code: Str, score: Score) fails Refusal {
  @check_scoring(judge)
  @scores[(judge, code)] = score
}

pub fn Progress.close(edit self, judge: Str) fails Refusal {
  @check_scoring(judge)
  @wait.finish(judge)
  @stages[judge] = :closed
}

pub fn Progress.unlock(edit self, judge: Str) fails Refusal {
  if @stage(judge) == :scoring { fail :not_locked(judge) }

  // Scores that followed an opening might not be blind.
  if @are_groups_open(judge) { fail :key_opened(judge) }
  @wait.resume(judge)
  @stages[judge] = :scoring
}

pub fn Progress.open_groups(edit self, judge: Str) fails Refusal {
  claim succeeds == ((old self).stage(judge) == :closed and (old self).still_scoring().is_empty())
  claim if fails :others_still_scoring(named) { named == (old self).still_scoring() }

  proof filter_same(@awaited(), other => @wait.is_for(other), other => @stage(other) == :scoring)
  match @stage(judge) {
    :scoring => fail :still_scoring(judge)
    :closed => {
      @wait.end()
      @stages[judge] = :groups_open
    }
    :groups_open | :identities_open => fail :already_open(judge)
  }
}

pub fn Progress.open_identities(edit self, judge: Str) fails Refusal {
  match @stage(judge) {
    :scoring => fail :still_scoring(judge)
    :closed => fail :groups_come_first(judge)
    :groups_open => @stages[judge] = :identities_open
    :identities_open => fail :already_open(judge)
  }
}

fn Progress.check_scoring(self, judge: Str) fails Refusal {
  if @stage(judge) != :scoring { fail :scoring_closed(judge) }
}

pub spec fn Progress.awaited(self) -> [Text] { @wait.judges() }

// The awaited judges who have no lock or override that still counts.
pub spec fn Progress.still_scoring(self) -> [Text] {
  @awaited().filter(judge => @stage(judge) == :scoring)
}

// The fields only repeat what the log says.
pub spec fn Progress.agrees_with(self, log: [Event]) -> Bool {
  @wait.is_over == has_opening(log) and every judge: Text {
    (@stage(judge) != :scoring) == is_closed(log, judge)
      and @are_groups_open(judge) == log.any(event => event.action == :opened_groups(judge))
      and (@stage(judge) == :identities_open)
        == log.any(event => event.action == :opened_identities(judge))
      and every code: Text { @score(judge, code) == last_score(log, judge, code) }
  }
}
