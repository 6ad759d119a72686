// The record of a study, and the rules on what may follow what. It knows nothing of the key.

import unicode

import ./event { Action, Event, Score }
import ./refusal { Refusal }

// How far a judge has got. Scoring is closed by a lock or an override.
pub type Stage = scoring | closed

pub type Logbook {
  pub readonly events: List<Event> = [],
  stages: Map<Text, Stage> = Map(),
  scores: Map<(Text, Text), Score> = Map(),  // By judge and code.
}
  claim every judge: Text {
    (@stage(judge) != :scoring) == @events.any(event => closes(event.action, judge))
  }

pub spec fn closes(action: Action, judge: Str) -> Bool {
  action is :locked(name) | :overrode_lock(name, _) and name == judge
}

pub fn Logbook.new() -> Logbook { Logbook {} }

pub fn Logbook.stage(self, judge: Str) -> Stage { @stages.get(judge) else :scoring }

pub fn Logbook.score(self, judge: Str, code: Str) -> Score? { @scores.get((judge, code)) }

pub fn Logbook.add(edit self, event: Event) fails Refusal {
  claim if succeeds { @events == old @events + [event] } else { identical(self, old self) }
  claim @keeps_closed_scores(old self)

  if is_blank(event.stamp.by) { fail :unsigned }
  match event.action {
    :scored(judge, code, score) => {
      @check_scoring(judge)
      @scores[(judge, code)] = score
    }
    :locked(judge) => {
      @check_scoring(judge)
      @stages[judge] = :closed
    }
    :overrode_lock(judge, reason) => {
      if is_blank(reason) { fail :no_reason }
      @check_scoring(judge)
      @stages[judge] = :closed
    }
  }

  @events.push(event)
}

pub spec fn Logbook.keeps_closed_scores(self, earlier: Logbook) -> Bool {
  every judge: Text {
    if earlier.stage(judge) != :scoring {
      @stage(judge) != :scoring
        and every code: Text { @score(judge, code) == earlier.score(judge, code) }
    }
  }
}

fn Logbook.check_scoring(self, judge: Str) fails Refusal {
  if @stage(judge) != :scoring { fail :scoring_closed(judge) }
}

fn is_blank(text: Str) -> Bool { unicode.trim(text).is_empty() }
