// What a log says of the judges, and the order that their events have to come in. These are terms
// for claims, and none of this runs.

import ./event { Action, Event, Score }

// Every opening comes after a lock or override that hasn't been taken back, both for that judge and
// for every judge who is awaited.
pub spec fn openings_follow_locks(log: [Event], awaited: [Text]) -> Bool {
  every at, event in log {
    if event.action is :opened_groups(judge) | :opened_identities(judge) {
      is_closed(log[..at], judge) and every other in awaited { is_closed(log[..at], other) }
    }
  }
}

pub spec fn identities_follow_groups(log: [Event]) -> Bool {
  every at, event in log {
    if event.action is :opened_identities(judge) {
      any earlier in 0..at { log[earlier].action == :opened_groups(judge) }
    }
  }
}

// No score comes from a judge who could have seen their key, and no such judge is unlocked. For an
// awaited judge, that goes for anybody's key.
pub spec fn scores_are_blind(log: [Event], awaited: [Text]) -> Bool {
  every at, event in log {
    if event.action is :scored(judge, _, _) | :unlocked(judge, _) {
      every earlier in 0..at {
        not opens(log[earlier].action, judge)
          and not (awaited.has(judge) and log[earlier].action is :opened_groups(_))
      }
    }
  }
}

// Somebody's groups have been opened.
pub spec fn has_opening(log: [Event]) -> Bool {
  log.any(event => event.action is :opened_groups(_))
}

// The log has a lock or an override for the judge, and no unlock after it.
pub spec fn is_closed(log: [Event], judge: Str) -> Bool {
  claim if result { log.any(event => closes(event.action, judge)) }

  last = log.last() else return false
  closes(last.action, judge)
    or (not unlocks(last.action, judge) and is_closed(log[..log.size - 1], judge))
}

pub spec fn unlocks(action: Action, judge: Str) -> Bool {
  action is :unlocked(name, _) and name == judge
}

spec fn closes(action: Action, judge: Str) -> Bool {
  action is :locked(name) | :overrode_lock(name, _) and name == judge
}

spec fn opens(action: Action, judge: Str) -> Bool {
  action is :opened_groups(name) | :opened_identities(name) and name == judge
}

pub spec fn last_score(log: [Event], judge: Str, code: Str) -> Score? {
  last = try log.last()
  if last.action is :scored(name, scored, score) and name == judge and scored == code {
    return score
  }

  last_score(log[..log.size - 1], judge, code)
}
