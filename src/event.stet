// The things that a study records.

import json { Json }

import ./printout { printed_code, printed_text }

// The range leaves room for the difference between any two scores.
pub type Score = Decimal(6) where -1_000_000_000_000 <= it <= 1_000_000_000_000

// Who did something and when, on the caller's word.
pub data Stamp { by: Text, at: Moment }

pub type Action =
  | took_filling_list
  | took_labeling_list
  | overrode_split(reason: Text)
  | scored(judge: Text, code: Text, score: Score)
  | locked(judge: Text)
  | overrode_lock(judge: Text, reason: Text)
  | opened_groups(judge: Text)
  | opened_identities(judge: Text)
  | unlocked(judge: Text, reason: Text)

pub data Event { stamp: Stamp, action: Action }
pub Event is Json

Event is Shown {
  fn text(self) -> Text {
    line = "{@stamp.at}  {printed_text(@stamp.by)} {describe(@action)}"
    line.trim_end()
  }
}

pub fn score_text(score: Score) -> Text { score.text().without_trailing_zeros() }

// Each name and reason goes through `printed_text`, so that none can pass for another event.
fn describe(action: Action) -> Text {
  match action {
    :took_filling_list => "took the filling list"
    :took_labeling_list => "took the labeling list"
    :overrode_split(reason) => "overrode the split of the lists: {printed_text(reason)}"
    :scored(judge, code, score) =>
      "entered {printed_text(judge)}'s score for {printed_code(code)}: {score_text(score)}"
    :locked(judge) => "locked {printed_text(judge)}'s scores"
    :overrode_lock(judge, reason) => "overrode {printed_text(judge)}'s lock: {printed_text(reason)}"
    :opened_groups(judge) => "opened {printed_text(judge)}'s groups"
    :opened_identities(judge) => "opened {printed_text(judge)}'s identities"
    :unlocked(judge, reason) => "unlocked {printed_text(judge)}'s scores: {printed_text(reason)}"
  }
}
