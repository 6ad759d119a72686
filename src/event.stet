// The things that a study records.

import json { Json }
import unicode

import ./printout { with_code_in_place }

// The range leaves room for the difference between any two scores.
pub type Score = Decimal(6) where -1_000_000_000_000 <= it <= 1_000_000_000_000

// Who did something and when, on the caller's word.
pub data Stamp { by: Text, at: Moment }

pub type Action =
  | took_filling_list
  | took_labeling_list
  | overrode_split(reason: Text)
  | scored(judge: Text, code: Text, score: Score)
  | locked(judge: Text)
  | overrode_lock(judge: Text, reason: Text)
  | opened_groups(judge: Text)
  | opened_identities(judge: Text)
  | unlocked(judge: Text, reason: Text)

pub data Event { stamp: Stamp, action: Action }
pub Event is Json

Event is Shown {
  // A table's row has no line breaks, so a name or a reason can't pass for another event.
  fn text(self) -> Text {
    row = unicode.format_table([["{@stamp.at}", "{@stamp.by} {describe(@action)}"]], [])
    line = row.trim_end()
    :scored(_, code, score) = @action else return line
    with_code_in_place(line, code, end: line.size - ": {score_text(score)}".size)
  }
}

pub fn score_text(score: Score) -> Text { score.text().without_trailing_zeros() }

fn describe(action: Action) -> Text {
  match action {
    :took_filling_list => "took the filling list"
    :took_labeling_list => "took the labeling list"
    :overrode_split(reason) => "overrode the split of the lists: {reason}"
    :scored(judge, code, score) => "entered {judge}'s score for {code}: {score_text(score)}"
    :locked(judge) => "locked {judge}'s scores"
    :overrode_lock(judge, reason) => "overrode {judge}'s lock: {reason}"
    :opened_groups(judge) => "opened {judge}'s groups"
    :opened_identities(judge) => "opened {judge}'s identities"
    :unlocked(judge, reason) => "unlocked {judge}'s scores: {reason}"
  }
}
