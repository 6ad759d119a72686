// The things that a study records.

// The range leaves room for the difference between any two scores.
pub type Score = Decimal(6) where -1_000_000_000_000 <= it <= 1_000_000_000_000

// Who did something and when, on the caller's word.
pub data Stamp { by: Text, at: Moment }

pub type Action =
  | took_filling_list
  | took_labeling_list
  | overrode_split(reason: Text)
  | scored(judge: Text, code: Text, score: Score)
  | locked(judge: Text)
  | overrode_lock(judge: Text, reason: Text)
  | opened_groups(judge: Text)
  | opened_identities(judge: Text)

pub data Event { stamp: Stamp, action: Action }
