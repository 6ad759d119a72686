// Why a study won't do what it was asked. A call that's refused changes nothing.

pub type Refusal =
  | unknown_judge(Text)
  | unknown_code(Text)
  | another_judges_code(Text)
  | unscored(codes: List<Text>)
  | scoring_closed(judge: Text)
  | still_scoring(judge: Text)
  | others_still_scoring(judges: List<Text>)
  | groups_come_first(judge: Text)
  | already_open(judge: Text)
  | judge_cannot_prepare(Text)
  | has_other_list(Text)
  | unsigned
  | no_reason
  | not_locked(judge: Text)
  | key_opened(judge: Text)
  | balanced_key_opened

Refusal is Shown {
  fn text(self) -> Text {
    match self {
      :unknown_judge(name) => "{name} isn't one of the judges"
      :unknown_code(code) => "{code} isn't a code in this study, and may have been misread"
      :another_judges_code(code) => "{code} is on another judge's sheet"
      :unscored(codes) => "there's no score for {codes.join(", ")}"
      :scoring_closed(judge) => "{judge}'s scoring is already closed"
      :still_scoring(judge) => "{judge}'s key stays shut until a lock or an override"
      :others_still_scoring(judges) =>
        "a balanced study's key stays shut until a lock or an override for {judges.join(", ")}"
      :groups_come_first(judge) => "{judge}'s groups have to be opened before their identities"
      :already_open(judge) => "that stage of {judge}'s key is already open"
      :judge_cannot_prepare(name) => "{name} is a judge, and so can't prepare the cups"
      :has_other_list(name) => "{name} has the other list, and needs an override to have both"
      :unsigned => "the stamp has to say who is acting"
      :no_reason => "an unlock or an override needs a reason"
      :not_locked(judge) => "{judge} is still scoring, so there's no lock to take back"
      :key_opened(judge) => "{judge}'s groups have been opened, so their scores are final"
      :balanced_key_opened => "a balanced study's scores are final once any groups have been opened"
    }
  }
}
