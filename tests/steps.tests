// Makes generated calls from few enough names and codes that many of them are accepted.

import blindlabels { Score, Stamp, Study }

import ../src/study { Call }

type Person = first_judge | last_judge | eve | fay | nobody

type Kind =
  | read
  | fill
  | label
  | excuse
  | score
  | score_all
  | lock
  | force_lock
  | override
  | unlock
  | open

pub data Step {
  kind: Kind,
  subject: Person,
  signer: Person,
  position: u8,
  score: Score,
  at: Moment,
}

pub fn Step.calls(self, study: Study) -> List<Call> {
  judge = name_of(@subject, study)
  stamp = Stamp { by: name_of(@signer, study), at: @at }
  codes = study.plan.judges.flat_map(name => study.sheet(name).codes)
  match @kind {
    :read => [:sheet(judge), :stage(judge), :unscored(judge), :log]
    :fill => [:take_filling_list(stamp)]
    :label => [:take_labeling_list(stamp)]
    :excuse => [:override_split("short of hands", stamp)]
    :score => [:score(judge, codes.get(@position) else "misread", @score, stamp)]
    :score_all => codes.map(code => Call.score(judge, code, @score, stamp))
    :lock => [:lock(judge, stamp, false)]
    :force_lock => [:lock(judge, stamp, true)]
    :override => [:override_lock(judge, "absent", stamp)]
    :unlock => [:unlock(judge, "a slip", stamp)]

    // In this order, each step opens one more stage.
    :open => [:open_identities(judge, stamp), :open_groups(judge, stamp)]
  }
}

fn name_of(person: Person, study: Study) -> Text {
  match person {
    :first_judge => study.plan.judges[0]
    :last_judge => study.plan.judges[study.plan.judges.size - 1]
    :eve => "Eve"
    :fay => "Fay"
    :nobody => " "
  }
}
