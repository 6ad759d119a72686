import blindlabels { Plan, Stamp, Study }

pub const random = "these stand in for random bytes"

pub fn tea_plan() -> Plan {
  Plan { samples: ["Assam", "Ceylon", "Keemun"], judges: ["Ann", "Bo"], repeats: 2 }
}

pub fn tea_study() -> Study { Study(tea_plan(), random) }

pub fn signed(name: Str) -> Stamp { Stamp { by: name, at: Moment.epoch() } }

pub fn score_and_lock(edit study: Study, judge: Str) {
  for code in study.sheet(judge).codes { study.score(judge, code, 5, signed(judge)) }
  study.lock(judge, signed(judge))
}

pub fn force_open(edit study: Study, judge: Str) {
  study.override_lock(judge, "a test", signed("Dee"))
  study.open_groups(judge, signed("Dee"))
  study.open_identities(judge, signed("Dee"))
}
