import blindlabels { Plan, Study }

pub const random = "these stand in for random bytes"

pub fn tea_plan() -> Plan {
  Plan { samples: ["Assam", "Ceylon", "Keemun"], judges: ["Ann", "Bo"], repeats: 2 }
}

pub fn tea_study() -> Study { Study(tea_plan(), random) }
