import blindlabels { Plan, Study }

import ../src/study { reply_to }
import ./helpers { Design }
import ./steps { Step }

test "no reply tells a study from one that serves only water" (design: Design, steps: List<Step>) {
  var study = design.study()
  repeats = design.sample_count + design.repeats - 1
  var water = Study(Plan { ..study.plan, samples: ["Water"], repeats }, design.seed.zero_pad(16))
  for step in steps {
    for call in step.calls(study) {
      expect reply_to(edit study, call) == reply_to(edit water, call)
    }

    if study.plan.judges.all(judge => study.stage(judge) is :scoring | :closed) {
      expect study.key().rows.is_empty()
    }
  }
}
