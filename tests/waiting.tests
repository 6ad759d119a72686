// A balanced study's key stays shut until nobody can score.

import blindlabels { Event, Plan, Refusal, Study }

import ../src/archive { Archive }
import ../src/study { reply_to }
import ./helpers { Design, close_all, random, score_and_lock, signed, tea_plan }
import ./steps { Step }

fn panel(judges: List<Text>, bytes: [u8] = random) -> Study {
  Study(Plan { ..tea_plan(), judges, balanced: true }, bytes)
}

test "groups wait for every judge, through a save too, and then open one at a time" (seed: u32) {
  var study = panel(["Ann", "Bo", "Cy"], seed.zero_pad(16))
  dee = signed("Dee")
  score_and_lock(edit study, "Ann")
  before = study.save()
  expect study.open_groups("Ann", dee) fails :others_still_scoring(["Bo", "Cy"])
  expect study.key().rows.is_empty() and study.save() == before

  score_and_lock(edit study, "Bo")
  study = Study.load(study.save())
  expect study.open_groups("Ann", dee) fails :others_still_scoring(["Cy"])

  study.override_lock("Cy", "went home", dee)
  study.open_groups("Ann", dee)
  expect study.key().rows.map(row => row.code) == study.sheet("Ann").codes
  expect study.open_identities("Bo", dee) fails :groups_come_first("Bo")
}

test "an opening that has to wait names the judges in the plan's order, whoever finished first" {
  var study = panel(["Di", "Bo", "Ed", "Ann", "Cy"])
  for judge in ["Di", "Ed"] { score_and_lock(edit study, judge) }
  refusal = Refusal.others_still_scoring(["Bo", "Ann", "Cy"])
  expect reply_to(edit study, :open_groups("Ed", signed("Dee"))) == :refused(refusal)
  expect "{refusal}"
    == "a balanced study's key stays shut until a lock or an override for Bo, Ann, Cy"
}

test "an opening that any study would refuse gets the usual refusal" {
  var study = panel(["Ann", "Bo", "Cy"])
  dee = signed("Dee")
  score_and_lock(edit study, "Ann")
  expect study.open_groups("Bo", dee) fails :still_scoring("Bo")
  expect study.open_groups("Di", dee) fails :unknown_judge("Di")
  expect study.open_groups("Ann", signed(" ")) fails :unsigned
  expect study.open_identities("Ann", dee) fails :groups_come_first("Ann")
}

test "a saved log that opens groups too early is refused, even if the lock comes later" {
  var study = panel(["Ann", "Bo"])
  close_all(edit study)
  study.open_groups("Ann", signed("Dee"))
  var archive = Archive.decode(study.save())
  archive.log.swap(1, 2)
  archive.log.truncate(each(2, 3))
  expect Study.load(archive.encode()) fails :impossible(
    "a balanced study's key stays shut until a lock or an override for Bo"
  )
}

test "a balanced save that unlocks a judge after another's opening is refused" {
  var study = panel(["Ann", "Bo"])
  close_all(edit study)
  study.open_groups("Ann", signed("Dee"))
  var archive = Archive.decode(study.save())
  archive.log.push(Event { stamp: signed("Dee"), action: :unlocked("Bo", "turned up") })
  expect Study.load(archive.encode()) fails :impossible(
    "a balanced study's scores are final once any groups have been opened"
  )
}

test "no calls open a row while any judge can score" (design: Design, steps: List<Step>) {
  var study = Design { ..design, balanced: true }.study()
  for step in steps {
    for call in step.calls(study) {
      scoring = study.plan.judges.filter(judge => study.stage(judge) == :scoring)
      if reply_to(edit study, call) is :refused(:others_still_scoring(named)) {
        expect named == scoring and not named.is_empty()
      }

      expect scoring.is_empty() or study.key().rows.is_empty()
    }
  }
}
