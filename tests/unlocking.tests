// A lock or an override can be taken back, until the judge could have seen the key.

import blindlabels { Action, Plan, Refusal, Score, Stage, Study }

import ./helpers { close_all, score_and_lock, signed, small_plan, small_study }

fn balanced_trio() -> Study {
  small_study(Plan { ..small_plan(), judges: ["Ann", "Bo", "Cy"], balanced: true })
}

fn enter(edit study: Study, judge: Str, scores: [(Str, Score)]) {
  for (code, score) in scores { study.score(judge, code, score, signed(judge)) }
}

test "a mistyped score is corrected after an unlock" {
  var study = small_study()
  enter(edit study, "Ann", [("992", 6), ("925", 7), ("247", 5), ("343", 1)])
  study.lock("Ann", signed("Ann"))
  study.unlock("Ann", "343 was mistyped", signed("Dee"))
  expect study.stage("Ann") == :scoring and study.unscored("Ann").is_empty()

  study.score("Ann", "343", 7.5, signed("Ann"))
  study.lock("Ann", signed("Ann"))
  study.open_groups("Ann", signed("Dee"))
  expect study.key().rows.filter_map(row => row.score) == [6, 7, 5, 7.5]
  expect study.key().rows.map(row => row.group) == ["A", "C", "B", "C"]
  expect study.key().consistency().map(found => (found.pairs, found.mean_gap)) == [(1, 0.5)]
  expect study.log().size == 9 and study.log()[4].action == :locked("Ann")
  expect "{study.log()[5]}"
    == "1970-01-01T00:00:00.000Z  Dee unlocked Ann's scores: 343 was mistyped"
}

test "a judge whose lock was overridden can finish after all" {
  var study = small_study()
  dee = signed("Dee")
  study.score("Bo", "968", 6, signed("Bo"))
  study.override_lock("Bo", "absent", dee)
  study.unlock("Bo", "turned up", dee)
  expect study.unscored("Bo") == ["124", "474", "255"]
  expect study.open_groups("Bo", dee) fails :still_scoring("Bo")
  expect study.lock("Bo", signed("Bo")) fails :unscored(["124", "474", "255"])

  enter(edit study, "Bo", [("124", 4), ("474", 5), ("255", 8)])
  study.lock("Bo", signed("Bo"))
  study.open_groups("Bo", dee)
  expect study.key().rows.filter_map(row => row.score) == [6, 4, 5, 8]
  expect study.key().rows.map(row => row.group) == ["A", "C", "B", "A"]
}

test "an unlock needs a judge, a signature, a reason and a lock" {
  var study = small_study()
  dee = signed("Dee")
  study.lock("Ann", signed("Ann"), allow_unscored: true)
  expect study.unlock("Zed", "a slip", dee) fails :unknown_judge("Zed")
  expect study.unlock("Ann", "a slip", signed(" ")) fails :unsigned
  expect study.unlock("Ann", " ", dee) fails :no_reason
  expect study.unlock("Bo", "a slip", dee) fails :not_locked("Bo")
  expect study.stage("Ann") == :closed and study.log().size == 1

  study.unlock("Ann", "a slip", dee)
  expect study.unlock("Ann", "a slip", dee) fails :not_locked("Ann")
  expect "{Refusal.not_locked("Ann")}" == "Ann is still scoring, so there's no lock to take back"
}

test "at any stage, an unlock asks for a judge, then a signature, and then a reason" {
  var study = each(small_study(), balanced_trio())
  if each(false, true) {
    close_all(edit study)
    study.open_groups(each("Ann", "Bo"), signed("Dee"))
  }

  expect study.unlock("Zed", " ", signed(" ")) fails :unknown_judge("Zed")
  expect study.unlock("Ann", " ", signed(" ")) fails :unsigned
  expect study.unlock("Ann", " ", signed("Dee")) fails :no_reason
}

test "a judge can be unlocked again, and each step is saved" {
  var study = small_study()
  dee = signed("Dee")
  steps: List<(Action, Stage)> = [
    (:locked("Ann"), :closed),
    (:unlocked("Ann", "too soon"), :scoring),
    (:overrode_lock("Ann", "absent"), :closed),
    (:unlocked("Ann", "turned up"), :scoring),
    (:locked("Ann"), :closed),
  ]

  for (action, stage) in steps {
    match action {
      :unlocked(judge, reason) => study.unlock(judge, reason, dee)
      :overrode_lock(judge, reason) => study.override_lock(judge, reason, dee)
      else => study.lock("Ann", dee, allow_unscored: true)
    }

    study = Study.load(study.save())
    expect study.stage("Ann") == stage and study.stage("Bo") == :scoring
    expect study.sheet("Ann").codes == ["992", "925", "247", "343"]
    expect study.sheet("Bo").codes == ["968", "124", "474", "255"]
  }

  expect study.log().map(event => event.action) == steps.map(step => step.0)
}

test "a balanced study waits again for a judge who is unlocked" {
  var study = balanced_trio()
  dee = signed("Dee")
  for judge in ["Ann", "Bo", "Cy"] { study.lock(judge, signed(judge), allow_unscored: true) }
  study.unlock("Bo", "too soon", dee)
  expect study.open_groups("Ann", dee) fails :others_still_scoring(["Bo"])

  study.lock("Bo", signed("Bo"), allow_unscored: true)
  study.open_groups("Ann", dee)
  expect study.stage("Ann") == :groups_open
}

test "a judge whose groups are open can't be unlocked" {
  var study = each(small_study(), balanced_trio())
  dee = signed("Dee")
  close_all(edit study)
  study.open_groups("Ann", dee)
  if each(false, true) { study.open_identities("Ann", dee) }
  before = study.save()
  expect study.unlock("Ann", "a slip", dee) fails :key_opened("Ann")
  expect study.save() == before
  expect "{Refusal.key_opened("Ann")}" == "Ann's groups have been opened, so their scores are final"
}

test "nobody in a balanced study can be unlocked once somebody's groups are open" {
  var study = balanced_trio()
  close_all(edit study)
  study.open_groups("Ann", signed("Dee"))
  if each(false, true) { study = Study.load(study.save()) }
  expect study.unlock("Bo", "turned up", signed("Dee")) fails :balanced_key_opened
  expect study.stage("Bo") == :closed and study.log().size == 4
  expect "{Refusal.balanced_key_opened}"
    == "a balanced study's scores are final once any groups have been opened"
}

test "without balance, another judge's opening doesn't stop an unlock, and their rows stay" {
  var study = small_study()
  for judge in ["Ann", "Bo"] { score_and_lock(edit study, judge) }
  study.open_groups("Ann", signed("Dee"))
  study.open_identities("Ann", signed("Dee"))
  key = study.key()
  study.unlock("Bo", "a slip", signed("Bo"))
  expect study.stage("Bo") == :scoring and study.key() == key
}
