import blindlabels { Action, Alphabet, Event, Plan, Score, Stamp, Study }

import ../src/archive { Archive }
import ../src/study { reply_to }
import ./helpers {
  Design, force_open, random, refusal_text, signed, small_study, tea_plan, tea_study,
}
import ./older { older_save }
import ./steps { Step }

test "the small study's save has a known checksum" {
  checksum = "c8072466d2a3e6a55fac9af77b4e36c81e51871ec3928a8a16e0bd9f7af2734c"
  expect small_study().save().starts_with("\{\"checksum\":\"{checksum}\",")
}

test "a save loads with a byte-order mark and a line break, but not twice over or empty" {
  saved = small_study().save()
  expect Study.load("\u{feff}{saved}\n").save() == saved
  expect refusal_text(() => { _ = Study.load(saved.repeat(each(0, 2))) })
    == "this isn't a saved study, or it has been changed"
}

test "a save keeps any name, time and score" (name: Text, at: Moment, score: Score, extra: [u8]) {
  plan = Plan {
    samples: ["x{name}", "y"],
    judges: ["z{name}"],
    repeats: 1,
    alphabet: Alphabet("0Oж\"\\", allow_look_alikes: true),
    code_length: 5,
  }

  judge = plan.judges[0]
  var study = Study(plan, concat([random, extra]))
  study.score(judge, study.sheet(judge).codes[0], score, Stamp { by: judge, at })
  var loaded = Study.load(study.save())
  force_open(edit study, judge)
  force_open(edit loaded, judge)
  expect loaded.key() == study.key() and loaded.log() == study.log()
}

test "a study that's loaded partway goes on as if it had never been saved" (
  design: Design,
  before: List<Step>,
  after: List<Step>,
) {
  var study = design.study()
  for step in before {
    for call in step.calls(study) { _ = reply_to(edit study, call) }
  }

  var loaded = Study.load(study.save())
  for step in after {
    for call in step.calls(study) {
      expect reply_to(edit loaded, call) == reply_to(edit study, call)
    }
  }

  expect loaded.key() == study.key() and loaded.log() == study.log()
  expect loaded.take_filling_list(signed("Gus")) == study.take_filling_list(signed("Gus"))
}

test "a loaded study remembers who has which list" {
  var study = tea_study()
  _ = study.take_filling_list(signed("Eve"))
  study = Study.load(study.save())
  expect study.take_labeling_list(signed("Eve")) fails :has_other_list("Eve")
}

test "a save with any byte changed, or that's cut short, is refused" {
  save = older_save("first_release")
  saved = save.trim().bytes
  for at in 0..saved.size {
    var changed = copy saved
    changed[at] ^= 1
    expect Study.load(changed) fails :damaged
    expect Study.load(saved[..at]) fails :damaged
  }
}

test "a log that opens the key with no lock is refused, even with a good checksum" {
  var archive = Archive.decode(older_save("first_release"))
  archive.log.retain(event => event.action is not :locked(_))
  expect Study.load(archive.encode()) fails :impossible(
    "Ann's key stays shut until a lock or an override"
  )
}

test "a saved log that gives a judge a list, or skips the groups, is refused" {
  var archive = Archive.decode(older_save("first_release"))
  archive.log.retain(event => event.action is not :opened_groups(_))
  expect Study.load(archive.encode()) fails :impossible(
    "Ann's groups have to be opened before their identities"
  )

  archive.log = [
    Event { stamp: signed("BO"), action: each(Action.took_filling_list, :took_labeling_list) },
  ]
  expect Study.load(archive.encode()) fails :impossible(
    "BO is a judge, and so can't prepare the cups"
  )
}

test "a saved log is refused if it unlocks a judge after their opening, or opens an unlocked one" {
  unlock = Event { stamp: signed("Dee"), action: :unlocked("Ann", "a slip") }
  (at, why) = each(
    (4, "Ann is still scoring, so there's no lock to take back"),
    (5, "Ann's key stays shut until a lock or an override"),
    (6, "Ann's groups have been opened, so their scores are final"),
    (8, "Ann's groups have been opened, so their scores are final"),
  )

  var archive = Archive.decode(older_save("first_release"))
  archive.log.insert(at, unlock)
  expect Study.load(archive.encode()) fails :impossible(said) and said == why
}

test "a save that would get another key is refused" {
  var archive = Archive.decode(older_save("first_release"))
  archive.random[0] ^= 1
  expect Study.load(archive.encode()) fails :drawn_differently
}

test "a save whose groups would get other names is refused" {
  var archive = Archive.decode(Study(Plan { ..tea_plan(), samples: ["A", "B"] }, random).save())
  expect archive.passed_over == ["A", "B"]
  archive.passed_over.truncate(each(0..2))
  expect Study.load(archive.encode()) fails :drawn_differently
}

test "a save that has gained or lost its balance is refused, even if its orders would be the same" {
  plan = Plan { ..tea_plan(), samples: ["Assam"], balanced: each(false, true) }
  var archive = Archive.decode(Study(plan, random).save())
  expect Study.load(archive.encode()).plan.balanced == plan.balanced
  archive.balanced = not plan.balanced
  expect Study.load(archive.encode()) fails :drawn_differently
}

test "a good checksum doesn't excuse a plan that can't be run, or a score for a strange code" {
  var archive = Archive.decode(older_save("first_release"))
  archive.judges = ["Ann", "ANN"]
  expect Study.load(archive.encode()) fails :impossible("ANN is listed twice")

  archive = Archive.decode(older_save("first_release"))
  archive.log = [Event { stamp: signed("Bo"), action: :scored("Bo", "941", 1) }]
  expect Study.load(archive.encode()) fails :impossible("941 is on another judge's sheet")
}

test "a stamp from a badly wrong clock doesn't make the study unreadable" {
  var study = tea_study()
  at = Moment.epoch() + 24h * 365 * each(-1_000_000, -17_000, 17_000, 1_000_000) + 1us
  study.override_lock("Ann", "absent", Stamp { by: "Dee", at })
  expect Study.load(study.save()).log() == study.log()
}
