// A study that an earlier release saved comes back as it was, even if it couldn't be drawn or run
// that way today.

import blindlabels { Alphabet, Event, KeyRow, Study }

import ../src/archive { Archive }
import ./helpers { open_all, score_and_lock, signed }
import ./older { older_printout, older_printout_names, older_save }

fn expect_as_printed(take study: Study, printed: Str) {
  log = study.log().map(event => "{event}\n").join("")
  open_all(edit study)
  expect "{log}{study.key()}" == printed
  expect study.plan.judges.flat_map(judge => study.sheet(judge).codes)
    == study.key().rows.map(row => row.code)
}

test "an older save loads with the sheets, key and log that it had, time after time" {
  name = each(older_printout_names())
  var study = Study.load(older_save(name))
  for _ in 0..each(0..3) { study = Study.load(study.save()) }
  expect_as_printed(study, older_printout(name))
}

test "a study that the first release saved still loads" {
  study = Study.load(older_save("first_release"))
  expect study.key().rows[0]
    == KeyRow { judge: "Ann", code: "941", score: 7.5, group: "B", sample: "Assam" }
  expect study.log().size == 8 and study.stage("Bo") == :closed
}

test "a saved study loads even if a new one couldn't have its alphabet" {
  study = Study.load(older_save("lax_alphabet"))
  expect Alphabet(Text.from_chars(study.plan.alphabet.chars), allow_look_alikes: true) fails _
  expect study.sheet("Ann").codes.size == 3 and study.save() == older_save("lax_alphabet").trim()
}

// Both are one study of samples A, B and C, from a release that always named its groups from A.
test "a saved study keeps its groups' names, even if a new one couldn't have them" {
  var study = Study.load(older_save(each("abc_locked", "abc_opened")))
  for _ in 0..each(0..3) { study = Study.load(study.save()) }
  if study.stage("Ann") == :closed { study.open_groups("Ann", signed("Dee")) }
  expect study.key().rows.map(row => (row.code, row.group))
    == [("992", "A"), ("925", "C"), ("247", "B"), ("343", "C")]
  expect study.save() == older_save("abc_opened").trim()
}

// These have five judges, with no repeats and with two. Ed is still scoring in both.
test "a saved balanced study is drawn the same again, and still waits" {
  (name, initials) = each(
    ("balanced_plain", "CAK CKA KCA KAC ACK"),
    ("balanced_repeats", "ACKAC ACAKC CKCAK KAKCA KACKA"),
  )

  var study = Study.load(older_save(name))
  expect study.open_groups("Ann", signed("Dee")) fails :others_still_scoring(["Ed"])
  open_all(edit study)
  expect study.key().rows.filter_map(row => row.sample?.first_bytes(1)).join("")
    == initials.replace(" ", "")
}

test "later calls on an older save follow today's rule on names, and are saved with the rest" {
  var study = Study.load(older_save("judge_with_list"))
  expect study.take_labeling_list(signed("AYŞE YILDIZ")) fails :judge_cannot_prepare(_)

  study = Study.load(older_save("both_lists"))
  expect study.take_labeling_list(signed("AYŞE YILDIZ")) fails :has_other_list(_)

  // The earlier release wouldn't have taken this override for hers.
  study.override_split("working alone", signed("Ayse Yildiz"))
  _ = study.take_filling_list(signed("AYŞE YILDIZ"))
  expect Study.load(study.save()).log() == study.log()
}

test "judges of an older save whose names are now one still score apart" {
  var study = Study.load(older_save("judges_alike"))
  score_and_lock(edit study, "IŞIK")
  study = Study.load(study.save())
  expect study.stage("IŞIK") == :closed and study.stage("Işık") == :scoring
}

test "only an older save may break today's rule on names, and only as its own release allowed" {
  name = each("both_lists", "judge_with_list", "judges_alike", "samples_alike")
  var archive = Archive.decode(older_save(name))
  archive.edition = :second
  expect Study.load(archive.encode()) fails :impossible(_)

  archive = Archive.decode(older_save("both_lists"))
  archive.log.push(Event { stamp: signed("ayşe yıldız"), action: :took_labeling_list })
  expect Study.load(archive.encode()) fails :impossible(_)
}
