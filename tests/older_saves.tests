// Studies that an earlier release saved, and that couldn't be drawn or run that way today. Beside
// each save is what that release printed of its log, and then of its whole key.

import blindlabels { Event, Study }

import ../src/archive { Archive }
import ./helpers { open_all, score_and_lock, signed }

const files: [(Str, Str)] = embed "older/"

fn file(name: Str) -> Text {
  (_, text) = files.first_where(((own, _)) => own == name) else panic("the file is in older/")
  text
}

fn saves() -> List<Text> {
  files.map(((name, _)) => copy name).filter(name => name.ends_with(".json"))
}

fn expect_as_printed(take study: Study, printed: Str) {
  log = study.log().map(event => "{event}\n").join("")
  open_all(edit study)
  expect "{log}{study.key()}" == printed
  expect study.plan.judges.flat_map(judge => study.sheet(judge).codes)
    == study.key().rows.map(row => row.code)
}

test "an older save loads with the sheets, key and log that it had, time after time" {
  name = each(saves())
  var study = Study.load(file(name))
  for _ in 0..each(0..3) { study = Study.load(study.save()) }
  expect_as_printed(study, file(name.replace(".json", ".txt")))
}

expect saves().size == 8

test "later calls on an older save follow today's rule on names, and are saved with the rest" {
  var study = Study.load(file("judge_with_list.json"))
  expect study.take_labeling_list(signed("AYŞE YILDIZ")) fails :judge_cannot_prepare(_)

  study = Study.load(file("both_lists.json"))
  expect study.take_labeling_list(signed("AYŞE YILDIZ")) fails :has_other_list(_)

  // The earlier release wouldn't have taken this override for hers.
  study.override_split("working alone", signed("Ayse Yildiz"))
  _ = study.take_filling_list(signed("AYŞE YILDIZ"))
  expect Study.load(study.save()).log() == study.log()
}

test "judges of an older save whose names are now one still score apart" {
  var study = Study.load(file("judges_alike.json"))
  score_and_lock(edit study, "IŞIK")
  study = Study.load(study.save())
  expect study.stage("IŞIK") == :closed and study.stage("Işık") == :scoring
}

test "only an older save is let off, and only what its own release allowed" {
  name = each("both_lists.json", "judge_with_list.json", "judges_alike.json", "samples_alike.json")
  var archive = Archive.decode(file(name))
  archive.edition = :second
  expect Study.load(archive.encode()) fails :impossible(_)

  archive = Archive.decode(file("both_lists.json"))
  archive.log.push(Event { stamp: signed("ayşe yıldız"), action: :took_labeling_list })
  expect Study.load(archive.encode()) fails :impossible(_)
}
