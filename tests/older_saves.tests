// Studies that an earlier release saved, and that couldn't be drawn or run that way today. Beside
// each save is what that release printed of its log, and then of its whole key.

import blindlabels { Study }

import ./helpers { open_all }

const files: [(Str, Str)] = embed "older/"

fn file(name: Str) -> Text {
  (_, text) = files.first_where(((own, _)) => own == name) else panic("the file is in older/")
  text
}

fn saves() -> List<Text> {
  files.map(((name, _)) => copy name).filter(name => name.ends_with(".json"))
}

fn expect_as_printed(take study: Study, printed: Str) {
  log = study.log().map(event => "{event}\n").join("")
  open_all(edit study)
  expect "{log}{study.key()}" == printed
  expect study.plan.judges.flat_map(judge => study.sheet(judge).codes)
    == study.key().rows.map(row => row.code)
}

test "an older save loads with the sheets, key and log that it had, time after time" {
  name = each(saves())
  var study = Study.load(file(name))
  for _ in 0..each(0..3) { study = Study.load(study.save()) }
  expect_as_printed(study, file(name.replace(".json", ".txt")))
}

expect saves().size == 8
