// A save may pass through another JSON tool, which writes the same values in its own way.

import json

import blindlabels { Plan, Study }

import ./helpers { signed, tea_plan }

fn scored_tea_study() -> Study {
  var study = Study(Plan { ..tea_plan(), repeats: 1 }, "0000000000000003")
  study.score("Ann", "992", 5, signed("Ann"))
  study.score("Ann", "925", 0.000001, signed("Ann"))
  study
}

test "a save loads once it's indented, sorted and escaped, and its scores are written as floats" {
  study = scored_tea_study()
  sorted = json.sort_keys(study.save()) else panic("a save is JSON")
  rewritten = json.pretty(sorted)
    .replace("Ann", `\u0041nn`)
    .replace("5.000000", "5.0")
    .replace("0.000001", "1e-06")

  loaded = Study.load(rewritten)
  for judge in ["Ann", "Bo"] { expect loaded.sheet(judge) == study.sheet(judge) }
  expect loaded.log() == study.log() and loaded.unscored("Ann") == ["247", "343"]
  expect Study.load(rewritten.replace("5.0", "5.1")) fails :damaged
}
