// A group's name mustn't be one that a reader could take for a sample's.

import blindlabels { Plan, Study }

import ./helpers { score_and_lock, signed }

fn with_anns_groups_open(samples: List<Text>) -> Study {
  var study = Study(Plan { samples, judges: ["Ann", "Bo"], repeats: 1 }, "0000000000000003")
  score_and_lock(edit study, "Ann")
  study.open_groups("Ann", signed("Dee"))
  study
}

fn groups_of(study: Study) -> List<Text> { study.key().rows.map(row => row.group) }

test "samples A, B and C are in groups D, E and F, in print and after a save too" {
  var study = with_anns_groups_open(["A", "B", "C"])
  expect groups_of(study) == ["D", "F", "E", "F"]
  expect Study.load(study.save()).key() == study.key()

  study.open_identities("Ann", signed("Dee"))
  expect "{study.key()}".lines() == [
    "Judge  Code  Score  Group  Sample",
    "Ann    992   5      D      C",
    "Ann    925   5      F      B",
    "Ann    247   5      E      A",
    "Ann    343   5      F      B",
  ]

  expect study.key().csv().lines()[1..]
    == ["Ann,992,5,D,C", "Ann,925,5,F,B", "Ann,247,5,E,A", "Ann,343,5,F,B"]
  expect Study.load(study.save()).key() == study.key()
}
