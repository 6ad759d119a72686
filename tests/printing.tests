import blindlabels { Action, Event, Key, KeyRow, Plan, Study }

import ./helpers { force_open, random, signed, small_study, tea_study }

test "a sheet prints with room for each score" {
  sheet = tea_study().sheet("Bo")
  expect "{sheet}".lines() == [
    "Judge  Order  Code  Score",
    "Bo     1      394   ________",
    "Bo     2      749   ________",
    "Bo     3      060   ________",
    "Bo     4      036   ________",
    "Bo     5      829   ________",
  ]

  expect sheet.csv().starts_with("\u{feff}Judge,Order,Code,Score\r\nBo,1,394,\r\n")
  expect sheet.csv().contains("'060")
}

test "the lists for preparing cups print" {
  var study = tea_study()
  filling = study.take_filling_list(signed("Eve"))
  labeling = study.take_labeling_list(signed("Fay"))
  expect "{filling}".starts_with("Sample  Cup\nAssam   4\nAssam   5\n")
  expect filling.csv().starts_with("\u{feff}Sample,Cup\r\nAssam,4\r\n")
  expect "{labeling}".starts_with("Cup  Judge  Code\n1    Bo     829\n2    Ann    220\n")
  expect labeling.csv().starts_with("\u{feff}Cup,Judge,Code\r\n1,Bo,829\r\n")
}

test "the key prints as far as it's open, and the log has one line for each event" {
  var study = tea_study()
  study.score("Ann", "941", 70, signed("Ann"))
  study.override_lock("Ann", "allergy\nDee locked Bo's scores", signed("Dee"))
  study.open_groups("Ann", signed("Dee"))
  expect "{study.key()}".starts_with("Judge  Code  Score  Group  Sample\nAnn    941   70     B\n")

  study.open_identities("Ann", signed("Dee"))
  expect "{study.key()}".lines()[2] == "Ann    220          A      Keemun"
  expect study.log().map(event => "{event}") == [
    "1970-01-01T00:00:00.000Z  Ann entered Ann's score for 941: 70",
    "1970-01-01T00:00:00.000Z  Dee overrode Ann's lock: allergy\u{fffd}Dee locked Bo's scores",
    "1970-01-01T00:00:00.000Z  Dee opened Ann's groups",
    "1970-01-01T00:00:00.000Z  Dee opened Ann's identities",
  ]
}

test "the log says who took each list, who overrode the split and who locked" {
  var study = small_study()
  _ = study.take_filling_list(signed("Eve"))
  _ = study.take_labeling_list(signed("Fay"))
  study.override_split("Fay is ill", signed("Eve"))
  study.lock("Ann", signed("Ann"), allow_unscored: true)
  expect study.log().map(event => "{event}") == [
    "1970-01-01T00:00:00.000Z  Eve took the filling list",
    "1970-01-01T00:00:00.000Z  Fay took the labeling list",
    "1970-01-01T00:00:00.000Z  Eve overrode the split of the lists: Fay is ill",
    "1970-01-01T00:00:00.000Z  Ann locked Ann's scores",
  ]
}

test "no name, code or reason breaks an event's line" (other: Text) {
  text = "Bo\n\u{200f}{other}"
  action = each(
    Action.overrode_split(text),
    :scored(text, text, 5),
    :locked(text),
    :overrode_lock(text, text),
    :opened_groups(text),
    :opened_identities(text),
    :unlocked(text, text),
  )

  line = "{Event { stamp: signed(text), action }}"
  expect not line.chars.any(c => c.is_unsafe_to_print()) and not line.ends_with(" ")
}

test "the table of positions prints as far as the key is open" {
  var study = tea_study()
  expect "{study.key().positions()}".lines() == ["Group  Sample  Total"]
  expect study.key().positions().csv() == "\u{feff}Group,Sample,Total\r\n"

  study.override_lock("Ann", "absent", signed("Dee"))
  study.open_groups("Ann", signed("Dee"))
  expect "{study.key().positions()}".lines() == [
    "Group  Sample  1  2  3  4  5  Total",
    "A              0  1  0  0  0  1",
    "B              1  0  0  1  0  2",
    "C              0  0  1  0  1  2",
  ]

  study.open_identities("Ann", signed("Dee"))
  expect study.key().positions().csv().lines() == [
    "Group,Sample,1,2,3,4,5,Total",
    "A,Keemun,0,1,0,0,0,1",
    "B,Assam,1,0,0,1,0,2",
    "C,Ceylon,0,0,1,0,1,2",
  ]
}

test "a spreadsheet neither runs a name nor turns a code into a number" {
  key = Key {
    rows: [KeyRow { judge: "Ann", code: "1E5", score: -2.5, group: "A", sample: "=1+1" }],
  }

  expect key.csv().lines()[1] == `"Ann","'1E5","-2.5","A","'=1+1"`
}

test "no table lets a spreadsheet turn a name into a date or a time" {
  name = each("MAR12", "12 Mar", "May 2024", "Jan 2", "3 PM")
  var study = Study(Plan { samples: [name], judges: [name], repeats: 0 }, random)
  force_open(edit study, name)
  tables = [
    study.sheet(name).csv(),
    study.take_filling_list(signed("Eve")).csv(),
    study.take_labeling_list(signed("Fay")).csv(),
    study.key().csv(),
    study.key().positions().csv(),
  ]

  for text in tables {
    expect text.contains(name) and text.count("'{name}") == text.count(name)
  }
}
