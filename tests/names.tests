// Names are often pasted, or read from a file, and bring along characters that nobody can see.

import blindlabels { Plan, Study }

import ./helpers { chars_with, random, signed, tea_plan, tea_study }

test "a judge gets no list, even if the plan has their name with a file's byte-order mark" {
  var study = Study(Plan { ..tea_plan(), judges: ["\u{feff}Ann", "Bo"] }, random)
  expect study.take_filling_list(signed("Ann")) fails :judge_cannot_prepare("Ann")
}

test "an override isn't recorded with a name or a reason that prints as nothing" {
  var study = tea_study()
  expect study.override_lock("Ann", "absent", signed("\u{200e}")) fails :unsigned
  expect study.override_lock("Ann", "\u{200e}", signed("Dee")) fails :no_reason
}

// Each of these prints as a gap. The last is the Braille cell that has no dots.
fn gaps() -> List<Char> { chars_with("White_Space") + ['\u{2800}'] }

// Each of these prints as nothing.
fn ghosts() -> List<Char> {
  chars_with("Default_Ignorable_Code_Point") + chars_with("Cc").filter(c => not c.is_space())
}

// Tries every rule that compares two names.
fn expect_one_person(a: Str, b: Str) {
  expect Study(Plan { ..tea_plan(), samples: [a, b] }, random) fails :repeated_name(_)
  expect Study(Plan { ..tea_plan(), judges: [a, b] }, random) fails :repeated_name(_)

  var judged = Study(Plan { samples: ["Assam"], judges: [a], repeats: 0 }, random)
  expect judged.take_filling_list(signed(b)) fails :judge_cannot_prepare(_)
  expect judged.take_labeling_list(signed(b)) fails :judge_cannot_prepare(_)

  var helped = Study(Plan { samples: ["Assam"], judges: ["Bo"], repeats: 0 }, random)
  _ = helped.take_filling_list(signed(a))
  expect helped.take_labeling_list(signed(b)) fails :has_other_list(_)
  helped.override_split("working alone", signed(a))
  _ = helped.take_labeling_list(signed(b))
}

test "names that read the same are one person's, whatever is unseen in them" {
  for c in ghosts() { expect_one_person("{c}Zoe{c}\u{308} {c} Lee{c}", "Zoë Lee") }
  for c in gaps() { expect_one_person("Zoë Lee", "{c}Zoë{c}{c}Lee{c}") }
}

test "a name or a reason has to have something to read" {
  var study = tea_study()
  for c in ghosts() + gaps() {
    blank = "{c} {c}"
    expect Study(Plan { ..tea_plan(), samples: [blank] }, random) fails :blank_name
    expect Study(Plan { ..tea_plan(), judges: [blank] }, random) fails :blank_name
    expect study.override_lock("Ann", "absent", signed(blank)) fails :unsigned
    expect study.override_lock("Ann", blank, signed("Dee")) fails :no_reason
    expect study.override_split(blank, signed("Dee")) fails :no_reason
  }
}

test "names that read differently stay apart" {
  names: List<Text> = ["Zoe Lee", "Zoë Lee", "ZoeLee", "Zoe-Lee", "Zoe Lee 2", "茶", "🍵", "?"]
  var study = Study(Plan { samples: names, judges: names, repeats: 0 }, random)
  expect study.take_filling_list(signed("Zoe Lee 3")).rows.size == 8 * 8
}
