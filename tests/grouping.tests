// A group's name mustn't be one that a reader could take for a sample's.

import unicode

import blindlabels { KeyRow, Plan, Study }

import ./helpers { Design, force_open, open_all, score_and_lock, signed, small_plan, small_study }

fn with_anns_groups_open(samples: List<Text>) -> Study {
  var study = small_study(Plan { ..small_plan(), samples })
  score_and_lock(edit study, "Ann")
  study.open_groups("Ann", signed("Dee"))
  study
}

fn groups_of(study: Study) -> List<Text> { study.key().rows.map(row => row.group) }

test "samples A, B and C are in groups D, E and F, in print and after a save too" {
  var study = with_anns_groups_open(["A", "B", "C"])
  expect groups_of(study) == ["D", "F", "E", "F"]
  expect Study.load(study.save()).key() == study.key()

  study.open_identities("Ann", signed("Dee"))
  expect "{study.key()}".lines() == [
    "Judge  Code  Score  Group  Sample",
    "Ann    992   5      D      C",
    "Ann    925   5      F      B",
    "Ann    247   5      E      A",
    "Ann    343   5      F      B",
  ]

  expect study.key().csv().lines()[1..]
    == ["Ann,992,5,D,C", "Ann,925,5,F,B", "Ann,247,5,E,A", "Ann,343,5,F,B"]
  expect Study.load(study.save()).key() == study.key()
}

test "a name is passed over if it's a word in any sample's name" {
  expect groups_of(with_anns_groups_open(["Assam", "Ceylon", "Keemun"])) == ["A", "C", "B", "C"]
  expect groups_of(with_anns_groups_open(["Recipe a", "Recipe C2", "Control"]))
    == ["B", "E", "D", "E"]

  wines: List<Text> = ["Rosé d'Anjou", "Bâtard", "Lot-A\u{200b}"]
  for samples in [wines.map(name => unicode.nfc(name)), wines.map(name => unicode.nfd(name))] {
    expect groups_of(with_anns_groups_open(samples)) == ["B", "E", "C", "E"]
  }
}

test "a letter that's joined to a word of another script rules out no group" {
  var study = with_anns_groups_open(["样品A", "样品B", "样品C"])
  study.open_identities("Ann", signed("Dee"))
  expect groups_of(study) == ["A", "C", "B", "C"]
  expect study.key().rows.filter_map(row => row.sample) == ["样品C", "样品B", "样品A", "样品B"]
}

test "a Turkish i rules out group I" {
  samples = List.filled_by(8, n => "Lot {n}") + ["Lot {each("İ", "ı")}"]
  groups = groups_of(with_anns_groups_open(samples))
  expect groups.has("J") and not groups.has("I")
}

fn letters() -> List<Text> { "ABCDEFGHIJKLMNOPQRSTUVWXYZ".char_list().map(c => "{c}") }

test "samples A to Z are in groups AA to AZ" {
  var study = small_study(Plan { samples: letters(), judges: ["Ann"], repeats: 0 })
  force_open(edit study, "Ann")
  expect groups_of(study).sorted() == letters().map(letter => "A{letter}")
}

// The names that groups can have, as far as BZ.
fn series() -> List<Text> {
  ["", "A", "B"].flat_map(first => letters().map(last => "{first}{last}"))
}

type Place = Int where 0 <= it < 32
type Spelling = upper | lower | with_unseen | accented | in_latin_word | in_other_script

table Break  | spelled: Str {
  space      | " "
  wide_space | "\u{3000}"
  tab        | "\t"
  digit      | "7"
  thai_digit | "๓"
  dash       | "-"
  apostrophe | "’"
  underscore | "_"
  keycap     | "1\u{fe0f}\u{20e3}"
  not_equal  | "=\u{338}"
}

// A name of the series is added to a sample's name, as a word or as only part of one.
data Mention { sample: u8, before: Break, place: Place, spelling: Spelling }

fn Mention.spelled(self) -> Text {
  name = series()[@place]
  match @spelling {
    :upper => name
    :lower => name.lower_ascii()
    :with_unseen => "\u{feff}{name[..1]}\u{200b}{name[1..]}\u{fe0f}"
    :accented => "{name}\u{301}"
    :in_latin_word => "tea\u{ad}{name}"
    :in_other_script => "{name}茶"
  }
}

fn Mention.is_a_word(self) -> Bool { @spelling is :upper | :lower | :with_unseen }

// The expected names don't depend on which sample has which word, so they can't give that away.
test "the groups take the first names that no sample has as a word, in the order drawn" (
  design: Design,
  mentions: List<Mention>,
) {
  var plain = design.study()
  var samples = plain.plan.samples, left = series()
  for mention in mentions {
    samples[mention.sample % design.sample_count].add("{mention.before.spelled}{mention.spelled()}")
    if mention.is_a_word() { left.retain(name => name != series()[mention.place]) }
  }

  open_all(edit plain)
  new_group = Map.of_pairs(List.filled_by(left.size, at => (series()[at], left[at])))
  new_sample =
    Map.of_pairs(List.filled_by(samples.size, at => (plain.plan.samples[at], samples[at])))
  expected = plain.key().rows.map(row => {
    KeyRow { ..row, group: new_group[row.group], sample: row.sample.map(name => new_sample[name]) }
  })

  var study = Study(Plan { ..plain.plan, samples }, design.seed.zero_pad(16))
  var loaded = Study.load(study.save())
  open_all(edit study)
  open_all(edit loaded)
  expect study.key().rows == expected and loaded.key().rows == expected
}
