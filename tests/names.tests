// Which names count as one. A person may sign in several ways, and a name that's pasted or read
// from a file may bring along characters that nobody can see. Neither must get round the split of
// the lists.

import unicode

import blindlabels { Plan, Stamp, Study }

import ../src/study { Call, reply_to }
import ./helpers { chars_with, random, refusal_text, signed, small_study, tea_plan, tea_study }

test "a judge gets no list by signing in capitals, or without accents" {
  var study = Study(Plan { ..tea_plan(), judges: ["Ayşe Yıldız", "Bo"] }, random)
  stamp = signed(each("AYŞE YILDIZ", "Ayse Yildiz"))
  expect study.take_filling_list(stamp) fails :judge_cannot_prepare(_)
  expect study.take_labeling_list(stamp) fails :judge_cannot_prepare(_)
  expect study.override_split("working alone", stamp) fails :judge_cannot_prepare(_)
}

test "a judge gets no list, even if the plan has their name with a file's byte-order mark" {
  var study = Study(Plan { ..tea_plan(), judges: ["\u{feff}Ann", "Bo"] }, random)
  expect study.take_filling_list(signed("Ann")) fails :judge_cannot_prepare("Ann")
}

test "an override isn't recorded with a name or a reason that prints as nothing" {
  var study = tea_study()
  expect study.override_lock("Ann", "absent", signed("\u{200e}")) fails :unsigned
  expect study.override_lock("Ann", "\u{200e}", signed("Dee")) fails :no_reason
}

test "a plan takes each Turkish i for one letter, but still tells accents and signs apart" {
  expect Study(Plan { ..tea_plan(), judges: ["Işık", "IŞIK"] }, random) fails :repeated_name("IŞIK")
  expect Study(Plan { ..tea_plan(), samples: ["İpek", "ipek"] }, random) fails :repeated_name(
    "ipek"
  )

  plan = Plan { samples: ["1.5%", "15%"], judges: ["Lê", "Lệ"], repeats: 1 }
  expect Study(plan, random).plan.judges == plan.judges
}

test "a helper who signs in two ways needs an override to have both lists" {
  (first, second) = each(
    ("Ali", "ALİ"),
    ("O'Neil", "O’Neil"),
    ("Νίκος", "ΝΙΚΟΣ"),
    ("山田 太郎", "山田太郎"),
    ("Ștefan", "Ştefan"),
    ("Anne-Marie", "Anne Marie"),
  )

  var study = tea_study()
  _ = study.take_filling_list(signed(first))
  expect study.take_labeling_list(signed(second)) fails :has_other_list(_)
  study.override_split("working alone", signed(first))
  _ = study.take_labeling_list(signed(second))
}

test "two helpers whose names are close need no override" {
  (first, second) = each(("Tech 1", "Tech 2"), ("राम", "रमा"), ("★", "☆"))
  var study = tea_study()
  _ = study.take_filling_list(signed(first))
  _ = study.take_labeling_list(signed(second))
}

test "Søren isn't Soren, and Müller is Muller but not Mueller" {
  var study = small_study()
  _ = study.take_filling_list(signed("Søren"))
  _ = study.take_labeling_list(signed("Soren"))
  _ = study.take_filling_list(signed("Müller"))
  _ = study.take_labeling_list(signed("Mueller"))
  expect refusal_text(() => { _ = study.take_labeling_list(signed("Muller")) })
    == "Muller has the other list, and needs an override to have both"
}

// How a plan, and the two lists, take two names.
type Likeness = one_name | one_person | two_people

// Tries every rule that compares two names.
fn expect_likeness(a: Str, b: Str, likeness: Likeness) {
  plan = Plan { samples: ["Assam"], judges: ["Judge"], repeats: 0 }
  for both in [Plan { ..plan, samples: [a, b] }, Plan { ..plan, judges: [a, b] }] {
    if likeness == :one_name {
      expect Study(both, random) fails :repeated_name(_)
    } else {
      _ = Study(both, random)
    }
  }

  var judged = Study(Plan { ..plan, judges: [a] }, random), helped = Study(plan, random)
  _ = helped.take_filling_list(signed(a))
  if likeness == :two_people {
    _ = judged.take_filling_list(signed(b))
  } else {
    expect judged.take_filling_list(signed(b)) fails :judge_cannot_prepare(_)
    expect judged.take_labeling_list(signed(b)) fails :judge_cannot_prepare(_)
    expect helped.take_labeling_list(signed(b)) fails :has_other_list(_)
    helped.override_split("working alone", signed(a))
  }

  _ = helped.take_labeling_list(signed(b))
}

// Each of these prints as a gap. The last is the Braille cell that has no dots.
fn gaps() -> List<Char> { chars_with("White_Space") + ['\u{2800}'] }

// Each of these prints as nothing.
fn ghosts() -> List<Char> {
  chars_with("Default_Ignorable_Code_Point") + chars_with("Cc").filter(c => not c.is_space())
}

test "names that read the same are one name, whatever is unseen in them" {
  for c in ghosts() {
    expect_likeness("{c}Zoe{c}\u{308} {c} Lee{c}", "Zoë Lee", :one_name)
  }

  for c in gaps() { expect_likeness("Zoë Lee", "{c}Zoë{c}{c}Lee{c}", :one_name) }
}

test "a name or a reason has to have something to read" {
  var study = tea_study()
  for c in ghosts() + gaps() {
    blank = "{c} {c}"
    expect Study(Plan { ..tea_plan(), samples: [blank] }, random) fails :blank_name
    expect Study(Plan { ..tea_plan(), judges: [blank] }, random) fails :blank_name
    expect study.override_lock("Ann", "absent", signed(blank)) fails :unsigned
    expect study.override_lock("Ann", blank, signed("Dee")) fails :no_reason
    expect study.override_split(blank, signed("Dee")) fails :no_reason
  }
}

test "names that read differently stay apart" {
  names: List<Text> = ["Zoe Lee", "Zoë Lee", "ZoeLee", "Zoe-Lee", "Zoe Lee 2", "茶", "🍵", "?"]
  var study = Study(Plan { samples: names, judges: names, repeats: 0 }, random)
  expect study.take_filling_list(signed("Zoe Lee 3")).rows.size == 8 * 8
}

test "a name is the same in any case, by Turkish rules too" {
  for c in chars_with("Changes_When_Casemapped") {
    for other in [unicode.upper("{c}"), unicode.lower("{c}")] {
      expect_likeness("N{c}n", "n{other}N", :one_name)
    }
  }

  letters = ["I", "ı", "İ", "i", "I\u{307}", "i\u{307}"]
  for accent in ["", "\u{301}", "\u{323}", "\u{328}\u{303}"] {
    for a in letters {
      for b in letters { expect_likeness("N{a}{accent}n", "N{b}{accent}n", :one_name) }
    }
  }

  // On other letters the dot is an accent like any other.
  expect_likeness("Ìżi", "Ìzi", :one_person)
}

// Unicode files these apostrophes and primes as letters.
const apostrophes = "\u{2b9}\u{2ba}\u{2bb}\u{2bc}\u{2bd}\u{2be}\u{2bf}\u{374}"

fn seen_chars_with(property: Str) -> List<Char> {
  chars_with(property).filter(c => not unicode.is_default_ignorable(c))
}

test "no space or sign makes another person, though it makes another name" {
  signs = ["Z", "P", "S"].flat_map(seen_chars_with) + apostrophes.char_list()
  (start, end) = each(("O", "Neil"), ("Мар", "яна"))
  for c in signs {
    expect_likeness("{start}{c}{end}", "{start}{end}", :one_person)
  }
}

test "no accent on a Latin or Greek letter makes another person" {
  for c in chars_with("Latin") + chars_with("Greek") {
    parts = unicode.nfd("{c}").char_list()

    // In capitals, the iota under a vowel is written out as a letter.
    if parts.size == 1 or not unicode.is_letter(c) or parts.has('\u{345}') or c == 'İ' { continue }
    expect_likeness("N{c}n", "N{parts[0]}n", :one_person)
  }

  for c in '\u{300}'..='\u{344}' { expect_likeness("Nq{c}ω{c}", "Nqω", :one_person) }
}

test "a letter, a digit or another script's mark makes another person" {
  for c in seen_chars_with("L").filter(c => c < '\u{3100}' and not apostrophes.chars.has(c)) {
    expect_likeness("Tech {c}", "Tech", :two_people)
  }

  for c in chars_with("N") { expect_likeness("Tech {c}", "Tech", :two_people) }
  for c in seen_chars_with("M") { expect_likeness("क{c}", "क", :two_people) }
  for (a, b) in [("Йен", "Иен"), ("がく", "かく"), ("عَلي", "علي"), ("שָׂרה", "שרה")] {
    expect_likeness(a, b, :two_people)
  }

  expect_likeness("र ाम", "राम", :one_person)
}

test "a name with no letter or digit is taken as it's written" {
  expect_likeness(" ★  ☆", "★ ☆\u{200b}", :one_name)
  for other in ["★☆", "☆ ★", "?", "★ ☆ ा"] { expect_likeness("★ ☆", other, :two_people) }
  expect_likeness("★ ा", "☆ ा", :two_people)
}

// The first is a judge.
type Person = ayse | oneil | nikos | tech_1 | tech_2

table spellings(person: Person) -> [Str; 3] {
  :ayse   => ["Ayşe Yıldız", "AYŞE YILDIZ", "Ayse Yildiz"]
  :oneil  => ["O'Neil", "O’Neil", "ONEİL"]
  :nikos  => ["Νίκος", "ΝΙΚΟΣ", "(νικος)"]
  :tech_1 => ["Tech 1", "TECH1", "tech #1"]
  :tech_2 => ["Tech 2", "TECH2", "tech #2"]
}

type Spelling = Int where 0 <= it < 3
type Request = fill | label | excuse | reload

test "however people sign, no judge gets a list, and nobody both without an override" (
  requests: List<(Person, Spelling, Request)>,
) {
  var study = Study(Plan { ..tea_plan(), judges: ["Ayşe Yıldız", "Bo"] }, random)
  var granted = Set<(Person, Request)>()
  for (person, spelling, request) in requests {
    if request == :reload {
      study = Study.load(study.save())
      continue
    }

    other = if request == :fill { Request.label } else { :fill }
    is_due = person != :ayse
      and (request == :excuse or granted.has((person, :excuse)) or not granted.has((person, other)))
    reply = reply_to(edit study, request.call(signed(spellings(person)[spelling])))
    expect (reply is not :refused(_)) == is_due
    if is_due { granted.add((person, request)) }
  }
}

fn Request.call(self, stamp: Stamp) -> Call {
  match self {
    :fill => :take_filling_list(stamp)
    :label => :take_labeling_list(stamp)
    else => :override_split("working alone", stamp)
  }
}
