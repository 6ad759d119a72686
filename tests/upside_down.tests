// On a round lid, a code may be read upside down.

import blindlabels { Alphabet, Plan, Study }

import ../src/codes { draw_codes, shortest_length }
import ../src/dice { Dice }
import ../src/edition { latest }
import ./helpers { random, small_plan, small_study }

fn codes_of(study: Study) -> List<Text> {
  study.plan.judges.flat_map(judge => study.sheet(judge).codes)
}

fn lots(count: Size) -> Plan {
  Plan { samples: List.filled_by(count, n => "Lot {n + 1}"), judges: ["Ann"], repeats: 0 }
}

test "a study doesn't have both 896 and 968, and keeps its other codes" {
  codes = codes_of(Study(small_plan(), "0000000000000118"))
  expect not codes.has("968")
  expect codes[..2] + codes[3..] == ["124", "896", "466", "853", "992", "140", "642"]
  expect codes_of(small_study()) == ["992", "925", "247", "343", "968", "124", "474", "255"]
}

test "three digits hold 90 codes" {
  codes = codes_of(Study(lots(90), random))
  expect codes.all(code => code.size == 3) and codes.has("896") != codes.has("968")
  expect codes_of(Study(lots(91), random)).all(code => code.size == 4)
  expect Study(Plan { ..lots(91), code_length: 3 }, random) fails :codes_too_short(4)
}

test "four digits hold 905 codes" {
  codes = codes_of(Study(lots(905), random))
  expect codes.all(code => code.size == 4)
  for (a, b) in [("0116", "9110"), ("0191", "1610"), ("1098", "8601"), ("1899", "6681")] {
    expect codes.has(a) != codes.has(b)
  }

  expect codes_of(Study(lots(906), random)).all(code => code.size == 5)
}

const upside_down: Map<Char, Char> =
  Map.of_pairs([('0', '0'), ('1', '1'), ('6', '9'), ('8', '8'), ('9', '6')])

// A code that can't be read upside down comes out too short to match another.
fn flipped(code: Str) -> Text {
  Text.from_chars(code.char_list().reversed().filter_map(c => upside_down.get(c)))
}

fn flipping_codes(study: Study) -> List<Text> {
  codes = Set.of(codes_of(study))
  codes.keys().filter(code => flipped(code) != code and codes.has(flipped(code)))
}

type Servings = Int where 1 <= it <= 300
type Judges = Int where 1 <= it <= 3

test "no default code is another upside down, on any sheet" (
  servings: Servings,
  judges: Judges,
  seed: u32,
) {
  plan = Plan { ..lots(1), judges: List.filled_by(judges, n => "Judge {n}"), repeats: servings - 1 }
  expect flipping_codes(Study(plan, seed.zero_pad(16))) == []
}

test "no default code is another upside down when five digits are full" {
  study = Study(Plan { ..lots(1), repeats: 9081 }, random)
  expect flipping_codes(study) == [] and codes_of(study)[0].size == 5
}

test "a study has the first edition's codes, but for those that were another upside down" (
  servings: Servings,
  seed: u32,
) {
  length = shortest_length(Alphabet.digits(), servings, latest)
  var dice = Dice(seed.zero_pad(16), "codes")
  before = draw_codes(Alphabet.digits(), length, servings, edit dice, :first)
  plan = Plan { ..lots(1), repeats: servings - 1, code_length: length }
  for at, code in codes_of(Study(plan, seed.zero_pad(16))) {
    expect (code != before[at]) == before[..at].has(flipped(before[at]))
  }
}

test "the ten digits in another order lose no code for being another upside down" {
  study = Study(Plan { ..lots(91), alphabet: Alphabet("0123456798") }, random)
  expect codes_of(study).all(code => code.size == 3)
}
