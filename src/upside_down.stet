// Keeps a default code from being another one upside down, as 896 is 968 on a round lid. To flip a
// code is to read it that way, and codes are upright if none of them flips into another.

part of codes

const default_base = Alphabet.digits().chars.size

// How many upright codes one digit holds, then two, and so on, until that's more than a list can
// hold. Each number is the count of all codes of that length, less one for each pair that flip into
// each other. So three digits have 91 codes, and hold 90 because of 896 and 968. A test in
// src/codes.tests works each number out, by counting those pairs.
const upright_room: List<Int> = [
  1, 9, 90, 905, 9_082, 90_827, 908_782, 9_089_311, 90_900_963, 909_050_402, 9_090_704_367,
  90_908_090_745, 909_085_851_989, 9_090_883_831_007, 90_908_964_871_804, 909_090_277_907_365,
  9_090_905_938_368_865, 90_909_075_145_543_477,
]

// Whether a study's codes have to be upright.
pub fn must_be_upright(alphabet: Alphabet, edition: Edition) -> Bool {
  edition.keeps_codes_upright and alphabet.chars == Alphabet.digits().chars
}

fn shortest_upright_length(count: Size) -> Int { 1 + upright_room.count(room => room < count) }

// Spells the codes that were drawn, with a replacement for each that isn't upright.
fn spell_upright(drawn: Set<List<Int>>, length: Size, edit dice: Dice) -> List<Text> {
  proved require every code in drawn { is_code(code, default_base, length) }
  claim result.size == drawn.size and are_all_apart(result) and are_all_upright(result)

  codes = made_upright(drawn, length, edit dice).keys()
  texts = spell_all(codes, Alphabet.digits(), length)
  proof spelling_keeps_upright(codes, texts)
  texts
}

// Replaces each code that's an earlier one upside down. The others stay, and keep their places.
fn made_upright(drawn: Set<List<Int>>, length: Size, edit dice: Dice) -> Set<List<Int>> {
  proved require every code in drawn { is_code(code, default_base, length) }
  claim result.size == drawn.size and is_upright_set(result, length)

  var kept = Set<List<Int>>()
  for at, original in drawn.keys() {
    invariant kept.size == at and is_upright_set(kept, length)

    var code = original
    while has_either_way(kept, code) or (code != original and has_either_way(drawn, code)) {
      invariant is_code(code, default_base, length)

      if try_code(default_base, length, edit dice) is some(other) { code = other }
    }

    kept.add(code)
  }

  kept
}

fn has_either_way(codes: Set<List<Int>>, code: [Int]) -> Bool {
  claim result or every other in codes {
    other != code and not is_flip_of(code, other) and not is_flip_of(other, code)
  }

  codes.has(code) or codes.has(flipped(code))
}

fn flipped(code: [Int]) -> List<Int> {
  claim every other: List<Int> {
    if is_flip_of(code, other) or is_flip_of(other, code) { result == other }
  }

  code.reversed().map(digit => flipped_digit(digit))
}

// What a digit reads as upside down. Most read as no digit, and so as no part of a code.
table flipped_digit(digit: Int) -> Int {
  0    => 0
  1    => 1
  6    => 9
  8    => 8
  9    => 6
  else => -1
}

// Upside down, the first code reads as the second.
pub spec fn flips_into(a: [Int], b: [Int]) -> Bool {
  a.size == b.size and every i in 0..a.size { is_upside_down(a[i], b[a.size - 1 - i]) }
}

spec fn is_upside_down(a: Int, b: Int) -> Bool {
  (a == b and (a == '0' or a == '1' or a == '8'))
    or (a == '6' and b == '9')
    or (a == '9' and b == '6')
}

pub spec fn are_all_upright(codes: [Text]) -> Bool {
  every i in 0..codes.size {
    every j in 0..codes.size {
      i == j or not flips_into(utf8_chars(codes[i]), utf8_chars(codes[j]))
    }
  }
}
