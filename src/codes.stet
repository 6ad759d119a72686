// Draws codes that one slip can't turn into each other.
//
// A code is random but for its last character, which makes its checksum 1. The checksum is the one
// in ISO 7064's MOD 11-2, with the smallest odd modulus that covers the alphabet. Here a "digit" is
// a character's position in the alphabet.

part lemmas/codes

import ./alphabet { Alphabet }
import ./dice { Dice }
import ./edition { Edition }

// How many default codes one digit holds, then two, and so on, if a study may have just one of each
// pair that turn into each other. The last is more than a list can hold.
const upright_room: List<Int> = [
  1, 9, 90, 905, 9_082, 90_827, 908_782, 9_089_311, 90_900_963, 909_050_402, 9_090_704_367,
  90_908_090_745, 909_085_851_989, 9_090_883_831_007, 90_908_964_871_804, 909_090_277_907_365,
  9_090_905_938_368_865, 90_909_075_145_543_477,
]

// Two codes differ in at least two positions, and no swap of neighbors turns the first into the
// second.
pub spec fn are_apart(a: [Int], b: [Int]) -> Bool {
  a.size == b.size
    and (any i in 0..a.size {
      any j in 0..i { a[i] != b[i] and a[j] != b[j] }
    })
    and every i in 1..a.size { a[..i - 1] + [a[i], a[i - 1]] + a[i + 1..] != b }
}

pub spec fn are_all_apart(codes: [Text]) -> Bool {
  every i in 0..codes.size {
    every j in 0..codes.size {
      i == j or are_apart(utf8_chars(codes[i]), utf8_chars(codes[j]))
    }
  }
}

// Turned over, the first code reads as the second.
pub spec fn turns_into(a: [Int], b: [Int]) -> Bool {
  a.size == b.size and every i in 0..a.size { is_upside_down(a[i], b[a.size - 1 - i]) }
}

spec fn is_upside_down(a: Int, b: Int) -> Bool {
  (a == b and (a == '0' or a == '1' or a == '8'))
    or (a == '6' and b == '9')
    or (a == '9' and b == '6')
}

pub spec fn are_all_upright(codes: [Text]) -> Bool {
  every i in 0..codes.size {
    every j in 0..codes.size {
      i == j or not turns_into(utf8_chars(codes[i]), utf8_chars(codes[j]))
    }
  }
}

// Whether codes have to stay apart when they're turned over.
pub fn minds_turning(alphabet: Alphabet, edition: Edition) -> Bool {
  edition.keeps_codes_upright and alphabet.chars == Alphabet.digits().chars
}

// Returns the fewest characters that leave room for this many codes.
pub fn shortest_length(alphabet: Alphabet, count: Size, edition: Edition) -> Int {
  claim result >= 1

  if minds_turning(alphabet, edition) { return 1 + upright_room.count(room => room < count) }
  base = alphabet.chars.size

  // A body is a code without its check digit.
  var length = 1, bodies: i128 = 1, capacity: i128 = 1
  while capacity < count {
    // At least half of all bodies have a check digit.
    invariant 1 <= capacity <= bodies <= 2 * capacity
    decreases max(2 * count - bodies, 0)

    length += 1
    bodies *= base

    // An even base lacks one check digit, and the bodies that need it are the next shorter codes.
    capacity = if base % 2 == 1 { bodies } else { bodies - capacity }
  }

  length
}

// Every list of `count` different codes is equally likely, until any that turn over are replaced.
pub fn draw_codes(
  alphabet: Alphabet,
  length: Size,
  count: Size,
  edit dice: Dice,
  edition: Edition,
) -> List<Text> {
  require length >= shortest_length(alphabet, count, edition)
  claim result.size == count and are_all_apart(result)
  claim if minds_turning(alphabet, edition) { are_all_upright(result) }

  base = alphabet.chars.size
  var drawn = Set<List<Int>>()
  while drawn.size < count {
    invariant every digits in drawn { is_code(digits, base, length) }

    if try_code(base, length, edit dice) is some(digits) { drawn.add(digits) }
  }

  if minds_turning(alphabet, edition) { drawn = made_upright(drawn, length, edit dice) }
  codes = drawn.keys()
  texts = spell_all(codes, alphabet, length)
  proof if minds_turning(alphabet, edition) { spelling_keeps_upright(codes, texts, alphabet) }
  texts
}

// Replaces each code that's an earlier one upside down. The others stay, and keep their places.
fn made_upright(drawn: Set<List<Int>>, length: Size, edit dice: Dice) -> Set<List<Int>> {
  proved require every code in drawn { is_code(code, 10, length) }
  claim result.size == drawn.size and is_upright_set(result, length)

  var kept = Set<List<Int>>()
  for at, original in drawn.keys() {
    invariant kept.size == at and is_upright_set(kept, length)

    var code = original
    while has_either_way(kept, code) or (code != original and has_either_way(drawn, code)) {
      invariant is_code(code, 10, length)

      if try_code(10, length, edit dice) is some(other) { code = other }
    }

    kept.add(code)
  }

  kept
}

fn has_either_way(codes: Set<List<Int>>, code: [Int]) -> Bool {
  claim result or every other in codes {
    other != code and not is_turn_of(code, other) and not is_turn_of(other, code)
  }

  codes.has(code) or codes.has(turned(code))
}

fn turned(code: [Int]) -> List<Int> {
  claim every other: List<Int> {
    if is_turn_of(code, other) or is_turn_of(other, code) { result == other }
  }

  code.reversed().map(digit => turned_digit(digit))
}

// What a digit reads as upside down. Most read as no digit, and so as no part of a code.
table turned_digit(digit: Int) -> Int {
  0    => 0
  1    => 1
  6    => 9
  8    => 8
  9    => 6
  else => -1
}

// Draws all but the last digit, and returns none if the alphabet lacks the one that has to follow.
fn try_code(base: Size, length: Size, edit dice: Dice) -> List<Int>? {
  require base >= 2 and length >= 1
  claim if result is some(code) { is_code(code, base, length) }

  modulus = modulus_for(base)
  var digits = List<Int>(), sum = 0
  for at in 0..length - 1 {
    invariant digits.size == at and are_below(digits, base) and sum == checksum(digits, modulus)

    digit = dice.below(base)
    digits.push(digit)
    sum = (2 * sum + digit) % modulus
  }

  check_digit = (1 + 2 * (modulus - sum)) % modulus
  if check_digit >= base { return none }
  digits.push(check_digit)
  digits
}

// The modulus has to be odd, or doubling would give two sums the same remainder.
fn modulus_for(base: Size) -> Int {
  if base % 2 == 1 { base } else { base + 1 }
}

fn spell_all(codes: [List<Int>], alphabet: Alphabet, length: Size) -> List<Text> {
  proved require every code in codes { is_code(code, alphabet.chars.size, length) }
  proved require every i in 0..codes.size {
    every j in 0..i { codes[i] != codes[j] }
  }

  claim result.size == codes.size and are_all_apart(result)
  claim every at, code in codes { spells(utf8_chars(result[at]), code, alphabet) }

  var texts = List<Text>()
  for code in codes { texts.push(spell(code, alphabet)) }

  prove every i in 0..texts.size {
    every j in 0..texts.size {
      i == j or are_apart(utf8_chars(texts[i]), utf8_chars(texts[j]))
    }
  } by {
    if i != j {
      codes_are_apart(codes[i], codes[j], alphabet.chars.size, length)
      spelling_keeps_apart(codes[i], codes[j], utf8_chars(texts[i]), utf8_chars(texts[j]), alphabet)
    }
  }

  texts
}

fn spell(digits: [Int], alphabet: Alphabet) -> Text {
  proved require are_below(digits, alphabet.chars.size)
  claim spells(utf8_chars(result), digits, alphabet)

  Text.from_chars(digits.map(digit => alphabet.chars[digit]))
}
