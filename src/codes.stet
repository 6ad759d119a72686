// Draws codes that one slip can't turn into each other.
//
// A code is random but for its last character, which makes its checksum 1. The checksum is the one
// in ISO 7064's MOD 11-2, with the smallest odd modulus that covers the alphabet. Here a "digit" is
// a character's position in the alphabet.
//
// The checksum doesn't catch a code that's read upside down. For the default alphabet,
// src/upside_down.stet does that, by replacing a few codes once they've all been drawn.

part upside_down, lemmas/codes, lemmas/upside_down

import ./alphabet { Alphabet }
import ./dice { Dice }
import ./edition { Edition }

// Two codes differ in at least two positions, and no swap of neighbors turns the first into the
// second.
pub spec fn are_apart(a: [Int], b: [Int]) -> Bool {
  a.size == b.size
    and (any i in 0..a.size {
      any j in 0..i { a[i] != b[i] and a[j] != b[j] }
    })
    and every i in 1..a.size { a[..i - 1] + [a[i], a[i - 1]] + a[i + 1..] != b }
}

pub spec fn are_all_apart(codes: [Text]) -> Bool {
  every i in 0..codes.size {
    every j in 0..codes.size {
      i == j or are_apart(utf8_chars(codes[i]), utf8_chars(codes[j]))
    }
  }
}

// Returns the fewest characters that leave room for this many codes.
pub fn shortest_length(alphabet: Alphabet, count: Size, edition: Edition) -> Int {
  claim result >= 1

  if must_be_upright(alphabet, edition) { return shortest_upright_length(count) }
  base = alphabet.chars.size

  // A body is a code without its check digit.
  var length = 1, bodies: i128 = 1, capacity: i128 = 1
  while capacity < count {
    // At least half of all bodies have a check digit.
    invariant 1 <= capacity <= bodies <= 2 * capacity
    decreases max(2 * count - bodies, 0)

    length += 1
    bodies *= base

    // An even base lacks one check digit, and the bodies that need it are the next shorter codes.
    capacity = if base % 2 == 1 { bodies } else { bodies - capacity }
  }

  length
}

// Every list of `count` different codes is equally likely, but for any that have to be replaced
// for being another upside down.
pub fn draw_codes(
  alphabet: Alphabet,
  length: Size,
  count: Size,
  edit dice: Dice,
  edition: Edition,
) -> List<Text> {
  require length >= shortest_length(alphabet, count, edition)
  claim result.size == count and are_all_apart(result)
  claim if must_be_upright(alphabet, edition) { are_all_upright(result) }

  base = alphabet.chars.size
  var drawn = Set<List<Int>>()
  while drawn.size < count {
    invariant every digits in drawn { is_code(digits, base, length) }

    if try_code(base, length, edit dice) is some(digits) { drawn.add(digits) }
  }

  if must_be_upright(alphabet, edition) { return spell_upright(drawn, length, edit dice) }
  spell_all(drawn.keys(), alphabet, length)
}

// Draws all but the last digit, and returns none if the alphabet lacks the one that has to follow.
fn try_code(base: Size, length: Size, edit dice: Dice) -> List<Int>? {
  require base >= 2 and length >= 1
  claim if result is some(code) { is_code(code, base, length) }

  modulus = modulus_for(base)
  var digits = List<Int>(), sum = 0
  for at in 0..length - 1 {
    invariant digits.size == at and are_below(digits, base) and sum == checksum(digits, modulus)

    digit = dice.below(base)
    digits.push(digit)
    sum = (2 * sum + digit) % modulus
  }

  check_digit = (1 + 2 * (modulus - sum)) % modulus
  if check_digit >= base { return none }
  digits.push(check_digit)
  digits
}

// The modulus has to be odd, or doubling would give two sums the same remainder.
fn modulus_for(base: Size) -> Int {
  if base % 2 == 1 { base } else { base + 1 }
}

fn spell_all(codes: [List<Int>], alphabet: Alphabet, length: Size) -> List<Text> {
  proved require every code in codes { is_code(code, alphabet.chars.size, length) }
  proved require every i in 0..codes.size {
    every j in 0..i { codes[i] != codes[j] }
  }

  claim result.size == codes.size and are_all_apart(result)
  claim every at, code in codes { spells(utf8_chars(result[at]), code, alphabet) }

  var texts = List<Text>()
  for code in codes { texts.push(spell(code, alphabet)) }

  prove every i in 0..texts.size {
    every j in 0..texts.size {
      i == j or are_apart(utf8_chars(texts[i]), utf8_chars(texts[j]))
    }
  } by {
    if i != j {
      codes_are_apart(codes[i], codes[j], alphabet.chars.size, length)
      spelling_keeps_apart(codes[i], codes[j], utf8_chars(texts[i]), utf8_chars(texts[j]), alphabet)
    }
  }

  texts
}

fn spell(digits: [Int], alphabet: Alphabet) -> Text {
  proved require are_below(digits, alphabet.chars.size)
  claim spells(utf8_chars(result), digits, alphabet)

  Text.from_chars(digits.map(digit => alphabet.chars[digit]))
}
