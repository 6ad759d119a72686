// Why two different codes with the same checksum are always apart.

part of codes

spec fn checksum(digits: [Int], modulus: Int) -> Int {
  claim if modulus >= 1 { 0 <= result < modulus }

  last = digits.last() else return 0
  if modulus < 1 { return 0 }
  (2 * checksum(digits[..digits.size - 1], modulus) + last).floor_mod(modulus)
}

spec fn are_below(digits: [Int], base: Int) -> Bool {
  every digit in digits { 0 <= digit < base }
}

spec fn is_code(digits: [Int], base: Size, length: Int) -> Bool {
  digits.size == length and are_below(digits, base) and checksum(digits, modulus_for(base)) == 1
}

spec fn spells(chars: [Int], digits: [Int], alphabet: Alphabet) -> Bool {
  chars.size == digits.size and every i in 0..digits.size {
    0 <= digits[i] < alphabet.chars.size and chars[i] == Int(u32(alphabet.chars[digits[i]]))
  }
}

// A step of the checksum loses neither the sum so far nor the digit, given the other.
proof fn step_is_reversible(x: Int, c: Int, y: Int, d: Int, m: Int) {
  require m % 2 == 1 and 0 <= x < m and 0 <= y < m and 0 <= c < m and 0 <= d < m
  require (2 * x + c).floor_mod(m) == (2 * y + d).floor_mod(m)
  claim (x == y) == (c == d)
}

// Two steps tell the order of their digits.
proof fn order_matters(x: Int, c: Int, d: Int, m: Int) {
  require 0 <= x < m and 0 <= c < m and 0 <= d < m and c != d
  claim (2 * (2 * x + c).floor_mod(m) + d).floor_mod(m)
    != (2 * (2 * x + d).floor_mod(m) + c).floor_mod(m)
}

// A common ending can be dropped from two lists with the same checksum.
proof fn drop_ending(a: [Int], b: [Int], at: Int, m: Int) {
  require m >= 1 and m % 2 == 1 and are_below(a, m) and are_below(b, m)
  require a.size == b.size and 0 <= at <= a.size and checksum(a, m) == checksum(b, m)
  require every i in at..a.size { a[i] == b[i] }
  claim checksum(a[..at], m) == checksum(b[..at], m)

  if at < a.size {
    last = a.size - 1
    step_is_reversible(checksum(a[..last], m), a[last], checksum(b[..last], m), b[last], m)
    drop_ending(a[..last], b[..last], at, m)
  }
}

proof fn misreading_is_caught(a: [Int], b: [Int], at: Int, m: Int) {
  require m >= 1 and m % 2 == 1 and are_below(a, m) and are_below(b, m)
  require a.size == b.size and 0 <= at < a.size and checksum(a, m) == checksum(b, m)
  claim a[at] == b[at] or any i in 0..a.size { i != at and a[i] != b[i] }

  if every i in 0..a.size { i == at or a[i] == b[i] } {
    drop_ending(a, b, at + 1, m)

    // The checksums agree both before and after this digit, so the digits agree too.
    step_is_reversible(checksum(a[..at], m), a[at], checksum(b[..at], m), b[at], m)
  }
}

proof fn swap_is_caught(a: [Int], b: [Int], at: Int, m: Int) {
  require m >= 1 and m % 2 == 1 and are_below(a, m) and are_below(b, m)
  require a.size == b.size and 1 <= at < a.size and checksum(a, m) == checksum(b, m) and a != b
  claim a[..at - 1] + [a[at], a[at - 1]] + a[at + 1..] != b

  if a[..at - 1] + [a[at], a[at - 1]] + a[at + 1..] == b {
    drop_ending(a, b, at + 1, m)
    order_matters(checksum(a[..at - 1], m), a[at - 1], a[at], m)
  }
}

proof fn codes_are_apart(a: [Int], b: [Int], base: Size, length: Int) {
  require is_code(a, base, length) and is_code(b, base, length) and a != b
  claim are_apart(a, b)

  m = modulus_for(base)
  prove every at in 0..a.size {
    a[at] == b[at] or any i in 0..a.size { i != at and a[i] != b[i] }
  } by {
    misreading_is_caught(a, b, at, m)
  }

  prove every at in 1..a.size { a[..at - 1] + [a[at], a[at - 1]] + a[at + 1..] != b } by {
    swap_is_caught(a, b, at, m)
  }
}

proof fn spelling_keeps_apart(
  a: [Int],
  b: [Int],
  a_chars: [Int],
  b_chars: [Int],
  alphabet: Alphabet,
) {
  require are_apart(a, b) and spells(a_chars, a, alphabet) and spells(b_chars, b, alphabet)
  claim are_apart(a_chars, b_chars)
}
