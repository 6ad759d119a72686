import sim

import ./edition { latest }

// The rule in SPEC.md's words, with no checksum in it.
fn can_be_confused(first: Str, second: Str) -> Bool {
  a = first.char_list()
  b = second.char_list()
  if List.filled_by(a.size, i => a[i] != b[i]).count(differs => differs) < 2 { return true }
  for i in 1..a.size {
    var swapped = copy a
    swapped.swap(i - 1, i)
    if swapped == b { return true }
  }

  false
}

expect can_be_confused("123", each("123", "128", "213", "132"))
  and not can_be_confused("123", "145")

fn first_letters(count: Size) -> Alphabet { Alphabet("AЖ3茶CEFHJKMN".first_chars(count)) }

test "no two codes can be confused" (random: [u8]) {
  alphabet = first_letters(2 + Sim.below(11))
  count = Sim.below(40)
  length = shortest_length(alphabet, count, latest) + Sim.below(2)
  var dice = Dice(random, "test")
  codes = draw_codes(alphabet, length, count, edit dice, latest)
  expect codes.size == count
  for at, code in codes {
    expect code.char_count() == length and code.chars.all(c => alphabet.chars.has(c))
    expect not codes[..at].any(other => can_be_confused(code, other))
  }
}

// If the room were overstated, drawing would never end.
test "the shortest length grows exactly when the codes run out" {
  base = each(2..=7)
  length = each(1..=4)
  var dice = Dice("random", "test"), found = Set<List<Int>>()
  for _ in 0..20 * base.pow(length - 1) {
    if try_code(base, length, edit dice) is some(code) { found.add(code) }
  }

  expect shortest_length(first_letters(base), found.size, latest) <= length
  expect shortest_length(first_letters(base), found.size + 1, latest) > length
}

expect shortest_length(Alphabet.digits(), 90, latest) == 3
  and shortest_length(Alphabet.digits(), 91, latest) == 4

expect shortest_length(Alphabet.digits(), 91, :first) == 3
  and shortest_length(Alphabet.digits(), 92, :first) == 4

expect shortest_length(Alphabet.digits(), 1 << 56, latest) == 18
expect shortest_length(Alphabet("01"), 1 << 56, latest) == 58

// Counts the codes whose flipped form is a code too, or with `is_own`, is the same code. It fills
// in the digits from both ends, and keeps only the two checksums.
fn flipping_count(length: Size, is_own: Bool) -> Int {
  flips = [(0, 0), (1, 1), (6, 9), (8, 8), (9, 6)]
  var ways = Map.of_pairs([((0, 0), 1)])
  for low in 0..(length + 1) / 2 {
    high = length - 1 - low
    var next = Map<(Int, Int), Int>()
    for (a, flipped_a) in flips {
      for (b, flipped_b) in flips {
        if (is_own and b != flipped_a) or (low == high and a != b) { continue }
        weight = if low == high { 0 } else { 1 << high }
        for (sum, flipped_sum), count in ways {
          sums = (
            (sum + a * (1 << low) + b * weight) % 11,
            (flipped_sum + flipped_b * (1 << low) + flipped_a * weight) % 11,
          )

          next.get_or_insert(sums, 0) += count
        }
      }
    }

    ways = next
  }

  ways.get((1, 1)) else 0
}

test "the default alphabet has room for all of its codes, but for one of each pair that flip" {
  var codes = 0
  for at, room in upright_room {
    codes = 10.pow(at) - codes
    pairs = (flipping_count(at + 1, is_own: false) - flipping_count(at + 1, is_own: true)) / 2
    expect room == codes - pairs
  }
}
