// Decides what a whole panel is served, so that no sample is favored. Samples are only numbers
// here.
//
// The samples stand in a ring, in a random order, and a pattern lists places in that ring. Rotating
// the ring one step at a time gives one order for each sample. Those orders are a Latin square,
// which has every sample once at each position. The panel gets whole squares, and then part of one.

part lemmas/balance, lemmas/triangles

import ./dice { Dice, is_shuffle }
import ./edition { Edition }
import ./order { serves_all, turns_had, with_repeats }

// Returns an order for each judge. Taken alone, each is as likely as it is from `draw_order`.
pub fn draw_balanced_orders(
  sample_count: Size,
  repeats: Size,
  judge_count: Size,
  edit dice: Dice,
  edition: Edition,
) -> List<List<Int>> {
  require sample_count >= 1
  claim result.size == judge_count
  claim every order in result {
    order.size == sample_count + repeats and serves_all(order, sample_count)
  }

  claim is_within(1, result, sample_count, sample_count + repeats)
  claim if is_even_triangle_test(sample_count, repeats, edition) { are_triangles_within(1, result) }

  spec is_triangle = is_even_triangle_test(sample_count, repeats, edition)
  var orders = List<List<Int>>()
  while orders.size < judge_count {
    // Whole squares are exactly balanced, so only the last part of one can leave a gap.
    invariant is_under_way(orders, sample_count, repeats, judge_count)
    invariant if is_triangle {
      are_triangles_within(Int(orders.size == judge_count), orders)
    }

    spec before = orders
    ring = dice.permutation(sample_count)
    patterns = draw_patterns(sample_count, repeats, edition, edit dice)
    for done, pattern in patterns {
      // In a triangle test, each square adds two orders that this ring hasn't given yet.
      invariant if is_triangle { has_gained(orders, before, patterns[..done], judge_count) }

      more = square(pattern, ring, min(sample_count, judge_count - orders.size))
      proof one_more_square(orders, more, sample_count, repeats, judge_count)
      proof if is_triangle {
        one_more_pair(orders, before, more, patterns, done, judge_count)
      }

      orders.append(more)
    }

    proof if is_triangle { one_more_round(orders, before, patterns, judge_count) }
  }

  seats = dice.permutation(judge_count)
  dealt = seats.map(at => orders[at])
  proof dealing_keeps_balance(orders, seats, dealt, sample_count, sample_count + repeats)
  dealt
}

// Whether this is a triangle test whose six orders have to be served evenly.
pub fn is_even_triangle_test(sample_count: Size, repeats: Size, edition: Edition) -> Bool {
  sample_count == 2 and repeats == 1 and edition.evens_triangles
}

// Returns the patterns to use with one ring.
fn draw_patterns(
  sample_count: Size,
  repeats: Size,
  edition: Edition,
  edit dice: Dice,
) -> List<List<Int>> {
  require sample_count >= 1
  claim every pattern in result {
    pattern.size == sample_count + repeats and is_pattern(pattern, sample_count)
  }

  claim if is_even_triangle_test(sample_count, repeats, edition) {
    every at in 0..3 { triangles(result, 1, at) == 1 }
  }

  if repeats == 0 { return williams_patterns(sample_count) }

  // A triangle test has a square for each position of the odd cup. Those are its six orders.
  if is_even_triangle_test(sample_count, repeats, edition) {
    positions = dice.permutation(3)
    patterns = positions.map(odd_at => List.filled_by(3, at => Int(at == odd_at)))
    proof three_odd_cups(positions, patterns)
    return patterns
  }

  // The places are repeated in turn, so those that get one more serving than the rest are adjacent.
  places = dice.permutation(sample_count)
  [with_repeats(places, List.filled_by(sample_count, place => place), repeats, edit dice)]
}

// Williams's design zigzags over the ring, as 0, 1, n - 1, 2, n - 2. If n is even, each distance
// comes once, so in a square each sample follows each other one once. If it's odd, half of the
// distances come twice, and a second square, read backward, has the other half.
fn williams_patterns(n: Size) -> List<List<Int>> {
  require n >= 1
  claim every pattern in result { pattern.size == n and is_pattern(pattern, n) }

  zigzag = List.filled_by(n, at => if at % 2 == 1 { (at + 1) / 2 } else { (n - at / 2) % n })
  proof zigzag_is_a_pattern(zigzag, n)
  if n % 2 == 0 { [zigzag] } else { [zigzag, zigzag.reversed()] }
}

// Returns `count` of a square's orders.
fn square(pattern: [Int], ring: [Int], count: Size) -> List<List<Int>> {
  require count <= ring.size
  proved require is_shuffle(ring, ring.size) and is_pattern(pattern, ring.size)
  claim result.size == count
  claim every order in result { order.size == pattern.size and serves_all(order, ring.size) }
  claim is_within(Int(0 < count < ring.size), result, ring.size, pattern.size)
  claim if ring.size == 2 and pattern.size == 3 { is_pair_for(result, pattern) }

  rotations = spaced_rotations(count, ring.size)
  orders = rotations.map(rotation => rotated(pattern, ring, rotation))
  proof square_is_balanced(pattern, ring, rotations, orders)
  proof if ring.size == 2 and pattern.size == 3 {
    square_is_a_pair(pattern, ring, rotations, orders)
  }

  orders
}

// Spaces the rotations evenly around the ring, so that the run of places with an extra serving
// falls on each sample about as often.
fn spaced_rotations(count: Size, ring_size: Size) -> List<Int> {
  require ring_size >= 1
  claim result.size == count and are_spaced(result, ring_size)

  rotations = List.filled_by(count, at => Int(i128(at) * ring_size / count))
  prove every end in 0..=ring_size { has_its_share(rotations, end, ring_size) } by {
    share_before(rotations, end, ring_size)
  }

  rotations
}

fn rotated(pattern: [Int], ring: [Int], rotation: Int) -> List<Int> {
  require 0 <= rotation < ring.size
  proved require is_pattern(pattern, ring.size)
  claim is_rotated(result, pattern, ring, rotation)

  pattern.map(place => ring[(place + rotation) % ring.size])
}

// How many of the orders have this sample at this position.
pub spec fn servings_at(orders: [List<Int>], position: Int, sample: Int) -> Int {
  orders.count(order => order.get(position) == sample)
}

pub spec fn servings_in_all(orders: [List<Int>], sample: Int) -> Int {
  orders.sum(order => order.count_of(sample))
}

// No sample is served more than `slack` times more than another, at any position or in all.
pub spec fn is_within(slack: Int, orders: [List<Int>], sample_count: Int, sheet_size: Int) -> Bool {
  opaque
  every a in 0..sample_count {
    every b in 0..sample_count { is_close(slack, orders, a, b, sheet_size) }
  }
}

spec fn is_close(slack: Int, orders: [List<Int>], a: Int, b: Int, sheet_size: Int) -> Bool {
  servings_in_all(orders, a) <= servings_in_all(orders, b) + slack and every at in 0..sheet_size {
    servings_at(orders, at, a) <= servings_at(orders, at, b) + slack
  }
}

// No order of a triangle test is served more than `slack` times more than another.
pub spec fn are_triangles_within(slack: Int, orders: [List<Int>]) -> Bool {
  opaque
  every odd_a in 0..2 {
    every at_a in 0..3 {
      every odd_b in 0..2 {
        every at_b in 0..3 {
          triangles(orders, odd_a, at_a) <= triangles(orders, odd_b, at_b) + slack
        }
      }
    }
  }
}

// How many of the orders have this sample at this position, and nowhere else.
pub spec fn triangles(orders: [List<Int>], odd: Int, position: Int) -> Int {
  orders.count(order => is_odd_cup(order, odd, position))
}

spec fn is_odd_cup(order: [Int], sample: Int, position: Int) -> Bool {
  every at in 0..3 { (order.get(at) == sample) == (at == position) }
}
