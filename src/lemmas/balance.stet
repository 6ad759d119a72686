// Why squares with evenly spaced rotations are balanced.

part of balance

// It has only the ring's places, and has them as often as if they had taken turns from the first.
spec fn is_pattern(pattern: [Int], n: Int) -> Bool {
  1 <= n <= pattern.size and serves_all(pattern, n) and every place in 0..n {
    pattern.count_of(place) == 1 + turns_had(place, pattern.size - n, n)
  }
}

// The place that's `steps` before this one, on a ring of n.
spec fn back(place: Int, steps: Int, n: Int) -> Int {
  if place >= steps { place - steps } else { place - steps + n }
}

spec fn is_rotated(order: [Int], pattern: [Int], ring: [Int], rotation: Int) -> Bool {
  order.size == pattern.size and every at, place in pattern {
    ring.get(
      if place + rotation < ring.size { place + rotation } else { place + rotation - ring.size }
    ) == order[at]
  }
}

spec fn rotations_before(rotations: [Int], end: Int) -> Int {
  rotations.count(rotation => rotation < end)
}

// Each stretch from the ring's start has its share of the rotations, rounded up.
spec fn are_spaced(rotations: [Int], n: Int) -> Bool {
  (every rotation in rotations { 0 <= rotation < n })
    and every end in 0..=n { has_its_share(rotations, end, n) }
}

spec fn has_its_share(rotations: [Int], end: Int, n: Int) -> Bool {
  end * rotations.size <= n * rotations_before(rotations, end) < end * rotations.size + n
}

proof fn share_before(rotations: [Int], end: Int, n: Int) {
  require n >= 1
    and 0 <= end <= n
    and every at, rotation in rotations { rotation == at * n / rotations.size }
  claim has_its_share(rotations, end, n)

  share = (end * rotations.size + n - 1) / n
  prove every at, rotation in rotations { (rotation < end) == (at < share) }
}

// The balance is exact until the last orders are added.
spec fn is_under_way(orders: [List<Int>], n: Int, repeats: Int, judge_count: Int) -> Bool {
  orders.size <= judge_count
    and (every order in orders { order.size == n + repeats and serves_all(order, n) })
    and is_within(if orders.size < judge_count { 0 } else { 1 }, orders, n, n + repeats)
}

proof fn zigzag_is_a_pattern(zigzag: [Int], n: Int) {
  require n >= 1 and zigzag.size == n
  require every at, place in zigzag {
    place == if at % 2 == 1 { (at + 1) / 2 } else if at == 0 { 0 } else { n - at / 2 }
  }

  claim is_pattern(zigzag, n)

  prove every place in 0..n {
    zigzag[if place == 0 { 0 } else if 2 * place <= n { 2 * place - 1 } else { 2 * (n - place) }]
      == place
  }
}

proof fn rotated_count(order: [Int], pattern: [Int], ring: [Int], rotation: Int, place: Int) {
  require is_shuffle(ring, ring.size) and 0 <= rotation < ring.size and 0 <= place < ring.size
  require (every p in pattern { 0 <= p < ring.size }) and is_rotated(order, pattern, ring, rotation)
  claim order.count_of(ring[place]) == pattern.count_of(back(place, rotation, ring.size))

  if order.size > 0 {
    rotated_count(order[..order.size - 1], pattern[..order.size - 1], ring, rotation, place)
  }
}

spec fn is_square(orders: [List<Int>], pattern: [Int], ring: [Int], rotations: [Int]) -> Bool {
  is_shuffle(ring, ring.size)
    and is_pattern(pattern, ring.size)
    and orders.size == rotations.size
    and every at, rotation in rotations {
      0 <= rotation < ring.size and is_rotated(orders[at], pattern, ring, rotation)
    }
}

// How many of the rotations are in the stretch of the ring that has this length and ends at `last`.
spec fn rotations_in(rotations: [Int], last: Int, length: Int, n: Int) -> Int {
  rotations_before(rotations, last + 1)
    + if length <= last + 1 {
      -rotations_before(rotations, last + 1 - length)
    } else {
      rotations.size - rotations_before(rotations, last + 1 - length + n)
    }
}

// Just one rotation brings a sample to a position.
proof fn position_in_square(
  orders: [List<Int>],
  pattern: [Int],
  ring: [Int],
  rotations: [Int],
  place: Int,
  at: Int,
) {
  require is_square(orders, pattern, ring, rotations)
    and 0 <= place < ring.size
    and 0 <= at < pattern.size
  claim servings_at(orders, at, ring[place])
    == rotations_in(rotations, back(place, pattern[at], ring.size), 1, ring.size)

  if rotations.size > 0 {
    last = rotations.size - 1
    position_in_square(orders[..last], pattern, ring, rotations[..last], place, at)
  }
}

// A stretch of rotations gives it an extra serving.
proof fn cups_in_square(
  orders: [List<Int>],
  pattern: [Int],
  ring: [Int],
  rotations: [Int],
  place: Int,
  usual: Int,
  extras: Int,
) {
  require is_square(orders, pattern, ring, rotations)
    and 0 <= place < ring.size
    and 0 <= extras < ring.size
  require every p in 0..ring.size { pattern.count_of(p) == usual + Int(p < extras) }
  claim servings_in_all(orders, ring[place])
    == rotations.size * usual + rotations_in(rotations, place, extras, ring.size)

  if rotations.size > 0 {
    last = rotations.size - 1
    cups_in_square(orders[..last], pattern, ring, rotations[..last], place, usual, extras)
    rotated_count(orders[last], pattern, ring, rotations[last], place)
  }
}

// Every stretch has its share of the rotations, rounded one way or the other.
proof fn stretch_has_its_share(rotations: [Int], last: Int, length: Int, n: Int) {
  require are_spaced(rotations, n) and 0 <= last < n and 0 <= length <= n
  claim length * rotations.size - n
    < n * rotations_in(rotations, last, length, n)
    < length * rotations.size + n
}

proof fn stretches_are_alike(rotations: [Int], a: Int, b: Int, length: Int, n: Int) {
  require are_spaced(rotations, n) and 0 <= a < n and 0 <= b < n and 0 <= length <= n
  require rotations.size <= n
  claim rotations_in(rotations, a, length, n)
    <= rotations_in(rotations, b, length, n) + Int(0 < rotations.size < n)

  // Both counts are the same share, rounded.
  stretch_has_its_share(rotations, a, length, n)
  stretch_has_its_share(rotations, b, length, n)
}

proof fn square_is_balanced(pattern: [Int], ring: [Int], rotations: [Int], orders: [List<Int>]) {
  require is_square(orders, pattern, ring, rotations)
    and are_spaced(rotations, ring.size)
    and rotations.size <= ring.size
  claim every order in orders { order.size == pattern.size and serves_all(order, ring.size) }
  claim is_within(Int(0 < rotations.size < ring.size), orders, ring.size, pattern.size)

  prove every at, order in orders { serves_all(order, ring.size) } by {
    prove every sample in 0..ring.size { order.has(sample) } by {
      if ring.find(sample) is some(place) {
        rotated_count(order, pattern, ring, rotations[at], place)
      }
    }
  }

  n = ring.size
  repeats = pattern.size - n
  prove every a in 0..n {
    every b in 0..n {
      is_close(Int(0 < rotations.size < n), orders, a, b, pattern.size)
    }
  } by {
    if ring.find(a) is some(x) and ring.find(b) is some(y) {
      cups_in_square(orders, pattern, ring, rotations, x, 1 + repeats / n, repeats % n)
      cups_in_square(orders, pattern, ring, rotations, y, 1 + repeats / n, repeats % n)
      stretches_are_alike(rotations, x, y, repeats % n, n)
      prove every at in 0..pattern.size {
        servings_at(orders, at, a) <= servings_at(orders, at, b) + Int(0 < rotations.size < n)
      } by {
        position_in_square(orders, pattern, ring, rotations, x, at)
        position_in_square(orders, pattern, ring, rotations, y, at)
        stretches_are_alike(rotations, back(x, pattern[at], n), back(y, pattern[at], n), 1, n)
      }
    }
  }
}

proof fn one_more_square(
  orders: [List<Int>],
  more: [List<Int>],
  n: Int,
  repeats: Int,
  judge_count: Int,
) {
  require is_under_way(orders, n, repeats, judge_count)
    and more.size == min(n, judge_count - orders.size)
  require every order in more { order.size == n + repeats and serves_all(order, n) }
  require is_within(Int(0 < more.size < n), more, n, n + repeats)
  claim is_under_way(orders + more, n, repeats, judge_count)
}

proof fn dealing_keeps_balance(
  orders: [List<Int>],
  seats: [Int],
  dealt: [List<Int>],
  n: Int,
  sheet_size: Int,
) {
  require is_shuffle(seats, orders.size)
  require dealt.size == seats.size and every at, seat in seats { dealt[at] == orders[seat] }
  require is_within(1, orders, n, sheet_size)
  claim is_within(1, dealt, n, sheet_size)
  claim if are_triangles_within(1, orders) { are_triangles_within(1, dealt) }

  permutation_map(seats, range_list(0, orders.size), seat => orders.get(seat) else [])
  prove dealt == seats.map(seat => orders.get(seat) else [])
  prove orders == range_list(0, orders.size).map(seat => orders.get(seat) else [])
  prove is_permutation(dealt, orders)
}
