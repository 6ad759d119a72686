// Why squares with evenly spaced turns are balanced.

part of balance

// It has only the ring's places, and has them as often as if they had taken turns from the first.
spec fn is_pattern(pattern: [Int], n: Int) -> Bool {
  1 <= n <= pattern.size and serves_all(pattern, n) and every place in 0..n {
    pattern.count_of(place) == 1 + turns_had(place, pattern.size - n, n)
  }
}

// The place that's `steps` before this one, on a ring of n.
spec fn back(place: Int, steps: Int, n: Int) -> Int {
  if place >= steps { place - steps } else { place - steps + n }
}

spec fn is_turned(order: [Int], pattern: [Int], ring: [Int], turn: Int) -> Bool {
  order.size == pattern.size and every at, place in pattern {
    ring.get(if place + turn < ring.size { place + turn } else { place + turn - ring.size })
      == order[at]
  }
}

spec fn turns_before(turns: [Int], end: Int) -> Int { turns.count(turn => turn < end) }

// Each stretch from the ring's start has its share of the turns, rounded up.
spec fn are_spaced(turns: [Int], n: Int) -> Bool {
  (every turn in turns { 0 <= turn < n }) and every end in 0..=n { has_its_share(turns, end, n) }
}

spec fn has_its_share(turns: [Int], end: Int, n: Int) -> Bool {
  end * turns.size <= n * turns_before(turns, end) < end * turns.size + n
}

proof fn share_before(turns: [Int], end: Int, n: Int) {
  require n >= 1 and 0 <= end <= n and every at, turn in turns { turn == at * n / turns.size }
  claim has_its_share(turns, end, n)

  share = (end * turns.size + n - 1) / n
  prove every at, turn in turns { (turn < end) == (at < share) }
}

// The balance is exact until the last orders are added.
spec fn is_under_way(orders: [List<Int>], n: Int, repeats: Int, judge_count: Int) -> Bool {
  orders.size <= judge_count
    and (every order in orders { order.size == n + repeats and serves_all(order, n) })
    and is_within(if orders.size < judge_count { 0 } else { 1 }, orders, n, n + repeats)
}

proof fn zigzag_is_a_pattern(zigzag: [Int], n: Int) {
  require n >= 1 and zigzag.size == n
  require every at, place in zigzag {
    place == if at % 2 == 1 { (at + 1) / 2 } else if at == 0 { 0 } else { n - at / 2 }
  }

  claim is_pattern(zigzag, n)

  prove every place in 0..n {
    zigzag[if place == 0 { 0 } else if 2 * place <= n { 2 * place - 1 } else { 2 * (n - place) }]
      == place
  }
}

proof fn turned_count(order: [Int], pattern: [Int], ring: [Int], turn: Int, place: Int) {
  require is_shuffle(ring, ring.size) and 0 <= turn < ring.size and 0 <= place < ring.size
  require (every p in pattern { 0 <= p < ring.size }) and is_turned(order, pattern, ring, turn)
  claim order.count_of(ring[place]) == pattern.count_of(back(place, turn, ring.size))

  if order.size > 0 {
    turned_count(order[..order.size - 1], pattern[..order.size - 1], ring, turn, place)
  }
}

spec fn is_square(orders: [List<Int>], pattern: [Int], ring: [Int], turns: [Int]) -> Bool {
  is_shuffle(ring, ring.size)
    and is_pattern(pattern, ring.size)
    and orders.size == turns.size
    and every at, turn in turns {
      0 <= turn < ring.size and is_turned(orders[at], pattern, ring, turn)
    }
}

// How many of the turns are in the stretch of the ring that has this length and ends at `last`.
spec fn turns_in(turns: [Int], last: Int, length: Int, n: Int) -> Int {
  turns_before(turns, last + 1)
    + if length <= last + 1 {
      -turns_before(turns, last + 1 - length)
    } else {
      turns.size - turns_before(turns, last + 1 - length + n)
    }
}

// Just one turn brings a sample to a position.
proof fn position_in_square(
  orders: [List<Int>],
  pattern: [Int],
  ring: [Int],
  turns: [Int],
  place: Int,
  at: Int,
) {
  require is_square(orders, pattern, ring, turns)
    and 0 <= place < ring.size
    and 0 <= at < pattern.size
  claim servings_at(orders, at, ring[place])
    == turns_in(turns, back(place, pattern[at], ring.size), 1, ring.size)

  if turns.size > 0 {
    last = turns.size - 1
    position_in_square(orders[..last], pattern, ring, turns[..last], place, at)
  }
}

// A stretch of turns gives it an extra serving.
proof fn cups_in_square(
  orders: [List<Int>],
  pattern: [Int],
  ring: [Int],
  turns: [Int],
  place: Int,
  usual: Int,
  extras: Int,
) {
  require is_square(orders, pattern, ring, turns)
    and 0 <= place < ring.size
    and 0 <= extras < ring.size
  require every p in 0..ring.size { pattern.count_of(p) == usual + Int(p < extras) }
  claim servings_in_all(orders, ring[place])
    == turns.size * usual + turns_in(turns, place, extras, ring.size)

  if turns.size > 0 {
    last = turns.size - 1
    cups_in_square(orders[..last], pattern, ring, turns[..last], place, usual, extras)
    turned_count(orders[last], pattern, ring, turns[last], place)
  }
}

// Every stretch has its share of the turns, rounded one way or the other.
proof fn stretch_has_its_share(turns: [Int], last: Int, length: Int, n: Int) {
  require are_spaced(turns, n) and 0 <= last < n and 0 <= length <= n
  claim length * turns.size - n < n * turns_in(turns, last, length, n) < length * turns.size + n
}

proof fn stretches_are_alike(turns: [Int], a: Int, b: Int, length: Int, n: Int) {
  require are_spaced(turns, n) and 0 <= a < n and 0 <= b < n and 0 <= length <= n
  require turns.size <= n
  claim turns_in(turns, a, length, n) <= turns_in(turns, b, length, n) + Int(0 < turns.size < n)

  // Both counts are the same share, rounded.
  stretch_has_its_share(turns, a, length, n)
  stretch_has_its_share(turns, b, length, n)
}

proof fn square_is_balanced(pattern: [Int], ring: [Int], turns: [Int], orders: [List<Int>]) {
  require is_square(orders, pattern, ring, turns)
    and are_spaced(turns, ring.size)
    and turns.size <= ring.size
  claim every order in orders { order.size == pattern.size and serves_all(order, ring.size) }
  claim is_within(Int(0 < turns.size < ring.size), orders, ring.size, pattern.size)

  prove every at, order in orders { serves_all(order, ring.size) } by {
    prove every sample in 0..ring.size { order.has(sample) } by {
      if ring.find(sample) is some(place) { turned_count(order, pattern, ring, turns[at], place) }
    }
  }

  n = ring.size
  repeats = pattern.size - n
  prove every a in 0..n {
    every b in 0..n {
      is_close(Int(0 < turns.size < n), orders, a, b, pattern.size)
    }
  } by {
    if ring.find(a) is some(x) and ring.find(b) is some(y) {
      cups_in_square(orders, pattern, ring, turns, x, 1 + repeats / n, repeats % n)
      cups_in_square(orders, pattern, ring, turns, y, 1 + repeats / n, repeats % n)
      stretches_are_alike(turns, x, y, repeats % n, n)
      prove every at in 0..pattern.size {
        servings_at(orders, at, a) <= servings_at(orders, at, b) + Int(0 < turns.size < n)
      } by {
        position_in_square(orders, pattern, ring, turns, x, at)
        position_in_square(orders, pattern, ring, turns, y, at)
        stretches_are_alike(turns, back(x, pattern[at], n), back(y, pattern[at], n), 1, n)
      }
    }
  }
}

proof fn one_more_square(
  orders: [List<Int>],
  more: [List<Int>],
  n: Int,
  repeats: Int,
  judge_count: Int,
) {
  require is_under_way(orders, n, repeats, judge_count)
    and more.size == min(n, judge_count - orders.size)
  require every order in more { order.size == n + repeats and serves_all(order, n) }
  require is_within(Int(0 < more.size < n), more, n, n + repeats)
  claim is_under_way(orders + more, n, repeats, judge_count)
}

proof fn dealing_keeps_balance(
  orders: [List<Int>],
  seats: [Int],
  dealt: [List<Int>],
  n: Int,
  sheet_size: Int,
) {
  require is_permutation(seats, range_list(0, orders.size)) and is_shuffle(seats, orders.size)
  require dealt.size == seats.size and every at, seat in seats { dealt[at] == orders[seat] }
  require is_within(1, orders, n, sheet_size)
  claim is_within(1, dealt, n, sheet_size)
  claim if are_triangles_within(1, orders) { are_triangles_within(1, dealt) }

  permutation_map(seats, range_list(0, orders.size), seat => orders.get(seat) else [])
  prove dealt == seats.map(seat => orders.get(seat) else [])
  prove orders == range_list(0, orders.size).map(seat => orders.get(seat) else [])
  prove is_permutation(dealt, orders)
}
