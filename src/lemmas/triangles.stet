// Why a square for each position of the odd cup serves a triangle test's six orders evenly.

part of balance

// A pattern's odd cup is at place 1. Its square has both orders with the odd cup there, and a part
// of its square has at most one of each.
spec fn is_pair_for(orders: [List<Int>], pattern: [Int]) -> Bool {
  opaque
  every odd in 0..2 {
    every at in 0..3 {
      is_due(triangles(orders, odd, at), Int(is_odd_cup(pattern, 1, at)), orders.size == 2)
    }
  }
}

// Since `before`, each order has been served once for each of the patterns that gives it, unless
// the judges ran out.
spec fn has_gained(
  orders: [List<Int>],
  before: [List<Int>],
  patterns: [List<Int>],
  judge_count: Int,
) -> Bool {
  every odd in 0..2 {
    every at in 0..3 {
      is_due(
        triangles(orders, odd, at) - triangles(before, odd, at),
        triangles(patterns, 1, at),
        orders.size < judge_count,
      )
    }
  }
}

spec fn is_due(count: Int, due: Int, is_whole: Bool) -> Bool {
  if is_whole { count == due } else { 0 <= count <= due }
}

proof fn three_odd_cups(positions: [Int], patterns: [List<Int>]) {
  require is_shuffle(positions, 3) and patterns.size == 3
  require every i, pattern in patterns {
    pattern.size == 3 and every at in 0..3 { pattern[at] == Int(at == positions[i]) }
  }

  claim every pattern in patterns { is_pattern(pattern, 2) }
  claim every at in 0..3 { triangles(patterns, 1, at) == 1 }

  prove every i, pattern in patterns {
    every at in 0..3 { is_odd_cup(pattern, 1, at) == (at == positions[i]) }
  }
}

proof fn square_is_a_pair(pattern: [Int], ring: [Int], rotations: [Int], orders: [List<Int>]) {
  require ring.size == 2 and pattern.size == 3 and rotations.size <= 2
  require is_square(orders, pattern, ring, rotations) and are_spaced(rotations, 2)
  claim is_pair_for(orders, pattern)

  prove pattern[0] + pattern[1] + pattern[2] == 1
  prove if rotations.size == 2 {
    rotations == [rotations[0], rotations[1]] and rotations[0] != rotations[1]
  }

  prove every i, order in orders {
    every odd in 0..2 {
      every at in 0..3 {
        is_odd_cup(order, odd, at) == (is_odd_cup(pattern, 1, at) and odd == ring[1 - rotations[i]])
      }
    }
  }
}

proof fn one_more_pair(
  orders: [List<Int>],
  before: [List<Int>],
  more: [List<Int>],
  patterns: [List<Int>],
  done: Int,
  judge_count: Int,
) {
  require 0 <= done < patterns.size and has_gained(orders, before, patterns[..done], judge_count)
  require is_pair_for(more, patterns[done]) and more.size == min(2, judge_count - orders.size)
  claim has_gained(orders + more, before, patterns[..done + 1], judge_count)
}

proof fn one_more_round(
  orders: [List<Int>],
  before: [List<Int>],
  patterns: [List<Int>],
  judge_count: Int,
) {
  require are_triangles_within(0, before) and has_gained(orders, before, patterns, judge_count)
  require orders.size <= judge_count and every at in 0..3 { triangles(patterns, 1, at) == 1 }
  claim are_triangles_within(Int(orders.size == judge_count), orders)
}
