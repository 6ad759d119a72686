import ./edition { latest }
import ./order { draw_order }

fn spread(counts: [Int]) -> Int { (counts.max() else 0) - (counts.min() else 0) }

fn expect_balance(sample_count: Size, repeats: Size, judge_count: Size, random: [u8]) {
  var dice = Dice(random, "test")
  orders = draw_balanced_orders(sample_count, repeats, judge_count, edit dice, latest)
  expect orders.size == judge_count

  var cups = List.filled(sample_count, 0)
  for position in 0..sample_count + repeats {
    var counts = List.filled(sample_count, 0)
    for order in orders {
      counts[order[position]] += 1
      cups[order[position]] += 1
    }

    expect spread(counts) <= 1
  }

  expect spread(cups) <= 1
  for order in orders {
    counts = List.filled_by(sample_count, sample => order.count(served => served == sample))
    expect order.size == sample_count + repeats and not counts.has(0) and spread(counts) <= 1
    if sample_count >= 3 {
      for at in 1..order.size { expect order[at - 1] != order[at] }
    }
  }
}

test "every small panel is balanced, and keeps the rules for one judge" {
  for sample_count in 1..=9 {
    for repeats in 0..=2 * sample_count {
      for judge_count in 1..=2 * sample_count + 1 {
        expect_balance(sample_count, repeats, judge_count, "{repeats} {judge_count}")
      }
    }
  }
}

type SampleCount = Int where 1 <= it <= 40
type Repeats = Int where 0 <= it <= 90
type JudgeCount = Int where 1 <= it <= 90

test "a panel of any size is balanced, and keeps the rules for one judge" (
  sample_count: SampleCount,
  repeats: Repeats,
  judge_count: JudgeCount,
  random: [u8],
) {
  expect_balance(sample_count, repeats, judge_count, random)
}

fn expect_balanced_neighbors(sample_count: Size, judge_count: Size, random: [u8]) {
  var dice = Dice(random, "test"), pairs = Map<(Int, Int), Int>()
  for first in 0..sample_count {
    for second in 0..sample_count {
      if first != second { pairs[(first, second)] = 0 }
    }
  }

  for order in draw_balanced_orders(sample_count, 0, judge_count, edit dice, latest) {
    for at in 1..order.size { pairs[(order[at - 1], order[at])] += 1 }
  }

  (exact, slack) = if sample_count % 2 == 0 { (sample_count, 1) } else { (2 * sample_count, 2) }
  expect spread(pairs.values()) <= if judge_count % exact == 0 { 0 } else { slack }
}

test "with no repeats, every small panel has its neighbors balanced" {
  for sample_count in 1..=13 {
    for judge_count in 1..=6 * sample_count {
      expect_balanced_neighbors(sample_count, judge_count, "{judge_count}")
    }
  }
}

test "with no repeats, a panel of any size has its neighbors balanced" (
  sample_count: SampleCount,
  judge_count: JudgeCount,
  random: [u8],
) {
  expect_balance(sample_count, 0, judge_count, random)
  expect_balanced_neighbors(sample_count, judge_count, random)
}

test "a triangle test of any size serves its six orders evenly" (
  judge_count: JudgeCount,
  random: [u8],
) {
  var dice = Dice(random, "test")
  orders = draw_balanced_orders(2, 1, judge_count, edit dice, latest)
  six: List<List<Int>> = [[1, 0, 0], [0, 1, 0], [0, 0, 1], [0, 1, 1], [1, 0, 1], [1, 1, 0]]
  expect spread(six.map(order => orders.count(served => served == order))) <= 1
  expect_balance(2, 1, judge_count, random)
}

// Allows five standard deviations in how often each order came up.
fn are_alike(a: Map<List<Int>, Int>, b: Map<List<Int>, Int>) -> Bool {
  a.size == b.size and a.all((order, count) => {
    b.get(order) is some(other) and (count - other).pow(2) <= 25 * (count + other)
  })
}

test "taken alone, a judge gets each order as often as without balance" {
  (sample_count, repeats, judge_count) =
    each((2, 1, 3), (2, 1, 7), (3, 0, 4), (3, 1, 2), (3, 2, 4), (4, 0, 3))
  var dice = Dice("random", "test"), alone = Map<List<Int>, Int>()
  var seats = List.filled(judge_count, Map<List<Int>, Int>())
  for _ in 0..6000 {
    alone.increment(draw_order(sample_count, repeats, edit dice))
    for seat, order in draw_balanced_orders(sample_count, repeats, judge_count, edit dice, latest) {
      seats[seat].increment(order)
    }
  }

  for counts in seats { expect are_alike(counts, alone) }
}

test "any two judges are as likely as any others to share a square" {
  // Three of the four judges share one, and so have their twins in the same places.
  var dice = Dice("random", "test"), counts = Map<(Int, Int), Int>()
  for _ in 0..3000 {
    twins =
      draw_balanced_orders(3, 6, 4, edit dice, latest).map(order => order.map(s => order.find(s)))
    for a in 0..4 {
      for b in 0..a {
        if twins[a] == twins[b] { counts.increment((a, b)) }
      }
    }
  }

  expect counts.size == 6 and counts.all((_, count) => 1400 <= count <= 1700)
}
