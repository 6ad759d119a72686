// Decides what a whole panel is served, so that no sample is favored. Samples are only numbers
// here.
//
// The samples stand in a ring, in a random order, and a pattern lists places in that ring. Turning
// the ring one step at a time gives one order for each sample. Those orders are a Latin square,
// which has every sample once at each position. The panel gets whole squares, and then part of one.

import ./dice { Dice }
import ./order { with_repeats }

// Returns an order for each judge. Taken alone, each is as likely as it is from `draw_order`.
pub fn draw_balanced_orders(
  sample_count: Size,
  repeats: Size,
  judge_count: Size,
  edit dice: Dice,
) -> List<List<Int>> {
  require sample_count >= 1

  var orders = List<List<Int>>()
  while orders.size < judge_count {
    ring = dice.permutation(sample_count)
    for pattern in draw_patterns(sample_count, repeats, edit dice) {
      orders.append(square(pattern, ring, min(sample_count, judge_count - orders.size)))
    }
  }

  dice.permutation(judge_count).map(at => orders[at])
}

// Returns the patterns to use with one ring.
fn draw_patterns(sample_count: Size, repeats: Size, edit dice: Dice) -> List<List<Int>> {
  if repeats == 0 { return williams_patterns(sample_count) }

  // The places are repeated in turn, so those that get one more serving than the rest are adjacent.
  places = dice.permutation(sample_count)
  [with_repeats(places, List.filled_by(sample_count, place => place), repeats, edit dice)]
}

// Williams's design zigzags over the ring, as 0, 1, n - 1, 2, n - 2. If n is even, each distance
// comes once, so in a square each sample follows each other one once. If it's odd, half of the
// distances come twice, and a second square, read backward, has the other half.
fn williams_patterns(n: Size) -> List<List<Int>> {
  zigzag = List.filled_by(n, at => if at % 2 == 1 { (at + 1) / 2 } else { (n - at / 2) % n })
  if n % 2 == 0 { [zigzag] } else { [zigzag, zigzag.reversed()] }
}

// Returns `count` of a square's orders. Their turns are spaced evenly around the ring, so that the
// run of places with an extra serving falls on each sample about as often.
fn square(pattern: [Int], ring: [Int], count: Size) -> List<List<Int>> {
  var orders = List<List<Int>>()
  for turn in 0..ring.size {
    if i128(turn + 1) * count / ring.size > orders.size {
      orders.push(pattern.map(place => ring[(place + turn) % ring.size]))
    }
  }

  orders
}
