// Decides what one judge is served, and in what order. Samples are only numbers here.

import ./dice { Dice, is_shuffle }

// Returns every sample once, in a random order, with `repeats` more servings slipped in. No sample
// is repeated again until all have been repeated as often.
pub fn draw_order(sample_count: Size, repeats: Size, edit dice: Dice) -> List<Int> {
  require sample_count >= 1
  claim result.size == sample_count + repeats and serves_all(result, sample_count)

  order = dice.permutation(sample_count)
  turns = dice.permutation(sample_count)
  with_repeats(order, turns, repeats, edit dice)
}

// Slips the repeats in at random places. The samples take turns to be repeated, as `turns` lists.
pub fn with_repeats(
  take order: List<Int>,
  turns: [Int],
  repeats: Size,
  edit dice: Dice,
) -> List<Int> {
  require turns.size >= 1

  // As a `proved require`, this would have every importer prove the package's claims again.
  spec are_shuffles = is_shuffle(turns, turns.size) and is_shuffle(old order, turns.size)

  claim if are_shuffles {
    result.size == turns.size + repeats and serves_all(result, turns.size)
  }

  claim if are_shuffles {
    every at, sample in turns {
      result.count_of(sample) == 1 + turns_had(at, repeats, turns.size)
    }
  }

  sample_count = turns.size
  proof if are_shuffles {
    prove every sample in turns { order.count_of(sample) == 1 }
  }

  for done in 0..repeats {
    invariant if are_shuffles {
      every at, sample in turns {
        order.count_of(sample) == 1 + turns_had(at, done, sample_count)
      }
    }

    sample = turns[done % sample_count]
    var gap = dice.below(order.size + 1)

    // Twins that are served back to back are easy to spot. But two samples could only be kept
    // apart by taking turns, which would give every repeat away.
    while sample_count >= 3 and is_beside(order, gap, sample) { gap = dice.below(order.size + 1) }
    order.insert(gap, sample)
  }

  order
}

// How many of the first `done` turns go to the one who is `at` in a line of `size`.
pub spec fn turns_had(at: Int, done: Int, size: Int) -> Int {
  if size <= 0 { 0 } else { done / size + Int(at < done % size) }
}

pub spec fn serves_all(order: [Int], sample_count: Int) -> Bool {
  (every sample in order { 0 <= sample < sample_count })
    and every sample in 0..sample_count { order.has(sample) }
}

fn is_beside(order: [Int], gap: Size, sample: Int) -> Bool {
  order.get(gap - 1) == sample or order.get(gap) == sample
}
