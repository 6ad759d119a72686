// Decides what one judge is served, and in what order. Samples are only numbers here.

import ./dice { Dice }

// Returns every sample once, in a random order, with `repeats` more servings slipped in. No sample
// is repeated again until all have been repeated as often.
pub fn draw_order(sample_count: Size, repeats: Size, edit dice: Dice) -> List<Int> {
  require sample_count >= 1
  claim result.size == sample_count + repeats and serves_all(result, sample_count)

  order = dice.permutation(sample_count)
  turns = dice.permutation(sample_count)
  with_repeats(order, turns, repeats, edit dice)
}

// Slips the repeats in at random places. The samples take turns to be repeated, as `turns` lists.
pub fn with_repeats(
  take order: List<Int>,
  turns: [Int],
  repeats: Size,
  edit dice: Dice,
) -> List<Int> {
  sample_count = turns.size
  for done in 0..repeats {
    sample = turns[done % sample_count]
    var gap = dice.below(order.size + 1)

    // Twins that are served back to back are easy to spot. But two samples could only be kept
    // apart by taking turns, which would give every repeat away.
    while sample_count >= 3 and is_beside(order, gap, sample) { gap = dice.below(order.size + 1) }
    order.insert(gap, sample)
  }

  order
}

pub spec fn serves_all(order: [Int], sample_count: Int) -> Bool {
  (every sample in order { 0 <= sample < sample_count })
    and every sample in 0..sample_count { order.has(sample) }
}

fn is_beside(order: [Int], gap: Size, sample: Int) -> Bool {
  order.get(gap - 1) == sample or order.get(gap) == sample
}
