// How closely a judge agrees with their own scores.

import ./event { Score }

// The difference between two scores.
pub type Gap = Decimal(6)

// A pair is any two scored servings of one sample. A judge who has no pairs has no gaps, since 0
// would read as perfect consistency.
pub data Consistency { judge: Text, pairs: Int, mean_gap: Gap?, widest_gap: Gap? }

// Each of `groups` has the judge's scores for one sample.
pub fn measure(judge: Str, groups: [List<Score>]) -> Consistency {
  var pairs = 0, total: i128 = 0, widest = 0
  for group in groups {
    rising = group.map(score => score.units).sorted()
    var sum_of_lower: i128 = 0
    for lower_count, units in rising {
      pairs += lower_count
      total += i128(units) * lower_count - sum_of_lower
      widest = max(widest, units - rising[0])
      sum_of_lower += units
    }
  }

  if pairs == 0 {
    return Consistency { judge, pairs, mean_gap: none, widest_gap: none }
  }

  mean = Int((total + pairs / 2) / pairs)
  Consistency { judge, pairs, mean_gap: Gap.units(mean), widest_gap: Gap.units(widest) }
}
