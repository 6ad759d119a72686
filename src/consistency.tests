test "every pair of a sample's scores counts once" {
  found = measure("Ann", [[7, 4, 6], [9], [2.5, 2.5]])
  expect found == Consistency { judge: "Ann", pairs: 4, mean_gap: 1.5, widest_gap: 3 }
}

test "the most extreme scores don't overflow" {
  extremes: List<Score> = [-1_000_000_000_000, 1_000_000_000_000]
  expect measure("Ann", List.filled(100, extremes)).mean_gap == 2_000_000_000_000
}

test "consistency agrees with listing the pairs" (groups: List<List<Score>>) {
  var gaps = List<Int>(), total: i128 = 0
  for group in groups {
    for at, score in group {
      for other in group[..at] { gaps.push((score.units - other.units).abs()) }
    }
  }

  for gap in gaps { total += gap }
  found = measure("Ann", groups)
  expect found.pairs == gaps.size and found.widest_gap.map(gap => gap.units) == gaps.max()
  expect (found.mean_gap is none) == gaps.is_empty()
  if found.mean_gap is some(mean) {
    expect -gaps.size < 2 * (i128(mean.units) * gaps.size - total) <= gaps.size
  }
}
