type SampleCount = Int where 1 <= it <= 8
type Repeats = Int where 0 <= it <= 30

test "repeats are spread evenly, and kept from their twins" (
  sample_count: SampleCount,
  repeats: Repeats,
  random: [u8],
) {
  var dice = Dice(random, "test")
  order = draw_order(sample_count, repeats, edit dice)
  fewest = 1 + repeats / sample_count
  expect order.size == sample_count + repeats
  for sample in 0..sample_count {
    expect fewest <= order.count(served => served == sample) <= fewest + 1
  }

  if sample_count >= 3 {
    for at in 1..order.size { expect order[at - 1] != order[at] }
  }
}

test "two samples and a repeat make a fair triangle test" {
  var dice = Dice("random", "test"), counts = Map<List<Int>, Int>()
  for _ in 0..6000 { counts.increment(draw_order(2, 1, edit dice)) }
  expect counts.size == 6 and counts.all((_, count) => 900 <= count <= 1100)
}

test "every sample is about as likely at every position" {
  var dice = Dice("random", "test"), counts = Map<(Int, Int), Int>()
  for _ in 0..4000 {
    for position, sample in draw_order(4, 2, edit dice) { counts.increment((position, sample)) }
  }

  expect counts.size == 24 and counts.all((_, count) => 900 <= count <= 1100)
}
