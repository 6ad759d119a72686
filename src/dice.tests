fn three_rolls(random: Str, purpose: Str) -> List<Int> {
  var dice = Dice(random, purpose)
  List.filled_by(3, _ => dice.below(1000))
}

// These numbers come from Python's hmac module.
expect three_rolls("random", "codes") == [429, 970, 536]

expect three_rolls("random", "codes") != three_rolls("random", "orders")
expect three_rolls("random", "codes") != three_rolls("Random", "codes")

test "every order of three things comes up about as often" {
  var dice = Dice("random", "test"), counts = Map<List<Int>, Int>()
  for _ in 0..6000 { counts.increment(dice.permutation(3)) }
  expect counts.size == 6 and counts.all((_, count) => 900 <= count <= 1100)
}

test "a bound near the size of a roll doesn't favor low numbers" {
  // Two thirds should be below 2^62. Taking every roll would make that three quarters.
  var dice = Dice("random", "test")
  rolls = List.filled_by(3000, _ => dice.below(3 << 61))
  expect 1900 <= rolls.count(roll => roll < 1 << 62) <= 2100
}
