// Stretches the coordinator's random bytes into as many fair choices as a study needs.
//
// Judges see some of the output, as codes, and mustn't be able to work out the rest from it. That
// rules out the `random` package, so this is HMAC-SHA-256 of a counter.

import sha256

pub type Dice { key: [u8; 32], rolls: u64 = 0 }

// Dice for different purposes are independent of each other.
pub fn Dice.new(random: [u8], purpose: Str) -> Dice {
  Dice { key: sha256.hmac_bytes(random, purpose) }
}

// Returns a number from 0 to n - 1, each equally likely.
pub fn Dice.below(edit self, n: Int) -> Int {
  require n >= 1
  claim 0 <= result < n

  // Rolls past the last whole multiple of n would favor the low numbers.
  fair_limit = u64.max_value() - u64.max_value() % u64(n)
  loop {
    roll = sha256.hmac_bytes(@key, @rolls.le_bytes()).load_le64(0)
    @rolls += 1
    if roll < fair_limit { return Int(roll % u64(n)) }
  }
}

// Returns the numbers from 0 to n - 1, with every order equally likely.
pub fn Dice.permutation(edit self, n: Size) -> List<Int> {
  claim is_shuffle(result, n)

  var numbers = List.filled_by(n, i => i)
  for i in reverse 1..n { numbers.swap(i, @below(i + 1)) }
  numbers
}

// The numbers from 0 to n - 1, once each. Being a permutation says all of that, and is what the
// lemmas on sorting and counting ask for. The rest is spelled out for proofs that index by a
// number.
pub spec fn is_shuffle(numbers: [Int], n: Int) -> Bool {
  is_permutation(numbers, range_list(0, n))
    and numbers.size == n
    and (every number in numbers { 0 <= number < n })
    and (every number in 0..n { numbers.has(number) })
    and numbers.all_distinct(number => number)
}
