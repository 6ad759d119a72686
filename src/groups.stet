// Names a study's anonymous groups, so that nobody takes a group for a sample.

import ./reading { name_key }

pub type GroupNames {
  pub readonly names: List<Text>,        // The first group's name, then the second's, and so on.
  pub readonly passed_over: List<Text>,  // These are enough to get the same names again.
}
  claim @names.all_distinct(name => name)

// Takes the first `count` names of the series that don't read as one of `words`.
pub fn GroupNames.new(count: Size, words: [Text]) -> GroupNames {
  claim result.names.size == count

  taken = Set.of(words.map(word => name_key(word)))
  var names = List<Text>(), passed_over = List<Text>()
  while names.size < count {
    invariant names.all_distinct(name => name)
    invariant every name in names {
      any earlier in 0..names.size + passed_over.size {
        utf8_chars(name) == letters_for(earlier + 1)
      }
    }

    number = names.size + passed_over.size
    name = series_name(number)
    prove every earlier in 0..number { utf8_chars(name) != letters_for(earlier + 1) } by {
      letters_differ(earlier + 1, number + 1)
    }

    if taken.has(name_key(name)) { passed_over.push(name) } else { names.push(name) }
  }

  GroupNames { names, passed_over }
}

// The series is A to Z, then AA, AB and so on.
fn series_name(number: Size) -> Text {
  claim utf8_chars(result) == letters_for(number + 1)

  var letters = List<Char>(), left = number + 1
  while left > 0 {
    invariant letters_for(left) + letters.map(c => Int(u32(c))) == letters_for(number + 1)

    letters.insert(0, Char(u8('A' + (left - 1) % 26)))
    left = (left - 1) / 26
  }

  Text.from_chars(letters)
}

spec fn letters_for(n: Int) -> [Int] {
  if n <= 0 { [] } else { letters_for((n - 1) / 26) + [65 + (n - 1) % 26] }
}

proof fn letters_differ(a: Int, b: Int) {
  require a >= 0 and b >= 0 and a != b
  claim letters_for(a) != letters_for(b)

  if a > 0 and b > 0 and (a - 1) / 26 != (b - 1) / 26 { letters_differ((a - 1) / 26, (b - 1) / 26) }
}

expect [0, 25, 26, 27, 701, 702].map(n => series_name(n)) == ["A", "Z", "AA", "AB", "ZZ", "AAA"]
