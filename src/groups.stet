// Names a study's anonymous groups, so that nobody takes a group for a sample.

import ./reading { one_i_key, word_keys }

pub type GroupNames {
  pub readonly names: List<Text>,        // The first group's name, then the second's, and so on.
  pub readonly passed_over: List<Text>,  // These are enough to get the same names again.
}
  claim @names.all_distinct(name => name)

// Takes the first `count` names of the series that aren't a word in any of `others`.
pub fn GroupNames.new(count: Size, others: [Text]) -> GroupNames {
  claim result.names.size == count
  claim result.names == names_left(count + result.passed_over.size, others)
  claim every name in result.names { not has_word(others, one_i_key(name)) }

  taken = keys_of_words(others)
  var names = List<Text>(), passed_over = List<Text>()
  while names.size < count {
    invariant every name in names {
      any earlier in 0..names.size + passed_over.size {
        utf8_chars(name) == letters_for(earlier + 1)
      }
    }

    number = names.size + passed_over.size
    name = series_name(number)
    prove every earlier in 0..number { utf8_chars(name) != letters_for(earlier + 1) } by {
      letters_differ(earlier + 1, number + 1)
    }

    if taken.has(one_i_key(name)) { passed_over.push(name) } else { names.push(name) }
  }

  GroupNames { names, passed_over }
}

fn keys_of_words(others: [Text]) -> Set<Text> {
  claim every key: Text { result.has(key) == has_word(others, key) }

  var keys = Set<Text>()
  for other in others { keys.extend(word_keys(other)) }

  keys
}

pub spec fn has_word(others: [Text], key: Str) -> Bool {
  any other in others { word_keys(other).has(key) }
}

// The first `end` names of the series, but for those that are a word in any of `others`.
spec fn names_left(end: Int, others: [Text]) -> [Text] {
  if end <= 0 or end > 1 << 56 { return [] }
  name = series_name(end - 1)
  names_left(end - 1, others) + if has_word(others, one_i_key(name)) { [] } else { [name] }
}

pub proof fn names_ignore_the_order(a: [Text], b: [Text]) {
  require is_permutation(a, b)
  claim if GroupNames.new(a.size, a) returns x and GroupNames.new(b.size, b) returns y {
    x.names == y.names
  }

  if GroupNames.new(a.size, a) returns x and GroupNames.new(b.size, b) returns y {
    same_start(a.size + x.passed_over.size, a, b.size + y.passed_over.size, b)
    same_start(b.size + y.passed_over.size, b, a.size + x.passed_over.size, a)
  }
}

// Going further along the series only adds names at the end.
proof fn same_start(i: Int, a: [Text], j: Int, b: [Text]) {
  require (every other in a { b.has(other) }) and (every other in b { a.has(other) })
  claim if 0 <= i <= j <= 1 << 56 {
    names_left(i, a).size <= names_left(j, b).size
      and names_left(j, b)[..names_left(i, a).size] == names_left(i, a)
  }

  if 0 <= i <= j and j > 0 { same_start(min(i, j - 1), a, j - 1, b) }
}

// The series is A to Z, then AA, AB and so on.
fn series_name(number: Size) -> Text {
  claim utf8_chars(result) == letters_for(number + 1)

  var letters = List<Char>(), left = number + 1
  while left > 0 {
    invariant letters_for(left) + letters.map(c => Int(u32(c))) == letters_for(number + 1)

    letters.insert(0, Char(u8('A' + (left - 1) % 26)))
    left = (left - 1) / 26
  }

  Text.from_chars(letters)
}

spec fn letters_for(n: Int) -> [Int] {
  if n <= 0 { [] } else { letters_for((n - 1) / 26) + [65 + (n - 1) % 26] }
}

proof fn letters_differ(a: Int, b: Int) {
  require a >= 0 and b >= 0 and a != b
  claim letters_for(a) != letters_for(b)

  if a > 0 and b > 0 and (a - 1) / 26 != (b - 1) / 26 { letters_differ((a - 1) / 26, (b - 1) / 26) }
}

expect [0, 25, 26, 27, 701, 702].map(n => series_name(n)) == ["A", "Z", "AA", "AB", "ZZ", "AAA"]
