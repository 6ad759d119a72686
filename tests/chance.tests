// The proofs show that codes and orders are drawn apart, but not that their dice are unrelated. So
// these tests draw many studies, and look for any link between what's shown and what's hidden.

import blindlabels { Plan, Study }

import ./helpers { open_all, signed }

// A column has one fact about each of the studies, as a number below 12.
type Columns = Map<Text, List<Int>>

fn note(edit columns: Columns, name: Str, value: Int) {
  columns.get_or_insert(name, []).push(value)
}

// Pearson's test of independence. With so many pairs to try, it allows eight standard deviations.
fn are_linked(a: [Int], b: [Int]) -> Bool {
  var both = List.filled(12 * 12, 0), of_a = List.filled(12, 0), of_b = List.filled(12, 0)
  for at, x in a {
    both[12 * x + b[at]] += 1
    of_a[x] += 1
    of_b[b[at]] += 1
  }

  var chi_squared = 0.0
  for cell, count in both {
    expected = F64(of_a[cell / 12] * of_b[cell % 12]) / F64(a.size)
    if expected > 0.0 { chi_squared += (F64(count) - expected).powi(2) / expected }
  }

  freedom = F64((of_a.count(n => n > 0) - 1) * (of_b.count(n => n > 0) - 1))
  chi_squared > freedom + 8.0 * (2.0 * freedom).sqrt()
}

fn links(shown: Columns, hidden: Columns) -> List<Text> {
  var found = List<Text>()
  for clue, a in shown {
    for secret, b in hidden {
      if are_linked(a, b) { found.push("{clue} gives away {secret}") }
    }
  }

  found
}

test "the search for links finds one that shows in one study of five" {
  digits = List.filled_by(2000, n => n % 10)
  expect are_linked(digits, List.filled_by(2000, n => if n < 400 { n % 2 } else { n / 10 % 2 }))
  expect not are_linked(digits, List.filled_by(2000, n => n / 10 % 2))
}

test "no code, cup or other judge's row hints at a serving's sample or group, or at a repeat" {
  plan = Plan { samples: ["A", "B", "C", "D"], judges: ["Ann", "Bo"], repeats: 2 }
  var shown = Columns(), hidden = Columns(), groups = Columns(), names = Columns()
  for seed in 0..2000 {
    var study = Study(plan, seed.zero_pad(16))
    cups = Map.of(study.take_labeling_list(signed("Fay")).rows, row => (row.code, row.cup))
    open_all(edit study)
    rows = study.key().rows
    anns = rows[..6]
    for at, row in anns {
      for place, digit in row.code.bytes {
        note(edit shown, "digit {place} of code {at}", digit - '0')
      }

      note(edit shown, "the rank of code {at}", anns.count(other => other.code < row.code))
      note(edit shown, "cup {at}", cups[row.code] - 1)
      note(edit shown, "Bo's cup {at}", cups[rows[6 + at].code] - 1)
      note(edit shown, "Bo's sample {at}", letter(rows[6 + at].sample))
      note(edit shown, "Bo's group {at}", letter(rows[6 + at].group))
      note(edit hidden, "group {at}", letter(row.group))
      note(edit hidden, "sample {at}", letter(row.sample))
      note(edit hidden, "repeat {at}", anns.count(other => other.group == row.group))
      note(edit groups, "group {at}", letter(row.group))
      note(edit names, "sample {at}", letter(row.sample))
    }
  }

  expect links(shown, hidden) == []
  expect links(groups, names) == []
}

fn letter(name: Text?) -> Int { (name else panic("the key is open"))[0] - 'A' }
