// Runs studies of about 100,000 servings from the draw to a reload, each large in another way.

import blindlabels { Key, Plan, Stamp, Study }

fn main() {
  _ = run(samples: 400, judges: 200, repeats: 100)
  _ = run(samples: 8, judges: 10_000, repeats: 2)
  _ = run(samples: 3, judges: 1, repeats: 100_000)
  _ = run(samples: 90_827, judges: 1, repeats: 0)  // This uses every code of six digits.
}

// Returns how long it took.
pub fn run(samples: Size, judges: Size, repeats: Size, balanced: Bool = false) -> Duration {
  start = Clock.monotonic()
  stamp = Stamp { by: "Dee", at: Clock.now() }
  plan = Plan {
    // In base 36, many of the numbers are words that the groups have to pass over.
    samples: List.filled_by(samples, n => "Sample {n.to_radix(36)}"),
    judges: List.filled_by(judges, n => "Judge {n}"),
    repeats,
    balanced,
  }

  var study = Study(plan, Random.bytes(32))
  study.override_split("working alone", stamp)
  filling = study.take_filling_list(stamp).csv()
  labeling = study.take_labeling_list(stamp).csv()
  for judge in plan.judges {
    for code in study.sheet(judge).codes { study.score(judge, code, 5, stamp) }
    study.lock(judge, stamp)
    study.unlock(judge, "a slip", stamp)
    study.score(judge, study.sheet(judge).codes[0], 7.5, stamp)
    study.lock(judge, stamp)
    if not balanced { open(edit study, judge, stamp) }
  }

  if balanced {
    for judge in plan.judges { open(edit study, judge, stamp) }
  }

  key = study.key()
  for printed in [filling, labeling, key.csv(), "{key}"] {
    if printed.lines().size != 1 + judges * (samples + repeats) { panic("a serving is missing") }
  }

  if key.rows.count(row => row.score == 7.5) != judges { panic("a correction was lost") }
  if key.consistency().size != judges { panic("a judge wasn't measured") }

  // The table has a cell for each sample at each position, so it's left out where that's too many.
  if samples <= 1000 { check_positions(key, plan) }
  if Study.load(study.save()).key() != key { panic("the key changed when it was saved") }
  took = Clock.monotonic() - start
  Console.print(
    "{samples} samples, {judges} judges, {repeats} repeats, balanced {balanced}: {took}"
  )
  took
}

fn open(edit study: Study, judge: Str, stamp: Stamp) {
  study.open_groups(judge, stamp)
  study.open_identities(judge, stamp)
}

fn check_positions(key: Key, plan: Plan) {
  positions = key.positions()
  rows = positions.rows
  if rows.sum(row => row.total) != key.rows.size { panic("a serving wasn't counted") }
  for printed in [positions.csv(), "{positions}"] {
    if printed.lines().size != 1 + plan.samples.size { panic("a group is missing") }
  }

  if not plan.balanced { return }
  if not are_close(rows.map(row => row.total)) { panic("the cups aren't balanced") }
  for at in 0..plan.samples.size + plan.repeats {
    if not are_close(rows.map(row => row.counts[at])) { panic("a position isn't balanced") }
  }
}

fn are_close(counts: [Int]) -> Bool {
  counts.max() is some(most) and counts.all(n => n >= most - 1)
}
