// Runs balanced studies of about 100,000 servings, each large in another way.

import ./large_studies { run }

fn main() {
  _ = run(samples: 400, judges: 200, repeats: 100, balanced: true)
  _ = run(samples: 7, judges: 14_000, repeats: 0, balanced: true)
  _ = run(samples: 3, judges: 1, repeats: 100_000, balanced: true)
  _ = run(samples: 45_413, judges: 2, repeats: 0, balanced: true)
}
