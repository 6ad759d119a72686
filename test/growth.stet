// Checks that a study's time grows in step with each of its sizes.

import ./large_studies { run }

const small = 1000
const growth = 32

fn main() {
  check("samples", n => run(samples: n, judges: 1, repeats: 0))
  check("repeats", n => run(samples: 3, judges: 1, repeats: n))
  check("judges", n => run(samples: 1, judges: n, repeats: 0))
  check("balanced judges", n => run(samples: 1, judges: n, repeats: 0, balanced: true))
}

// Work that grew with the square would take some 30 times longer than is due. This allows 4 times,
// for a busy machine.
fn check<E>(what: Str, time_for: fn(Size) -> Duration fails E) {
  due = time_for(small) * growth
  took = time_for(small * growth)
  if took > due * 4 {
    panic("{small * growth} {what} took {took}, where {due} was due")
  }
}
