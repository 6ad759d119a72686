// On a round lid, a code may be read upside down.

import blindlabels { Plan, Study }

import ./helpers { random, tea_plan }

fn codes_of(study: Study) -> List<Text> {
  study.plan.judges.flat_map(judge => study.sheet(judge).codes)
}

fn tea_codes(seed: Str) -> List<Text> { codes_of(Study(Plan { ..tea_plan(), repeats: 1 }, seed)) }

fn lots(count: Size) -> Plan {
  Plan { samples: List.filled_by(count, n => "Lot {n + 1}"), judges: ["Ann"], repeats: 0 }
}

test "a study doesn't have both 896 and 968, and keeps its other codes" {
  codes = tea_codes("0000000000000118")
  expect not codes.has("968")
  expect codes[..2] + codes[3..] == ["124", "896", "466", "853", "992", "140", "642"]
  expect tea_codes("0000000000000003") == ["992", "925", "247", "343", "968", "124", "474", "255"]
}

test "three digits hold 90 codes" {
  codes = codes_of(Study(lots(90), random))
  expect codes.all(code => code.size == 3) and codes.has("896") != codes.has("968")
  expect codes_of(Study(lots(91), random)).all(code => code.size == 4)
  expect Study(Plan { ..lots(91), code_length: 3 }, random) fails :codes_too_short(4)
}

test "four hold 905" {
  codes = codes_of(Study(lots(905), random))
  expect codes.all(code => code.size == 4)
  for (a, b) in [("0116", "9110"), ("0191", "1610"), ("1098", "8601"), ("1899", "6681")] {
    expect codes.has(a) != codes.has(b)
  }

  expect codes_of(Study(lots(906), random)).all(code => code.size == 5)
}
