// What a balanced study serves, as its lists and its key show it.

import blindlabels { Plan, Study }

import ./helpers { Design, open_all, signed, small_plan, small_study, tea_plan }

fn balanced(samples: Size, judges: Size, repeats: Size, seed: u32) -> Study {
  plan = Plan {
    samples: List.filled_by(samples, n => "Lot {n + 1}"),
    judges: List.filled_by(judges, n => "Judge {n + 1}"),
    repeats,
    balanced: true,
  }

  Study(plan, seed.zero_pad(16))
}

// Each judge's samples, in the order of serving.
fn orders_of(take study: Study) -> List<List<Text>> {
  open_all(edit study)
  rows = study.key().rows
  study.plan.judges.map(judge => {
    rows.filter(row => row.judge == judge).filter_map(row => row.sample)
  })
}

// How many cups each sample has, from the fewest up.
fn cups_of(take study: Study) -> List<Int> {
  rows = study.take_filling_list(signed("Eve")).rows
  study.plan.samples.map(sample => rows.count(row => row.sample == sample)).sorted()
}

test "the small study keeps its codes with balance, and its judges differ at every position" {
  study = small_study(Plan { ..small_plan(), balanced: true })
  expect study.sheet("Ann").codes == ["992", "925", "247", "343"]
  expect study.sheet("Bo").codes == ["968", "124", "474", "255"]
  expect cups_of(study) == [2, 3, 3]

  orders = orders_of(study)
  for at in 0..4 { expect orders[0][at] != orders[1][at] }
}

test "balance changes neither the sheets nor the labeling list" (design: Design) {
  var with_balance = Design { ..design, balanced: true }.study()
  var without = Design { ..design, balanced: false }.study()
  for judge in without.plan.judges { expect with_balance.sheet(judge) == without.sheet(judge) }
  expect with_balance.take_labeling_list(signed("Fay")) == without.take_labeling_list(signed("Fay"))
}

test "12 judges get each of 6 samples twice at every position" (seed: u32) {
  var study = balanced(samples: 6, judges: 12, repeats: 2, seed)
  expect cups_of(study) == [16; 6]

  open_all(edit study)
  rows = study.key().positions().rows
  expect rows.size == 6 and rows.all(row => row.counts == [2; 8] and row.total == 16)
}

test "4 judges get each of 4 samples once at every position, and after each other" (seed: u32) {
  orders = orders_of(balanced(samples: 4, judges: 4, repeats: 0, seed))
  for at in 0..4 { expect Set.of(orders.map(order => order[at])).size == 4 }

  pairs = orders.flat_map(order => List.filled_by(3, at => (order[at], order[at + 1])))
  expect Set.of(pairs).size == 12 and pairs.all(((first, second)) => first != second)
}

test "6 judges get the six orders of 3 samples" (seed: u32) {
  expect Set.of(orders_of(balanced(samples: 3, judges: 6, repeats: 0, seed))).size == 6
}

test "where balance can't come out even, the counts are within one" (seed: u32) {
  study = balanced(samples: 5, judges: 7, repeats: 2, seed)
  expect cups_of(study) == [9, 10, 10, 10, 10]

  orders = orders_of(study)
  for at in 0..7 {
    counts = study.plan.samples.map(sample => orders.count(order => order[at] == sample))
    expect counts.sorted() == [1, 1, 1, 2, 2]
  }
}

test "two samples can be balanced, and so can one" (seed: u32) {
  study = balanced(samples: 2, judges: 2, repeats: 3, seed)
  expect cups_of(study) == [5, 5]

  orders = orders_of(study)
  for at in 0..5 { expect orders[0][at] != orders[1][at] }
  expect orders_of(balanced(samples: 1, judges: 1, repeats: 0, seed)) == [["Lot 1"]]
}

fn triangle_orders(judges: Size) -> List<List<Text>> {
  plan = Plan {
    samples: ["Old", "New"],
    judges: List.filled_by(judges, n => "Judge {n + 1}"),
    repeats: 1,
    balanced: true,
  }

  orders_of(Study(plan, "0000000000000016"))
}

test "6 judges get the six orders of a triangle test, and the odd cup twice at each position" {
  orders = triangle_orders(6)
  expect Set.of(orders).size == 6
  for at in 0..3 {
    expect orders.count(order => order.count(sample => sample == order[at]) == 1) == 2
  }
}

test "8 judges get two triangle orders twice, and each sample four times at each position" {
  orders = triangle_orders(8)
  counts = Set.of(orders).keys().map(order => orders.count(other => other == order))
  expect counts.sorted() == [1, 1, 1, 1, 2, 2]
  for at in 0..3 { expect orders.count(order => order[at] == "Old") == 4 }
}

test "the plan's order of judges and of samples gives no hint" {
  plan = Plan { ..tea_plan(), judges: ["Ann", "Bo", "Cy"], repeats: 0, balanced: true }
  var counts = Map<(Int, List<Text>), Int>(), follows = 0
  for seed in 0..6000 {
    orders = orders_of(Study(plan, seed.zero_pad(16)))
    for seat, order in orders { counts.increment((seat, order)) }
    if orders[1][0] == orders[0][1] { follows += 1 }
  }

  expect counts.size == 3 * 6 and counts.all((_, count) => 850 <= count <= 1150)
  expect 2700 <= follows <= 3300
}

test "28 judges get each of 28 samples once at every position" {
  var study = balanced(samples: 28, judges: 28, repeats: 0, seed: 8)
  open_all(edit study)
  rows = study.key().positions().rows
  expect rows.map(row => row.group).join(" ")
    == "A B C D E F G H I J K L M N O P Q R S T U V W X Y Z AA AB"
  expect rows.all(row => row.counts == [1; 28] and row.total == 28)
}
