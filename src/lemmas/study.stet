// Why the laws in proved.stet follow from the claims on a study's methods.

part of study

pub proof fn opened_servings_of(study: Study, judge: Str, judge_count: Int) {
  require 0 <= judge_count <= study.plan.judges.size
  claim if study.plan.judges.find(judge) is some(seat) {
    study.opened_servings(judge_count).filter(pair => pair.0 == judge).map(pair => pair.1)
      == if seat < judge_count and study.logbook.progress.are_groups_open(judge) {
        study.layout.codes_of(seat)
      } else {
        []
      }
  }

  if judge_count > 0 { opened_servings_of(study, judge, judge_count - 1) }
}

pub proof fn codes_in_rows(rows: [KeyRow], judge: Str) {
  claim rows.filter(row => row.judge == judge).map(row => row.code)
    == rows.map(row => (row.judge, row.code)).filter(pair => pair.0 == judge).map(pair => pair.1)
}

pub proof fn sample_on_sheet(study: Study, judge: Str, at: Size) {
  require at < study.plan.samples.size + study.plan.repeats
  claim if study.plan.judges.find(judge) is some(seat) {
    study.sample_under(study.layout.codes_of(seat)[at])
      == study.plan.samples[study.layout.orders[seat][at]]
  }

  if study.plan.judges.find(judge) is some(seat) { sample_under_code(study.layout, seat, at) }
}

pub proof fn sheet_serves(study: Study, judge: Str, sample: Str) {
  require study.plan.samples.has(sample)
  claim if study.sheet(judge) returns sheet {
    any code in sheet.codes { study.sample_under(code) == sample }
  }

  if study.plan.judges.find(judge) is some(seat)
      and study.plan.samples.find(sample) is some(number)
      and study.layout.orders[seat].find(number) is some(position) {
    sample_under_code(study.layout, seat, position)
  }
}

pub proof fn lists_serve_the_draw(
  study: Study,
  filling: [FillingRow],
  labeling: [LabelingRow],
  judge: Str,
  code: Str,
  sample: Str,
) {
  require study.is_filling_list(filling) and study.is_labeling_list(labeling)
  claim lists_serve(filling, labeling, judge, code, sample)
    == (study.has_code(judge, code) and study.sample_under(code) == sample)

  if study.plan.judges.find(judge) is some(seat)
      and study.layout.codes_of(seat).find(code) is some(position) {
    cup = study.layout.cup_number(seat, position)
    prove study.is_true_label(labeling[cup - 1])
    prove study.layout.owner_of(code) == seat
    prove study.all_cups()[cup - 1] == cup
    permutation_has_same_items(filling.map(row => row.cup), study.all_cups())
    prove any fill in filling { fill.cup == cup }
  }
}

// Counting a sample by its name, under the judges' codes, is counting its number in the orders.
pub proof fn counts_follow_the_draw(study: Study, sample: Text, at: Size) {
  require at < study.plan.samples.size + study.plan.repeats
  claim if study.plan.samples.find(sample) is some(number) {
    study.times_at(at, sample) == servings_at(study.layout.orders, at, number)
      and study.times_in_all(sample) == servings_in_all(study.layout.orders, number)
  }

  if study.plan.samples.find(sample) is some(number) {
    counts_until(study, number, at, study.plan.judges.size)
    prove study.plan.samples[number] == sample
    prove study.plan.judges[..study.plan.judges.size] == study.plan.judges
    prove study.layout.orders[..study.plan.judges.size] == study.layout.orders
  }
}

proof fn counts_until(study: Study, number: Int, at: Size, end: Int) {
  require 0 <= number < study.plan.samples.size
    and at < study.layout.sheet_size
    and 0 <= end <= study.plan.judges.size

  spec sample = study.plan.samples[number]
  claim study.plan.judges[..end].count(
    judge => study.served_to(judge).get(at) is some(served) and served == sample
  ) == servings_at(study.layout.orders[..end], at, number)
  claim study.plan.judges[..end].sum(judge => study.times_for(judge, sample))
    == servings_in_all(study.layout.orders[..end], number)

  if end > 0 {
    counts_until(study, number, at, end - 1)
    served_by_the_draw(study, end - 1, number)
    same_count(
      study.served_to(study.plan.judges[end - 1]),
      sample,
      study.layout.orders[end - 1],
      number,
    )
  }
}

proof fn served_by_the_draw(study: Study, seat: Size, number: Int) {
  require seat < study.plan.judges.size and 0 <= number < study.plan.samples.size

  spec served = study.served_to(study.plan.judges[seat])
  claim served.size == study.layout.sheet_size
  claim every at in 0..served.size {
    (served[at] == study.plan.samples[number]) == (study.layout.orders[seat][at] == number)
  } by {
    sample_under_code(study.layout, seat, at)
  }
}

proof fn same_count(names: [Text?], sample: Text, order: [Int], number: Int) {
  require names.size == order.size
    and every at, name in names { (name == sample) == (order[at] == number) }
  claim names.count(served => served == sample) == order.count_of(number)

  if names.size > 0 {
    same_count(names[..names.size - 1], sample, order[..names.size - 1], number)
  }
}
