// Why the laws in proved.stet follow from the claims on a study's methods.

part of study

pub proof fn opened_servings_of(study: Study, judge: Str, judge_count: Int) {
  require 0 <= judge_count <= study.plan.judges.size
  claim if study.plan.judges.find(judge) is some(seat) {
    study.opened_servings(judge_count).filter(pair => pair.0 == judge).map(pair => pair.1)
      == if seat < judge_count and study.logbook.are_groups_open(judge) {
        study.layout.codes_of(seat)
      } else {
        []
      }
  }

  if judge_count > 0 { opened_servings_of(study, judge, judge_count - 1) }
}

pub proof fn codes_in_rows(rows: [KeyRow], judge: Str) {
  claim rows.filter(row => row.judge == judge).map(row => row.code)
    == rows.map(row => (row.judge, row.code)).filter(pair => pair.0 == judge).map(pair => pair.1)
}

pub proof fn sample_on_sheet(study: Study, judge: Str, at: Size) {
  require at < study.plan.samples.size + study.plan.repeats
  claim if study.plan.judges.find(judge) is some(seat) {
    study.sample_under(study.layout.codes_of(seat)[at])
      == study.plan.samples[study.layout.orders[seat][at]]
  }

  if study.plan.judges.find(judge) is some(seat) { sample_under_code(study.layout, seat, at) }
}

pub proof fn sheet_serves(study: Study, judge: Str, sample: Str) {
  require study.plan.samples.has(sample)
  claim if study.sheet(judge) returns sheet {
    any code in sheet.codes { study.sample_under(code) == sample }
  }

  if study.plan.judges.find(judge) is some(seat)
      and study.plan.samples.find(sample) is some(number)
      and study.layout.orders[seat].find(number) is some(position) {
    sample_under_code(study.layout, seat, position)
  }
}

pub proof fn lists_serve_the_draw(
  study: Study,
  filling: [FillingRow],
  labeling: [LabelingRow],
  judge: Str,
  code: Str,
  sample: Str,
) {
  require study.is_filling_list(filling) and study.is_labeling_list(labeling)
  claim lists_serve(filling, labeling, judge, code, sample)
    == (study.has_code(judge, code) and study.sample_under(code) == sample)

  if study.plan.judges.find(judge) is some(seat)
      and study.layout.codes_of(seat).find(code) is some(position) {
    cup = study.layout.cup_number(seat, position)
    prove study.is_true_label(labeling[cup - 1])
    prove study.layout.owner_of(code) == seat
    prove study.all_cups()[cup - 1] == cup
    permutation_has_same_items(filling.map(row => row.cup), study.all_cups())
    prove any fill in filling { fill.cup == cup }
  }
}
