// A study holds the key. This is the only module that sees names and the layout together.

import ./layout { Layout }
import ./plan { Plan, PlanError, min_random_bytes, shape_of }
import ./refusal { Refusal }
import ./sheet { Sheet }

pub type Study { pub readonly plan: Plan, layout: Layout }
  claim @layout.sample_count == @plan.samples.size and @layout.orders.size == @plan.judges.size
  claim @layout.sheet_size == @plan.samples.size + @plan.repeats

// Draws a study. The same plan and bytes always give the same one, so `random` has to be secret,
// and new for each study.
pub fn Study.new(take plan: Plan, random: [u8]) -> Study fails PlanError {
  claim if succeeds { identical(result.plan, old plan) }

  if random.size < min_random_bytes { fail :too_few_random_bytes }
  layout = Layout.draw(shape_of(plan), random)
  Study { plan, layout }
}

pub fn Study.sheet(self, judge: Str) -> Sheet fails Refusal {
  claim succeeds == @plan.judges.has(judge)
  claim if succeeds { result.codes.size == @plan.samples.size + @plan.repeats }

  Sheet { judge, codes: copy @layout.codes_of(@seat_of(judge)) }
}

// A judge's seat is their position in the plan.
fn Study.seat_of(self, judge: Str) -> Size fails Refusal {
  @plan.judges.find(judge) else fail :unknown_judge(judge)
}
