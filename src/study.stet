// A study holds the key. This is the only module that sees names and the layout together.

import ./event { Event, Score, Stamp }
import ./layout { Layout }
import ./logbook { Logbook, Stage }
import ./plan { Plan, PlanError, min_random_bytes, shape_of }
import ./refusal { Refusal }
import ./sheet { Sheet }

pub type Study { pub readonly plan: Plan, layout: Layout, logbook: Logbook }
  claim @layout.sample_count == @plan.samples.size and @layout.orders.size == @plan.judges.size
  claim @layout.sheet_size == @plan.samples.size + @plan.repeats

  // The key never changes, the log only grows, and a lock or an override is final.
  claim every pub method {
    identical(@plan, old @plan)
      and identical(@layout, old @layout)
      and @log().size >= (old self).log().size
      and @log()[..(old self).log().size] == (old self).log()
      and @logbook.keeps_closed_scores(old @logbook)
  }

// Draws a study. The same plan and bytes always give the same one, so `random` has to be secret,
// and new for each study.
pub fn Study.new(take plan: Plan, random: [u8]) -> Study fails PlanError {
  claim if succeeds { identical(result.plan, old plan) }

  if random.size < min_random_bytes { fail :too_few_random_bytes }
  layout = Layout.draw(shape_of(plan), random)
  Study { plan, layout, logbook: Logbook() }
}

pub fn Study.sheet(self, judge: Str) -> Sheet fails Refusal {
  claim succeeds == @plan.judges.has(judge)
  claim if succeeds { result.codes.size == @plan.samples.size + @plan.repeats }

  Sheet { judge, codes: copy @layout.codes_of(@seat_of(judge)) }
}

// Everything that has been done, in the order of the calls, whatever their stamps' times are.
pub fn Study.log(self) -> [Event] { @logbook.events }

pub fn Study.stage(self, judge: Str) -> Stage fails Refusal {
  _ = @seat_of(judge)
  @logbook.stage(judge)
}

// Returns the codes on a judge's sheet that have no score.
pub fn Study.unscored(self, judge: Str) -> List<Text> fails Refusal {
  @layout.codes_of(@seat_of(judge)).filter(code => @logbook.score(judge, code) is none)
}

// A second score for a code replaces the first, and both stay in the log.
pub fn Study.score(edit self, judge: Str, code: Str, score: Score, stamp: Stamp) fails Refusal {
  @apply(Event { stamp, action: :scored(judge, @plan.alphabet.normalize(code), score) })
}

// Makes a judge's scores final. That can't be undone, so a missing score is refused by default.
pub fn Study.lock(edit self, judge: Str, stamp: Stamp, allow_unscored: Bool = false) fails Refusal {
  if not allow_unscored and @stage(judge) == :scoring {
    codes = @unscored(judge)
    if not codes.is_empty() { fail :unscored(codes) }
  }

  @apply(Event { stamp, action: :locked(judge) })
}

// Stands in for a judge's lock. It ends their scoring too, since later scores might not be blind.
pub fn Study.override_lock(edit self, judge: Str, reason: Str, stamp: Stamp) fails Refusal {
  @apply(Event { stamp, action: :overrode_lock(judge, reason) })
}

// Every change to a study goes through here.
fn Study.apply(edit self, event: Event) fails Refusal {
  claim if succeeds { @log() == (old self).log() + [event] } else { identical(self, old self) }

  match event.action {
    :scored(judge, code, _) => @check_code(judge, code)
    :locked(judge) | :overrode_lock(judge, _) => _ = @seat_of(judge)
  }

  @logbook.add(event)
}

fn Study.check_code(self, judge: Str, code: Str) fails Refusal {
  owner = @layout.owner_of(code)
  if owner is some(seat) and @plan.judges[seat] == judge { return }
  _ = @seat_of(judge)
  if owner is none { fail :unknown_code(code) }
  fail :another_judges_code(code)
}

// A judge's seat is their position in the plan.
fn Study.seat_of(self, judge: Str) -> Size fails Refusal {
  @plan.judges.find(judge) else fail :unknown_judge(judge)
}
