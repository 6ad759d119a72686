// In a balanced study, some judges' rows would give away the orders of the rest. So the first
// opening waits until every judge has finished, and after it none of them can score again.

import ./refusal { Refusal }

pub type Wait {
  awaited: Set<Text>,  // In the plan's order. A study with no balance awaits nobody.
  unfinished: Set<Text>,  // Those of them who are still scoring.
  pub readonly is_over: Bool = false,  // Somebody's groups are open.
}
  claim if @is_over { @unfinished.is_empty() }

pub fn Wait.new(judges: [Text]) -> Wait {
  Wait { awaited: Set.of(judges), unfinished: Set.of(judges) }
}

pub fn Wait.finish(edit self, judge: Str) { _ = @unfinished.swap_remove(judge) }

pub fn Wait.resume(edit self, judge: Str) fails Refusal {
  if not @awaited.has(judge) { return }
  if @is_over { fail :balanced_key_opened }
  @unfinished.add(judge)
}

pub fn Wait.end(edit self) fails Refusal {
  if not @unfinished.is_empty() { fail :others_still_scoring(@unfinished_in_order()) }

  @is_over = true
}

fn Wait.unfinished_in_order(self) -> List<Text> {
  claim result == @judges().filter(judge => @is_for(judge))

  @awaited.filter_map(judge => if @unfinished.has(judge) { judge } else { none })
}

pub spec fn Wait.judges(self) -> [Text] { @awaited.keys() }

// The judge is awaited, and is still scoring.
pub spec fn Wait.is_for(self, judge: Str) -> Bool { @unfinished.has(judge) }
