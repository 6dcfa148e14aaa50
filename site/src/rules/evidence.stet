// What one slice shows, before it's weighed against the others. A run and its retest both begin
// with this.

import ./estimate { Estimate }
import ./holm { PValue }
import ./obstacles { Assignment, Obstacle, find_obstacle, is_fair }
import ./population { Population }
import ./slice { Slice }
import ./tally { Tally, is_ahead }

pub data Evidence { slice: Slice, tally: Tally, estimate: Estimate?, obstacle: Obstacle? }

pub fn Evidence.of(slice: Slice, tally: Tally, assignment: Assignment) -> Evidence {
  obstacle = find_obstacle(slice, tally, assignment)
  Evidence { slice, tally, estimate: Estimate.of(tally), obstacle }
}

// What each slice shows among these visitors.
pub fn gather(slices: [Slice], population: Population) -> List<Evidence> {
  assignment = Assignment.of(population)
  slices.map(slice => Evidence.of(slice, population.tally(slice), assignment))
}

// A slice that can't be tested still takes its share. It counts as no evidence at all, or a biased
// slice could clear the bar and make it easier for the rest.
pub fn Evidence.p_value(self) -> PValue {
  // The z-test gives a tie this p-value too, but only by way of floats, which a proof can't follow.
  if @tally.is_level() { return holm.certain }
  if @obstacle is none and @estimate is some(estimate) { estimate.p_value() } else { holm.certain }
}

// Whether a dashboard with no correction and no checks would call it a win.
pub fn Evidence.looks_like_a_win(self) -> Bool {
  @estimate is some(estimate) and holm.clears(estimate.p_value(), 1)
}

pub spec fn own_p_value(slice: Slice, tally: Tally, assignment: Assignment) -> PValue {
  if not is_fair(slice, tally, assignment) { return holm.certain }
  if not (is_ahead(:a, tally) or is_ahead(:b, tally)) { return holm.certain }
  (Estimate.of(tally) else never).p_value()
}
