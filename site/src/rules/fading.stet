// Checks whether a difference wears off after the first days. This warns, and never names a winner.

import ./estimate { Estimate }
import ./population { Population }
import ./slice { Slice }
import ./tally { Tally, Version }

// A swing of this many standard errors comes by chance once in a hundred times.
const telling_errors = 2.576

pub data Periods { early: Estimate, late: Estimate }

// It's none if either period has too few visitors.
pub fn Periods.of(tallies: (Tally, Tally)) -> Periods? {
  (early, late) = tallies
  Periods { early: try Estimate.of(early), late: try Estimate.of(late) }
}

// There has to be a clear difference at first, and a clear drop from it. It isn't enough that the
// later days show nothing, since they may just be noisy.
pub fn Periods.is_fading(self) -> Bool {
  drop = (@early.difference - @late.difference) * @early.difference.sign()
  was_clear = @early.difference.abs() > telling_errors * @early.standard_error
  was_clear and drop > telling_errors * @early.standard_error.hypot(@late.standard_error)
}

// The version whose early lead fades in a slice. One that's too small for the check has none.
pub fn faded_lead(slice: Slice, population: Population) -> Version? {
  (early, late) = population.tally_by_period(slice)

  // The check refuses a tie too, but only by way of floats, which a proof can't follow.
  if early.is_level() { return none }
  if (try Periods.of((early, late))).is_fading() { early.leader() } else { none }
}
