// Checks whether a difference wears off after the first days. This warns, and never names a winner.

import ./estimate { Estimate }
import ./population { Population }
import ./slice { Slice }
import ./tally { Tally }

// A swing of this many standard errors comes by chance once in a hundred times.
const telling_errors = 2.576

pub data Periods { early: Estimate, late: Estimate }

// It's none if either period has too few visitors.
pub fn Periods.of(tallies: (Tally, Tally)) -> Periods? {
  (early, late) = tallies
  Periods { early: try Estimate.of(early), late: try Estimate.of(late) }
}

// There has to be a clear difference at first, and a clear drop from it. It isn't enough that the
// later days show nothing, since they may just be noisy.
pub fn Periods.is_fading(self) -> Bool {
  drop = (@early.difference - @late.difference) * @early.difference.sign()
  was_clear = @early.difference.abs() > telling_errors * @early.standard_error
  was_clear and drop > telling_errors * @early.standard_error.hypot(@late.standard_error)
}

// A slice that's too small for the check isn't said to fade.
pub fn is_seen_in(slice: Slice, population: Population) -> Bool {
  Periods.of(population.tally_by_period(slice))?.is_fading() else false
}
