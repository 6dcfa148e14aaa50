// The warning that a win or a confirmation carries if its lead fades.

import ./fading { Periods }
import ./population { Population }
import ./slice { Slice }
import ./tally { Version, is_ahead }

// A win `fades` if the winner's lead does in its own slice, and otherwise `may_fade` if that lead
// fades in the whole experiment.
pub type Mark = plain | fades | may_fade

pub fn Mark.of(fades_in_slice: Bool, fades_overall: Bool) -> Mark {
  if fades_in_slice { :fades } else if fades_overall { :may_fade } else { :plain }
}

// Whether the check finds the slice fading, and it's this version that led in the first days.
pub spec fn fades(version: Version, slice: Slice, population: Population) -> Bool {
  tallies = population.tally_by_period(slice)
  Periods.of(tallies) is some(periods) and periods.is_fading() and is_ahead(version, tallies.0)
}
