// The slices that an eager analyst would try. Their order is fixed, and owes nothing to any result.

import random
import ./ledger { Ledger }
import ./segments { Segment }
import ./slice { Slice }

const order = shuffled_picks()

// Every segment that was settled before assignment, and every pair of them from two facets.
fn shuffled_picks() -> List<List<Segment>> {
  segments = Segment.all.filter(segment => not segment.facet.is_after_assignment)
  var found = List<List<Segment>>(), rng = random.new(1)
  for position, first in segments {
    found.push([first])
    for second in segments[..position] {
      if second.facet != first.facet { found.push([first, second]) }
    }
  }

  rng.shuffle(edit found)
  found
}

pub fn next_to_try(ledger: Ledger) -> Slice? {
  order.first_where(picks => not ledger.slices.has(Slice.of(picks))).map(picks => Slice.of(picks))
}
