// What's saved of a retest that has started.

import json { Json }
import ./slice { Slice }

// The slices are in the order that they were examined.
pub data Plan { slices: List<Slice> } where not slices.is_empty() and are_distinct(slices)

pub Plan is Json

fn are_distinct(slices: [Slice]) -> Bool {
  for position, slice in slices {
    if slices[..position].has(slice) { return false }
  }

  true
}
