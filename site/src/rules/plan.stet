// What's saved of a retest that has started.

import json { Json }
import ./slice { Slice }
import ./tally { Version }

// The slices are in the order that they were examined, and `confirmed` has the version, if any,
// that each was confirmed for. That follows from the visitors, but counting over many runs would
// mean inventing them all again.
pub data Plan { slices: List<Slice>, confirmed: List<Version?> }
  where not slices.is_empty() and are_distinct(slices) and confirmed.size == slices.size

pub Plan is Json

pub fn are_distinct(slices: [Slice]) -> Bool {
  claim result == every later in 0..slices.size {
    every earlier in 0..later { slices[earlier] != slices[later] }
  }

  for position, slice in slices {
    if slices[..position].has(slice) { return false }
  }

  true
}

// How often a slice has been retested, and how many of those times one version was confirmed.
pub data TrackRecord { confirmations: Int, retests: Int }

pub fn TrackRecord.of(slice: Slice, version: Version, plans: [Plan]) -> TrackRecord {
  TrackRecord {
    confirmations: plans.count(
      plan => plan.slices.find(slice) is some(at) and plan.confirmed[at] == version
    ),
    retests: plans.count(plan => plan.slices.has(slice)),
  }
}
