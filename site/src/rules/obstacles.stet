// The checks that a slice has to pass before it can be tested.

import ./population { Population }
import ./segments { Profile, Segment }
import ./slice { Slice }
import ./tally { Tally }

// A reason why a slice can't be tested.
pub type Obstacle = lopsided | behavior | lopsided_overall | lopsided_in(Segment) | too_few

// How a whole run's visitors were split between the versions, which bears on every slice of it. A
// fault in one segment may be too diluted to show in the total, so that's looked for too.
pub data Assignment { overall: Tally, faulty: Segment? }

pub fn Assignment.of(population: Population) -> Assignment {
  claim result.overall == population.tally(Slice.everyone())
  claim if result.faulty is some(segment) { not is_sound(segment, population) }
  claim if result.faulty is none {
    every segment: Segment { is_sound(segment, population) }
  }

  Assignment {
    overall: population.tally(Slice.everyone()),
    faulty: Segment.all.first_where(
      it => not it.facet.is_after_assignment
        and population.tally(Slice.only(it)).is_far_beyond_chance()
    ),
  }
}

pub spec fn is_sound(segment: Segment, population: Population) -> Bool {
  if segment.facet is :device | :country | :signup
      and population.tally(Slice.only(segment)) returns tally {
    is_within_deviations(tally, 5)
  }
}

pub fn find_obstacle(slice: Slice, tally: Tally, assignment: Assignment) -> Obstacle? {
  // A version may change how many people behave in some way, with no fault in the assignment.
  if slice.depends_on_behavior() { return :behavior }
  if tally.is_lopsided() { return :lopsided }

  // A small slice can share the experiment's fault, and have too few visitors to reveal it.
  if assignment.overall.is_lopsided() { return :lopsided_overall }
  if assignment.faulty is some(segment) { return :lopsided_in(segment) }
  if not tally.is_large_enough() { return :too_few }
  none
}

pub spec fn is_fair(slice: Slice, tally: Tally, assignment: Assignment) -> Bool {
  tally.is_large_enough()
    and assignment.faulty is none
    and not (slice.depends_on_behavior() or tally.is_lopsided() or assignment.overall.is_lopsided())
}

// These two say what `is_fair` rules out, in words that don't rely on the checks themselves.

// Nothing that a visitor does can move them into a fair slice, or out of it.
pub proof fn behavior_is_ignored(slice: Slice, before: Profile, after: Profile) {
  require not slice.depends_on_behavior()
  require before.device == after.device and before.country == after.country
  require before.signup == after.signup
  claim slice.admits(before) == slice.admits(after)
}

// A fair slice is never split as badly as 62 to 38, nor 52 to 48 once it has 7,000 visitors.
pub proof fn bad_splits_are_caught(tally: Tally) {
  require tally.is_large_enough() and not tally.is_lopsided()

  spec larger = max(tally.a.visitors, tally.b.visitors)
  claim larger * 100 < tally.visitors() * 62
  claim if tally.visitors() >= 7000 { larger * 100 < tally.visitors() * 52 }

  spec all = tally.visitors()
  spec gap = 2 * larger - all
  prove gap * gap * 1000 <= 10_828 * all
}

// Checks that refused everything would keep those rules too. But a filter on device, country and
// month is fair if it has enough visitors, and if it and the whole experiment are split about
// evenly, with no faulty segment.
pub proof fn ordinary_slices_are_fair(slice: Slice, tally: Tally, overall: Tally) {
  require every segment in [Segment.used_code, :no_code, :hurried, :lingered] {
    slice.keeps(segment)
  }

  require every group in [tally.a, tally.b] {
    group.visitors >= 100 and 10 <= group.buyers <= group.visitors - 10
  }

  require is_within_deviations(tally, 3), is_within_deviations(overall, 3)
  claim is_fair(slice, tally, Assignment { overall, faulty: none })
}

// The gap that a fair coin leaves has a variance equal to the number of tosses.
spec fn is_within_deviations(tally: Tally, deviations: Int) -> Bool {
  gap = Int(tally.a.visitors) - tally.b.visitors
  gap * gap <= deviations * deviations * (Int(tally.a.visitors) + tally.b.visitors)
}
