// Tries a run's findings again, on visitors who had no part in finding them.

import ./fading
import ./holm { PValue }
import ./notebook { Run }
import ./plan { Plan }
import ./population { Population }
import ./review { Evidence, Mark, Obstacle, Review }
import ./slice { Slice }
import ./tally { Version }

pub type Outcome = confirmed(Version, Mark) | overstated | inconclusive | withheld(Obstacle)

// One planned slice, as it was among the run's visitors and then among the fresh ones.
pub data Trial { first: Evidence, fresh: Evidence, outcome: Outcome }

// The bar is 5% divided by `shares`.
pub data Retest { trials: List<Trial>, p_values: List<PValue>, shares: Size }

// The slices that a plan may have, in the order that they were examined.
pub fn candidates(review: Review) -> List<Evidence> {
  review.findings
    .filter(finding => finding.verdict.has_winner() or finding.verdict == :short_of_bar)
    .map(finding => finding.evidence)
}

// The number of the run whose visitors a retest gets.
pub fn fresh_number(run: Run) -> Int { run.number + 10_000 }

// Only a repeat of the first finding counts as evidence. The page plans no slice that wasn't a
// finding, but a saved plan may have been written by hand.
fn p_value_of(first: Evidence, fresh: Evidence) -> PValue {
  is_repeat = holm.clears(first.p_value(), 1) and fresh.tally.leader() == first.tally.leader()
  if is_repeat { fresh.p_value() } else { holm.certain }
}

fn is_overstated(first: Evidence, fresh: Evidence) -> Bool {
  (some(was), some(now)) = (first.estimate, fresh.estimate) else return false
  match first.tally.leader() {
    :a => was.difference < now.interval().low
    :b => was.difference > now.interval().high
  }
}

fn judge(first: Evidence, fresh: Evidence, shares: Size, mark_of: fn(Slice) -> Mark) -> Outcome {
  if fresh.obstacle is some(obstacle) { return :withheld(obstacle) }
  if holm.clears(p_value_of(first, fresh), shares) {
    return :confirmed(first.tally.leader(), mark_of(first.slice))
  }

  if is_overstated(first, fresh) { :overstated } else { :inconclusive }
}

fn Retest.weighing(first: [Evidence], fresh: [Evidence], mark_of: fn(Slice) -> Mark) -> Retest {
  require first.size == fresh.size

  p_values = List.filled_by(first.size, i => p_value_of(first[i], fresh[i]))
  shares = holm.count_shares(p_values)
  trials = List.filled_by(first.size, i => Trial {
    first: first[i],
    fresh: fresh[i],
    outcome: judge(first[i], fresh[i], shares, mark_of),
  })

  Retest { trials, p_values, shares }
}

pub fn Retest.of(planned: [Slice], first: Population, fresh: Population) -> Retest {
  shared_mark: Mark = if fades_in_either(Slice.everyone(), first, fresh) {
    :may_fade
  } else {
    :plain
  }

  Retest.weighing(
    review.gather(planned, first),
    review.gather(planned, fresh),
    slice => if fades_in_either(slice, first, fresh) { :fades } else { shared_mark },
  )
}

fn fades_in_either(slice: Slice, first: Population, fresh: Population) -> Bool {
  fading.is_seen_in(slice, first) or fading.is_seen_in(slice, fresh)
}

pub fn Retest.outcome_of(self, slice: Slice) -> Outcome? {
  claim (result is none) == every trial in @trials { trial.first.slice != slice }
  claim if result is some(outcome) {
    any trial in @trials { trial.first.slice == slice and trial.outcome == outcome }
  }

  @trials.first_where(trial => trial.first.slice == slice)?.outcome
}

pub fn Retest.to_save(self) -> Plan {
  Plan {
    slices: @trials.map(trial => trial.first.slice),
    confirmed: @trials.map(trial => if trial.outcome is :confirmed(version, _) { some(version) } else { none }),
  }
}
