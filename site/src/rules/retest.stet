// Tries a run's findings again, on visitors who had no part in finding them.

import ./estimate { Estimate }
import ./evidence { Evidence, gather, own_p_value }
import ./fading
import ./holm { Correction, PValue }
import ./invent
import ./marks { Mark, fades }
import ./notebook { Run, max_runs }
import ./obstacles { Assignment, Obstacle, is_fair, is_sound }
import ./plan { Plan }
import ./population { Population }
import ./review { Review }
import ./segments { Segment }
import ./slice { Slice }
import ./tally { Version, is_ahead }

pub type Outcome = confirmed(Version, Mark) | overstated | inconclusive | withheld(Obstacle)

// One planned slice, as it was among the run's visitors and then among the fresh ones.
pub data Trial { first: Evidence, fresh: Evidence, outcome: Outcome }

pub data Retest { trials: List<Trial>, correction: Correction }

// The slices that a plan may have, in the order that they were examined.
pub fn candidates(review: Review) -> List<Evidence> {
  claim identical(
    result,
    review.findings.filter(it => it.verdict is :wins(_, _) | :short_of_bar).map(it => it.evidence),
  )

  review.findings
    .filter(finding => finding.verdict.has_winner() or finding.verdict == :short_of_bar)
    .map(finding => finding.evidence)
}

// The number of the run whose visitors a retest gets.
pub fn fresh_number(run: Run) -> Int {
  // No run that can be opened has those visitors.
  claim result > max_runs

  run.number + 10_000
}

// Retests these slices of a run, whose own visitors are `first`.
pub fn carry_out(planned: [Slice], run: Run, first: Population) -> Retest {
  Retest.of(planned, first, Population.of(invent.visitors(run.experiment, fresh_number(run))))
}

// Only a repeat of the first finding counts as evidence. The page plans no slice that wasn't a
// finding, but a saved plan may have been written by hand.
fn p_value_of(first: Evidence, fresh: Evidence) -> PValue {
  is_repeat = holm.clears(first.p_value(), 1) and fresh.tally.leader() == first.tally.leader()
  if is_repeat { fresh.p_value() } else { holm.certain }
}

fn is_overstated(first: Evidence, fresh: Evidence) -> Bool {
  (some(was), some(now)) = (first.estimate, fresh.estimate) else return false
  match first.tally.leader() {
    :a => was.difference < now.interval().low
    :b => was.difference > now.interval().high
  }
}

fn judge(
  first: Evidence,
  fresh: Evidence,
  shares: Size,
  mark_of: fn(Slice, Version) -> Mark,
) -> Outcome {
  if fresh.obstacle is some(obstacle) { return :withheld(obstacle) }
  if holm.clears(p_value_of(first, fresh), shares) {
    version = first.tally.leader()
    return :confirmed(version, mark_of(first.slice, version))
  }

  if is_overstated(first, fresh) { :overstated } else { :inconclusive }
}

fn Retest.weighing(
  first: [Evidence],
  fresh: [Evidence],
  mark_of: fn(Slice, Version) -> Mark,
) -> Retest {
  require first.size == fresh.size

  correction = Correction.of(List.filled_by(first.size, i => p_value_of(first[i], fresh[i])))
  trials = List.filled_by(first.size, i => Trial {
    first: first[i],
    fresh: fresh[i],
    outcome: judge(first[i], fresh[i], correction.shares, mark_of),
  })

  Retest { trials, correction }
}

pub fn Retest.of(planned: [Slice], first: Population, fresh: Population) -> Retest {
  // The planned slices, and no others, have a trial and count toward the bar.
  claim result.trials.size == planned.size and result.correction.p_values.size == planned.size
  claim result.correction.shares == holm.count_shares(result.correction.p_values)
  claim every position, slice in planned {
    trial = result.trials[position]
    trial.first.slice == slice
      and trial.first.tally == first.tally(slice)
      and trial.fresh.tally == fresh.tally(slice)
      and identical(trial.first.estimate, Estimate.of(trial.first.tally))
      and identical(trial.fresh.estimate, Estimate.of(trial.fresh.tally))
  }

  // A p-value comes from the fresh visitors alone, and is 1 unless they repeat the first finding.
  claim every position, slice in planned {
    if first.tally(slice) returns was and fresh.tally(slice) returns now {
      is_repeat = own_p_value(slice, was, Assignment.of(first)) <= holm.five_percent
        and ((is_ahead(:a, was) and is_ahead(:a, now)) or (is_ahead(:b, was) and is_ahead(:b, now)))
      result.correction.p_values[position]
        == if is_repeat { own_p_value(slice, now, Assignment.of(fresh)) } else { holm.certain }
    }
  }

  // A slice is confirmed just when it clears the bar, and withheld just when it can't be tested.
  claim every position, trial in result.trials {
    (trial.outcome is :confirmed(_, _))
      == holm.clears(result.correction.p_values[position], result.correction.shares)
  }

  claim every position, slice in planned {
    if fresh.tally(slice) returns now {
      (result.trials[position].outcome is :withheld(_))
        == not is_fair(slice, now, Assignment.of(fresh))
    }
  }

  // The confirmed version sold more both times, and neither time was lopsided or biased.
  claim every position, slice in planned {
    if first.tally(slice) returns was
        and fresh.tally(slice) returns now
        and result.trials[position].outcome is :confirmed(version, _) {
      is_ahead(version, was)
        and is_ahead(version, now)
        and is_fair(slice, was, Assignment.of(first))
        and is_fair(slice, now, Assignment.of(fresh))
    }
  }

  claim every segment: Segment {
    if not is_sound(segment, fresh) {
      every trial in result.trials { trial.outcome is not :confirmed(_, _) }
    }
  }

  // A confirmation is plain just when its version's lead fades in neither its slice nor Everyone,
  // either time.
  claim every position, slice in planned {
    if result.trials[position].outcome is :confirmed(version, mark) {
      own = fades(version, slice, first) or fades(version, slice, fresh)
      shared = fades(version, Slice.everyone(), first) or fades(version, Slice.everyone(), fresh)
      (mark == :plain) == not (own or shared) and (mark == :fades) == own
    }
  }

  faded_overall = faded_leads(Slice.everyone(), first, fresh)
  Retest.weighing(
    gather(planned, first),
    gather(planned, fresh),
    (slice, version) => Mark.of(
      faded_leads(slice, first, fresh).has(version),
      faded_overall.has(version),
    ),
  )
}

fn faded_leads(slice: Slice, first: Population, fresh: Population) -> [Version?; 2] {
  claim every version: Version {
    result.has(version) == (fades(version, slice, first) or fades(version, slice, fresh))
  }

  [fading.faded_lead(slice, first), fading.faded_lead(slice, fresh)]
}

pub fn Retest.outcome_of(self, slice: Slice) -> Outcome? {
  claim (result is none) == every trial in @trials { trial.first.slice != slice }
  claim if result is some(outcome) {
    any trial in @trials { trial.first.slice == slice and trial.outcome == outcome }
  }

  @trials.first_where(trial => trial.first.slice == slice)?.outcome
}

pub fn Retest.to_save(self) -> Plan {
  claim result.slices.size == @trials.size
  claim every position, trial in @trials {
    result.slices[position] == trial.first.slice
      and (result.confirmed[position] == Version.a) == (trial.outcome is :confirmed(:a, _))
      and (result.confirmed[position] == Version.b) == (trial.outcome is :confirmed(:b, _))
  }

  Plan {
    slices: @trials.map(trial => trial.first.slice),
    confirmed: @trials.map(trial => if trial.outcome is :confirmed(version, _) {
      some(version)
    } else {
      none
    }),
  }
}
