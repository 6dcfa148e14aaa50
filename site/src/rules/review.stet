// Gives a verdict on every slice in a ledger.

import ./estimate { Estimate }
import ./evidence { Evidence, gather, own_p_value }
import ./fading
import ./holm { Correction }
import ./ledger { Ledger }
import ./marks { Mark, fades }
import ./obstacles { Assignment, Obstacle, is_fair, is_sound }
import ./population { Population }
import ./segments { Segment }
import ./slice { Slice }
import ./tally { Version, is_ahead }

// `short_of_bar` would have been a win, had it been the only slice examined.
pub type Verdict = wins(Version, Mark) | short_of_bar | unclear | withheld(Obstacle)

pub fn Verdict.has_winner(self) -> Bool { self is :wins(_, _) }

pub fn Verdict.mark(self) -> Mark? {
  if self is :wins(_, mark) { mark } else { none }
}

pub data Finding { evidence: Evidence, verdict: Verdict }

pub data Review { findings: List<Finding>, correction: Correction }

// The mark is only asked for once a slice has won, so it can't decide who wins.
fn judge(evidence: Evidence, shares: Size, mark_of: fn(Slice, Version) -> Mark) -> Verdict {
  if evidence.obstacle is some(obstacle) { return :withheld(obstacle) }
  if not holm.clears(evidence.p_value(), 1) { return :unclear }
  if not holm.clears(evidence.p_value(), shares) { return :short_of_bar }

  winner = evidence.tally.leader()
  :wins(winner, mark_of(evidence.slice, winner))
}

fn Review.weighing(evidence: [Evidence], mark_of: fn(Slice, Version) -> Mark) -> Review {
  correction = Correction.of(evidence.map(it => it.p_value()))
  findings =
    evidence.map(it => Finding { evidence: it, verdict: judge(it, correction.shares, mark_of) })
  Review { findings, correction }
}

pub fn Review.of(ledger: Ledger, population: Population) -> Review {
  // Every slice in the ledger is listed, and counts toward the bar.
  claim result.findings.size == ledger.slices.size
    and result.correction.p_values.size == ledger.slices.size
  claim every position, slice in ledger.slices { result.findings[position].evidence.slice == slice }
  claim result.correction.shares == holm.count_shares(result.correction.p_values)

  // Each slice is judged and shown by its own visitors.
  claim every position, slice in ledger.slices {
    evidence = result.findings[position].evidence
    evidence.tally == population.tally(slice)
      and identical(evidence.estimate, Estimate.of(evidence.tally))
  }

  claim every position, finding in result.findings {
    result.correction.p_values[position] == finding.evidence.p_value()
  }

  claim every position, slice in ledger.slices {
    if population.tally(slice) returns tally {
      result.correction.p_values[position] == own_p_value(slice, tally, Assignment.of(population))
    }
  }

  // A slice has a winner just when it clears the bar.
  claim every position, finding in result.findings {
    finding.verdict.has_winner()
      == holm.clears(result.correction.p_values[position], result.correction.shares)
  }

  claim every position, slice in ledger.slices {
    if population.tally(slice) returns tally and result.findings[position].verdict.has_winner() {
      is_fair(slice, tally, Assignment.of(population))
    }
  }

  claim every finding in result.findings { is_truthful(finding, Assignment.of(population)) }

  // Nothing wins in a run where any one device, country or month is split far beyond chance.
  claim every segment: Segment {
    if not is_sound(segment, population) {
      every finding in result.findings { not finding.verdict.has_winner() }
    }
  }

  // A win is plain just when the winner's lead fades in neither its own slice nor Everyone.
  claim every position, slice in ledger.slices {
    if result.findings[position].verdict is :wins(winner, mark) {
      own = fades(winner, slice, population)
      (mark == :plain) == not (own or fades(winner, Slice.everyone(), population))
        and (mark == :fades) == own
    }
  }

  faded_overall = fading.faded_lead(Slice.everyone(), population)
  Review.weighing(
    gather(ledger.slices, population),
    (slice, winner) => Mark.of(
      fading.faded_lead(slice, population) == winner,
      faded_overall == winner,
    ),
  )
}

// What each verdict tells the analyst.
spec fn is_truthful(finding: Finding, assignment: Assignment) -> Bool {
  Evidence { slice, tally, .. } = finding.evidence
  passes_alone = finding.evidence.p_value() <= holm.five_percent
  match finding.verdict {
    :wins(winner, _) => is_ahead(winner, tally)
    :short_of_bar => is_fair(slice, tally, assignment) and passes_alone
    :unclear => is_fair(slice, tally, assignment) and not passes_alone
    :withheld(:behavior) => slice.depends_on_behavior()
    :withheld(:lopsided) => tally.is_lopsided() and not slice.depends_on_behavior()
    :withheld(:lopsided_overall) => assignment.overall.is_lopsided() and not tally.is_lopsided()
    :withheld(:lopsided_in(segment)) => assignment.faulty == segment and not tally.is_lopsided()
    :withheld(:too_few) => not tally.is_large_enough()
  }
}

// Whatever a new slice shows, it never gives a winner to a listed slice that had none, or changes
// which version won.
pub proof fn another_slice_never_makes_a_winner(
  before: Ledger,
  after: Ledger,
  added: Slice,
  population: Population,
) {
  require identical(after.slices, before.slices + [added])
  require Review.of(before, population) returns _, Review.of(after, population) returns _

  spec was = Review.of(before, population)
  spec now = Review.of(after, population)
  claim now.correction.shares >= was.correction.shares
  claim every position, finding in was.findings {
    verdict = now.findings[position].verdict
    if verdict.has_winner() { verdict == finding.verdict }
  }

  // The listed slices keep their p-values, so only the bar can move.
  listed = before.slices.size
  spec earlier = was.correction.p_values
  spec later = now.correction.p_values
  prove every position in 0..listed { later[position] == earlier[position] }
  holm.another_slice_never_lowers_the_bar(earlier, later, later[listed])
}

// A ledger's retest, or its lack of one, plays no part in its p-values, its bar or its verdicts.
pub proof fn a_retest_changes_no_verdict(before: Ledger, after: Ledger, population: Population) {
  require identical(after.slices, before.slices)
  require Review.of(before, population) returns _, Review.of(after, population) returns _
  claim identical(Review.of(after, population), Review.of(before, population))
}

pub fn Review.winners(self) -> List<Slice> {
  @findings.filter(finding => finding.verdict.has_winner()).map(finding => finding.evidence.slice)
}

// How many shares there were after each slice joined the list.
pub fn Review.history(self) -> List<Size> {
  p_values = @correction.p_values
  List.filled_by(p_values.size, position => holm.count_shares(p_values[..position + 1]))
}
