// Gives a verdict on every slice in a ledger.

import ./estimate { Estimate }
import ./fading { Periods }
import ./holm { PValue }
import ./ledger { Ledger }
import ./population { Population }
import ./segments { Profile, Segment }
import ./slice { Slice }
import ./tally { Group, Tally, Version }

// A reason why a slice can't be tested.
pub type Obstacle = lopsided | behavior | lopsided_overall | lopsided_in(Segment) | too_few

// A win `fades` if the winner's lead does in its own slice, and otherwise `may_fade` if that lead
// fades in the whole experiment.
pub type Mark = plain | fades | may_fade

pub fn Mark.of(fades_in_slice: Bool, fades_overall: Bool) -> Mark {
  if fades_in_slice { :fades } else if fades_overall { :may_fade } else { :plain }
}

// `short_of_bar` would have been a win, had it been the only slice examined.
pub type Verdict = wins(Version, Mark) | short_of_bar | unclear | withheld(Obstacle)

pub fn Verdict.has_winner(self) -> Bool { self is :wins(_, _) }

pub fn Verdict.mark(self) -> Mark? {
  if self is :wins(_, mark) { mark } else { none }
}

// What one slice shows, before it's weighed against the others.
pub data Evidence { slice: Slice, tally: Tally, estimate: Estimate?, obstacle: Obstacle? }

pub data Finding { evidence: Evidence, verdict: Verdict }

// The bar is 5% divided by `shares`.
pub data Review { findings: List<Finding>, p_values: List<PValue>, shares: Size }

// A fault in one segment's assignment may be too diluted to show in the total.
pub fn find_faulty_segment(population: Population) -> Segment? {
  claim if result is some(segment) { not is_sound(segment, population) }
  claim if result is none {
    every segment: Segment { is_sound(segment, population) }
  }

  Segment.all.first_where(
    it => not it.facet.is_after_assignment
      and population.tally(Slice.only(it)).is_far_beyond_chance()
  )
}

pub spec fn is_sound(segment: Segment, population: Population) -> Bool {
  if segment.facet is :device | :country | :signup
      and population.tally(Slice.only(segment)) returns tally {
    is_within_deviations(tally, 5)
  }
}

fn find_obstacle(slice: Slice, tally: Tally, overall: Tally, faulty: Segment?) -> Obstacle? {
  // A version may change how many people behave in some way, with no fault in the assignment.
  if slice.depends_on_behavior() { return :behavior }
  if tally.is_lopsided() { return :lopsided }

  // A small slice can share the experiment's fault, and have too few visitors to reveal it.
  if overall.is_lopsided() { return :lopsided_overall }
  if faulty is some(segment) { return :lopsided_in(segment) }
  if not tally.is_large_enough() { return :too_few }
  none
}

pub fn Evidence.of(
  slice: Slice,
  tally: Tally,
  overall: Tally,
  faulty: Segment? = none,
) -> Evidence {
  obstacle = find_obstacle(slice, tally, overall, faulty)
  Evidence { slice, tally, estimate: Estimate.of(tally), obstacle }
}

// What each slice shows among these visitors.
pub fn gather(slices: [Slice], population: Population) -> List<Evidence> {
  overall = population.tally(Slice.everyone())
  faulty = find_faulty_segment(population)
  slices.map(slice => Evidence.of(slice, population.tally(slice), overall, faulty: faulty))
}

// A slice that can't be tested still takes its share. It counts as no evidence at all, or a biased
// slice could clear the bar and make it easier for the rest.
pub fn Evidence.p_value(self) -> PValue {
  // The z-test gives a tie this p-value too, but only by way of floats, which a proof can't follow.
  if @tally.is_level() { return holm.certain }
  if @obstacle is none and @estimate is some(estimate) { estimate.p_value() } else { holm.certain }
}

// Whether a dashboard with no correction and no checks would call it a win.
pub fn Evidence.looks_like_a_win(self) -> Bool {
  @estimate is some(estimate) and holm.clears(estimate.p_value(), 1)
}

// The mark is only asked for once a slice has won, so it can't decide who wins.
fn judge(evidence: Evidence, shares: Size, mark_of: fn(Slice, Version) -> Mark) -> Verdict {
  if evidence.obstacle is some(obstacle) { return :withheld(obstacle) }
  if not holm.clears(evidence.p_value(), 1) { return :unclear }
  if not holm.clears(evidence.p_value(), shares) { return :short_of_bar }

  winner = evidence.tally.leader()
  :wins(winner, mark_of(evidence.slice, winner))
}

fn Review.weighing(evidence: [Evidence], mark_of: fn(Slice, Version) -> Mark) -> Review {
  p_values = evidence.map(it => it.p_value())
  shares = holm.count_shares(p_values)
  findings = evidence.map(it => Finding { evidence: it, verdict: judge(it, shares, mark_of) })
  Review { findings, p_values, shares }
}

pub fn Review.of(ledger: Ledger, population: Population) -> Review {
  // Every slice in the ledger is listed, and counts toward the bar.
  claim result.findings.size == ledger.slices.size and result.p_values.size == ledger.slices.size
  claim every position, slice in ledger.slices { result.findings[position].evidence.slice == slice }
  claim result.shares == holm.count_shares(result.p_values)

  // Each slice is judged and shown by its own visitors.
  claim every position, slice in ledger.slices {
    evidence = result.findings[position].evidence
    evidence.tally == population.tally(slice)
      and identical(evidence.estimate, Estimate.of(evidence.tally))
  }

  claim every position, finding in result.findings {
    result.p_values[position] == finding.evidence.p_value()
  }

  claim every position, slice in ledger.slices {
    if population.tally(slice) returns tally {
      result.p_values[position] == own_p_value(
        slice,
        tally,
        population.tally(Slice.everyone()),
        find_faulty_segment(population),
      )
    }
  }

  // A slice has a winner just when it clears the bar.
  claim every position, finding in result.findings {
    finding.verdict.has_winner() == holm.clears(result.p_values[position], result.shares)
  }

  claim every position, slice in ledger.slices {
    if population.tally(slice) returns tally and result.findings[position].verdict.has_winner() {
      is_fair(slice, tally, population.tally(Slice.everyone()), find_faulty_segment(population))
    }
  }

  claim every finding in result.findings {
    is_truthful(finding, population.tally(Slice.everyone()), find_faulty_segment(population))
  }

  // Nothing wins in a run where any one device, country or month is split far beyond chance.
  claim every segment: Segment {
    if not is_sound(segment, population) {
      every finding in result.findings { not finding.verdict.has_winner() }
    }
  }

  // A win is plain just when the winner's lead fades in neither its own slice nor Everyone.
  claim every position, slice in ledger.slices {
    if result.findings[position].verdict is :wins(winner, mark) {
      own = fades(winner, slice, population)
      (mark == :plain) == not (own or fades(winner, Slice.everyone(), population))
        and (mark == :fades) == own
    }
  }

  faded_overall = fading.faded_lead(Slice.everyone(), population)
  Review.weighing(
    gather(ledger.slices, population),
    (slice, winner) => Mark.of(
      fading.faded_lead(slice, population) == winner,
      faded_overall == winner,
    ),
  )
}

// Whether the check finds the slice fading, and it's this version that led in the first days.
pub spec fn fades(version: Version, slice: Slice, population: Population) -> Bool {
  tallies = population.tally_by_period(slice)
  Periods.of(tallies) is some(periods) and periods.is_fading() and leads(version, tallies.0)
}

pub spec fn leads(version: Version, tally: Tally) -> Bool {
  if version == :a { sells_more(tally.a, tally.b) } else { sells_more(tally.b, tally.a) }
}

pub spec fn is_fair(slice: Slice, tally: Tally, overall: Tally, faulty: Segment?) -> Bool {
  tally.is_large_enough()
    and faulty is none
    and not (slice.depends_on_behavior() or tally.is_lopsided() or overall.is_lopsided())
}

pub spec fn own_p_value(slice: Slice, tally: Tally, overall: Tally, faulty: Segment?) -> PValue {
  if not is_fair(slice, tally, overall, faulty) { return holm.certain }
  if not (sells_more(tally.a, tally.b) or sells_more(tally.b, tally.a)) { return holm.certain }
  (Estimate.of(tally) else never).p_value()
}

// What each verdict tells the analyst.
spec fn is_truthful(finding: Finding, overall: Tally, faulty: Segment?) -> Bool {
  Evidence { slice, tally, .. } = finding.evidence
  passes_alone = finding.evidence.p_value() <= holm.five_percent
  match finding.verdict {
    :wins(winner, _) => leads(winner, tally)
    :short_of_bar => is_fair(slice, tally, overall, faulty) and passes_alone
    :unclear => is_fair(slice, tally, overall, faulty) and not passes_alone
    :withheld(:behavior) => slice.depends_on_behavior()
    :withheld(:lopsided) => tally.is_lopsided() and not slice.depends_on_behavior()
    :withheld(:lopsided_overall) => overall.is_lopsided() and not tally.is_lopsided()
    :withheld(:lopsided_in(segment)) => faulty == segment and not tally.is_lopsided()
    :withheld(:too_few) => not tally.is_large_enough()
  }
}

// Compares two rates of buying exactly, as fractions.
pub spec fn sells_more(group: Group, other: Group) -> Bool {
  group.buyers * other.visitors > other.buyers * group.visitors
}

// Whatever a new slice shows, it never gives a winner to a listed slice that had none, or changes
// which version won.
pub proof fn another_slice_never_makes_a_winner(
  before: Ledger,
  after: Ledger,
  added: Slice,
  population: Population,
) {
  require identical(after.slices, before.slices + [added])
  require Review.of(before, population) returns _, Review.of(after, population) returns _

  spec was = Review.of(before, population)
  spec now = Review.of(after, population)
  claim now.shares >= was.shares
  claim every position, finding in was.findings {
    verdict = now.findings[position].verdict
    if verdict.has_winner() { verdict == finding.verdict }
  }

  // The listed slices keep their p-values, so only the bar can move.
  listed = before.slices.size
  prove every position in 0..listed { now.p_values[position] == was.p_values[position] }
  holm.another_slice_never_lowers_the_bar(was.p_values, now.p_values, now.p_values[listed])
}

// A ledger's retest, or its lack of one, plays no part in its p-values, its bar or its verdicts.
pub proof fn a_retest_changes_no_verdict(before: Ledger, after: Ledger, population: Population) {
  require identical(after.slices, before.slices)
  require Review.of(before, population) returns _, Review.of(after, population) returns _
  claim identical(Review.of(after, population), Review.of(before, population))
}

pub fn Review.winners(self) -> List<Slice> {
  @findings.filter(finding => finding.verdict.has_winner()).map(finding => finding.evidence.slice)
}

// How many shares there were after each slice joined the list.
pub fn Review.history(self) -> List<Size> {
  List.filled_by(@p_values.size, position => holm.count_shares(@p_values[..position + 1]))
}

// These two say what `is_fair` rules out, in words that don't rely on the checks themselves.

// Nothing that a visitor does can move them into a fair slice, or out of it.
pub proof fn behavior_is_ignored(slice: Slice, before: Profile, after: Profile) {
  require not slice.depends_on_behavior()
  require before.device == after.device and before.country == after.country
  require before.signup == after.signup
  claim slice.admits(before) == slice.admits(after)
}

// A fair slice is never split as badly as 62 to 38, nor 52 to 48 once it has 7,000 visitors.
pub proof fn bad_splits_are_caught(tally: Tally) {
  require tally.is_large_enough() and not tally.is_lopsided()

  spec larger = max(tally.a.visitors, tally.b.visitors)
  claim larger * 100 < tally.visitors() * 62
  claim if tally.visitors() >= 7000 { larger * 100 < tally.visitors() * 52 }

  spec all = tally.visitors()
  spec gap = 2 * larger - all
  prove gap * gap * 1000 <= 10_828 * all
}

// Checks that refused everything would keep those rules too. But a filter on device, country and
// month is fair if it has enough visitors, and if it and the whole experiment are split about
// evenly, with no faulty segment.
pub proof fn ordinary_slices_are_fair(slice: Slice, tally: Tally, overall: Tally) {
  require every segment in [Segment.used_code, :no_code, :hurried, :lingered] {
    slice.keeps(segment)
  }

  require every group in [tally.a, tally.b] {
    group.visitors >= 100 and 10 <= group.buyers <= group.visitors - 10
  }

  require is_within_deviations(tally, 3), is_within_deviations(overall, 3)
  claim is_fair(slice, tally, overall, none)
}

// The gap that a fair coin leaves has a variance equal to the number of tosses.
spec fn is_within_deviations(tally: Tally, deviations: Int) -> Bool {
  gap = Int(tally.a.visitors) - tally.b.visitors
  gap * gap <= deviations * deviations * (Int(tally.a.visitors) + tally.b.visitors)
}
