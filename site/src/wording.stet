// How the page writes numbers, slices and verdicts.

import ./rules/estimate { Interval }
import ./rules/holm { Correction, PValue }
import ./rules/ledger { Ledger }
import ./rules/link { Link }
import ./rules/obstacles { Obstacle }
import ./rules/retest { Outcome }
import ./rules/review { Finding, Verdict }
import ./rules/segments { Facet, Segment }
import ./rules/slice { Slice }
import ./rules/tally { Group, Tally, least_of_each_outcome, least_visitors }

// A figure that's close to its limit needs more digits than usual, or it would seem to be on the
// wrong side.
fn digits_needed(usual: u8, reads_right: fn(u8) -> Bool) -> u8 {
  var digits = usual
  while digits < 9 and not reads_right(digits) { digits += 1 }
  digits
}

// The number that someone reads in a written chance or percentage.
fn as_read(written: Str) -> F64 {
  if written.starts_with("<") { return 0.0 }
  written.cut('%').0.to_float() else panic("it was written as a number")
}

pub fn percent(share: F64, places: u8 = 1) -> Text { "{(share * 100.0).to_fixed(places)}%" }

// Each version's share of a slice's visitors, and the range that a fair coin would give.
pub data Split { a: Text, b: Text, least: Text, most: Text }

fn Split.of(tally: Tally, places: u8) -> Split {
  share_b = F64(tally.b.visitors) / F64(tally.visitors())
  Split {
    a: percent(1.0 - share_b, places: places),
    b: percent(share_b, places: places),
    least: percent(0.5 - tally.fair_margin(), places: places),
    most: percent(0.5 + tally.fair_margin(), places: places),
  }
}

fn Split.agrees_with(self, tally: Tally) -> Bool {
  (least, most) = (as_read(@least), as_read(@most))
  [as_read(@a), as_read(@b)].all(share => (least <= share <= most) != tally.is_lopsided())
}

pub fn split(tally: Tally) -> Split {
  require tally.visitors() > 0

  Split.of(tally, digits_needed(1, places => Split.of(tally, places).agrees_with(tally)))
}

pub fn split_name(tally: Tally) -> Str {
  // A split is judged just when there's someone to judge it by.
  spec is_empty = tally.a.visitors == 0 and tally.b.visitors == 0
  claim (result == "Too few") == is_empty
  claim (result == "Lopsided") == tally.is_lopsided()
  claim (result == "Looks fair") == not (is_empty or tally.is_lopsided())

  if tally.visitors() == 0 { return "Too few" }
  if tally.is_lopsided() { "Lopsided" } else { "Looks fair" }
}

// How large a difference between two rates is, in percentage points.
pub fn size_in_points(difference: F64, places: u8 = 1) -> Text {
  (difference.abs() * 100.0).to_fixed(places)
}

// The same, with its sign.
pub fn points(difference: F64, places: u8 = 1) -> Text {
  digits = size_in_points(difference, places: places)
  if digits.to_float() == 0.0 { return digits }
  if difference > 0.0 { "+{digits}" } else { "−{digits}" }
}

pub fn range(interval: Interval) -> Text {
  clearance = max(interval.low, -interval.high)
  places = digits_needed(1, it => clearance <= 0.0 or as_read(percent(clearance, places: it)) > 0.0)
  "{points(interval.low, places: places)} to {points(interval.high, places: places)}"
}

// A probability, to this many significant digits.
fn chance(p_value: PValue, digits: u8 = 2) -> Text {
  if p_value < 10_000 { return "<0.00001" }
  places = 9 + Int(digits) - "{p_value}".size
  (F64(p_value) / F64(holm.certain)).to_fixed(places)
}

fn rounded(p_value: PValue, digits: u8) -> F64 { as_read(chance(p_value, digits: digits)) }

// A Holm p reads as 0.05 or less just when it is.
pub fn adjusted_chance(exact: PValue) -> Text {
  digits = digits_needed(2, it => (rounded(exact, it) <= 0.05) == holm.clears(exact, 1))
  chance(exact, digits: digits)
}

// The bar has enough digits to tell it from the nearest p-value that misses it.
pub fn bar(correction: Correction) -> Text {
  limit = holm.five_percent / correction.shares
  nearest_miss = correction.p_values.filter(it => it > limit).min() else return chance(limit)
  chance(limit, digits: digits_needed(2, it => rounded(nearest_miss, it) > rounded(limit, it)))
}

// A slice's own p-value is read against both a plain 0.05 and the bar as it's written.
pub fn own_chance(exact: PValue, correction: Correction) -> Text {
  written_bar = as_read(bar(correction))
  digits = digits_needed(2, it => {
    written = rounded(exact, it)
    (written <= 0.05) == holm.clears(exact, 1)
      and (written <= written_bar) == holm.clears(exact, correction.shares)
  })

  chance(exact, digits: digits)
}

pub fn buyers(group: Group) -> Text {
  "{Int(group.buyers).with_commas()} of {Int(group.visitors).with_commas()}"
}

pub fn slice_name(slice: Slice) -> Text {
  if slice == Slice.everyone() { return "Everyone" }
  filtered = Facet.all.filter(facet => slice.filters_by(facet))
  filtered.map(facet => filter_name(facet, slice.picked(facet))).join(" · ")
}

fn filter_name(facet: Facet, picked: [Segment]) -> Text {
  if facet == :signup { return "Signed up {month_spans(picked).join(", ")}" }
  picked.map(segment => segment.label).join(" or ")
}

// Months that follow each other are joined, as in "Mar–May".
fn month_spans(months: [Segment]) -> List<Text> {
  var spans = List<Text>(), start = 0
  for end, month in months {
    if months.get(end + 1) is some(next) and Int(next) == Int(month) + 1 { continue }
    spans.push(if start == end { "{month.label}" } else { "{months[start].label}–{month.label}" })
    start = end + 1
  }

  spans
}

pub table verdict_name(verdict: Verdict) -> Str {
  :wins(:b, :plain)          => "B wins"
  :wins(:b, :fades)          => "B wins, fades"
  :wins(:b, :may_fade)       => "B wins, may fade"
  :wins(:a, :plain)          => "A wins"
  :wins(:a, :fades)          => "A wins, fades"
  :wins(:a, :may_fade)       => "A wins, may fade"
  :short_of_bar              => "Short of the bar"
  :unclear                   => "Unclear"
  :withheld(:lopsided) or :withheld(:lopsided_overall) => "Lopsided"
  :withheld(:lopsided_in(_)) => "Lopsided"
  :withheld(:behavior)       => "Biased filter"
  :withheld(:too_few)        => "Too few"
}

pub table headline(verdict: Verdict) -> Str {
  :wins(:b, :plain)            => "B wins"
  :wins(:b, :fades)            => "B wins, but the effect fades after the first days"
  :wins(:b, :may_fade)         => "B wins, but the whole experiment's effect fades"
  :wins(:a, :plain)            => "A wins"
  :wins(:a, :fades)            => "A wins, but the effect fades after the first days"
  :wins(:a, :may_fade)         => "A wins, but the whole experiment's effect fades"
  :short_of_bar                => "Looks like a win, but it's short of the bar"
  :unclear                     => "No clear difference"
  :withheld(:lopsided)         => "No verdict: assignment is lopsided"
  :withheld(:lopsided_overall) => "No verdict: the whole experiment is lopsided"
  :withheld(:lopsided_in(_))   => "No verdict: part of the experiment is lopsided"
  :withheld(:behavior)         => "No verdict: this filter depends on what visitors did"
  :withheld(:too_few)          => "No verdict: too few visitors"
}

pub table tone(verdict: Verdict) -> Literal {
  :wins(_, :plain)                => "tone-win"
  :wins(_, _)                     => "tone-fading"
  :short_of_bar                   => "tone-short"
  :unclear or :withheld(:too_few) => "tone-plain"
  :withheld(_)                    => "tone-withheld"
}

// Only a win is worded as one, and it names the version that won.
claim every verdict: Verdict {
  every words in [verdict_name(verdict), headline(verdict)] {
    words.contains("A wins") == (verdict is :wins(:a, _))
      and words.contains("B wins") == (verdict is :wins(:b, _))
  }
}

// A marked win's tag ends with its mark, and no other tag has one.
claim every verdict: Verdict {
  verdict_name(verdict).ends_with(", fades") == (verdict.mark() == :fades)
    and verdict_name(verdict).ends_with(", may fade") == (verdict.mark() == :may_fade)
}

// Only a plain win is green, or has a headline with no warning.
claim every verdict: Verdict {
  is_plain_win = verdict is :wins(_, :plain)
  (tone(verdict) == "tone-win") == is_plain_win
    and (headline(verdict) is "A wins" | "B wins") == is_plain_win
}

pub table outcome_name(outcome: Outcome) -> Str {
  :confirmed(:b, :plain)    => "B confirmed"
  :confirmed(:b, :fades)    => "B confirmed, fades"
  :confirmed(:b, :may_fade) => "B confirmed, may fade"
  :confirmed(:a, :plain)    => "A confirmed"
  :confirmed(:a, :fades)    => "A confirmed, fades"
  :confirmed(:a, :may_fade) => "A confirmed, may fade"
  :overstated               => "Overstated"
  :inconclusive             => "Inconclusive"
  :withheld(obstacle)       => verdict_name(:withheld(obstacle))
}

pub table outcome_tone(outcome: Outcome) -> Literal {
  :confirmed(_, :plain) => "tone-win"
  :confirmed(_, _)      => "tone-fading"
  :overstated           => "tone-short"
  :inconclusive         => "tone-plain"
  :withheld(obstacle)   => tone(:withheld(obstacle))
}

// Only a confirmation is worded as one. It names its version, ends with its mark, and is green just
// when it has none.
claim every outcome: Outcome {
  name = outcome_name(outcome)
  name.contains("A confirmed") == (outcome is :confirmed(:a, _))
    and name.contains("B confirmed") == (outcome is :confirmed(:b, _))
    and name.ends_with(", fades") == (outcome is :confirmed(_, :fades))
    and name.ends_with(", may fade") == (outcome is :confirmed(_, :may_fade))
    and (outcome_tone(outcome) == "tone-win") == (outcome is :confirmed(_, :plain))
}

pub fn lost_wins(lost: [Slice]) -> Text {
  if lost is [only] {
    return "The bar rose, and {slice_name(only)} no longer has a winner."
  }

  "The bar rose, and {lost.size} slices no longer have a winner."
}

// Why a reader who has opened a link, and now has this ledger, may not see what its sender did.
pub fn differences_from(link: Link, ledger: Ledger) -> Text? {
  var reasons = List<Text>()
  own = ledger.slices.size - link.slices.size
  if own > 0 {
    reasons.push(
      "You had already examined {own.with_noun("other slice", "other slices")} in the link's run, so your bar and verdicts may differ from the sender's."
    )
  }

  if ledger.plan is some(plan)
      and (plan.slices.size != link.planned.size
        or plan.slices.any(slice => not link.planned.has(slice))) {
    reasons.push(
      "You had already retested the link's run, so its retest is yours, and not the sender's."
    )
  }

  if reasons.is_empty() { none } else { reasons.join(" ") }
}

pub fn reason(finding: Finding, correction: Correction) -> Text {
  opening = "Its p-value of {own_chance(finding.evidence.p_value(), correction)}"
  match finding.verdict {
    :wins(_, _) =>
      "{opening} clears the bar of {bar(correction)}. Further slices may raise that bar."
    :short_of_bar => "{opening} would pass alone, but the slices you've examined have moved the bar to {bar(correction)}."
    :unclear => "{opening} wouldn't pass even alone. Chance could explain this gap."
    :withheld(obstacle) => explain(obstacle)
  }
}

fn explain(obstacle: Obstacle) -> Text {
  match obstacle {
    :lopsided => "A fair coin would hardly ever split visitors like this. Whoever is missing could explain the gap."
    :lopsided_overall =>
      "This slice's own split passes, but it may share a fault that shows in the total."
    :lopsided_in(segment) =>
      "This slice's own split passes, but it may share a fault that shows in {segment.label}."
    :behavior => "The version can change who ends up in this slice, so A and B may hold different kinds of people."
    :too_few => "Each version needs {least_visitors} visitors, with {least_of_each_outcome} who bought and {least_of_each_outcome} who didn't. The look still counts."
  }
}
