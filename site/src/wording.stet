// How the page writes numbers, slices and verdicts.

import ./rules/estimate { Interval }
import ./rules/holm { PValue }
import ./rules/review { Finding, Obstacle, Verdict }
import ./rules/segments { Facet, Segment }
import ./rules/slice { Slice }
import ./rules/tally { Tally, least_of_each_outcome, least_visitors }

pub fn percent(share: F64) -> Text { "{(share * 100.0).to_fixed(1)}%" }

// Each version's share of a slice's visitors, and the range that a fair coin would give.
pub data Split { a: Text, b: Text, least: Text, most: Text }

pub fn split(tally: Tally) -> Split {
  share_b = F64(tally.b.visitors) / F64(tally.visitors())
  Split {
    a: percent(1.0 - share_b),
    b: percent(share_b),
    least: percent(0.5 - tally.fair_margin()),
    most: percent(0.5 + tally.fair_margin()),
  }
}

// A difference between two rates, in percentage points.
pub fn points(difference: F64, places: u8 = 1) -> Text {
  digits = (difference.abs() * 100.0).to_fixed(places)
  if digits.to_float() == 0.0 { return digits }
  if difference > 0.0 { "+{digits}" } else { "−{digits}" }
}

pub fn range(interval: Interval) -> Text { "{points(interval.low)} to {points(interval.high)}" }

// A probability, to this many significant digits.
fn chance(p_value: PValue, digits: Int = 2) -> Text {
  if p_value < 10_000 { return "<0.00001" }
  places = 9 + digits - "{p_value}".size
  (F64(p_value) / F64(holm.certain)).to_fixed(places)
}

// A p-value that just misses a limit needs more than two digits, or it would seem to meet it.
fn digits_needed(p_value: PValue, limit: PValue) -> Int {
  var digits = 2
  while digits < 9
      and p_value > limit
      and chance(p_value, digits: digits) == chance(limit, digits: digits) {
    digits += 1
  }

  digits
}

// It reads as 0.05 or less only if it is.
pub fn listed_chance(exact: PValue) -> Text {
  chance(exact, digits: digits_needed(exact, holm.five_percent))
}

pub fn bar(shares: Size) -> Text { chance(holm.five_percent / shares) }

pub fn slice_name(slice: Slice) -> Text {
  if slice == Slice.everyone() { return "Everyone" }
  filtered = Facet.all.filter(facet => slice.filters_by(facet))
  filtered.map(facet => filter_name(facet, slice.picked(facet))).join(" · ")
}

fn filter_name(facet: Facet, picked: [Segment]) -> Text {
  if facet == :signup { return "Signed up {month_spans(picked).join(", ")}" }
  picked.map(segment => segment.label).join(" or ")
}

// Months that follow each other are joined, as in "Mar–May".
fn month_spans(months: [Segment]) -> List<Text> {
  var spans = List<Text>(), start = 0
  for end, month in months {
    if months.get(end + 1) is some(next) and Int(next) == Int(month) + 1 { continue }
    spans.push(if start == end { "{month.label}" } else { "{months[start].label}–{month.label}" })
    start = end + 1
  }

  spans
}

pub table verdict_name(verdict: Verdict) -> Str {
  :b_wins              => "B wins"
  :a_wins              => "A wins"
  :short_of_bar        => "Short of the bar"
  :unclear             => "Unclear"
  :withheld(:lopsided) or :withheld(:lopsided_overall) => "Lopsided"
  :withheld(:behavior) => "Biased filter"
  :withheld(:too_few)  => "Too few"
}

pub table headline(verdict: Verdict) -> Str {
  :b_wins                      => "B wins"
  :a_wins                      => "A wins"
  :short_of_bar                => "Looks like a win, but it's short of the bar"
  :unclear                     => "No clear difference"
  :withheld(:lopsided)         => "No verdict: assignment is lopsided"
  :withheld(:lopsided_overall) => "No verdict: the whole experiment is lopsided"
  :withheld(:behavior)         => "No verdict: this filter depends on what visitors did"
  :withheld(:too_few)          => "No verdict: too few visitors"
}

pub table tone(verdict: Verdict) -> Literal {
  :b_wins or :a_wins              => "tone-win"
  :short_of_bar                   => "tone-short"
  :unclear or :withheld(:too_few) => "tone-plain"
  :withheld(_)                    => "tone-withheld"
}

// Only a win is worded or colored as one, and it names the version that won.
claim every verdict: Verdict {
  every words in [verdict_name(verdict), headline(verdict)] {
    words.contains("A wins") == (verdict == :a_wins)
      and words.contains("B wins") == (verdict == :b_wins)
  }
}

claim every verdict: Verdict {
  (tone(verdict) == "tone-win") == (verdict is :a_wins | :b_wins)
}

pub fn lost_wins(lost: [Slice]) -> Text {
  if lost is [only] {
    return "The bar rose, and {slice_name(only)} no longer has a winner."
  }

  "The bar rose, and {lost.size} slices no longer have a winner."
}

pub fn reason(finding: Finding, shares: Size) -> Text {
  exact = finding.evidence.p_value()
  limit = if finding.verdict == :unclear { holm.five_percent } else { holm.five_percent / shares }
  digits = digits_needed(exact, limit)
  opening = "Its p-value of {chance(exact, digits: digits)}"
  match finding.verdict {
    :b_wins | :a_wins =>
      "{opening} clears the bar of {bar(shares)}. Further slices may raise that bar."
    :short_of_bar => "{opening} would pass alone, but the slices you've examined have moved the bar to {chance(limit, digits: digits)}."
    :unclear => "{opening} wouldn't pass even alone. Chance could explain this gap."
    :withheld(obstacle) => explain(obstacle)
  }
}

fn explain(obstacle: Obstacle) -> Text {
  match obstacle {
    :lopsided => "A fair coin would hardly ever split visitors like this. Whoever is missing could explain the gap."
    :lopsided_overall =>
      "This slice's own split passes, but it may share a fault that shows in the total."
    :behavior => "The version can change who ends up in this slice, so A and B may hold different kinds of people."
    :too_few => "Each version needs {least_visitors} visitors, with {least_of_each_outcome} who bought and {least_of_each_outcome} who didn't. The look still counts."
  }
}
