// The Holm correction, which keeps the chance of even one false finding in a list to 5%.
//
// It's usually told as a walk up the sorted p-values, which tests the smallest against 5% / n, the
// next against 5% / (n - 1), and stops at the first that fails. Every earlier p-value is within the
// limit that it stopped at, and every later one is beyond it. So that limit is a single bar for the
// whole list, which is much easier to show.

// A p-value is a whole number of billionths, so that its comparisons are exact.
pub const certain = 1_000_000_000
pub const five_percent = 50_000_000

pub type PValue = Int where 0 <= it <= certain

// The p-values that share one 5% risk, as a run's list does or a retest's plan. Their bar is 5%
// divided by `shares`.
pub type Correction { pub readonly p_values: List<PValue>, pub readonly shares: Size }

pub fn Correction.of(take p_values: List<PValue>) -> Correction {
  shares = count_shares(p_values)
  Correction { p_values, shares }
}

// Whether a p-value is within one share, when the 5% is split into this many.
pub fn clears(p_value: PValue, shares: Size) -> Bool { p_value * shares <= five_percent }

// How many ways the 5% is split. A slice that clears the bar gives up its share to the others.
pub fn count_shares(p_values: [PValue]) -> Size {
  claim 1 <= result <= max(p_values.size, 1)

  // The walk stops at this step, unless it's the last, and didn't stop at an earlier one.
  claim result == 1 or stops_at(p_values, result)
  claim every earlier in result + 1..=p_values.size { not stops_at(p_values, earlier) }

  var shares: Size = p_values.size
  while shares > 1 {
    failing = p_values.count(p_value => not clears(p_value, shares))
    if failing >= shares { return shares }

    // No more can fail an easier bar, so the walk wouldn't stop at any step in between.
    shares = failing
  }

  1
}

// The walk stops with `remaining` p-values to go if they're all above 5% / `remaining`.
spec fn stops_at(p_values: [PValue], remaining: Int) -> Bool {
  p_values.count(p_value => p_value * remaining * 20 > certain) >= remaining
}

// Whatever a new slice shows, it can't make the bar easier for the others.
pub proof fn another_slice_never_lowers_the_bar(before: [PValue], after: [PValue], added: PValue) {
  require after == before + [added]
  claim count_shares(after) >= count_shares(before)

  shares = count_shares(before)
  prove shares == 1 or stops_at(after, shares)
}

// Each p-value as it would be reported after the correction, to be compared with a plain 5%.
pub fn adjust(p_values: [PValue]) -> List<PValue> {
  spec shares = count_shares(p_values)
  claim result.size == p_values.size
  claim every position, p_value in p_values { result[position] >= p_value }
  claim every position, p_value in p_values {
    (result[position] <= five_percent) == clears(p_value, shares)
  }

  var order = List.filled_by(p_values.size, position => position)
  spec unsorted = order
  order.sort_by(position => p_values[position])

  spec sorted = order.map(position => p_values[position])
  proof permutation_map(order, unsorted, position => p_values[position])
  prove unsorted.map(position => p_values[position]) == p_values
  prove is_permutation(sorted, p_values)

  var adjusted = List<PValue>.filled(p_values.size, certain), highest = 0
  for rank, position in order {
    invariant adjusted.size == p_values.size
    invariant (highest <= five_percent) == (rank == 0 or clears(sorted[rank - 1], shares))
    invariant every done in order[..rank] {
      adjusted[done] >= p_values[done]
        and (adjusted[done] <= five_percent) == clears(p_values[done], shares)
    }

    proof walk_matches_bar(p_values, sorted, rank)
    highest = max(highest, p_values[position] * (p_values.size - rank))
    adjusted[position] = min(highest, certain)
  }

  adjusted
}

// A p-value clears the bar just when the walk gets past the one before it, and then past this one.
proof fn walk_matches_bar(p_values: [PValue], sorted: [PValue], rank: Int) {
  require is_permutation(sorted, p_values), is_ascending(sorted), 0 <= rank < sorted.size

  spec shares = count_shares(p_values)
  spec is_reached = rank == 0 or clears(sorted[rank - 1], shares)
  claim clears(sorted[rank], shares)
    == (is_reached and sorted[rank] * (sorted.size - rank) <= five_percent)

  stop_depends_on_one(p_values, sorted, shares)
  stop_depends_on_one(p_values, sorted, sorted.size - rank)
}

// Whether the walk stops depends only on the smallest p-value that remains.
proof fn stop_depends_on_one(p_values: [PValue], sorted: [PValue], remaining: Int) {
  require is_permutation(sorted, p_values), is_ascending(sorted), 1 <= remaining <= sorted.size

  spec rank = sorted.size - remaining
  claim stops_at(p_values, remaining) == (sorted[rank] * remaining > five_percent)

  prove stops_at(p_values, remaining) == stops_at(sorted, remaining)
  (passed, rest) = (sorted[..=rank], sorted[rank + 1..])
  prove sorted == passed + rest
  if sorted[rank] * remaining > five_percent {
    prove rest.count(p_value => p_value * remaining * 20 > certain) == rest.size
  }
}

spec fn is_ascending(p_values: [PValue]) -> Bool {
  every later in 0..p_values.size {
    every earlier in 0..later { p_values[earlier] <= p_values[later] }
  }
}
