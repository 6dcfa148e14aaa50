import ./holm { PValue, certain }
import ./tally { Tally }

// B's rate of buying less A's, and how unsure that is.
pub data Estimate { difference: F64, standard_error: F64 }

pub data Interval { low: F64, high: F64 }

// It's none if there are too few visitors to say.
pub fn Estimate.of(tally: Tally) -> Estimate? {
  if not tally.is_large_enough() { return none }

  (a, b) = (try tally.a.rate(), try tally.b.rate())
  variance = a * (1.0 - a) / F64(tally.a.visitors) + b * (1.0 - b) / F64(tally.b.visitors)
  Estimate { difference: b - a, standard_error: variance.sqrt() }
}

// It's two-sided, and rounded up so that rounding can't make a finding.
pub fn Estimate.p_value(self) -> PValue {
  chance = chance_beyond(@difference.abs() / @standard_error)
  (chance * F64(certain)).ceil().to_int_clamped(0, certain)
}

// The interval that misses the truth in one share of 5% of experiments. With one share it's the
// usual 95% interval. It leaves out zero just when the p-value clears the same bar.
pub fn Estimate.interval(self, shares: Size = 1) -> Interval {
  @within(errors_needed(0.05 / F64(shares)))
}

pub fn Estimate.within(self, errors: F64) -> Interval {
  margin = errors * @standard_error
  Interval { low: @difference - margin, high: @difference + margin }
}

// A draw lands less than this many standard errors below the truth four times in five.
const errors_for_power = 0.8416

// The smallest difference that a sample like this would find four times in five, with one share.
pub fn Estimate.smallest_found(self, shares: Size) -> F64 {
  (errors_needed(0.05 / F64(shares)) + errors_for_power) * @standard_error
}

// How far the interval gets from zero.
pub fn Interval.reach(self) -> F64 { max(@low.abs(), @high.abs()) }

// The chance of landing this many standard errors from the truth, on either side.
fn chance_beyond(errors: F64) -> F64 { (errors / 2.0.sqrt()).erfc() }

// Inverts `chance_beyond` by bisection.
fn errors_needed(chance: F64) -> F64 {
  var low = 0.0, high = 10.0
  for _ in 0..40 {
    middle = (low + high) / 2.0
    if chance_beyond(middle) > chance { low = middle } else { high = middle }
  }

  high
}
