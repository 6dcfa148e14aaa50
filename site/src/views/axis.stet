// An axis for differences, which has zero in its middle. Places on it are percentages.

import ../rules/estimate { Interval }

pub data Axis { reach: F64 }

const round_reaches = [0.02, 0.04, 0.08, 0.12, 0.2, 0.3, 0.5]

pub fn Axis.covering(reach: F64) -> Axis {
  Axis { reach: round_reaches.first_where(it => it >= reach) else 1.0 }
}

pub fn Axis.place(self, difference: F64) -> F64 { (50.0 + 50.0 * difference / @reach).round_to(2) }

pub fn Axis.length(self, interval: Interval) -> F64 {
  (@place(interval.high) - @place(interval.low)).round_to(2)
}

pub fn Axis.ticks(self) -> List<F64> { [-1.0, -0.5, 0.0, 0.5, 1.0].map(it => it * @reach) }

expect Axis.covering(0.03).place(-0.01) == 37.5
expect Axis.covering(0.04).length(Interval { low: -0.01, high: 0.03 }) == 50.0
