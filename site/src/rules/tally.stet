// Counts of visitors and buyers, and the checks that need nothing else.

import json { Json }

// With fewer than these in either version, the normal approximation can't be trusted.
pub const least_visitors = 100
pub const least_of_each_outcome = 10

pub type Version = a | b
pub Version is Json

pub fn Version.label(self) -> Str {
  if self == :a { "A" } else { "B" }
}

// The visitors who got one version.
pub data Group { visitors: u32 = 0, buyers: u32 = 0 } where buyers <= visitors

pub data Tally { a: Group = Group {}, b: Group = Group {} }

pub fn Group.plus(self, other: Group) -> Group {
  Group { visitors: @visitors + other.visitors, buyers: @buyers + other.buyers }
}

pub fn Group.rate(self) -> F64? {
  if @visitors == 0 { none } else { F64(@buyers) / F64(@visitors) }
}

fn Group.is_large_enough(self) -> Bool {
  @visitors >= least_visitors and min(@buyers, @visitors - @buyers) >= least_of_each_outcome
}

pub fn Tally.add(edit self, other: Tally) {
  @a = @a.plus(other.a)
  @b = @b.plus(other.b)
}

pub fn Tally.visitors(self) -> Int { Int(@a.visitors) + @b.visitors }

pub fn Tally.difference(self) -> F64? { (try @b.rate()) - (try @a.rate()) }

// The version with the higher rate of buying, or A if they're level.
pub fn Tally.leader(self) -> Version {
  if u64(@b.buyers) * @a.visitors > u64(@a.buyers) * @b.visitors { :b } else { :a }
}

pub fn Tally.is_level(self) -> Bool { u64(@b.buyers) * @a.visitors == u64(@a.buyers) * @b.visitors }

pub fn Tally.is_large_enough(self) -> Bool { @a.is_large_enough() and @b.is_large_enough() }

// A fair coin gives a chi-squared above 10.828 once in a thousand times, which is the usual limit
// for a sample ratio mismatch.
const chi_squared_thousandths = 10_828

pub fn Tally.is_lopsided(self) -> Bool {
  gap = i128(@a.visitors) - @b.visitors
  gap * gap * 1000 > chi_squared_thousandths * @visitors()
}

// A fair coin strays by five standard deviations less than once in a million times, so every
// segment can be checked without raising false alarms.
pub fn Tally.is_far_beyond_chance(self) -> Bool {
  gap = i128(@a.visitors) - @b.visitors
  gap * gap > 25 * @visitors()
}

// How far from a half either version's share may be, before it's lopsided.
pub fn Tally.fair_margin(self) -> F64 {
  chi_squared = F64(chi_squared_thousandths) / 1000.0
  min((chi_squared / F64(max(@visitors(), 1))).sqrt(), 1.0) / 2.0
}

pub spec fn is_ahead(version: Version, tally: Tally) -> Bool {
  if version == :a { sells_more(tally.a, tally.b) } else { sells_more(tally.b, tally.a) }
}

// Compares two rates of buying exactly, as fractions.
spec fn sells_more(group: Group, other: Group) -> Bool {
  group.buyers * other.visitors > other.buyers * group.visitors
}
