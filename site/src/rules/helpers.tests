import ./tally { Group, Tally }

// Each pair has a version's buyers, and then its visitors.
pub fn tally_of(a: (u32, u32), b: (u32, u32)) -> Tally {
  Tally { a: Group { buyers: a.0, visitors: a.1 }, b: Group { buyers: b.0, visitors: b.1 } }
}
