import json { Json }
import ./segments { Facet, Profile, Segment }

// A choice of visitors. It's kept as the set of segments that it leaves out, so that a slice has
// only one form: the order of the clicks is lost, and picking every bar equals picking none.
pub type Slice { left_out: Set<Segment> }
  claim every facet in Facet.all {
    any kept in Segment.all { kept.facet == facet and not @left_out.has(kept) }
  }

pub Slice is Json

pub fn Slice.everyone() -> Slice {
  claim every segment: Segment { result.keeps(segment) }

  Slice { left_out: Set() }
}

pub fn Slice.keeps(self, segment: Segment) -> Bool { not @left_out.has(segment) }

pub fn Slice.admits(self, profile: Profile) -> Bool {
  @keeps(profile.device)
    and @keeps(profile.country)
    and @keeps(profile.signup)
    and @keeps(profile.promo)
    and @keeps(profile.pace)
}

pub fn Slice.filters_by(self, facet: Facet) -> Bool {
  Segment.all.any(segment => segment.facet == facet and not @keeps(segment))
}

pub fn Slice.depends_on_behavior(self) -> Bool {
  Segment.all.any(segment => segment.facet.is_after_assignment and not @keeps(segment))
}

// The segments that a facet is narrowed to. There are none if it isn't filtered.
pub fn Slice.picked(self, facet: Facet) -> List<Segment> {
  if @filters_by(facet) { facet.segments().filter(segment => @keeps(segment)) } else { [] }
}

// Replaces one facet's filter. Picking none of its segments removes the filter.
pub fn Slice.picking(self, facet: Facet, picked: [Segment]) -> Slice {
  spec picks_none = every segment in picked { segment.facet != facet }
  claim every segment: Segment {
    result.keeps(segment)
      == if segment.facet == facet { picks_none or picked.has(segment) } else { @keeps(segment) }
  }

  var left_out = @left_out.filter(segment => segment.facet != facet)
  prove any kept in Segment.all { kept.facet == facet }
  if picked.first_where(segment => segment.facet == facet) is some(first) {
    left_out.extend(facet.segments().filter(segment => not picked.has(segment)))
    prove not left_out.has(first)
  }

  prove every other: Segment {
    other.facet == facet or left_out.has(other) == @left_out.has(other)
  }

  Slice { left_out }
}

// A plain click picks just this segment of its facet, and a second click lets go of it.
pub fn Slice.clicking(self, segment: Segment) -> Slice {
  if @picked(segment.facet) == [segment] { return @picking(segment.facet, []) }
  @picking(segment.facet, [segment])
}

// Adds a segment to those that are picked, or takes it away.
pub fn Slice.toggling(self, segment: Segment) -> Slice {
  var picked = @picked(segment.facet)
  if picked.has(segment) { picked.retain(other => other != segment) } else { picked.push(segment) }
  @picking(segment.facet, picked)
}

pub fn Slice.only(segment: Segment) -> Slice {
  claim every other: Segment {
    result.keeps(other) == (other == segment or other.facet != segment.facet)
  }

  Slice.everyone().picking(segment.facet, [segment])
}

pub fn Slice.of(picked: [Segment]) -> Slice {
  var slice = Slice.everyone()
  for facet in Facet.all { slice = slice.picking(facet, picked) }
  slice
}

// It's none if that would leave out all of a facet's segments.
pub fn Slice.leaving_out(left_out: [Segment]) -> Slice? {
  claim every slice: Slice {
    if (every segment: Segment { slice.keeps(segment) == not left_out.has(segment) }) {
      result == slice
    }
  }

  for facet in Facet.all {
    if facet.segments().all(segment => left_out.has(segment)) { return none }
  }

  Slice { left_out: Set.of(left_out) }
}

// Nobody is left out of "everyone", and one bar's slice has just the visitors in that bar.
pub proof fn a_bar_admits_its_own(segment: Segment, profile: Profile) {
  claim Slice.everyone().admits(profile)
  claim Slice.only(segment).admits(profile)
    == [profile.device, profile.country, profile.signup, profile.promo, profile.pace].has(segment)
}

// Two slices are equal exactly when no possible visitor is in one and not in the other.
pub proof fn same_visitors_same_slice(first: Slice, second: Slice) {
  claim (first == second)
    == every profile: Profile { first.admits(profile) == second.admits(profile) }

  if first == second { return }
  segment = Segment.all.first_where(it => first.keeps(it) != second.keeps(it)) else return
  if first.keeps(segment) {
    tell_apart(first, second, segment)
  } else {
    tell_apart(second, first, segment)
  }
}

proof fn tell_apart(wider: Slice, narrower: Slice, segment: Segment) {
  require wider.keeps(segment) and not narrower.keeps(segment)
  claim any profile: Profile { wider.admits(profile) and not narrower.admits(profile) }

  visitor = Profile {
    device: wider.example(:device, segment),
    country: wider.example(:country, segment),
    signup: wider.example(:signup, segment),
    promo: wider.example(:promo, segment),
    pace: wider.example(:pace, segment),
  }

  prove wider.admits(visitor) and not narrower.admits(visitor)
}

// One of the facet's segments that the slice keeps, which is `preferred` if it can be.
spec fn Slice.example(self, facet: Facet, preferred: Segment) -> Segment {
  claim result.facet == facet
  claim if preferred.facet == facet { result == preferred } else { @keeps(result) }

  if preferred.facet == facet { return preferred }
  Segment.all.first_where(it => it.facet == facet and @keeps(it)) else preferred
}
