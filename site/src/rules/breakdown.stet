// What a facet's chart shows.

import ./population { Population }
import ./review { Review, Verdict }
import ./segments { Facet, Segment }
import ./slice { Slice }

// The lengths are percentages of the chart's longest. There's only a verdict if the bar's slice has
// already been examined.
pub data Bar {
  segment: Segment,
  visitors: Int,
  length_a: F64,
  length_b: F64,
  is_picked: Bool,
  verdict: Verdict?,
}

// A chart follows every filter but its own, so each bar stands for the slice that picking it gives.
pub fn bars(facet: Facet, slice: Slice, population: Population, review: Review) -> List<Bar> {
  segments = facet.segments()
  slices = segments.map(segment => slice.picking(facet, [segment]))
  tallies = slices.map(it => population.tally(it))
  longest = tallies.map(it => max(it.a.visitors, it.b.visitors)).max() else 0

  List.filled_by(segments.size, i => Bar {
    segment: segments[i],
    visitors: tallies[i].visitors(),
    length_a: length(tallies[i].a.visitors, longest),
    length_b: length(tallies[i].b.visitors, longest),
    is_picked: slice.picked(facet).has(segments[i]),
    verdict: review.findings.first_where(it => it.evidence.slice == slices[i])?.verdict,
  })
}

fn length(visitors: u32, longest: u32) -> F64 {
  (100.0 * F64(visitors) / F64(max(longest, 1))).round_to(1)
}

expect length(0, 0) == 0.0
