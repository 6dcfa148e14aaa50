import ./rules/marks { Mark }
import ./rules/tally { Group }

expect [0.0123, -0.0456, -0.0004].map(it => points(it)) == ["+1.2", "−4.6", "0.0"]
expect [chance(holm.certain), chance(244_100_000), chance(17_900_000)] == ["1.0", "0.24", "0.018"]
expect [chance(10_000), chance(9999)] == ["0.000010", "<0.00001"]
expect bar(Correction.of(List<PValue>.filled(12, holm.certain))) == "0.0042"

test adjusted_chance {
  49_999_999 => "0.050"
  50_000_000 => "0.050"
  50_000_001 => "0.050000001"
  50_400_000 => "0.0504"
  50_600_000 => "0.051"
}

test "a listed p-value reads as 0.05 or less just when it is" (offset: i16) {
  exact = holm.five_percent + Int(offset) * each(1, 30, 1000)
  for written in [adjusted_chance(exact), own_chance(exact, Correction.of([exact, holm.certain]))] {
    expect (number_in(written) <= 0.05) == (offset <= 0)
  }
}

fn number_in(written: Str) -> F64 {
  written.replace("−", "-").replace("%", "").to_float() else panic("{written} isn't a number")
}

test "a p-value reads as within the written bar just when it clears it" (
  others: u8,
  offsets: (i16, i16, i16),
) {
  // Each of the three is near a bar that Holm's walk could stop at.
  untested = List<PValue>.filled(Int(others) * each(1, 2), holm.certain)
  (first, second, third) = offsets
  step = each(1, 40)
  near = [first, second, third].map(
    it => PValue((holm.five_percent / (untested.size + 2) + Int(it) * step).abs())
  )

  correction = Correction.of(near + untested)
  for exact in near.filter(it => it >= 10_000) {
    seems_to_clear = number_in(own_chance(exact, correction)) <= number_in(bar(correction))
    expect seems_to_clear == holm.clears(exact, correction.shares)
  }
}

test "a split reads as outside the fair range just when it's lopsided" (size: u16) {
  // The gap is within a few visitors of the limit.
  fewer = u32(size) + 20
  gap = (5.4 + (21.656 * F64(fewer)).sqrt()).to_int_clamped(0, 9999) + each(-2..=2)
  (small, large) = (Group { visitors: fewer }, Group { visitors: fewer + u32(gap) })
  tally = each(Tally { a: small, b: large }, Tally { a: large, b: small })

  written = split(tally)
  for share in [written.a, written.b] {
    is_inside = number_in(written.least) <= number_in(share) <= number_in(written.most)
    expect is_inside == not tally.is_lopsided()
  }
}

test "an interval reads as reaching zero just when it does" (offset: i16) {
  end = F64(offset) * each(1e-9, 1e-6)
  interval = each(Interval { low: end, high: 0.2 }, Interval { low: -0.2, high: end })
  ends = range(interval).split_text(" to ").list().map(number_in)
  expect (ends[0] <= 0.0 <= ends[1]) == (interval.low <= 0.0 <= interval.high)
}

expect slice_name(Slice.of([:japan, :tablet, :phone])) == "Phone or Tablet · Japan"
expect slice_name(Slice.of([:march, :april, :may, :december])) == "Signed up Mar–May, Dec"

expect lost_wins([Slice.of([:may]), Slice.of([:usa])]).contains("2 slices no longer have")

test "a win for A is worded and colored as one for B is" (mark: Mark) {
  (for_a, for_b) = (Verdict.wins(:a, mark), Verdict.wins(:b, mark))
  expect verdict_name(for_a) == verdict_name(for_b).replace("B", "A")
  expect headline(for_a) == headline(for_b).replace("B", "A")
  expect tone(for_a) == tone(for_b)
}
