expect [0.0123, -0.0456, -0.0004].map(it => points(it)) == ["+1.2", "−4.6", "0.0"]
expect [chance(holm.certain), chance(244_100_000), chance(17_900_000)] == ["1.0", "0.24", "0.018"]
expect [chance(10_000), chance(9999), bar(12)] == ["0.000010", "<0.00001", "0.0042"]

test listed_chance {
  49_999_999 => "0.050"
  50_000_000 => "0.050"
  50_000_001 => "0.050000001"
  50_400_000 => "0.0504"
  50_600_000 => "0.051"
}

test "a listed p-value reads as 0.05 or less just when it is" (offset: i16) {
  exact = holm.five_percent + Int(offset) * each(1, 30, 1000)
  printed = listed_chance(exact).to_float() else panic("it's a number")
  expect (printed <= 0.05) == (offset <= 0)
}

expect slice_name(Slice.of([:japan, :tablet, :phone])) == "Phone or Tablet · Japan"
expect slice_name(Slice.of([:march, :april, :may, :december])) == "Signed up Mar–May, Dec"

expect lost_wins([Slice.of([:may]), Slice.of([:usa])]).contains("2 slices no longer have")
