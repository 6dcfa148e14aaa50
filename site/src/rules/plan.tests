test "a track record counts the retests that had the slice, and one version's confirmations" {
  (phone, may) = (Slice.only(:phone), Slice.only(:may))
  plans = [
    Plan { slices: [phone], confirmed: [Version.b] },
    Plan { slices: [may, phone], confirmed: [Version.b, Version.a] },
    Plan { slices: [phone, may], confirmed: [Version.b, none] },
    Plan { slices: [may, phone], confirmed: [Version.a, none] },
    Plan { slices: [may], confirmed: [Version.b] },
  ]

  expect TrackRecord.of(phone, :b, plans) == TrackRecord { confirmations: 2, retests: 4 }
  expect TrackRecord.of(phone, :a, plans) == TrackRecord { confirmations: 1, retests: 4 }
  expect TrackRecord.of(Slice.everyone(), :b, plans).retests == 0
}

expect json.try_decode<Plan>(`{"slices": [{"left_out": []}], "confirmed": ["a"]}`) is not none
expect json.try_decode<Plan>(`{"slices": [{"left_out": []}], "confirmed": []}`) is none
