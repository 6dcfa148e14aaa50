import ./helpers { tally_of }

test "a split is lopsided once a fair coin would give it less than once in a thousand times" {
  expect not tally_of((0, 5164), (0, 4836)).is_lopsided()
  expect tally_of((0, 5165), (0, 4835)).is_lopsided()
  expect tally_of((0, 4835), (0, 5165)).is_lopsided()
  expect tally_of((0, 5000), (0, 5000)).fair_margin().is_near(0.016453, 1e-6)
  expect not Tally {}.is_lopsided()
}

test "each version needs enough visitors, buyers and people who didn't buy" {
  expect tally_of((10, 100), (90, 100)).is_large_enough()
  expect not tally_of((50, 99), (50, 100)).is_large_enough()
  expect not tally_of((9, 100), (50, 100)).is_large_enough()
  expect not tally_of((50, 100), (91, 100)).is_large_enough()
}
