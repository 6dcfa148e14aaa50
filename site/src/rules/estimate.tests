import ./helpers { tally_of }

// The answers are from Python's statistics.NormalDist.
test "30% of 1,000 against 35% of 1,100" {
  estimate = Estimate.of(tally_of((300, 1000), (385, 1100))) else panic("it's large enough")
  expect estimate.difference.is_near(0.05, 1e-12)
  expect estimate.p_value() == 14323575
  expect estimate.interval().low.is_near(0.0099851, 1e-7)
  expect estimate.interval(shares: 10).high.is_near(0.1073088, 1e-7)
  expect estimate.smallest_found(1).is_near(0.0571971, 1e-7)
  expect estimate.smallest_found(10).is_near(0.0744910, 1e-7)
}

test "there's no estimate without visitors, or without any variation" {
  expect Estimate.of(Tally {}) is none
  expect Estimate.of(tally_of((0, 500), (0, 500))) is none
}

test "an interval leaves out zero just when its p-value clears the bar" (extra: u8, others: u8) {
  tally = tally_of((400, 1000), (300 + u32(extra), 1000))
  estimate = Estimate.of(tally) else panic("it's large enough")
  shares = Int(others) + 1
  interval = estimate.interval(shares: shares)
  expect holm.clears(estimate.p_value(), shares) == (interval.low > 0.0 or interval.high < 0.0)
}
