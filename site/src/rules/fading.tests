import ./helpers { tally_of }

// A sells to 300 of 1,000 on every day, and B to these many.
fn periods(early: u32, late: u32) -> Periods {
  tallies =
    (tally_of((2100, 7000), (7 * early, 7000)), tally_of((6300, 21_000), (21 * late, 21_000)))
  Periods.of(tallies) else panic("there are enough visitors")
}

test "the first seven days are compared with the rest" {
  expect periods(380, 310).early.difference.is_near(0.08, 1e-12)
  expect periods(380, 310).late.difference.is_near(0.01, 1e-12)
}

test "a gain or a loss that wears off is fading" {
  expect periods(380, 300).is_fading() and periods(380, 340).is_fading()
  expect periods(220, 300).is_fading()
}

test "a difference that lasts, grows or starts late isn't fading" {
  expect not periods(380, each(380, 370, 450)).is_fading()
  expect not periods(301, 220).is_fading()
}

// The drop's standard error is 0.05.
fn fades(early: F64, late: F64) -> Bool {
  Periods {
    early: Estimate { difference: early, standard_error: 0.04 },
    late: Estimate { difference: late, standard_error: 0.03 },
  }.is_fading()
}

test "the early difference and the drop each have to reach the 1% level" {
  expect fades(2.58 * 0.04, -0.1) and not fades(2.57 * 0.04, -0.1)
  expect fades(2.58 * 0.05, 0.0) and not fades(2.57 * 0.05, 0.0)
}

expect Periods.of((tally_of((28, 98), (35, 98)), tally_of((84, 294), (105, 294)))) is none
