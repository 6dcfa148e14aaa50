import ./estimate { Estimate }
import ./population { Population }
import ./slice { Slice }

// Whether the truth is within three standard errors of what a slice shows.
fn is_about(population: Population, picked: [Segment], truth: F64) -> Bool {
  found = Estimate.of(population.tally(Slice.of(picked))) else return false
  found.difference.is_near(truth, 3.0 * found.standard_error)
}

test "a run always has the same visitors, and another run has others" {
  expect visitors(:button, 1) == visitors(:button, 1)
  expect visitors(:button, 1) != visitors(:button, 2)
}

test "the roomy layout helps on tablets alone" {
  population = Population.of(visitors(:layout, 1))
  expect is_about(population, [:tablet], 0.06)
  expect is_about(population, [:phone, :desktop], 0.0)
}

test "the one-page checkout loses visitors on phones alone" {
  population = Population.of(visitors(:one_page, 1))
  expect population.tally(Slice.of([:phone])).is_lopsided()
  expect not population.tally(Slice.of([:desktop, :tablet])).is_lopsided()
}

test "the promo box seems to help code users, though it helps nobody" {
  population = Population.of(visitors(:promo_box, 1))
  expect is_about(population, [], 0.0)

  // Keen people buy 40 points more often, and are 70% of B's code users against 50% of A's.
  expect is_about(population, [:used_code], 0.08)
}
