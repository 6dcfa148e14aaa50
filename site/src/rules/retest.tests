import ./helpers { evidence_of, level, lopsided_win, small_win, tally_of, visitors_on, wide_win }
import ./tally { Tally }

const slim_win = tally_of((300, 1000), (345, 1000))  // Its p-value is 0.031, and it reaches +8.6.

fn swapped(tally: Tally) -> Tally { Tally { a: tally.b, b: tally.a } }

// Each pair has a slice's first tally, and then its fresh one.
fn retest_of(pairs: [(Tally, Tally)]) -> Retest {
  first = pairs.map(it => evidence_of(it.0))
  fresh = pairs.map(it => evidence_of(it.1))
  Retest.weighing(first, fresh, (_, _) => :plain)
}

fn outcomes(retest: Retest) -> List<Outcome> { retest.trials.map(it => it.outcome) }

test "a confirmation comes before an overstatement, and depends on the rest of the plan" {
  expect outcomes(retest_of([(wide_win, slim_win)])) == [:confirmed(:b, :plain)]
  expect outcomes(retest_of([(wide_win, slim_win), (slim_win, slim_win)]))
    == [:overstated, :inconclusive]
  expect outcomes(retest_of([(wide_win, slim_win), (slim_win, wide_win)]))
    == [:confirmed(:b, :plain), :confirmed(:b, :plain)]
}

test "a slice that's withheld, tied or reversed has a p-value of 1, and keeps its share" {
  (fresh, outcome) = each(
    (lopsided_win, Outcome.withheld(:lopsided)),
    (small_win, Outcome.withheld(:too_few)),
    (level, Outcome.overstated),
    (swapped(wide_win), Outcome.overstated),
  )

  retest = retest_of([(wide_win, fresh), (slim_win, slim_win)])
  expect retest.correction.p_values[0] == holm.certain and retest.correction.shares == 2
  expect outcomes(retest) == [outcome, :inconclusive]
}

test "a slice that wasn't a finding is never confirmed" {
  first = each(level, lopsided_win, small_win, tally_of((300, 1000), (310, 1000)))
  fresh = each(wide_win, swapped(wide_win))
  expect outcomes(retest_of([(first, fresh)]))[0] is :overstated | :inconclusive
}

// The fresh interval reaches +4.017, and both first differences would be written as +4.0.
test "an overstatement is judged before rounding" {
  expect outcomes(retest_of([(tally_of((3000, 10_000), (3401, 10_000)), level)])) == [:inconclusive]
  expect outcomes(retest_of([(tally_of((3000, 10_000), (3402, 10_000)), level)])) == [:overstated]
}

// Of 1,000 visitors, A always sells to 300, and B to this many more.
type Gain = Int where -120 <= it <= 120

fn gaining(gain: Int) -> Tally { tally_of((300, 1000), (u32(300 + gain), 1000)) }

fn plain_error(gain: Int) -> F64 {
  rate = 0.3 + F64(gain) / 1000.0
  ((0.3 * 0.7 + rate * (1.0 - rate)) / 1000.0).sqrt()
}

fn plain_p_value(first: Int, fresh: Int) -> F64 {
  if first * fresh <= 0 { return 1.0 }
  (F64(fresh.abs()) / 1000.0 / plain_error(fresh) / 2.0.sqrt()).erfc()
}

test "the outcomes agree with a plain reading of the rules" (drawn: List<(Gain, Gain)>) {
  // A gain of 42 either way is enough for a finding.
  gains = drawn.map(it => (if it.0 < 0 { it.0 - 42 } else { it.0 + 42 }, Int(it.1)))
  p_values = gains.map(it => plain_p_value(it.0, it.1))
  var passed = List<F64>()
  for rank, p_value in p_values.sorted() {
    if p_value > 0.05 / F64(p_values.size - rank) { break }
    passed.push(p_value)
  }

  found = outcomes(retest_of(gains.map(it => (gaining(it.0), gaining(it.1)))))
  for position, (first, fresh) in gains {
    toward_leader = F64(if first > 0 { fresh } else { -fresh }) / 1000.0
    expected: Outcome = if passed.has(p_values[position]) {
      :confirmed(if first > 0 { :b } else { :a }, :plain)
    } else if F64(first.abs()) / 1000.0 > toward_leader + 1.959964 * plain_error(fresh) {
      :overstated
    } else {
      :inconclusive
    }

    expect found[position] == expected
  }
}

test "fading marks a confirmation, whether it was in the run or the retest" {
  steady = Population.of(visitors_on(:phone, 45, 45) + visitors_on(:tablet, 45, 45))
  (tablets, marks) = each(
    (visitors_on(:tablet, 30, 50), [Mark.fades, :plain]),
    (visitors_on(:tablet, 45, 45), [Mark.fades, :may_fade]),
  )

  fading_phones = Population.of(visitors_on(:phone, 55, 35) + tablets)
  (first, fresh) = each((steady, fading_phones), (fading_phones, steady))
  retest = Retest.of([Slice.only(:phone), Slice.only(:tablet)], first, fresh)
  expect outcomes(retest) == marks.map(it => Outcome.confirmed(:b, it))
}

test "a confirmation is marked for its own version's lead, whatever the other's did" {
  a_fades = Population.of(visitors_on(:phone, 15, 45))
  (other, mark) =
    each((a_fades, Mark.plain), (Population.of(visitors_on(:phone, 55, 35)), Mark.fades))
  (first, fresh) = each((a_fades, other), (other, a_fades))
  expect outcomes(Retest.of([Slice.only(:phone)], first, fresh)) == [:confirmed(:b, mark)]
}

test "the whole experiment's checks apply to the fresh visitors" {
  first = Population.of(invent.visitors(:layout, 1))
  (number, obstacle) = each((1, Obstacle.lopsided_overall), (1719, Obstacle.lopsided_in(:phone)))
  fresh = Population.of(invent.visitors(:one_page, number))
  expect outcomes(Retest.of([Slice.only(:tablet)], first, fresh)) == [:withheld(obstacle)]
}

test "a biased filter isn't confirmed, however well it repeats" {
  first = Population.of(invent.visitors(:promo_box, 1))
  fresh = Population.of(invent.visitors(:promo_box, 10_001))
  expect outcomes(Retest.of([Slice.only(:used_code)], first, fresh)) == [:withheld(:behavior)]
}

expect fresh_number(Run { experiment: :timer, number: 9999 }) == 19_999
