import ./helpers { evidence_of, hunted_ledger, tally_of }
import ./invent
import ./ledger { Ledger }
import ./population { Population }
import ./slice { Slice }

test "a win is real if it goes to B, in a slice that has people whom B helps" {
  (for_b, for_a) = (tally_of((30, 100), (60, 100)), tally_of((60, 100), (30, 100)))
  expect is_real(evidence_of(for_b, slice: Slice.of([:japan])), :layout)
  expect not is_real(evidence_of(for_b, slice: Slice.of([:phone])), :layout)
  expect not is_real(evidence_of(for_a, slice: Slice.of([:tablet])), :layout)
  expect not is_real(evidence_of(for_b, slice: Slice.of([:tablet])), :button)
}

test "where B does nothing, 40 slices usually fool a plain 0.05 and seldom fool the page" {
  set_time_limit(2m)
  ledger = hunted_ledger(size: 40)
  var fooled_plain = 0, fooled_page = 0
  for run in 1..=200 {
    review = Review.of(ledger, Population.of(invent.visitors(:button, run)))
    if without_checks(review, :button).mistaken > 0 { fooled_plain += 1 }
    if with_checks(review, :button).mistaken > 0 { fooled_page += 1 }
  }

  // A risk of 5% would give 10 runs, with a standard deviation of 3.
  expect fooled_plain > 140 and 1 <= fooled_page <= 16
}

// README.md and the truth's dialog quote this. Holm's 5% doesn't cover a list that stops at a win.
test "where B does nothing, a hunt ends in a false win in about one run of nine" {
  set_time_limit(3m)
  all = hunted_ledger()
  var fooled = 0
  for run in 1..=200 {
    population = Population.of(invent.visitors(:button, run))
    var hunted = Ledger()
    for finding in Review.of(all, population).findings[1..] {
      hunted.examine(finding.evidence.slice)
      if finding.evidence.looks_like_a_win() { break }
    }

    if with_checks(Review.of(hunted, population), :button).mistaken > 0 { fooled += 1 }
  }

  // One in nine would give 22 runs, with a standard deviation of 4.4.
  expect 14 <= fooled <= 30
}

test "where B does nothing, a retest seldom confirms the luckiest of all a hunt's slices" {
  set_time_limit(3m)
  all = hunted_ledger()
  var fooled = 0
  for run in 1..=200 {
    first = Population.of(invent.visitors(:button, run))
    luckiest = retest.candidates(Review.of(all, first)).min_by(it => it.p_value()) else continue
    fresh = Population.of(invent.visitors(:button, run + 10_000))
    fooled += by_retest(Retest.of([luckiest.slice], first, fresh), :button).mistaken
  }

  // The same version has to win, so the risk is 2.5%: 5 runs, with a standard deviation of 2.2.
  expect 1 <= fooled <= 10
}
