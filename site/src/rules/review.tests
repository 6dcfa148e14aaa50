import ./helpers { evidence_of, level, lopsided_win, small_win, tally_of, visitors_on, wide_win }
import ./invent
import ./population { Visitor }
import ./tally { Tally }

const narrow_win = tally_of((300, 1000), (350, 1000))  // Its p-value is 0.017.

fn verdicts(tallies: [Tally]) -> List<Verdict> {
  evidence = tallies.map(tally => evidence_of(tally))
  Review.weighing(evidence, (_, _) => :plain).findings.map(it => it.verdict)
}

test "a narrow win is lost to the third slice, and a wide one isn't" {
  expect verdicts([narrow_win, level]) == [:wins(:b, :plain), :unclear]
  expect verdicts([narrow_win, level, level]) == [:short_of_bar, :unclear, :unclear]
  expect verdicts([wide_win, level, level])[0] == :wins(:b, :plain)
}

test "the winner has the higher rate, and not the most buyers" {
  expect verdicts([tally_of((60, 100), (61, 140))]) == [:wins(:a, :plain)]
}

test "level rates have no winner, and get the p-value that the z-test would give" {
  tied = evidence_of(tally_of((330, 990), (350, 1050)))
  expect judge(tied, 1, (_, _) => :plain) == :unclear
  expect tied.p_value() == holm.certain and tied.estimate?.p_value() == holm.certain
}

test "a slice with no verdict keeps its share, though a winner gives its own up" {
  expect verdicts([narrow_win, level, wide_win])[0] == :wins(:b, :plain)
  expect verdicts([narrow_win, level, lopsided_win])
    == [:short_of_bar, :unclear, :withheld(:lopsided)]
}

test "each obstacle stops even a wide win" {
  expect judge(evidence_of(wide_win, slice: Slice.of([:hurried])), 1, (_, _) => :plain)
    == :withheld(:behavior)
  lopsided = Assignment { overall: lopsided_win, faulty: none }
  expect judge(Evidence.of(Slice.of([:may]), wide_win, lopsided), 1, (_, _) => :plain)
    == :withheld(:lopsided_overall)
  expect verdicts([small_win]) == [:withheld(:too_few)]
}

// Its phones are split 9,460 to 8,379, and everyone 19,637 to 19,022, which just passes.
test "a run that loses visitors on phones has no winner, even if its total hides that" {
  var ledger = Ledger()
  ledger.examine(Slice.of([:phone]))
  ledger.examine(Slice.of([:phone, :india]))
  review = Review.of(ledger, Population.of(invent.visitors(:one_page, 1719)))
  expect review.findings.map(it => it.evidence.tally.is_lopsided()) == [false, true, false]
  expect review.winners().size == 0
}

test "the history has the bar after each slice" {
  evidence = [level, narrow_win, level, wide_win].map(it => evidence_of(it))
  expect Review.weighing(evidence, (_, _) => :plain).history() == [1, 1, 3, 3]
}

fn review_after(picks: [List<Segment>], visitors: [Visitor]) -> Review {
  var ledger = Ledger()
  for picked in picks { ledger.examine(Slice.of(picked)) }
  Review.of(ledger, Population.of(visitors))
}

// Phone fades, Germany doesn't clearly, and Germany in January is too small to check.
const timer_wins: List<List<Segment>> = [[:phone], [:germany], [:germany, :january]]
const timer_marks = [Mark.fades, :fades, :may_fade, :may_fade]

test "a win is marked by its own slice's fading, or else by the whole experiment's" {
  review = review_after(timer_wins, invent.visitors(:timer, 1))
  expect review.findings.map(it => it.verdict) == timer_marks.map(it => Verdict.wins(:b, it))
}

test "with the versions swapped, A's wins get the same marks" {
  swapped = invent.visitors(:timer, 1)
    .map(it => Visitor { ..it, version: if it.version == :a { :b } else { :a } })
  review = review_after(timer_wins, swapped)
  expect review.findings.map(it => it.verdict) == timer_marks.map(it => Verdict.wins(:a, it))
}

test "with the days reversed, the marks go and nothing else changes" {
  visitors = invent.visitors(:timer, 1)
  picks = timer_wins + [[Segment.india]]
  marked = review_after(picks, visitors)
  plain = review_after(picks, visitors.map(it => Visitor { ..it, day: 27 - it.day }))
  expect Set.of(plain.findings.filter_map(it => it.verdict.mark())) == Set.of([Mark.plain])
  expect plain.correction == marked.correction
  expect plain.winners() == marked.winners()
}

test "a slice that fades is marked alone, if the whole experiment doesn't fade" {
  visitors = visitors_on(:phone, 50, 30) + visitors_on(:tablet, 30, 50)
  review = review_after([[:phone], [:tablet]], visitors)
  expect review.findings.filter_map(it => it.verdict.mark()) == [:plain, :fades, :plain]
}

test "the other version's fading lead doesn't mark a win, or hide that the winner's may fade" {
  (tablets, marks) = each(
    (visitors_on(:tablet, 30, 30), [Verdict.wins(:b, :plain), :wins(:b, :plain)]),
    (visitors_on(:tablet, 90, 10), [Verdict.wins(:b, :fades), :wins(:b, :may_fade)]),
  )

  review = review_after([[:phone]], visitors_on(:phone, 15, 45) + tablets)
  expect review.findings.map(it => it.verdict) == marks
}
