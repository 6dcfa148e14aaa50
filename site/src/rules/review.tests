import ./helpers { tally_of }
import ./invent

const level = tally_of((300, 1000), (300, 1000))
const narrow_win = tally_of((300, 1000), (350, 1000))  // Its p-value is 0.017.
const wide_win = tally_of((300, 1000), (450, 1000))
const lopsided_win = tally_of((300, 1000), (400, 800))

fn verdicts(tallies: [Tally]) -> List<Verdict> {
  evidence = tallies.map(tally => Evidence.of(Slice.everyone(), tally, level))
  Review.weighing(evidence).findings.map(it => it.verdict)
}

test "a narrow win is lost to the third slice, and a wide one isn't" {
  expect verdicts([narrow_win, level]) == [:b_wins, :unclear]
  expect verdicts([narrow_win, level, level]) == [:short_of_bar, :unclear, :unclear]
  expect verdicts([wide_win, level, level])[0] == :b_wins
}

test "the winner has the higher rate, and not the most buyers" {
  expect verdicts([tally_of((60, 100), (61, 140))]) == [:a_wins]
}

test "level rates have no winner, and get the p-value that the z-test would give" {
  tied = Evidence.of(Slice.everyone(), tally_of((330, 990), (350, 1050)), level)
  expect judge(tied, 1) == :unclear
  expect tied.p_value() == holm.certain and tied.estimate?.p_value() == holm.certain
}

test "a slice with no verdict keeps its share, though a winner gives its own up" {
  expect verdicts([narrow_win, level, wide_win])[0] == :b_wins
  expect verdicts([narrow_win, level, lopsided_win])
    == [:short_of_bar, :unclear, :withheld(:lopsided)]
}

test "each obstacle stops even a wide win" {
  expect judge(Evidence.of(Slice.of([:hurried]), wide_win, level), 1) == :withheld(:behavior)
  expect judge(Evidence.of(Slice.of([:may]), wide_win, lopsided_win), 1)
    == :withheld(:lopsided_overall)
  expect verdicts([tally_of((10, 90), (80, 90))]) == [:withheld(:too_few)]
}

// Its phones are split 9,460 to 8,379, and everyone 19,637 to 19,022, which just passes.
test "a run that loses visitors on phones has no winner, even if its total hides that" {
  var ledger = Ledger()
  ledger.examine(Slice.of([:phone]))
  ledger.examine(Slice.of([:phone, :india]))
  review = Review.of(ledger, Population.of(invent.visitors(:one_page, 1719)))
  expect review.findings.map(it => it.evidence.tally.is_lopsided()) == [false, true, false]
  expect review.winners().size == 0
}

test "the history has the bar after each slice" {
  evidence =
    [level, narrow_win, level, wide_win].map(it => Evidence.of(Slice.everyone(), it, level))
  expect Review.weighing(evidence).history() == [1, 1, 3, 3]
}
