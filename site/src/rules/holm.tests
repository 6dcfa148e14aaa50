type Thousandths = Int where 0 <= it <= 70

fn from_thousandths(numbers: [Int]) -> List<PValue> { numbers.map(it => PValue(it * 1_000_000)) }

test "the textbook example has two findings" {
  p_values = from_thousandths([10, 40, 30, 5])
  expect count_shares(p_values) == 2
  expect p_values.map(it => clears(it, 2)) == [true, false, false, true]
  expect adjust(p_values) == from_thousandths([30, 60, 60, 20])
}

test "a finding is lost as the list grows" {
  expect clears(20_000_000, count_shares(from_thousandths([20, 900])))
  expect not clears(20_000_000, count_shares(from_thousandths([20, 900, 700])))
}

test "ties, exact limits and an empty list" {
  expect count_shares(from_thousandths([30, 30])) == 2
  expect count_shares(from_thousandths([25, 50])) == 1
  expect clears(five_percent, 1) and not clears(five_percent + 1, 1)
  expect count_shares([]) == 1
  expect adjust(from_thousandths([600, 700])) == [certain, certain]
}

test "the single bar and the adjusted p-values agree with Holm's walk" (
  numbers: List<Thousandths>,
) {
  p_values = from_thousandths(numbers.map(it => Int(it)))
  var findings = List<PValue>()
  for rank, p_value in p_values.sorted() {
    if F64(p_value) > 5e7 / F64(p_values.size - rank) { break }
    findings.push(p_value)
  }

  (shares, adjusted) = (count_shares(p_values), adjust(p_values))
  for position, p_value in p_values {
    expect clears(p_value, shares) == findings.has(p_value)
    expect (adjusted[position] <= five_percent) == findings.has(p_value)
  }
}

test "an adjusted p-value is the largest step of the walk up to it" (numbers: List<u8>) {
  p_values = from_thousandths(numbers.map(it => Int(it)))
  adjusted = adjust(p_values)
  steps = Map.of(p_values, step => (step, step * p_values.count(it => it >= step)))
  for position, p_value in p_values {
    largest = steps.filter((step, _) => step <= p_value).values().max()
    expect largest.map(it => min(it, certain)) == Int(adjusted[position])
  }
}
