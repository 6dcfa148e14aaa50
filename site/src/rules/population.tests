import ./invent

test "cohorts add up to the same as counting visitors one by one" {
  visitors = invent.visitors(:one_page, 1)
  population = Population.of(visitors)
  slice = Slice.of([:phone, :tablet, :india, :lingered])
  chosen = visitors.filter(
    it => it.profile.device != :desktop
      and it.profile.country == :india
      and it.profile.pace == :lingered
  )

  expect population.tally(Slice.everyone()) == count(visitors)
  expect population.tally(slice) == count(chosen)
  expect population.tally_by_period(slice)
    == (count(chosen.filter(it => it.day < 7)), count(chosen.filter(it => it.day >= 7)))
  expect population.tally_by_day(slice)
    == List.filled_by(28, day => count(chosen.filter(it => it.day == day)))
}

fn count(visitors: [Visitor]) -> Tally {
  Tally { a: count_group(visitors, :a), b: count_group(visitors, :b) }
}

fn count_group(visitors: [Visitor], version: Version) -> Group {
  group = visitors.filter(it => it.version == version)
  Group { visitors: u32(group.size), buyers: u32(group.count(it => it.has_bought)) }
}
