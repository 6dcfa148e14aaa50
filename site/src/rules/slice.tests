const ana = Profile {
  device: :phone,
  country: :brazil,
  signup: :may,
  promo: :no_code,
  pace: :hurried,
}

test "segments of one facet widen a slice, and those of another narrow it" {
  expect Slice.everyone().admits(ana)
  expect Slice.of([:phone, :tablet]).admits(ana)
  expect Slice.of([:phone, :brazil, :may, :no_code, :hurried]).admits(ana)
  expect not Slice.of([:tablet, :brazil]).admits(ana)
  expect not Slice.of([:phone, each(Segment.japan, :june, :used_code, :lingered)]).admits(ana)
}

test "the order of the clicks makes no difference" {
  one_way = Slice.everyone().clicking(:phone).toggling(:tablet).clicking(:japan)
  expect one_way == Slice.everyone().clicking(:japan).clicking(:tablet).toggling(:phone)
}

test "picking every segment is the same as picking none" {
  expect Slice.of([:phone, :desktop]).toggling(:tablet) == Slice.everyone()
  expect not Slice.of([:used_code, :no_code]).depends_on_behavior()
}

test "a click replaces its facet's filter, and a second click removes it" {
  slice = Slice.of([:phone, :tablet, :japan])
  expect slice.clicking(:phone) == Slice.of([:phone, :japan])
  expect slice.clicking(:phone).clicking(:phone) == Slice.of([:japan])
  expect slice.toggling(:japan) == Slice.of([:phone, :tablet])
}

test "only promo codes and pace count as behavior" {
  expect Slice.of([:phone, each(Segment.used_code, :no_code, :hurried, :lingered)])
    .depends_on_behavior()
  expect not Slice.of([:phone, :japan, :may]).depends_on_behavior()
}
