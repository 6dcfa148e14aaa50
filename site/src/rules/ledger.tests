test "a slice counts once, however it's reached" {
  var ledger = Ledger()
  ledger.examine(ledger.current().clicking(:phone))
  ledger.examine(ledger.current().clicking(:japan))
  ledger.examine(Slice.of([:japan]))
  expect ledger.slices.size == 4

  ledger.examine(ledger.current().clicking(:phone))
  expect (ledger.slices.size, ledger.position) == (4, 2)
}

test "clearing the filters keeps the list" {
  var ledger = Ledger()
  ledger.examine(Slice.of([:tablet]))
  ledger.examine(Slice.everyone())
  expect ledger.slices == [Slice.everyone(), Slice.of([:tablet])]
  expect ledger.current() == Slice.everyone()
}
