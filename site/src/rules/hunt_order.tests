test "each slice to try is new, none depends on behavior, and they run out" {
  var ledger = Ledger()
  while next_to_try(ledger) is some(slice) {
    expect not ledger.slices.has(slice) and not slice.depends_on_behavior()
    ledger.examine(slice)
  }

  expect ledger.slices.size == 1 + (3 + 6 + 12) + (3 * 6 + 3 * 12 + 6 * 12)
}
