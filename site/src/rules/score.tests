import ./helpers { tally_of }
import ./slice { Slice }

test "a win is real if it goes to B, in a slice that has people whom B helps" {
  (for_b, for_a) = (tally_of((30, 100), (60, 100)), tally_of((60, 100), (30, 100)))
  expect is_real(Evidence.of(Slice.of([:japan]), for_b, for_b), :layout)
  expect not is_real(Evidence.of(Slice.of([:phone]), for_b, for_b), :layout)
  expect not is_real(Evidence.of(Slice.of([:tablet]), for_a, for_a), :layout)
  expect not is_real(Evidence.of(Slice.of([:tablet]), for_b, for_b), :button)
}
