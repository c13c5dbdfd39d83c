test "the first unknown changes most slowly from one combination to the next" {
  unknowns = [1, 0, 2].map(span => Unknown { slot: 0, price: 7, unit_weight: 1, span })
  expect values_of(unknowns, [100, 10, 1]) == [0, 1, 2, 100, 101, 102]
  expect extras_of(unknowns, 2) == [0, 1, 2, 0, 1, 2]
  expect sums_of(unknowns)[5] == Remainder { paid: 21, weight: 3 }
}
