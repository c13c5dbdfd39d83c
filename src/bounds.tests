// Narrows the first of these grades, which are given as (price, unit weight, span).
fn first_interval(grades: [(Amount, Amount, Amount)], paid: Amount, weight: Amount) -> Interval? {
  unknowns =
    grades.map(((price, unit_weight, span)) => Unknown { slot: 0, price, unit_weight, span })
  remainder = Remainder { paid, weight }
  narrow(Interval { low: 0, high: unknowns[0].span }, bounds_of(unknowns, remainder)[0], remainder)
}

test "a quantity leaves no more money than the later grades can cost" {
  expect first_interval([(10, 0, 9), (7, 0, 5)], 95, 0) == Interval { low: 6, high: 9 }
  expect first_interval([(10, 0, 5), (7, 0, 5)], 86, 0) is none
}

test "the last quantity has to use up both totals" {
  expect first_interval([(10, 2, 9)], 70, 14) == Interval { low: 7, high: 7 }
  expect first_interval([(10, 2, 9)], 71, 14) is none
  expect first_interval([(10, 2, 9)], 70, 12) is none
  expect first_interval([(10, 0, 9)], 70, 1) is none
}

test "the two totals together say more than each does alone" {
  // Twenty units for 900 average 45, so at least half of them have to be the dearest grade.
  expect first_interval([(50, 1, 18), (40, 1, 20), (30, 1, 20)], 900, 20)
    == Interval { low: 10, high: 15 }
}

test "the largest figures don't overflow" {
  top = Int.max_value()
  grades = List<(Amount, Amount, Amount)>.filled_by(12, i => if i % 2 == 0 {
    (1, 0, top)
  } else {
    (1, top, 1)
  })

  expect first_interval(grades, top, top) == Interval { low: 0, high: top - 1 }
}
