import ./notebook { Grade }

fn two_grades(paid: Amount, weight: Amount) -> Notebook {
  white = Grade { name: "white", price: 7, unit_weight: 1, low: 2, high: 100 }
  grey = Grade { name: "grey", price: 1, unit_weight: 3, low: 1, high: 100 }
  Notebook { grades: [white, grey], paid, weight }
}

test "the low ends are taken off both totals" {
  expect remainder_of(two_grades(50, 20)) == Remainder { paid: 35, weight: 15 }
  expect remainder_of(two_grades(15, 5)) == Remainder { paid: 0, weight: 0 }
  expect remainder_of(two_grades(14, 5)) is none and remainder_of(two_grades(15, 4)) is none
}

test "a span is cut to what the tighter total leaves room for" {
  unknowns = unknowns_of(two_grades(50, 20), Remainder { paid: 35, weight: 15 })
  expect unknowns.map(unknown => unknown.span) == [5, 5]
}
