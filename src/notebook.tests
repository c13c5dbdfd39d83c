import ./samples { seen }

fn two_grades(paid: Amount, weight: Amount) -> Notebook {
  white = Grade { name: "white", price: 7, unit_weight: 2, low: 1, high: 5 }
  grey = Grade { name: "grey", price: 5, unit_weight: 3, low: 0, high: 4 }
  Notebook { grades: [white, grey], paid, weight }
}

test "a purchase has to match both totals" {
  expect two_grades(29, 13).allows([2, 3])
  expect not two_grades(each(28, 30), 13).allows([2, 3])
  expect not two_grades(29, each(12, 14)).allows([2, 3])
}

test "a range includes its ends, and nothing past them" {
  expect two_grades(7, 2).allows([1, 0]) and two_grades(55, 22).allows([5, 4])
  expect not two_grades(5, 3).allows([0, 1])
  expect not two_grades(32, 17).allows([1, 5])
}

test "a quantity has to match one of its readings" {
  var notebook = two_grades(29, 13)
  notebook.grades[1].readings = seen(["1", "[34]"])
  expect notebook.allows([2, 3])
  notebook.grades[0].readings = seen(["1", "[34]"])
  expect not notebook.allows([2, 3])
}

test "the tighter total limits a grade's units, and neither limits a free grade's" {
  expect most_units(7, 2, 29, 13) == 4 and most_units(5, 3, 29, 13) == 4
  expect most_units(7, 0, 29, 0) == 4 and most_units(0, 3, 0, 13) == 4
  expect most_units(0, 0, 29, 13) is none
}

test "a purchase has one quantity for each grade" {
  expect not two_grades(7, 2).allows([1]) and not two_grades(7, 2).allows([1, 0, 0])
}

test "a cost that would wrap around to the total doesn't match it" {
  grade = Grade { name: "white", price: 1 << 62, unit_weight: 0, low: 0, high: 9 }
  expect not Notebook { grades: [grade], paid: 0, weight: 0 }.allows([4])
}
