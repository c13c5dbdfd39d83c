import ./notebook { Amount }
import ./samples

fn arrange_unnamed(edit unknowns: [Unknown]) {
  grades = List.filled(unknowns.size, samples.grade(0, 0, Int.max_value()))
  arrange(edit unknowns, grades, Remainder { paid: Int.max_value(), weight: Int.max_value() })
}

// Takes each grade as (price, span), and returns their positions in the order chosen.
fn slots_in_order(grades: [(Amount, Amount)]) -> List<Int> {
  var unknowns = List.filled_by(grades.size, grade => Unknown {
    slot: grade,
    price: grades[grade].0,
    unit_weight: 0,
    span: grades[grade].1,
  })

  arrange_unnamed(edit unknowns)
  unknowns.map(unknown => Int(unknown.slot))
}

test "known quantities come first, and the widest ranges last" {
  expect slots_in_order([(7, 500), (11, 3), (13, 0), (17, 40)]) == [2, 1, 3, 0]
}

test "a legible quantity comes before one that the totals settle, whatever their prices" {
  grades = [samples.grade(3, 0, 9), samples.grade(50, 0, 9), samples.grade(70, 1, 1)]
  unknowns = order_of(Notebook { grades, paid: 97, weight: 0 }, Remainder { paid: 27, weight: 0 })
  expect unknowns.map(unknown => unknown.slot) == [2, 1, 0]
}

test "a wide range comes early if the other prices leave it few candidates" {
  expect slots_in_order([(4250, 50), (3750, 100), (3100, 40), (2837, 200)])[0] == 3
}

test "a wide range comes early if its readings leave few quantities, but after a known one" {
  ranges = [(40, 0), (900, each(891, 899)), (0, 0)]
  var unknowns = List.filled_by(3, grade => {
    (span, ruled_out) = ranges[grade]
    Unknown { slot: grade, price: 1, unit_weight: grade, span, ruled_out }
  })

  arrange_unnamed(edit unknowns)
  expect unknowns.map(unknown => unknown.span) == [0, 900, 40]
}

test "every grade is taken once" (grades: List<(Amount, Amount)>) {
  expect slots_in_order(grades).sorted() == List.filled_by(grades.size, index => index)
}

test "like lots stay together, and count as one grade with all of their units" {
  expect slots_in_order([(7, 30), (11, 50), (7, 25), (13, 70), (7, 0)]) == [4, 1, 2, 0, 3]
}
