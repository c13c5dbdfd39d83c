import ./notebook { Grade }
import ./samples { seen }

fn two_grades(paid: Amount, weight: Amount) -> Notebook {
  white = Grade { name: "white", price: 7, unit_weight: 1, low: 2, high: 100 }
  grey = Grade { name: "grey", price: 1, unit_weight: 3, low: 1, high: 100 }
  Notebook { grades: [white, grey], paid, weight }
}

test "the low ends are taken off both totals" {
  expect remainder_of(two_grades(50, 20)) == Remainder { paid: 35, weight: 15 }
  expect remainder_of(two_grades(15, 5)) == Remainder { paid: 0, weight: 0 }
  expect remainder_of(two_grades(14, 5)) is none and remainder_of(two_grades(15, 4)) is none
}

test "a span is cut to what the tighter total leaves room for" {
  unknowns = unknowns_of(two_grades(50, 20), Remainder { paid: 35, weight: 15 })
  expect unknowns.map(unknown => unknown.span) == [5, 5]
}

test "a span is cut to the last quantity that the totals and its readings allow" {
  var notebook = two_grades(50, 20)
  notebook.grades[0].readings = seen(["[25]", "9?"])
  notebook.grades[1].readings = seen([each("1", "9?"), "8?"])
  unknowns = unknowns_of(notebook, Remainder { paid: 35, weight: 15 })
  expect unknowns.map(unknown => (unknown.span, unknown.further_choices())) == [(3, 1), (0, 0)]
}

fn with_spans(spans: [Amount]) -> List<Unknown> {
  List.filled_by(spans.size, grade => Unknown {
    slot: grade,
    price: 10.pow(spans.size - 1 - grade),
    unit_weight: 1,
    span: spans[grade],
  })
}

test "a run may have just as many combinations as are allowed" {
  unknowns = with_spans([Int.max_value(), 0, 2, 4])
  expect [4, 5, 14, 15, 1000].map(most => Int(start_of_last_run(unknowns, most))) == [4, 3, 3, 1, 1]
}

test "figures are modest until cost and weight together pass 60 bits" {
  expect modest_reach(with_spans([2, 3])) == Remainder { paid: 23, weight: 5 }
  expect modest_reach(with_spans([(1 << 30) - 1])) is not none
  expect modest_reach(with_spans([each(1 << 30, Int.max_value())])) is none
}
