import ./order { order_of }
import ./reader { read_notebook }

test "a walk over the first levels stops there, with what's left for the others" {
  notebook = read_notebook("paid 10\ngrade a 1 1..2\ngrade b 1 0..2\ngrade c 1 0..7")
  remainder = Remainder { paid: 9, weight: 0 }
  var walk = Walk(order_of(notebook, remainder), remainder).first_levels(2)
  var steps = List<(List<Int>, Int, Bool)>()
  while not walk.is_finished() {
    step = walk.step()
    steps.push((walk.place.purchase, step.remainder.paid, step.is_complete))
  }

  expect steps == [
    ([1, 0, 0], 9, false),
    ([1, 2, 0], 7, true),
    ([2, 2, 0], 8, false),
    ([2, 1, 0], 7, true),
    ([2, 2, 0], 6, true),
  ]
}
