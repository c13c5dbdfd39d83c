import ./notebook { Notebook }
import ./samples { grade }
import ./search { Search }

test "a trial comes close to a search's steps, whether the bounds rule out few or nearly all" {
  prices = [3751, 11861, 5387, 2520, 11059, 4918, 10806]
  (span, bought) = each((8, 4), (300, 3), (300, 297))
  notebook = Notebook {
    grades: prices.map(price => grade(price, 0, span, 1)),
    paid: prices.sum() * bought,
    weight: prices.size * bought,
  }

  var search = Search(notebook, Int.max_value())
  estimate = stages_of(search.walk).sum(stage => stage.steps)
  while search.advance() is :found {}
  steps = F64(Int.max_value() - search.steps_left)
  expect steps / 2.0 < estimate < steps * 2.0
}
