import ./notebook { Notebook }
import ./runs { run_to_end }
import ./samples { grade }
import ./search { Search }

test "a trial comes close to a search's steps, whether the bounds rule out few or nearly all" {
  prices = [3751, 11861, 5387, 2520, 11059, 4918, 10806]
  (span, bought) = each((8, 4), (300, 3), (300, 297))
  notebook = Notebook {
    grades: prices.map(price => grade(price, 0, span, 1)),
    paid: prices.sum() * bought,
    weight: prices.size * bought,
  }

  estimate = stages_of(Search(notebook, Int.max_value()).walk).sum(stage => stage.steps)
  steps = F64(run_to_end(notebook).steps)
  expect steps / 2.0 < estimate < steps * 2.0
}
