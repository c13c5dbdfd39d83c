import random
import ./notebook { Notebook }
import ./runs { Run, run_to_end }
import ./samples { Scale, Weighing, add_readings, grade, random_notebook }
import ./search { Search }

fn expect_enough_steps(notebook: Notebook) {
  Run { purchases, steps, .. } = run_to_end(notebook)
  levels = Search(notebook, Int.max_value()).walk.levels
  for sample in [1, 100, 10_000] { expect steps <= total(most_tried(levels, sample)) }
  if steps == 0 { return }

  // The harm would be to promise a finish where the search's list would be partial.
  match finish_within(levels, steps - 1) {
    :surely => expect false
    :if_purchases_at_most(most) => expect purchases.size > most
    :perhaps_not => {}
  }
}

test "no search takes more steps than its bound" (seed: u32, weighing: Weighing, scale: Scale) {
  var rng = random.new(seed)
  for (size, span) in [(1, 9), (2, 30), (3, 80), (4, 12), (6, 4), (10, 1)] {
    expect_enough_steps(random_notebook(edit rng, weighing, scale, size, span))
  }
}

test "no search with readings takes more steps than its bound" (
  seed: u32,
  weighing: Weighing,
  scale: Scale,
) {
  var rng = random.new(seed)
  for (size, span) in [(1, 9), (2, 300), (3, 80), (4, 20), (6, 4), (10, 1)] {
    var notebook = random_notebook(edit rng, weighing, scale, size, span)
    add_readings(edit rng, edit notebook)
    expect_enough_steps(notebook)
  }
}

test "no search of like lots takes more steps than its bound" (seed: u32, weighing: Weighing) {
  var rng = random.new(seed)
  var notebook = samples.notebook_of_lots(edit rng, weighing, rng.between(2, 4), 3)
  if each(false, true) { add_readings(edit rng, edit notebook) }
  expect_enough_steps(notebook)
}

test "the bound on steps allows for jumps, so it's far below the number of combinations" {
  prices = [3751, 11861, 5387, 2520, 11059, 4918, 10806, 6051, 9318, 6099, 10815, 8483]
  grades = prices.map(price => grade(price, 0, 10, 1))
  levels = Search(Notebook { grades, paid: 5 * prices.sum(), weight: 60 }, 0).walk.levels
  expect finish_within(levels, 3 * 11.pow(8)) is :surely
  expect finish_within(levels, 11.pow(8)) is :perhaps_not
  expect F64(11.pow(8)) < likely_steps(levels).sum() < F64(2 * 11.pow(8))
}

test "a bound that's too large for an Int stops at the largest" {
  grades = List.filled(70, grade(0, 0, each(1, Int.max_value())))
  expect total(most_tried(Search(Notebook { grades, paid: 0, weight: 0 }, 0).walk.levels, 1))
    == Int.max_value()
}
