import random
import ./notebook { Amount, Grade }
import ./runs { Run, run }
import ./samples { Scale, Weighing, add_readings, grade, notebook_of_lots, random_notebook, seen }

// The plain version tries every combination, and shares no code with the search, except to ask
// whether the readings allow a quantity. readings.tests has a plain version of that.
fn every_purchase(grades: [Grade], paid: i128, weight: i128) -> List<List<Int>> {
  if paid < 0 or weight < 0 { return [] }
  grade = grades.first() else return if paid == 0 and weight == 0 { [[]] } else { [] }
  var purchases = List<List<Int>>()
  for quantity in grade.low..=grade.high {
    if not grade.readings.allow(quantity) { continue }
    paid_left = paid - i128(grade.price) * quantity
    weight_left = weight - i128(grade.unit_weight) * quantity
    for rest in every_purchase(grades[1..], paid_left, weight_left) {
      purchases.push([quantity] + rest)
    }
  }

  purchases
}

fn expect_plain_answer(notebook: Notebook) {
  found = run(notebook)
  expect found.ending == :finished
  expect found.purchases.sorted() == every_purchase(notebook.grades, notebook.paid, notebook.weight)
}

test "the search finds just what trying every combination does" (
  seed: u32,
  weighing: Weighing,
  scale: Scale,
) {
  var rng = random.new(seed)
  for (size, span) in [(1, 9), (2, 30), (3, 15), (4, 6), (6, 2)] {
    expect_plain_answer(random_notebook(edit rng, weighing, scale, size, span))
  }
}

test "the search finds just the purchases that fit, however the readings overlap" (
  seed: u32,
  weighing: Weighing,
  scale: Scale,
) {
  var rng = random.new(seed)
  for (size, span) in [(1, 9), (2, 150), (3, 40), (4, 15), (6, 2)] {
    var notebook = random_notebook(edit rng, weighing, scale, size, span)
    add_readings(edit rng, edit notebook)
    expect_plain_answer(notebook)
  }
}

test "the search finds just the purchases that fit, with more grades than have their own measures" {
  var rng = random.new(each(0..4))
  expect_plain_answer(random_notebook(edit rng, each(Weighing.all), :small, 20, 1))
}

type Few = Int where 0 <= it <= 3

test "the search finds just the purchases that fit, with any figures at all" (
  figures: [(Amount, Amount, Few); 4],
) {
  var grades = List<Grade>(), paid = 0, weight = 0
  for (price, unit_weight, quantity) in figures {
    grades.push(grade(price, 0, 3, unit_weight))
    if paid.checked_add(price.saturating_mul(quantity)) is some(sum) { paid = sum }
    if weight.checked_add(unit_weight.saturating_mul(quantity)) is some(sum) { weight = sum }
  }

  expect_plain_answer(Notebook { grades, paid, weight })
}

test "a limit cuts the list short, and says so, until it's enough" (seed: u32, weighing: Weighing) {
  var rng = random.new(seed)
  var notebook = random_notebook(edit rng, weighing, :small, 4, 4)
  if each(false, true) { add_readings(edit rng, edit notebook) }
  whole = run(notebook)
  expect run(notebook, whole.steps) == whole
  for limit in 0..whole.steps {
    part = run(notebook, limit)
    expect part.ending == :out_of_steps and part.steps == limit
    expect part.purchases == whole.purchases[..part.purchases.size]
  }
}

test "a search that keeps steps for later goes on where it stopped" (
  seed: u32,
  weighing: Weighing,
) {
  var rng = random.new(seed)
  notebook = random_notebook(edit rng, weighing, :small, 4, 4)
  var search = Search(notebook, 1_000_000), purchases = List<List<Int>>()
  while not search.is_finished() {
    steps_kept = search.steps_left - rng.between(1, 5)
    while search.advance(steps_kept) is :found { purchases.push(search.purchase()) }
    expect search.is_finished() or search.steps_left == steps_kept
  }

  expect run(notebook) == Run { purchases, ending: :finished, steps: 1_000_000 - search.steps_left }
}

test "a quantity can be the largest number" {
  top = Int.max_value()
  expect run(Notebook { grades: [grade(1, 0, top)], paid: top, weight: 0 }).purchases == [[top]]
  expect run(Notebook { grades: [grade(0, top - 1, top)], paid: 0, weight: 0 }).purchases
    == [[top - 1], [top]]
}

test "low ends that cost more than any number leave no purchase" {
  notebook = Notebook { grades: [grade(1 << 62, 4, 5)], paid: 0, weight: 0 }
  expect run(notebook) == Run { purchases: [], ending: :finished, steps: 0 }
}

test "two unknown quantities take no wasted step, however wide their ranges" {
  grades = [grade(1_000_000_007, 0, 1_000_000_000), grade(998_244_353, 0, 1_000_000_000)]
  paid = 1_000_000_007 * 123_456_789 + 998_244_353 * 987_654_321
  expect run(Notebook { grades, paid, weight: 0 })
    == Run { purchases: [[123_456_789, 987_654_321]], ending: :finished, steps: 2 }
}

test "with a total weight, three unknown quantities take no wasted step" (seed: u32) {
  var rng = random.new(seed)
  found = run(random_notebook(edit rng, each(:by_the_kilo, :by_the_bale), :large, 3, 1000))
  expect found.steps <= 3 * found.purchases.size
}

test "an odd total of even prices is ruled out without a step" {
  notebook = Notebook {
    grades: List.filled_by(30, i => grade(2 * i + 2, 0, 99)),
    paid: 9999,
    weight: 0,
  }

  expect run(notebook) == Run { purchases: [], ending: :finished, steps: 0 }
}

test "the search jumps over the quantities that would put the next grade out of range" {
  grades = [10_000_000_019, 17_320_508_077, 14_142_135_623].map(price => grade(price, 0, 100_000))
  paid = 10_000_000_019 * 31_415 + 17_320_508_077 * 92_653 + 14_142_135_623 * 58_979
  found = run(Notebook { grades, paid, weight: 0 })
  expect found.ending == :finished and found.purchases.has([31_415, 92_653, 58_979])
  expect found.steps < 20
}

test "a stride beyond 64 bits loses no purchase" {
  price = 1 << 40
  unit_weight = 3.pow(25)
  grades = [
    grade(1, 0, 1, 1),
    grade(2, 0, 1, 2),
    grade(3, 0, 1, 3),
    grade(price, 0, 9),
    grade(0, 0, 9, unit_weight),
  ]
  notebook = Notebook { grades, paid: 3 + 4 * price, weight: 3 + 5 * unit_weight }
  expect run(notebook).purchases.sorted() == [[0, 0, 1, 4, 5], [1, 1, 0, 4, 5]]
}

test "the search jumps over the quantities that the readings rule out" {
  smudged = Grade { ..grade(1, 0, 1 << 60), readings: seen(["7", "[12]000000000000"]) }
  found = run(Notebook { grades: [smudged, grade(1, 0, 1 << 60)], paid: 1 << 60, weight: 0 })
  expect found.purchases.map(purchase => purchase[0]) == [7, 10.pow(12), 2 * 10.pow(12)]
  expect found.steps == 6
}

test "the limit stops a search whose prices only offer quantities that the readings rule out" {
  odd = Grade { ..grade(1, 0, 1 << 60), readings: seen(["?".repeat(17) + "[13579]"]) }
  notebook = Notebook { grades: [odd, grade(2, 0, 1 << 60)], paid: 1 << 61, weight: 0 }
  expect run(notebook, 1000) == Run { purchases: [], ending: :out_of_steps, steps: 1000 }
}

// The harm would be for the ways to split a price's units among its lots to multiply the dead ends.
// A purchase may take a step for each lot, and one more may be under way.
test "lots that share prices cost few steps but those of their purchases" (
  seed: u32,
  weighing: Weighing,
) {
  var rng = random.new(seed)
  (prices, span) = each((2, 5000), (3, 200), (4, 20))
  notebook = notebook_of_lots(edit rng, weighing, prices + Int(weighing is not :unweighed), span)
  limit = 10_000_000
  var search = Search(notebook, limit), purchases = 0
  while purchases < 1000 and search.advance() is :found { purchases += 1 }
  expect limit - search.steps_left <= notebook.grades.size * (purchases + 1) + 10_000
}
