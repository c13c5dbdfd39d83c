import random
import ./lookup { Lister }
import ./notebook { Amount, Notebook }
import ./runs { Run, run, run_to_end }
import ./samples { Scale, Weighing, add_readings, grade, random_notebook, seen }

// Every grade is bought by the kilo, in the middle of its range.
fn by_the_kilo(prices: [Amount], span: Amount) -> Notebook {
  Notebook {
    grades: prices.map(price => grade(price, 0, span, 1)),
    paid: prices.sum() * (span / 2),
    weight: prices.size * (span / 2),
  }
}

fn has_shortcut(prices: [Amount], span: Amount, limit: Int = Int.max_value()) -> Bool {
  notebook = by_the_kilo(prices, span)
  for_search(Search(notebook, limit), Listing(notebook)) is not none
}

const cashmere: List<Amount> = [3751, 11861, 5387, 2520, 11059, 4918, 10806, 6051]

test "a long search has a shortcut, unless it might reach its limit" {
  expect has_shortcut(cashmere, 10)
  expect not has_shortcut(cashmere, 10, limit: 11.pow(4))
}

test "readings don't cost a long search its shortcut, wherever their grade comes in the order" {
  var notebook = by_the_kilo(cashmere + [9318], 10)
  notebook.grades[0].high = each(10, 40)
  notebook.grades[0].readings = seen(["[13579]", "?[13579]"])
  expect for_search(Search(notebook, 10_000_000), Listing(notebook)) is not none
}

test "a short search has no shortcut" { expect not has_shortcut(cashmere[..4], 10) }

test "a search has no shortcut if its figures or ranges are too large for a table" {
  expect not has_shortcut(cashmere.map(price => Amount(price << 42) + 1), 10)
  expect not has_shortcut(cashmere, 5000)
}

test "two grades at one price aren't both taken as pivots" {
  prices = cashmere + [9318, 6099, 10815]
  for first in 0..prices.size - 1 {
    var repeated = copy prices
    repeated[first + 1] = repeated[first]
    expect has_shortcut(repeated, 10)
  }
}

test "a long run of like lots at the end doesn't cost a search its shortcut" {
  others: List<Amount> = each(cashmere[..4], [11506, 11506, 11535, 11535])
  expect has_shortcut(others + List.filled(8, Amount(11852)), 10)
}

// The dearest come last, and their round prices leave the bound on the purchases loose.
const partly_round: List<Amount> = [3751, 5387, 11861, 12520, 13059, 14918, 16000, 16100]

test "where the bound alone would pass the limit, counting the purchases can allow a shortcut" {
  notebook = by_the_kilo(partly_round, 10)
  expect effort.finish_within(Search(notebook, 0).walk.levels, 50_000) is :if_purchases_at_most(_)
  expect has_shortcut(partly_round, 10, limit: 50_000)
}

test "a list that would be partial has no shortcut, or too many purchases for it, however close it comes" {
  notebook = by_the_kilo(each(cashmere, partly_round, [20, 21, 23, 26, 27, 29, 30]), 10)
  Run { purchases, steps, .. } = run_to_end(notebook)
  found = for_search(Search(notebook, steps - 1), Listing(notebook)) else return
  expect found.most_purchases is some(most) and purchases.size > most
}

// The estimates' arithmetic isn't proved to fit, and they see every notebook.
test "deciding on a shortcut never panics" (seed: u32, weighing: Weighing, scale: Scale) {
  var rng = random.new(seed)
  span = 1 << rng.below(7)
  var notebook = random_notebook(edit rng, weighing, scale, rng.between(1, 12), span)
  for edit grade in notebook.grades {
    if rng.chance(0.2) { grade.high = Int.max_value() >> rng.below(56) }
  }

  if each(false, true) { add_readings(edit rng, edit notebook) }
  _ = for_search(Search(notebook, Int.max_value() >> rng.between(43, 63)), Listing(notebook))
}

// It's close to the dearest purchase of its weight, with dear grades at the top of their ranges and
// cheap ones at the bottom. So the bounds rule out nearly every combination, however wide those
// are.
fn lopsided_notebook(edit rng: random.Rng, weighing: Weighing) -> Notebook {
  var notebook = random_notebook(edit rng, weighing, :large, rng.between(6, 9), 0)
  (wide, dear) = (1 << rng.between(6, 12), rng.below(6000))
  for edit grade in notebook.grades {
    span = rng.between(1, if rng.chance(0.6) { wide } else { 9 })
    from_end = min(rng.below(9), span)
    is_dear = grade.price > if weighing is :by_the_bale { grade.unit_weight } else { dear }
    extra = if is_dear { span - from_end } else { from_end }
    grade.high += span
    notebook.paid += grade.price * extra
    notebook.weight += grade.unit_weight * extra
  }

  notebook
}

// The choice rests on estimates, so the seeds are fixed: this says how good they are as a rule.
test "a shortcut is never far longer than the search that it stands in for" {
  set_time_limit(120s)
  var rng = random.new(each(0..100))
  expect_no_long_shortcut(lopsided_notebook(edit rng, each(Weighing.all)))
}

test "a shortcut is never far longer than a search whose readings save it much work" {
  set_time_limit(120s)
  var rng = random.new(each(0..40))
  var notebook = random_notebook(edit rng, each(Weighing.all), :large, 9, 4 << rng.below(6))
  add_readings(edit rng, edit notebook)
  expect_no_long_shortcut(notebook)
}

fn expect_no_long_shortcut(notebook: Notebook) {
  Run { ending, steps, .. } = run(notebook, 200_000)
  if ending is not :finished { return }

  start = Search(notebook, Int.max_value())
  lookup = for_search(start, Listing(notebook))?.lookup else return
  search_time = Work.start.time + Work.step.time * F64(steps)
  expect lookup_time_taken(lookup, start) < 6.0 * search_time
}

// Counts the work for every stem, where `lookup_time` only estimates it.
fn lookup_time_taken(lookup: Lookup, search: Search) -> F64 {
  var lister = Lister(lookup, search.walk, :make_rows)
  _ = lister.list(lookup, 0, Int.max_value(), _ => {})

  // A lister counts each window as 32 bytes of rows.
  row_bytes = lister.purchases_listed * lookup.pieces.listing.row_size
  Work.window.time * F64(lister.work(lookup) - row_bytes) / 32.0
}

// A lookup takes seconds to pass the stems before this purchase.
test "before a long lookup, the search has time to find a row that's close" {
  prices = [12549, 10552, 15547, 15554, 12540, 12543, 15550, 10566]
  grades = prices.map(price => grade(price, 0, 3000, 1))
  notebook = Notebook { grades, paid: 113_976_533, weight: 9477 }
  found = for_search(Search(notebook, Int.max_value()), Listing(notebook)) else panic("it's long")
  var search = Search(notebook, found.lead_steps)
  expect search.advance() is :found
}

test "a short lookup starts at once" {
  notebook = by_the_kilo(cashmere, 50)
  expect for_search(Search(notebook, Int.max_value()), Listing(notebook))?.lead_steps == 0
}
