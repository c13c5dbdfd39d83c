import random
import ./notebook { Notebook }
import ./reader
import ./samples { Scale, Weighing, random_notebook }
import ./search { Search }

data Outcome { rows: List<u8> = [], count: Int = 0, spreads: List<Spread> = [] }

// The plain version is the step-by-step search.
fn by_steps(notebook: Notebook) -> Outcome {
  var search = Search(notebook, Int.max_value()), listing = Listing(notebook), outcome = Outcome {}
  while search.advance() is :found {
    listing.print_row(search.notebook, search.purchase, row => outcome.rows.extend(row))
    outcome.count += 1
    outcome.spreads = List.filled_by(notebook.grades.size, grade => {
      quantity = search.purchase[grade]
      so_far = outcome.spreads.get(grade) else Spread { least: quantity, most: quantity }
      Spread { least: min(so_far.least, quantity), most: max(so_far.most, quantity) }
    })
  }

  outcome
}

fn by_lookup(notebook: Notebook, pivots: Size, most_pairs: Size) -> Outcome? {
  walk = Search(notebook, 0).walk
  order = walk.levels.map(level => level.unknown)
  if walk.is_finished() { return none }
  lookup = try Lookup.new(notebook.grades, Listing(notebook), order, try Layout.at(order, pivots))
  var batches = lookup.batches(walk), found = lookup.nothing_found(), rows = List<u8>()
  while batches.next(lookup, most_pairs) is some(batch) {
    expect batch.pairs <= most_pairs
    rows.extend(lookup.rows(batch, edit found))
  }

  Outcome { rows, count: found.count, spreads: lookup.spreads(found) }
}

// Returns how many layouts there were to compare.
fn expect_plain_outcome(notebook: Notebook, most_pairs: Size) -> Int {
  expected = by_steps(notebook)
  var layouts = 0
  for pivots in 0..notebook.grades.size {
    outcome = by_lookup(notebook, pivots, most_pairs) else continue
    expect outcome == expected
    layouts += 1
  }

  layouts
}

test "every layout gives what the search does" (seed: u32, weighing: Weighing, scale: Scale) {
  var rng = random.new(seed)
  (size, span) = rng.choice([(2, 300), (3, 40), (4, 15), (6, 5), (11, 1)]) else panic("there are 5")
  var notebook = random_notebook(edit rng, weighing, scale, size, span)
  name_size = 1 << rng.below(7)
  for edit grade in notebook.grades { grade.name = "n".repeat(1 + rng.below(name_size)) }
  _ = expect_plain_outcome(notebook, 1 << rng.below(10))
}

test "so it does for prices of cashmere, where every layout can be used" {
  notebook = reader.read_notebook("""
    paid 22860.51
    {each("", "weight 300")}
    grade white 118.61 48..54
    grade grey 37.51 45..51
    grade brown 53.87 47..54
    grade fawn 25.20 44..52
    grade cream 110.59 46..55
    grade black 109.66 49..58
    """)
  expect by_steps(notebook).count > 0
  expect expect_plain_outcome(notebook, 100) == if notebook.weight > 0 { 4 } else { 5 }
}
