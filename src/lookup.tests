import random
import ./findings { Findings }
import ./notebook { Notebook }
import ./reader
import ./samples { Scale, Weighing, random_notebook }
import ./search { Search }

data Outcome { rows: List<u8>, findings: Findings }

// The plain version is the step-by-step search.
fn by_steps(notebook: Notebook) -> Outcome {
  listing = Listing(notebook)
  var search = Search(notebook, Int.max_value()), row = listing.blank_row()
  var rows = List<u8>(), tally = Tally.empty()
  while search.advance() is :found {
    listing.write_row(edit row, search.notebook, search.purchase())
    rows.extend(row)
    tally.add(search.purchase())
  }

  Outcome { rows, findings: tally.findings(search.is_finished()) }
}

// Two listers take turns at `stems` each.
fn by_lookup(notebook: Notebook, pivots: Size, stems: Size) -> Outcome? {
  walk = Search(notebook, 0).walk
  if walk.is_finished() { return none }
  lookup = try Lookup.new(Listing(notebook), walk.place, try Layout.at(walk.place.order, pivots))
  var so_far = Share.empty_at(walk.place)
  var listers = List.filled(2, Lister(lookup, walk, 0)), rows = List<u8>(), turn = 0
  while listers.all(lister => not lister.is_finished()) {
    edit lister = listers[turn % 2]
    so_far.extend(lister.list(lookup, turn * stems, (turn + 1) * stems, part => rows.extend(part)))
    turn += 1
  }

  findings = so_far.whole(walk.place).findings(is_finished: true)
  expect lookup.has_at_most(findings.count, walk)
  expect findings.count == 0 or not lookup.has_at_most(findings.count - 1, walk)
  Outcome { rows, findings }
}

// Returns how many layouts there were to compare.
fn expect_plain_outcome(notebook: Notebook, stems: Size) -> Int {
  expected = by_steps(notebook)
  var layouts = 0
  for pivots in 0..notebook.grades.size {
    outcome = by_lookup(notebook, pivots, stems) else continue
    expect outcome == expected
    layouts += 1
  }

  layouts
}

test "every layout gives what the search does" (seed: u32, weighing: Weighing, scale: Scale) {
  var rng = random.new(seed)
  (size, span) = rng.choice([(2, 300), (3, 40), (4, 15), (6, 5), (11, 1)]) else panic("there are 5")
  var notebook = random_notebook(edit rng, weighing, scale, size, span)
  name_size = 1 << rng.below(7)
  for edit grade in notebook.grades { grade.name = "n".repeat(1 + rng.below(name_size)) }
  _ = expect_plain_outcome(notebook, 1 << rng.below(10))
}

test "so it does for prices of cashmere, where every layout can be used" {
  notebook = reader.read_notebook("""
    paid 22860.51
    {each("", "weight 300")}
    grade white 118.61 48..54
    grade grey 37.51 45..51
    grade brown 53.87 47..54
    grade fawn 25.20 44..52
    grade cream 110.59 46..55
    grade black 109.66 49..58
    """)
  expect by_steps(notebook).findings.count > 0
  expect expect_plain_outcome(notebook, 3) == if notebook.weight > 0 { 4 } else { 5 }
}

test "so it does where one window has more hits than are taken at a time" {
  grades = List.filled(5, samples.grade(1, 0, 9))
  expect expect_plain_outcome(Notebook { grades, paid: 20, weight: 0 }, 1) == 4
}
