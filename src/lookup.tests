import random
import ./notebook { Amount, Notebook }
import ./reader
import ./runs { Answer, answer_by_steps }
import ./samples { Scale, Weighing, add_readings, random_notebook }
import ./search { Search }

fn has_at_most(lookup: Lookup, walk: Walk, most: Int) -> Bool {
  var counter = Lister(lookup, walk, :count(most))
  while not counter.is_finished() {
    counter.count_for(lookup, 5000) catch TooMany(_) { return false }
  }

  true
}

// Two listers take turns at `stems` each.
fn by_lookup(notebook: Notebook, pivots: Size, stems: Size, task: Task) -> Answer? {
  walk = Search(notebook, 0).walk
  if walk.is_finished() { return none }
  lookup = try Lookup.new(Listing(notebook), walk.place, try Layout.at(walk.place.order, pivots))
  var so_far = Share.empty_at(walk.place)
  var listers = List.filled(2, Lister(lookup, walk, task)), rows = List<u8>(), turn = 0
  while listers.all(lister => not lister.is_finished()) {
    edit lister = listers[turn % 2]
    so_far.extend(lister.list(lookup, turn * stems, (turn + 1) * stems, part => rows.extend(part)))
    turn += 1
  }

  findings = so_far.whole(walk.place).findings(is_finished: true)
  expect has_at_most(lookup, walk, findings.count)
  expect findings.count == 0 or not has_at_most(lookup, walk, findings.count - 1)
  Answer { rows, findings }
}

// The plain version is the step-by-step search. Returns how many layouts there were to compare.
fn expect_plain_answer(notebook: Notebook, stems: Size) -> Int {
  expected = answer_by_steps(notebook)
  var layouts = 0
  for pivots in 0..notebook.grades.size {
    answer = by_lookup(notebook, pivots, stems, :make_rows) else continue
    expect answer == expected
    expect by_lookup(notebook, pivots, stems, :count(none)) == Answer { ..expected, rows: [] }
    layouts += 1
  }

  layouts
}

test "a lookup gives the search's answer in every layout" (
  seed: u32,
  weighing: Weighing,
  scale: Scale,
) {
  var rng = random.new(seed)
  (size, span) = rng.choice([(2, 300), (3, 40), (4, 15), (6, 5), (11, 1)]) else panic("there are 5")
  var notebook = random_notebook(edit rng, weighing, scale, size, span)
  name_size = 1 << rng.below(7)
  for edit grade in notebook.grades { grade.name = "n".repeat(1 + rng.below(name_size)) }
  _ = expect_plain_answer(notebook, 1 << rng.below(10))
}

test "a lookup gives the search's answer with readings, in the stem or in any run" (
  seed: u32,
  weighing: Weighing,
) {
  var rng = random.new(seed)
  (size, span) = rng.choice([(2, 300), (3, 40), (4, 15), (6, 5)]) else panic("there are 4")
  var notebook = random_notebook(edit rng, weighing, each(:tiny, :small), size, span)
  add_readings(edit rng, edit notebook)
  _ = expect_plain_answer(notebook, 1 << rng.below(10))
}

test "a lookup gives the search's answer for lots that share prices" (
  seed: u32,
  weighing: Weighing,
) {
  var rng = random.new(seed)
  notebook = samples.notebook_of_lots(edit rng, weighing, 3, 3)
  _ = expect_plain_answer(notebook, 1 << rng.below(10))
}

test "a lookup gives the search's answer for prices of cashmere, where every layout can be used" {
  notebook = reader.read_notebook("""
    paid 22860.51
    {each("", "weight 300")}
    grade white 118.61 48..54
    grade grey 37.51 45..51
    grade brown 53.87 47..54
    grade fawn 25.20 44..52
    grade cream 110.59 46..55
    grade black 109.66 49..58
    """)
  expect answer_by_steps(notebook).findings.count > 0
  expect expect_plain_answer(notebook, 3) == if notebook.weight > 0 { 4 } else { 5 }
}

test "a lookup gives the search's answer where a window has more hits than are taken at a time" {
  grades = List.filled(5, samples.grade(1, 0, 9))
  expect expect_plain_answer(Notebook { grades, paid: 20, weight: 0 }, 1) == 4
}

test "a stem's windows hold a pair for each of its purchases, and few others" {
  notebook = Notebook { grades: List.filled(5, samples.grade(1, 0, 9)), paid: 20, weight: 0 }
  place = Search(notebook, 0).walk.place
  layout = Layout { middle: 1, pivots: 2, upper: 3, lower: 4 }
  lookup = Lookup.new(Listing(notebook), place, layout) else panic("the figures are modest")

  // There are 633 ways for four digits to add up to 20.
  (windows, pairs) = lookup.windows_and_pairs(Remainder { paid: 20, weight: 0 })
  expect windows == 10 and 633 <= pairs < 800
}

// Every grade is bought up to `span` times, and the totals are those of one such purchase.
fn notebook_of(edit rng: random.Rng, figures: [(Amount, Amount)], span: Amount) -> Notebook {
  var paid = 0, weight = 0
  for (price, unit_weight) in figures {
    quantity = rng.choice([0, span, rng.between(0, span)]) else panic("there are 3")
    paid += price * quantity
    weight += unit_weight * quantity
  }

  grades = figures.map(((price, unit_weight)) => samples.grade(price, 0, span, unit_weight))
  Notebook { grades, paid, weight }
}

// A lookup's arithmetic isn't proved to fit, so this tries it where it has the least room.
test "a lookup gives the search's answer where cost times weight is close to its limit" (
  seed: u32,
) {
  var rng = random.new(seed)
  weight_bits = rng.choice([0, rng.between(5, 55)]) else panic("there are 2")

  // Five grades follow the first, with up to three units each, which takes four bits.
  most_price = (1 << (unknowns.modest_bits - weight_bits - 4)) - 1
  most_weight = max((1 << weight_bits >> 4) - 1, 0)
  figures = List<(Amount, Amount)>.filled_by(6, _ => {
    (most_price - rng.below(1 + (most_price >> rng.below(60))), rng.between(0, most_weight))
  })

  notebook = notebook_of(edit rng, figures, 3)
  layouts = expect_plain_answer(notebook, 1)

  // With no weight, one unknown quantity is enough for a lookup.
  if weight_bits == 0 and notebook.paid > 0 { expect layouts > 0 }
}

test "a lookup gives the search's answer where ranges are as wide as a hit has room for" {
  weight = each("", "weight 12284")
  ranges = "grade b 5003 ..4095\ngrade c 7001 ..4095\ngrade d 9001 ..4095"
  notebook = reader.read_notebook(
    "paid {4095 * (5003 + 7001 + 9001) - 5003}\n{weight}\ngrade a 5003 ..1\n{ranges}"
  )
  expect answer_by_steps(notebook).findings.count == 2
  expect expect_plain_answer(notebook, 1) > 0
}
