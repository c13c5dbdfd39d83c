// Notebooks for other modules' tests.
import random
import ./notebook { Amount, Grade, Notebook }
import ./reading { Reading }
import ./readings { Readings }

pub fn grade(price: Amount, low: Amount, high: Amount, unit_weight: Amount = 0) -> Grade {
  Grade { name: "", price, unit_weight, low, high }
}

pub type Weighing = unweighed | by_the_kilo | by_the_bale

// Small figures give ties, zeros and shared divisors. Huge ones come close to overflow.
pub table Scale | most: Int {
  tiny          | 3
  small         | 30
  large         | 3000
  vast          | 1 << 31
  huge          | 1 << 55
}

// Takes the totals from a real purchase, since random ones seldom fit anything, and sometimes
// nudges them.
pub fn random_notebook(
  edit rng: random.Rng,
  weighing: Weighing,
  scale: Scale,
  size: Int,
  span: Int,
) -> Notebook {
  var grades = List<Grade>(), paid = i128(0), weight = i128(0)
  for _ in 0..size {
    price = rng.below(scale.most + 1) * rng.between(1, 3)
    unit_weight = match weighing {
      :unweighed => 0
      :by_the_kilo => 1
      :by_the_bale => rng.below(scale.most + 1)
    }

    low = rng.below(3)
    high = low + rng.below(span + 1)
    quantity = rng.between(low, high)
    grades.push(grade(price, low, high, unit_weight))
    paid += price * quantity
    weight += unit_weight * quantity
  }

  if rng.chance(0.15) { paid += 1 }
  if rng.chance(0.15) { weight += 1 }

  // A notebook can't hold a larger total than this.
  top = Int.max_value()
  Notebook { grades, paid: Int(min(paid, top)), weight: Int(min(weight, top)) }
}

// Has several lots at each of a few prices, in any order. The totals are those of a purchase with
// each lot near one end of its range, or miscopied, so that few purchases fit or none.
pub fn notebook_of_lots(
  edit rng: random.Rng,
  weighing: Weighing,
  prices: Int,
  span: Int,
) -> Notebook {
  var grades = List<Grade>(), paid = 0, weight = 0
  for kind in random_notebook(edit rng, weighing, :large, prices, 0).grades {
    is_high = rng.chance(0.5)
    for _ in 0..rng.between(1, 5) {
      high = rng.between(span / 2, span)
      quantity = if is_high { high - rng.below(2) } else { rng.below(2) }
      grades.push(grade(kind.price, 0, high, kind.unit_weight))
      paid += kind.price * quantity
      weight += kind.unit_weight * quantity
    }
  }

  rng.shuffle(edit grades)
  Notebook { grades, paid: paid + rng.below(2), weight }
}

pub fn seen(texts: [Text]) -> Readings {
  Readings { list: texts.map(text => Reading.parse(text) catch _ { panic("it's well formed") }) }
}

// Gives most grades a few readings, each of some quantity in its range.
pub fn add_readings(edit rng: random.Rng, edit notebook: Notebook) {
  for edit grade in notebook.grades {
    (low, high) = (grade.low, min(grade.high, 10.pow(18) - 1))
    texts = List.filled_by(rng.below(5), _ => smudged(edit rng, rng.between(low, high)))
    grade.readings = seen(texts)
  }
}

// Returns a reading of this quantity, with some of its digits lost or in doubt.
pub fn smudged(edit rng: random.Rng, quantity: Amount) -> Text {
  digits = "{quantity}"
  var text = ""
  for at, digit in digits.bytes {
    least = Int(at == 0 and digits.size > 1)
    match rng.below(4) {
      0 if digits.size > 1 => text.add("?")
      1 => text.add("[{rng.between(least, 9)}{Char(digit)}]")
      2 => text.add("[{Char(digit)}{rng.between(least, 9)}{rng.between(least, 9)}]")
      else => text.push_char(Char(digit))
    }
  }

  text
}

// Writes a notebook out, and gives some of its grades a reading.
pub fn smudged_lines(edit rng: random.Rng, notebook: Notebook) -> List<Text> {
  var lines: List<Text> = ["paid {notebook.paid}", "weight {notebook.weight}"]
  for at, grade in notebook.grades {
    lines.push("grade g{at} {grade.price} {grade.low}..{grade.high} {grade.unit_weight}")
    if rng.chance(0.3) { lines.push("seen g{at} {smudged(edit rng, grade.high)}") }
  }

  lines
}
