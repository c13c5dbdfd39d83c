// Reads a notebook from its text. The lines may come in any order, and a # starts a comment.
//
//   paid AMOUNT
//   weight AMOUNT                              (optional)
//   grade NAME PRICE QUANTITY [UNIT-WEIGHT]    (one or more)
import unicode
import ./figure { BadFigure, Figure, parse_whole }
import ./notebook { Amount, Grade, Notebook }

pub table Problem     | message: Str {
  not_utf8            | "this isn't UTF-8 text"
  unknown_line        | "a line has to begin with paid, weight or grade"
  bad_total           | "expected one number after the first word"
  bad_grade           | "expected grade NAME PRICE QUANTITY, and perhaps a unit weight"
  bad_name            | "a name can't have control characters"
  bad_number          | "write a number like 1200 or 42.50, with no sign or commas"
  bad_quantity        | "write a quantity in whole numbers, like 57, 40..60, 40.., ..60 or ?"
  backward_range      | "the range ends below its start"
  too_large           | "a number has too many digits for 64 bits"
  too_large_to_scale  | "a number is too large for 64 bits, at the decimal places that others have"
  repeated_total      | "this total was already given"
  repeated_grade      | "this grade was already given"
  missing_unit_weight | "other grades have a unit weight, so this one needs one too"
  unbounded           | "neither total limits a free grade, so its range needs an upper end"
  no_paid             | "the notebook needs a line like: paid 1200.50"
  no_grades           | "the notebook needs a line like: grade white 42.50 40..60"
}

// There's no line if something is missing from the notebook as a whole.
pub data Mistake { line: Int?, problem: Problem }

data Total { line: Int, figure: Figure }
data Entry { line: Int, name: Text, price: Figure, range: Range, unit_weight: Figure? }
data Range { low: Amount, high: Amount? }

// The notebook as it was written. It can't be scaled until every figure has been seen.
type Draft {
  paid: Total? = none,
  weight: Total? = none,
  entries: List<Entry> = [],
  name_keys: Set<Text> = Set(),
}

pub fn read_notebook(input: [u8]) -> Notebook {
  var draft = Draft {}, line = 0
  for bytes in (input.strip_prefix("\u{feff}") else input).split('\n') {
    line += 1
    draft.add_line(line, bytes) catch problem { fail Mistake { line, problem } }
  }

  draft.scaled()
}

fn Draft.add_line(edit self, line: Int, bytes: [u8]) {
  text = bytes.cut('#').0.utf8() else fail Problem.not_utf8
  match text.words().list() {
    [] => {}
    ["paid", amount] => set_total(edit @paid, line, amount)
    ["weight", amount] => set_total(edit @weight, line, amount)
    ["paid" | "weight", ..] => fail Problem.bad_total
    ["grade", name, price, range] => @add_grade(line, name, price, range, none)
    ["grade", name, price, range, unit_weight] => @add_grade(line, name, price, range, unit_weight)
    ["grade", ..] => fail Problem.bad_grade
    else => fail Problem.unknown_line
  }
}

fn set_total(edit total: Total?, line: Int, amount: Str) {
  if total is not none { fail Problem.repeated_total }
  total = Total { line, figure: read_figure(amount) }
}

fn Draft.add_grade(edit self, line: Int, name: Str, price: Str, range: Str, unit_weight: Str?) {
  if name.chars.any(char => char.is_unsafe_to_print()) { fail Problem.bad_name }
  key = unicode.name_key(name)
  if @name_keys.has(key) { fail Problem.repeated_grade }
  @name_keys.add(key)
  @entries.push(Entry {
    line,
    name,
    price: read_figure(price),
    range: read_range(range),
    unit_weight: unit_weight.map(text => read_figure(text)),
  })
}

fn read_figure(text: Str) -> Figure {
  Figure.parse(text) catch bad {
    fail if bad is :too_large { Problem.too_large } else { Problem.bad_number }
  }
}

fn read_quantity(text: Str) -> Amount {
  parse_whole(text) catch bad {
    fail if bad is :too_large { Problem.too_large } else { Problem.bad_quantity }
  }
}

fn read_range(text: Str) -> Range {
  if text == "?" { return Range { low: 0, high: none } }
  if text == ".." { fail Problem.bad_quantity }
  (start, after_dots) = text.cut_text("..")
  end = after_dots else start
  low = if start.is_empty() { 0 } else { read_quantity(start) }
  if end.is_empty() { return Range { low, high: none } }
  high = read_quantity(end)
  if high < low { fail Problem.backward_range }
  Range { low, high }
}

fn Draft.scaled(self) -> Notebook {
  paid = @paid else fail Mistake { line: none, problem: :no_paid }
  if @entries.is_empty() { fail Mistake { line: none, problem: :no_grades } }
  money = common_scale(paid, @entries, entry => entry.price)
  weights = @scaled_weights()

  var grades = List<Grade>()
  for index, entry in @entries {
    price = money.per_unit[index]
    unit_weight = weights.per_unit[index]
    if price == 0 and unit_weight == 0 and entry.range.high is none {
      fail Mistake { line: entry.line, problem: :unbounded }
    }

    // Either total keeps a quantity within 64 bits, so an open range loses nothing by ending there.
    high = entry.range.high else Int.max_value()
    grades.push(Grade { name: entry.name, price, unit_weight, low: entry.range.low, high })
  }

  Notebook { grades, paid: money.total, weight: weights.total }
}

// A total, and what one unit of each grade adds to it.
data Scaled { total: Amount, per_unit: List<Amount> }

fn Draft.scaled_weights(self) -> Scaled {
  weight = @weight else return Scaled { total: 0, per_unit: List<Amount>.filled(@entries.size, 0) }
  if @entries.any(entry => entry.unit_weight is not none)
      and @entries.first_where(entry => entry.unit_weight is none) is some(entry) {
    fail Mistake { line: entry.line, problem: :missing_unit_weight }
  }

  // With no unit weights, each quantity is itself a weight.
  common_scale(weight, @entries, entry => entry.unit_weight else Figure { digits: 1, places: 0 })
}

// Scales by the least power of ten that makes the total and every entry's figure whole.
fn common_scale(total: Total, entries: [Entry], figure_of: fn(Entry) -> Figure) -> Scaled {
  var places = total.figure.places
  for entry in entries { places = max(places, figure_of(entry).places) }
  Scaled {
    total: scale(total.figure, places, total.line),
    per_unit: entries.map(entry => scale(figure_of(entry), places, entry.line)),
  }
}

fn scale(figure: Figure, places: Size, line: Int) -> Amount {
  figure.scaled(places) else fail Mistake { line, problem: :too_large_to_scale }
}
