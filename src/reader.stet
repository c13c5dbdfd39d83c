// Reads a notebook from its text. The lines may come in any order, and may end with a # comment.
//
//   paid AMOUNT
//   weight AMOUNT                              (or ?, and optional without unit weights)
//   grade NAME PRICE QUANTITY [UNIT-WEIGHT]    (one or more)
//   seen NAME READING [or READING]...          (at most one for each grade)
import unicode
import ./figure { Figure, are_digits, is_worth, parse_whole }
import ./notebook { Amount, Grade, Notebook }
import ./reading { BadReading, Reading, is_reading_of }
import ./readings { Readings }

pub table Problem     | message: Str {
  not_utf8            | "this isn't UTF-8 text"
  unspaced_comment    | "a comment needs a space before its #"
  hidden_line         | "a comment can't hold a vertical tab, a form feed or a Unicode line break"
  unknown_line        | "a line has to begin with paid, weight, grade or seen"
  bad_total           | "expected one number after the first word"
  bad_grade           | "expected grade NAME PRICE QUANTITY, and perhaps a unit weight"
  bad_name            | "a name can't have control characters"
  bad_number          | "write a number like 1200 or 42.50, with no sign or commas"
  bad_quantity        | "write a quantity in whole numbers, like 57, 40..60, 40.., ..60 or ?"
  smudged_quantity    | "write a quantity in whole numbers, like 57, 40..60, 40.., ..60 or ?, and put a reading like 1?4 on a seen line"
  backward_range      | "the range ends below its start"
  too_large           | "a number has too many digits for 64 bits"
  too_large_to_scale  | "a number is too large for 64 bits, at the decimal places that others have"
  repeated_total      | "this total was already given"
  repeated_grade      | "this grade was already given"
  missing_unit_weight | "other grades have a unit weight, so this one needs one too"
  no_weight_line      | "unit weights need a weight line, and a range has no spaces"
  unbounded           | "neither total limits a free grade, so its range needs an upper end"
  no_reading          | "expected seen NAME READING, as in: seen white 1?4"
  missing_or          | "two readings need the word or between them"
  stray_or            | "the word or needs a reading on each side"
  bad_reading         | "write a reading with a digit, a ? or digits in brackets for each place, like 1?4 or [38]6"
  long_reading        | "a reading can't have more than 18 places"
  bare_question_mark  | "a reading can't be just ?, so write [0123456789] if you mean any one digit"
  leading_zero        | "a reading of two or more places can't have a 0 in its first"
  repeated_seen       | "this grade already has a seen line, so join its readings with or"
  no_such_grade       | "no grade has this name"
  outside_range       | "these readings allow no quantity in the grade's range"
  no_paid             | "the notebook needs a line like: paid 1200.50"
  no_grades           | "the notebook needs a line like: grade white 42.50 40..60"
}

// There's no line if something is missing from the notebook as a whole.
pub data Mistake { line: Int?, problem: Problem }

data Total { line: Int, figure: Figure }
type Weight = left_out | unknown | known(Total)
data Entry { line: Int, name: Text, price: Figure, range: Range, unit_weight: Figure? }
data Range { low: Amount, high: Amount? } where low <= (high else low)
data Seen { line: Int, name: Text, readings: Readings }

// The notebook as it was written. It can't be scaled until every figure has been seen.
type Draft {
  paid: Total? = none,
  weight: Weight = :left_out,
  entries: List<Entry> = [],
  name_keys: Set<Text> = Set(),
  seen: Map<Text, Seen> = Map(),  // By the key of the name.
}
  claim every key in @name_keys {
    any entry in @entries { unicode.name_key(entry.name) == key }
  }

pub fn read_notebook(input: [u8]) -> Notebook {
  claim never panics
  claim if succeeds {
    any Draft.to_notebook(draft) returned notebook {
      notebook == result and draft.has_read(lines_of(input.strip_prefix("\u{feff}") else input))
    }
  }

  read_draft(input.strip_prefix("\u{feff}") else input).to_notebook()
}

fn read_draft(text: [u8]) -> Draft {
  claim if succeeds { result.has_read(lines_of(text)) }

  var draft = Draft {}, line = 0, rest = text
  spec var done = List<List<u8>>()
  loop {
    invariant line + rest.size <= text.size
    invariant draft.has_read(done) and done + lines_of(rest) == lines_of(text)

    line += 1
    (bytes, after) = cut_line(rest)
    draft.add_line(line, bytes) catch problem { fail Mistake { line, problem } }
    spec done = done + [bytes]
    rest = after else return draft
  }
}

const line_ends = ascii_set("\r\n")

// Returns the first line, and what follows its end, if it has one.
fn cut_line(text: [u8]) -> ([u8], [u8]?) {
  claim lines_of(text) == [result.0] + if result.1 is some(rest) { lines_of(rest) } else { [] }

  end = text.find_in(line_ends) else return (text, none)
  (text[..end], text[end..].strip_prefix("\r\n") else text[end + 1..])
}

// A line ends at a line feed, a carriage return, or a carriage return and line feed together.
spec fn lines_of(text: [u8]) -> List<List<u8>> {
  end = text.find_where(byte => byte is '\n' | '\r') else return [text]
  [text[..end]] + lines_of(text[end + if text[end..].starts_with("\r\n") { 2 } else { 1 }..])
}

// It has taken in each of these lines in turn, and nothing else. What it left out can't be taken
// for a further line.
spec fn Draft.has_read(self, lines: [List<u8>]) -> Bool {
  last = lines.last()
    else return @paid is none and @weight is :left_out and @entries.size == 0 and @seen.size == 0
  any before: Draft {
    before.has_read(lines[..lines.size - 1])
      and @has_added(before, outside_comment(last).word_list())
      and looks_like_one_line(comment_of(last))
  }
}

fn Draft.add_line(edit self, line: Int, bytes: [u8]) {
  claim if succeeds { @has_added(old self, outside_comment(bytes).word_list()) }
  claim if succeeds { looks_like_one_line(comment_of(bytes)) }

  text = strip_comment(bytes).utf8() else fail Problem.not_utf8
  words = text.words().list()
  match words {
    [] => {}
    ["paid", amount] => {
      if @paid is not none { fail Problem.repeated_total }
      @paid = read_total(line, amount)
    }
    ["weight", amount] => {
      if @weight is not :left_out { fail Problem.repeated_total }
      @weight = if amount == "?" { :unknown } else { :known(read_total(line, amount)) }
    }
    ["paid" | "weight", ..] => fail Problem.bad_total
    ["grade", name, price, range] => @add_grade(line, name, price, range, none)
    ["grade", name, price, range, unit_weight] => @add_grade(line, name, price, range, unit_weight)
    ["grade", ..] => fail Problem.bad_grade
    ["seen", name, _, ..] => @add_seen(line, name, words[2..])
    ["seen", ..] => fail Problem.no_reading
    else => fail Problem.unknown_line
  }
}

// These don't end a line, but some editors show a new one after them.
const line_breaks: List<Text> = ["\u{b}", "\u{c}", "\u{85}", "\u{2028}", "\u{2029}"]

// A # that doesn't begin a comment may stand for a smudged digit, so it's refused.
fn strip_comment(line: [u8]) -> [u8] {
  claim if succeeds { result == outside_comment(line) }
  claim fails == (outside_comment(line).has('#') or not looks_like_one_line(comment_of(line)))

  at = line.find('#') else return line
  if at > 0 and line[at - 1] is not ' ' | '\t' { fail Problem.unspaced_comment }
  prove begins_comment(line, range_list(0, line.size)[at])
  if line_breaks.any(line_break => line[at..].contains(line_break)) { fail Problem.hidden_line }
  line[..at]
}

spec fn outside_comment(line: [u8]) -> [u8] {
  line[..range_list(0, line.size).find_where(at => begins_comment(line, at)) else line.size]
}

spec fn comment_of(line: [u8]) -> [u8] { line[outside_comment(line).size..] }

// Unicode ends a line at each of these, as well as at a line feed or a carriage return.
spec fn looks_like_one_line(text: [u8]) -> Bool {
  not (text.contains([0x0b])
    or text.contains([0x0c])
    or text.contains([0xc2, 0x85])
    or text.contains([0xe2, 0x80, 0xa8])
    or text.contains([0xe2, 0x80, 0xa9]))
}

// A comment begins only at the start of a line, or after a space or a tab, so it never cuts a word.
spec fn begins_comment(line: [u8], at: Int) -> Bool {
  line.get(at) == '#' and (at == 0 or line[at - 1] is ' ' | '\t')
}

// It has taken in just what a line with these words says.
spec fn Draft.has_added(self, before: Draft, words: [List<u8>]) -> Bool {
  is_paid = words.size == 2 and words[0] == "paid"
  is_weight = words.size == 2 and words[0] == "weight"
  is_grade = 4 <= words.size <= 5 and words[0] == "grade"
  is_seen = words.size >= 3 and words[0] == "seen"
  (words.size == 0 or is_paid or is_weight or is_grade or is_seen)
    and (if is_seen {
      any seen: Seen {
        seen.is_written(words[1], words[2..]) and @has_added_seen(before, seen)
      }
    } else {
      @seen == before.seen
    })
    and (if is_paid {
      before.paid is none and @paid is some(paid) and is_written(words[1], paid.figure)
    } else {
      @paid == before.paid
    })
    and (if is_weight {
      before.weight is :left_out and @weight.is_written(words[1])
    } else {
      @weight == before.weight
    })
    and if is_grade {
      @entries.last() is some(entry)
        and @entries == before.entries + [entry]
        and entry.is_written(words)
    } else {
      @entries == before.entries
    }
}

spec fn Draft.has_added_seen(self, before: Draft, seen: Seen) -> Bool {
  key = unicode.name_key(seen.name)
  not before.seen.has(key)
    and @seen.get(key) == seen
    and every other: Text { other == key or @seen.get(other) == before.seen.get(other) }
}

spec fn Seen.is_written(self, name: [u8], words: [List<u8>]) -> Bool {
  @name == name and words.size == 2 * @readings.list.size - 1 and are_written(words, @readings.list)
}

// Every other word is one of these readings, and the words between them are "or".
spec fn are_written(words: [List<u8>], list: [Reading]) -> Bool {
  list.size == (words.size + 1) / 2 and every at, word in words {
    if at % 2 == 1 {
      word == "or"
    } else {
      every quantity: Int {
        list[at / 2].is_matched_by(quantity) == is_reading_of(word, quantity)
      }
    }
  }
}

spec fn Weight.is_written(self, text: [u8]) -> Bool {
  match self {
    :left_out => false
    :unknown => text == "?"
    :known(total) => is_written(text, total.figure)
  }
}

spec fn Entry.is_written(self, words: [List<u8>]) -> Bool {
  words.size == 4 + Int(@unit_weight is not none)
    and @name == words[1]
    and is_written(words[2], @price)
    and @range.is_written(words[3])
    and if @unit_weight is some(figure) { is_written(words[4], figure) }
}

spec fn is_written(text: [u8], figure: Figure) -> Bool {
  is_worth(text, figure.digits, figure.places)
}

fn read_total(line: Int, amount: Str) -> Total {
  claim if succeeds { is_written(amount, result.figure) }

  Total { line, figure: read_figure(amount) }
}

fn Draft.add_grade(edit self, line: Int, name: Str, price: Str, range: Str, unit_weight: Str?) {
  claim @paid == old @paid and @weight == old @weight and @seen == old @seen
  claim if succeeds {
    @entries.last() is some(entry)
      and @entries == old @entries + [entry]
      and entry.name == name
      and is_written(price, entry.price)
      and entry.range.is_written(range)
      and match unit_weight {
        some(text) => entry.unit_weight is some(figure) and is_written(text, figure)
        none => entry.unit_weight is none
      }
  }

  if name.chars.any(char => char.is_unsafe_to_print()) { fail Problem.bad_name }
  key = unicode.name_key(name)
  if @name_keys.has(key) { fail Problem.repeated_grade }
  @entries.push(Entry {
    line,
    name,
    price: read_figure(price),
    range: read_range(range),
    unit_weight: unit_weight.map(text => read_figure(text)),
  })

  @name_keys.add(key)
}

fn Draft.add_seen(edit self, line: Int, name: Str, words: [Str]) {
  claim @paid == old @paid and @weight == old @weight and @entries == old @entries
  claim if succeeds {
    any seen: Seen {
      seen.is_written(name, words) and @has_added_seen(old self, seen)
    }
  }

  key = unicode.name_key(name)
  if @seen.has(key) { fail Problem.repeated_seen }
  @seen[key] = Seen { line, name, readings: read_readings(words) }
}

fn read_readings(words: [Str]) -> Readings {
  claim if succeeds { words.size % 2 == 1 and are_written(words, result.list) }

  var list = List<Reading>()
  for at, word in words {
    if at % 2 == 1 {
      if word != "or" { fail Problem.missing_or }
    } else {
      if word == "or" { fail Problem.stray_or }
      list.push(Reading.parse(word) catch bad { fail problem_of(bad) })
    }
  }

  if words.size % 2 == 0 { fail Problem.stray_or }
  Readings { list }
}

table problem_of(bad: BadReading) -> Problem {
  :malformed            => :bad_reading
  :too_long             => :long_reading
  :just_a_question_mark => :bare_question_mark
  :leading_zero         => :leading_zero
}

fn read_figure(text: Str) -> Figure {
  Figure.parse(text) catch bad {
    fail if bad is :too_large { Problem.too_large } else { Problem.bad_number }
  }
}

fn read_quantity(text: Str) -> Amount {
  parse_whole(text) catch bad {
    fail if bad is :too_large { Problem.too_large } else { Problem.bad_quantity }
  }
}

spec fn is_number(text: [u8], n: Int) -> Bool {
  are_digits(text) and value_of_digits(text, 10) == n
}

spec fn Range.is_written(self, text: [u8]) -> Bool {
  if text == "?" { return @low == 0 and @high is none }
  dots = text.find_bytes("..") else return is_number(text, @low) and @high == @low
  (start, end) = (text[..dots], text[dots + 2..])
  (if start.size == 0 { @low == 0 } else { is_number(start, @low) })
    and if @high is some(high) { is_number(end, high) } else { end.size == 0 }
}

fn read_range(text: Str) -> Range {
  claim if succeeds { result.is_written(text) }

  if text == "?" { return Range { low: 0, high: none } }
  if text == "" or text == ".." { fail Problem.bad_quantity }
  (start, after_dots) = text.cut_text("..")
  if after_dots is none and (text.has('?') or text.has('[')) { fail Problem.smudged_quantity }
  end = after_dots else start
  low = if start.is_empty() { 0 } else { read_quantity(start) }
  if end.is_empty() { return Range { low, high: none } }
  high = read_quantity(end)
  if high < low { fail Problem.backward_range }
  Range { low, high }
}

// Refuses the faults that only show in the notebook as a whole, scales its figures, and then makes
// each grade. That order decides which of several faults is reported.
fn Draft.to_notebook(self) -> Notebook {
  claim if succeeds { @has_ranges_of(result) }

  // No seen line goes unused.
  claim if succeeds {
    every key, _ in @seen {
      any entry in @entries { unicode.name_key(entry.name) == key }
    }
  }

  // A spare number on one grade's line is never dropped as a unit weight that isn't needed.
  claim if succeeds {
    every a in @entries, b in @entries { (a.unit_weight is none) == (b.unit_weight is none) }
  }

  // A unit weight is left unused only if the buyer wrote "weight ?".
  claim if succeeds and @weight is not :unknown {
    every at, entry in @entries {
      if entry.unit_weight is some(figure) {
        any places: Size { figure.scales_to(result.grades[at].unit_weight, places) }
      }
    }
  }

  claim if succeeds {
    any places: Size { @has_money_of(result, places) }
  }

  claim if succeeds {
    any places: Size { @has_weights_of(result, places) }
  }

  paid = @paid else fail Mistake { line: none, problem: :no_paid }
  @check_seen_names()
  if @entries.is_empty() { fail Mistake { line: none, problem: :no_grades } }
  @check_unit_weights()

  money = common_scale(paid, @entries, entry => entry.price)
  weights = @scaled_weights()

  var grades = List<Grade>()
  for index, entry in @entries {
    invariant grades.size == index and every at, grade in grades {
      grade.price == money.per_unit[at] and grade.unit_weight == weights.per_unit[at]
    }

    grades.push(entry.to_grade(money.per_unit[index], weights.per_unit[index], @seen_for(entry)))
  }

  Notebook { grades, paid: money.total, weight: weights.total }
}

fn Draft.check_seen_names(self) {
  for key, seen in @seen {
    if not @name_keys.has(key) { fail Mistake { line: seen.line, problem: :no_such_grade } }
  }
}

// Either no grade has a unit weight, or all do and there's a weight line.
fn Draft.check_unit_weights(self) {
  first = @entries.first_where(entry => entry.unit_weight is not none) else return
  if @entries.first_where(entry => entry.unit_weight is none) is some(entry) {
    fail Mistake { line: entry.line, problem: :missing_unit_weight }
  }

  if @weight is :left_out { fail Mistake { line: first.line, problem: :no_weight_line } }
}

// A name's key takes time to work out, and most notebooks have no seen line.
fn Draft.seen_for(self, entry: Entry) -> read Seen? {
  if @seen.is_empty() { none } else { @seen.get(unicode.name_key(entry.name)) }
}

// Takes its price and unit weight as they've been scaled.
fn Entry.to_grade(self, price: Amount, unit_weight: Amount, seen: read Seen?) -> Grade {
  if price == 0 and unit_weight == 0 and @range.high is none and seen is none {
    fail Mistake { line: @line, problem: :unbounded }
  }

  // Either total keeps a quantity within 64 bits, so an open range loses nothing by ending there.
  high = @range.high else Int.max_value()
  grade = Grade { name: @name, price, unit_weight, low: @range.low, high }
  if seen is some(legible) { narrowed(grade, legible) } else { grade }
}

// Brings the range's ends in to quantities that the readings allow, so that the bounds are tight.
fn narrowed(grade: Grade, seen: Seen) -> Grade {
  claim if succeeds { is_narrowed(result, grade.low, grade.high, seen.readings) }
  claim fails
    == every quantity in grade.low..=grade.high { not seen.readings.are_matched_by(quantity) }

  (low, high) = seen.readings.ends_in(grade.low, grade.high)
    else fail Mistake { line: seen.line, problem: :outside_range }
  Grade { ..grade, low, high, readings: seen.readings }
}

spec fn Draft.has_ranges_of(self, notebook: Notebook) -> Bool {
  notebook.grades.size == @entries.size and every at, entry in @entries {
    entry.has_range_of(notebook.grades[at], @seen.get(unicode.name_key(entry.name)))
  }
}

// A range is as it was written, except that its ends may leave out what the readings rule out.
spec fn Entry.has_range_of(self, grade: Grade, seen: Seen?) -> Bool {
  (low, high) = (@range.low, @range.high else Int.max_value())
  grade.name == @name
    and if seen is some(legible) {
      is_narrowed(grade, low, high, legible.readings)
    } else {
      grade.low == low and grade.high == high and grade.readings.list.size == 0
    }
}

spec fn is_narrowed(grade: Grade, low: Int, high: Int, readings: Readings) -> Bool {
  grade.readings == readings
    and low <= grade.low
    and grade.high <= high
    and readings.are_matched_by(grade.low)
    and every quantity in low..=high {
      if readings.are_matched_by(quantity) { grade.low <= quantity <= grade.high }
    }
}

// The amount paid and every price are exactly what was written, in units of 10^-places.
spec fn Draft.has_money_of(self, notebook: Notebook, places: Int) -> Bool {
  @paid is some(paid)
    and paid.figure.scales_to(notebook.paid, places)
    and every at, entry in @entries {
      notebook.grades.get(at) is some(grade) and entry.price.scales_to(grade.price, places)
    }
}

spec fn Draft.has_weights_of(self, notebook: Notebook, places: Int) -> Bool {
  :known(weight) = @weight
    else return notebook.weight == 0 and every grade in notebook.grades { grade.unit_weight == 0 }
  weight.figure.scales_to(notebook.weight, places) and every at, entry in @entries {
    notebook.grades.get(at) is some(grade)
      and if entry.unit_weight is some(figure) {
        figure.scales_to(grade.unit_weight, places)
      } else {
        grade.unit_weight == 10.power(places)
      }
  }
}

// A total, and what one unit of each grade adds to it, in units of 10^-places.
data Scaled { total: Amount, per_unit: List<Amount>, places: Size = 0 }

fn Draft.scaled_weights(self) -> Scaled {
  :known(weight) = @weight
    else return Scaled { total: 0, per_unit: List<Amount>.filled(@entries.size, 0) }

  // With no unit weights, each quantity is itself a weight.
  common_scale(weight, @entries, entry => entry.unit_weight else Figure { digits: 1, places: 0 })
}

// Scales by the least power of ten that makes the total and every entry's figure whole.
fn common_scale(total: Total, entries: [Entry], figure_of: fn(Entry) -> Figure) -> Scaled {
  claim if succeeds {
    total.figure.scales_to(result.total, result.places)
      and result.per_unit.size == entries.size
      and every at, entry in entries {
        figure_of(entry).scales_to(result.per_unit[at], result.places)
      }
  }

  var places = total.figure.places
  for at, entry in entries {
    invariant places >= total.figure.places
      and every done in entries[..at] { figure_of(done).places <= places }

    places = max(places, figure_of(entry).places)
  }

  Scaled {
    total: scale(total.figure, places, total.line),
    per_unit: entries.map(entry => scale(figure_of(entry), places, entry.line)),
    places,
  }
}

fn scale(figure: Figure, places: Size, line: Int) -> Amount {
  figure.scaled(places) else fail Mistake { line, problem: :too_large_to_scale }
}
