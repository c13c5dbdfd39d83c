import ./samples

const sample = "paid 100.5\nweight 7\ngrade white 42.50 1..2 2.5\ngrade grey 0.125 ? 1\n"

fn range_of(text: Str) -> (Int, Int) {
  grade = read_notebook("paid 1\ngrade a 1 {text}").grades[0]
  (grade.low, grade.high)
}

fn unit_weights(text: Str) -> List<Int> {
  read_notebook(text).grades.map(grade => Int(grade.unit_weight))
}

test "money and weight each get their own scale" {
  white = Grade { name: "white", price: 42_500, unit_weight: 25, low: 1, high: 2 }
  grey = Grade { name: "grey", price: 125, unit_weight: 10, low: 0, high: Int.max_value() }
  expect read_notebook(sample) == Notebook { grades: [white, grey], paid: 100_500, weight: 70 }
}

test "a quantity can be a number, a range that's closed or open, or ?" {
  top = Int.max_value()
  expect range_of("57") == (57, 57) and range_of("40..60") == (40, 60)
  expect range_of("40..") == (40, top) and range_of("..60") == (0, 60) and range_of("?") == (0, top)
}

test "a unit weighs 1 unless the notebook says, and nothing if there's no total weight" {
  expect unit_weights("paid 1\nweight 3.5\ngrade a 1 ?\ngrade b 1 ?") == [10, 10]
  expect unit_weights("paid 1\nweight ?\ngrade a 1 ? 25\ngrade b 1 ? 50") == [0, 0]
  expect unit_weights("paid 1\ngrade a 1 ?\ngrade b 1 ?") == [0, 0]
}

test "an unknown total weight is as good as none, with unit weights or without" {
  unit_weight = each("", "25", "0.0000000000000000000000001")
  expect read_notebook("paid 1\nweight ?\ngrade a 1 ? {unit_weight}\ngrade b 2 3..4 {unit_weight}")
    == read_notebook("paid 1\ngrade a 1 ?\ngrade b 2 3..4")
  expect read_notebook("paid 1\nweight ?\ngrade a 0 ? {unit_weight}") fails Mistake {
    line: 3,
    problem: :unbounded,
  }
}

test "an unknown weight counts as the one weight line, and the amount paid can't be unknown" {
  weights = "weight {each("?", "245")}\nweight {each("?", "245")}"
  expect read_notebook("paid 1\n{weights}") fails Mistake { line: 3, problem: :repeated_total }
  expect read_notebook("paid ?\ngrade a 1 ?") fails Mistake { line: 1, problem: :bad_number }
}

test "comments, blank lines, CR LF, a byte-order mark and the lines' order change nothing" {
  expect read_notebook("\u{feff}# May\r\n\r\n\tgrade  a 2 ? # smudged\r\npaid 4\r\n")
    == read_notebook("paid 4\ngrade a 2 ?")
}

fn expect_mistake(third_line: [u8], problem: Problem) {
  expect read_notebook(concat(["paid 0.5\ngrade a 1 ?\n", third_line])) fails Mistake {
    line: 3,
    problem,
  }
}

test "a mistake is reported with its line" {
  expect_mistake([0xff], :not_utf8)
  expect_mistake("wieght 4", :unknown_line)
  expect_mistake(each("weight", "weight 4 kg", "weight ? 4"), :bad_total)
  expect_mistake(each("grade b 1", "grade b 1 2 3 4"), :bad_grade)
  expect_mistake("grade \u{1b}[2J 1 ?", :bad_name)
  expect_mistake(each("weight 1,200", "weight 24?", "grade b -1 ?", "grade b 1 ? x"), :bad_number)
  expect_mistake("grade b 1 {each("1.5", "..", "1...3", "1-3", "-1..3", "1..2..3")}", :bad_quantity)
  expect_mistake("grade b 1 {each("1?4", "??", "[38]6")}", :smudged_quantity)
  expect_mistake("grade b 1 5..4", :backward_range)
  expect_mistake(each("weight 9223372036854775808", "grade b 1 ..9223372036854775808"), :too_large)
  expect_mistake("grade b 922337203685477581 ?", :too_large_to_scale)
  expect_mistake("paid 0.5", :repeated_total)
  expect_mistake(each("grade a 2 ?", "grade A 2 ?"), :repeated_grade)
  expect_mistake("grade b 0 3..", :unbounded)
}

test "a comment begins a line or follows a space or a tab, and needn't be UTF-8" {
  comment = concat(["#", each("", "#", "lot#7 # 8#".bytes, [0xff], [0x85], "Å…\u{2027}\u{202a}")])
  space = each(" ", "\t")
  expect read_notebook(concat([comment, "\npaid 4", space, comment, "\ngrade a 2 ?"]))
    == read_notebook("paid 4\ngrade a 2 ?")
}

test "a comment can't hold what some editors show as a line end" {
  line_break = each("\u{b}", "\u{c}", "\u{85}", "\u{2028}", "\u{2029}")
  start = concat([each("#", "weight 2 # kg "), each("".bytes, [0xff], [0xe2])])
  expect_mistake(concat([start, line_break, each("", "grade b 1 ?")]), :hidden_line)
}

test "a first # that comes straight after anything else is refused" {
  expect_mistake(
    each("weight 2#5", "weight ?#", "grade b 1 4..# # torn", "grade lot#7 1 ?"),
    :unspaced_comment,
  )
  expect_mistake(
    concat(["weight 2 ", each("\u{c}".bytes, "\u{a0}", [0xff]), "# kg"]),
    :unspaced_comment,
  )
}

test "unit weights are given for every grade or for none" {
  expect read_notebook(
    "paid 1\nweight {each("1", "?")}\ngrade a 1 ?\ngrade b 1 ? 25"
  ) fails Mistake { line: 3, problem: :missing_unit_weight }
}

// A range that's typed with a space in it looks like a quantity and a unit weight.
test "unit weights are given for every grade or for none, even with no total weight" {
  white = "grade white 42.50 {each("89 130", "80.. 110")}"
  expect read_notebook("paid 7645\n{white}\ngrade grey 37.50 40..140") fails Mistake {
    line: 3,
    problem: :missing_unit_weight,
  }
}

test "unit weights need a weight line, and the first grade's line is named" {
  expect read_notebook("paid 1\n\ngrade a 1 ? 25\ngrade b {each(0, 1)} ? 50") fails Mistake {
    line: 3,
    problem: :no_weight_line,
  }

  expect read_notebook("paid 1\ngrade a 1 80 130") fails Mistake {
    line: 2,
    problem: :no_weight_line,
  }
}

test "a seen line narrows its grade's range, wherever it stands and in any case" {
  seen = "seen {each("écru", "ÉCRU")}\t1?4 or [38]6 # a blot"
  grades = "grade grey 1 ?\ngrade Écru 2 40..130"
  notebook = read_notebook(each("{seen}\rpaid 1\n{grades}", "paid 1\n{grades}\r\n{seen}"))
  expect notebook.grades[0] == read_notebook("paid 1\n{grades}").grades[0]
  expect notebook.grades[1] == Grade {
    name: "Écru",
    price: 2,
    unit_weight: 0,
    low: 86,
    high: 124,
    readings: samples.seen(["1?4", "[38]6"]),
  }
}

test "a seen line works with each way to write a quantity, and limits a free grade" {
  ranges = ["54", "40..60", "40..", "..60", "?"].map(text => range_of("{text}\nseen a ?4"))
  expect ranges == [(54, 54), (44, 54), (44, 94), (14, 54), (14, 94)]
  expect read_notebook("paid 0\ngrade or 0 8..\nseen or 7 or 12").grades[0].high == 12
}

test "a bad seen line is refused with its reason" {
  expect_mistake(each("seen", "seen a", "seen 1?4", "seen a # 1?4"), :no_reading)
  expect_mistake("seen a {each("69 86", "1 or 2 3", "1 OR 2")}", :missing_or)
  expect_mistake("seen a {each("or", "or 5", "5 or", "5 or or 6", "5 or 6 or")}", :stray_or)
  expect_mistake("seen a {each("1..4", "[3 8]6", "5or6", "5 or x")}", :bad_reading)
  expect_mistake("seen a {"?".repeat(19)}", :long_reading)
  expect_mistake("seen a {each("?", "5 or ?")}", :bare_question_mark)
  expect_mistake("seen a {each("04", "5 or [06]4")}", :leading_zero)
  expect_mistake("seen a 1#4", :unspaced_comment)
  expect_mistake("seen b 5\nseen c 5\ngrade free 0 ?", :no_such_grade)
  expect_mistake("seen b 2?4 or 7?\ngrade b 1 {each("80..130", "205..213", "57")}", :outside_range)
  expect read_notebook("paid 1\nseen a 5") fails Mistake { line: 2, problem: :no_such_grade }
  expect read_notebook("seen a 5\nseen A 5") fails Mistake { line: 2, problem: :repeated_seen }
}

test "a notebook needs an amount paid and a grade" {
  expect read_notebook(each("", "grade a 1 ?")) fails Mistake { line: none, problem: :no_paid }
  expect read_notebook("paid 1") fails Mistake { line: none, problem: :no_grades }
}

table Line       | text: Str {
  blank          | ""
  comment        | "# May"
  weight         | "weight 7"
  unknown_weight | "weight ? # torn"
  white          | "grade white 2 1..4\t#"
  grey           | "grade grey 3 ?"
  bales          | "grade brown 5 ? 25"
  smudged        | "grade fawn 7 1#"
  seen           | "seen Grey [24] or 1? # a blot"
  unfinished     | "grade cream"
}

table LineEnd     | text: Str {
  line_feed       | "\n"
  carriage_return | "\r"
  both            | "\r\n"
}

type Outcome = accepted(Notebook) | refused(Mistake)

fn outcome_of(text: Str) -> Outcome {
  Outcome.accepted(read_notebook(text)) catch mistake { :refused(mistake) }
}

test "the answer or the refusal is the same with any line ends" (lines: List<(LineEnd, Line)>) {
  var plain = "paid 20", mixed = "paid 20"
  for (end, line) in lines {
    // A line feed here would join the carriage return before it, and make one line end of two.
    if mixed.ends_with("\r") and end is :line_feed { mixed.add(" ") }
    plain.add("\n{line.text}")
    mixed.add("{end.text}{line.text}")
    expect outcome_of(mixed) == outcome_of(plain)
  }
}

test "a damaged notebook is read or refused, with no panic" (position: u8, byte: u8) {
  var input = concat([sample, each("", "seen grey [38]6 or 10?")])
  input[position % input.size] = byte
  _ = read_notebook(input) catch Mistake(_) {}
}
