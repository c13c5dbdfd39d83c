// These tests run the real main on a simulated machine.
import random
import server/scenarios { CommandResult, run_command }
import ./listing { Listing }
import ./notebook { Notebook }
import ./samples { Weighing }
import ./search { Search }
import ./shortcut

const may = """
  paid 9205.35
  grade white 42.50 80..130
  grade grey 37.50 40..140
  grade brown 28.37 40..60
  """

fn run(arguments: Str, input: Str = "") -> CommandResult {
  var outcome = CommandResult {}
  scenarios.run(main, autostart: false, files: [("may", may)], () => {
    outcome = run_command(arguments, input: input)
  })

  outcome
}

fn refusal(message: Str) -> CommandResult {
  CommandResult { exit_code: 2, stderr: "quantities: {message}\n" }
}

test "it lists the purchases, and says which quantities they share" with scenarios {
  stdout = """
    white  grey  brown
       89   103     55
      104    86     55
      119    69     55

    Complete: the search finished, and 3 purchases fit.

    white  89..119  varies
    grey   69..103  varies
    brown       55  certain

    """
  expect run("may") == CommandResult { stdout }
}

test "a total weight can settle it" with scenarios {
  stdout = """
    white  grey  brown
      104    86     55

    Unique: the search finished, and only one purchase fits.

    white  104  certain
    grey    86  certain
    brown   55  certain

    """
  expect run(each("", "-"), "{may}\nweight 245") == CommandResult { stdout }
}

test "the total weight can be given as unknown" with scenarios {
  input = """
    paid 9899.50
    grade white 1062.50 3..9 25
    grade grey 937.50 1..9 25
    grade brown 1418.50 ? 50
    weight ?
    """
  stdout = """
    white  grey  brown
        4     3      2

    Unique: the search finished, and only one purchase fits.

    white  4  certain
    grey   3  certain
    brown  2  certain

    """
  expect run("", input) == CommandResult { stdout }
  expect run("", "weight ?\n{may}") == run("may")
  expect run("", "weight ?\n{may}\nweight 245") == refusal("line 6: this total was already given")
}

test "decimals that a float would get wrong add up exactly" with scenarios {
  input = "paid 0.3\nweight 0.7\ngrade a 0.1 ? 0.25\ngrade b 0.2 ? 0.45"
  expect run("", input).stdout.starts_with("a  b\n1  1\n\nUnique")
}

test "if nothing fits, it says so" with scenarios {
  expect run("", "{may}\nweight 246")
    == CommandResult { exit_code: 1, stdout: "None: the search finished, and no purchase fits.\n" }
}

test "a partial list is marked, and nothing in it is certain" with scenarios {
  stdout = """
    a  b  c
    1  0  9
    1  1  8

    PARTIAL LIST: the search stopped at its work limit of 5 steps.
    It had found 2 purchases, and others may fit. Narrow the ranges, or raise --limit.

    a     1  the same so far, but may vary
    b  0..1  varies, perhaps more widely
    c  8..9  varies, perhaps more widely

    """
  expect run("--limit 5", "paid 10\ngrade a 1 1..2\ngrade b 1 0..5\ngrade c 1 0..9")
    == CommandResult { exit_code: 3, stdout }
}

test "at every limit, the answer is either whole or marked as partial" with scenarios {
  input = each(
    may,
    "{may}\nweight 245",
    "{may}\nseen white 1?4 or 8?",
    "paid 41\ngrade a 5 0..3\ngrade b 7 0..3\ngrade c 13 0..3",
  )
  whole = run("", input)
  for limit in 0..30 {
    outcome = run("--limit {limit}", input)
    if outcome == whole { continue }
    expect outcome.exit_code == 3 and outcome.stdout.contains("PARTIAL LIST")
    expect not ["Unique", "Complete", "None", "certain"].any(word => outcome.stdout.contains(word))
  }
}

test "bad input is refused with a reason" with scenarios {
  expect run("june")
    == CommandResult { exit_code: 2, stderr: "quantities: \"june\": no such file or folder\n" }
  expect run("", "paid 5\ngrade a 1 9..3") == CommandResult {
    exit_code: 2,
    stderr: "quantities: line 2: the range ends below its start\n",
  }

  expect run("") == CommandResult {
    exit_code: 2,
    stderr: "quantities: the notebook needs a line like: paid 1200.50\n",
  }

  expect run("may --limit -1").exit_code == 2
}

test "ranges that are typed with a space aren't taken for unit weights" with scenarios {
  [white, grey, brown] = each(["80.. 110", "40.. 140", "40.. 60"], ["80 130", "40 140", "40 60"])
  input = """
    paid 9205.35
    grade white 42.50 {white}
    grade grey 37.50 {grey}
    grade brown 28.37 {brown}
    """
  expect run("", input)
    == refusal("line 2: unit weights need a weight line, and a range has no spaces")
}

test "a smudged digit that's typed as # doesn't cut its figure short" with scenarios {
  reason = "a comment needs a space before its #"
  quantity = "paid 9205.35\ngrade white 42.50 14#\ngrade grey 37.50 ?\ngrade brown 28.37 40..60\n"
  expect run("", quantity) == refusal("line 2: {reason}")

  grades = "grade white 42.50 80..130\ngrade grey 37.50 40..140\ngrade brown 28.37 40..60"
  expect run("", "{grades}\npaid 9205.3#\n") == refusal("line 4: {reason}")
}

test "a carriage return ends a line, even after a comment" with scenarios {
  grades = "grade white 42.50 80..130\ngrade grey 37.50 40..140\ngrade brown 28.37 40..60\n"
  input = each(
    "paid 9205.35 # cash\rweight 245\n{grades}",
    "#lot#7\rpaid 9205.35\t#cash#\r\nweight 245 #\r{grades.replace("\n", "\r")}",
  )
  expect run("", input) == run("", "{may}\nweight 245")
}

test "each kind of line end counts as one when a line is named" with scenarios {
  input = "# page 7\rpaid 9205.35\r\n\rgrade white 42.50 80..130\ngrade grey 37.50 140..40\r"
  expect run("", input) == refusal("line 5: the range ends below its start")
}

test "a comment can't hide a line that an editor shows" with scenarios {
  reason = "a comment can't hold a vertical tab, a form feed or a Unicode line break"
  expect run("", "{may}\n# on the scales\u{2028}weight 245\n") == refusal("line 5: {reason}")
  expect run("--brief", may.replace("80..130", "80..130 # smudged\u{c}seen white 1?4"))
    == refusal("line 2: {reason}")
}

test "other comments, and a form feed outside one, are still read" with scenarios {
  expect run("", "# Åre lot… paid in cash\n{may}\n\u{c}weight 245\n") == only(104, 86)
}

// It has twenty grades, each bought once or not at all, and is long enough to get a lookup.
fn twenty_lots(paid: Int) -> Text {
  grades = List.filled_by(20, lot => "grade g{lot} {1_000_000_000 + 3.pow(lot)} 0..1")
  "paid {paid}\n{grades.join("\n")}"
}

test "a lookup's answer can be unique, or none" with scenarios {
  paid = 10_000_000_000 + (3.pow(10) - 1) / 2
  notebook = reader.read_notebook(twenty_lots(paid))
  expect shortcut.for_search(Search(notebook, 10_000_000), Listing(notebook)) is not none

  outcome = run("", twenty_lots(paid))
  [heading, row, "", verdict, "", ..] = outcome.stdout.lines() else panic("it has these lines")
  expect heading.words().count() == 20 and row.replace(" ", "") == "1".repeat(10) + "0".repeat(10)
  expect verdict.starts_with("Unique") and outcome.stdout.count("certain") == 20
  expect outcome.exit_code == 0
  expect run("", twenty_lots(paid + 1))
    == CommandResult { exit_code: 1, stdout: "None: the search finished, and no purchase fits.\n" }
}

fn only(white: Int, grey: Int) -> CommandResult {
  (first, second) = ("{white}".pad_start(3), "{grey}".pad_start(3))
  stdout = """
    white  grey  brown
      {first}   {second}     55

    Unique: the search finished, and only one purchase fits.

    white  {first}  certain
    grey   {second}  certain
    brown   55  certain

    """
  CommandResult { stdout }
}

test "the digits that can still be read settle it, however the readings overlap" with scenarios {
  expect run("", "seen White 1?4 # a blot\n{may}") == only(104, 86)
  expect run("", "{may}\nseen grey 86 or 8? or [38]6 or 86 or 13?") == only(104, 86)
  expect run("", "{may}\nseen grey ???") == only(89, 103)
}

test "the count and the spreads are of the purchases that match" with scenarios {
  stdout = """
    white  grey  brown
      104    86     55
      119    69     55

    Complete: the search finished, and 2 purchases fit.

    white  104..119  varies
    grey     69..86  varies
    brown        55  certain

    """
  expect run("", "{may}\nseen white 1?? or 1[01]?") == CommandResult { stdout }
}

test "readings that the totals rule out give None, and others are refused" with scenarios {
  expect run("", "{may}\nseen brown 5[36] or 45") == run("", "{may}\nweight 246")
  expect run("", "paid 5\ngrade a 1 ?\nseen a {"?".repeat(18)}") == run("", "{may}\nweight 246")
  expect run("", may.replace("9205.35", "9205.35\nseen white 2?4 or 7?"))
    == refusal("line 2: these readings allow no quantity in the grade's range")
  expect run("", "{may}\nseen grey 69 86")
    == refusal("line 5: two readings need the word or between them")
}

test "readings work with unit weights, and limit a grade that adds to neither total"
    with scenarios {
  input = """
    paid 9899.50
    weight 275
    grade white 1062.50 3..9 25
    grade grey 937.50 ? 25
    grade brown 1418.50 ? 50
    grade sample 0 8.. 0
    seen sample 7 or 12
    seen white [49] or ??????????????????
    """
  stdout = """
    white  grey  brown  sample
        4     3      2      12

    Unique: the search finished, and only one purchase fits.

    white    4  certain
    grey     3  certain
    brown    2  certain
    sample  12  certain

    """
  expect run("", input) == CommandResult { stdout }
}

test "eight grades with a lost digit each finish within the default limit" with scenarios {
  input = """
    paid 82248.88
    weight 1466
    grade white 42.53 ?
    grade ivory 58.19 ?
    grade cream 47.81 ?
    grade beige 39.07 ?
    grade light 71.42 ?
    grade grey 37.56 ?
    grade brown 28.37 ?
    grade black 83.64 ?
    seen white 1?4
    seen ivory ?72
    seen cream 9?
    seen beige 2?5
    seen light 34?
    seen grey ?63
    seen brown ?7
    seen black 1?1
    """
  stdout = """
    white  ivory  cream  beige  light  grey  brown  black
      134    272     96    215    348   163     57    181

    Unique: the search finished, and only one purchase fits.

    white  134  certain
    ivory  272  certain
    cream   96  certain
    beige  215  certain
    light  348  certain
    grey   163  certain
    brown   57  certain
    black  181  certain

    """
  expect run("", input) == CommandResult { stdout }
}

test "a reading on a grade's line is refused, and the message points to seen" with scenarios {
  outcome = run("", may.replace("80..130", "1?4"))
  expect outcome.exit_code == 2 and outcome.stderr.starts_with("quantities: line 2: ")
  expect outcome.stderr.ends_with("put a reading like 1?4 on a seen line\n")
}

test "--brief prints only each grade's name and quantity" with scenarios {
  stdout = "white\t89..119\ngrey\t69..103\nbrown\t55\n"
  expect run("--brief", may) == CommandResult { stdout }
  expect run(each("may --brief", "--brief may", "--limit 99 --brief may"))
    == CommandResult { stdout }
  expect run("- --brief", "{may}\nweight 245")
    == CommandResult { stdout: "white\t104\ngrey\t86\nbrown\t55\n" }
}

test "--brief keeps the order and the spelling of the grade lines" with scenarios {
  input = """
    seen GREY [38]6 or 10?
    grade Brown 28.37 40..60
    grade Écru 9999 ?
    grade grey 37.50 ?
    grade white 42.50 80..130
    paid 9205.35
    """
  expect run("--brief", input)
    == CommandResult { stdout: "Brown\t55\nÉcru\t0\ngrey\t86..103\nwhite\t89..104\n" }
}

test "--brief works with unit weights" with scenarios {
  input = """
    paid 11687.50
    weight 335
    grade white 1062.50 3..9 25
    grade grey 1062.50 ? 40
    grade dust 0 2..4 0
    """
  expect run("--brief", input) == CommandResult { stdout: "white\t7\ngrey\t4\ndust\t2..4\n" }
}

test "--brief works with a lookup" with scenarios {
  input = """
    paid 38177.63
    grade white 92.53 80..130
    grade ivory 81.27 40..90
    grade grey 67.49 100..150
    grade fawn 58.75 60..110
    grade brown 48.37 120..170
    grade black 35.00 200..250
    """
  notebook = reader.read_notebook(input)
  expect shortcut.for_search(Search(notebook, 1_000_000_000_000), Listing(notebook)) is not none

  stdout = "white\t80..120\nivory\t40..89\ngrey\t100..150\n"
    + "fawn\t60..110\nbrown\t120..170\nblack\t200..250\n"
  expect run("--limit 1000000000000 --brief", input) == CommandResult { stdout }
}

test "--brief says so if nothing fits" with scenarios {
  expect run("--brief", each(may.replace("9205.35", "9205"), twenty_lots(10_000_029_525)))
    == CommandResult { exit_code: 1, stdout: "no purchase fits\n" }
}

test "--brief takes no value, and changes no refusal" with scenarios {
  expect run("--brief", "{may}\nseen black 1?4") == refusal("line 5: no grade has this name")
  expect run("--brief june") == run("june")
  expect run(each("may --brief=yes", "may --brief=false")).exit_code == 2
}

test "--brief still marks a partial list, and doesn't say that nothing fits" with scenarios {
  input = "paid 10\ngrade a 1 1..2\ngrade b 1 0..5\ngrade c 1 0..9"
  some_found = """
    PARTIAL LIST: the search stopped at its work limit of 5 steps.
    It had found 2 purchases, and others may fit. Narrow the ranges, or raise --limit.
    a\t1
    b\t0..1
    c\t8..9

    """
  expect run("--brief --limit 5", input) == CommandResult { exit_code: 3, stdout: some_found }

  none_found = """
    PARTIAL LIST: the search stopped at its work limit of 1 step.
    It had found 0 purchases, and others may fit. Narrow the ranges, or raise --limit.

    """
  expect run("--brief --limit 1", input) == CommandResult { exit_code: 3, stdout: none_found }
}

test "a stopped --brief keeps both lines of its verdict" with scenarios {
  stdout = """
    PARTIAL LIST: the search stopped at its work limit of 3 steps.
    It had found 1 purchase, and others may fit. Narrow the ranges, or raise --limit.
    white\t89
    grey\t103
    brown\t55

    """
  expect run("--brief --limit 3", may) == CommandResult { exit_code: 3, stdout }
}

// Trims a full report by hand, as the buyer used to.
fn trimmed(full: CommandResult) -> CommandResult {
  if full.exit_code == 1 {
    return CommandResult { ..full, stdout: "no purchase fits\n" }
  }

  (verdict, foot) = match full.stdout.split_text("\n\n").list() {
    [_, verdict, foot] => ("{verdict}\n", foot)
    else => (copy full.stdout, "")
  }

  var stdout: Text = if full.exit_code == 3 { verdict } else { "" }
  for line in foot.lines() { stdout.add(line.words().list()[..2].join("\t") + "\n") }
  CommandResult { ..full, stdout }
}

test "--brief gives the full report's figures and exit code, at any limit" (
  seed: u32,
  weighing: Weighing,
) with scenarios {
  var rng = random.new(seed)
  notebook = samples.random_notebook(edit rng, weighing, :small, rng.between(1, 5), 9)
  input = smudged_lines(edit rng, notebook).join("\n")
  limit = "--limit {rng.below(1 << rng.below(12))}"
  expect run("{limit} --brief", input) == trimmed(run(limit, input))
}

test "so it does with legible lots among the others, at limits close to their number" (
  seed: u32,
  weighing: Weighing,
) with scenarios {
  var rng = random.new(seed)
  var notebook = samples.random_notebook(edit rng, weighing, :small, rng.between(1, 4), 9)
  for lot in samples.random_notebook(edit rng, weighing, :small, rng.between(1, 20), 0).grades {
    notebook.grades.insert(rng.between(0, notebook.grades.size), lot)
    notebook.paid += lot.price * lot.low
    notebook.weight += lot.unit_weight * lot.low
  }

  // The totals leave this grade one quantity, though it isn't legible.
  if rng.chance(0.5) {
    notebook.grades.push(samples.grade(notebook.paid + 1, 0, 9, 1))
  }

  input = smudged_lines(edit rng, notebook).join("\n")
  limit = "--limit {max(notebook.grades.size + rng.between(-6, 1 << rng.below(8)), 0)}"
  expect run("{limit} --brief", input) == trimmed(run(limit, input))
}

// Writes a notebook out, and gives some of its grades a reading.
fn smudged_lines(edit rng: random.Rng, notebook: Notebook) -> List<Text> {
  var lines: List<Text> = ["paid {notebook.paid}", "weight {notebook.weight}"]
  for at, grade in notebook.grades {
    lines.push("grade g{at} {grade.price} {grade.low}..{grade.high} {grade.unit_weight}")
    if rng.chance(0.3) {
      lines.push("seen g{at} {samples.smudged(edit rng, grade.high)}")
    }
  }

  lines
}

// A partial list's verdict has its number of purchases, and sorting puts the grades in one order.
test "the order of the lines changes no verdict, count or figure, at any limit" (
  seed: u32,
  weighing: Weighing,
) with scenarios {
  var rng = random.new(seed)
  notebook = samples.random_notebook(edit rng, weighing, each(:tiny, :small), rng.between(2, 9), 5)
  var lines = smudged_lines(edit rng, notebook)
  arguments = "--brief --limit {rng.below(1 << rng.below(12))}"
  before = run(arguments, lines.join("\n"))
  rng.shuffle(edit lines)
  after = run(arguments, lines.join("\n"))
  expect after.exit_code == before.exit_code
  expect after.stdout.lines().sorted() == before.stdout.lines().sorted()
}

// It has a delivery of white, grey and brown for each of these upper ends, one after another.
fn deliveries(totals: Str, highs: [Int]) -> Text {
  var text = "{totals}\n"
  for at, high in highs {
    for (name, price) in [("white", "42.50"), ("grey", "37.50"), ("brown", "28.37")] {
      text.add("grade {name}{at + 1} {price} 0..{high}\n")
    }
  }

  text
}

test "a miscopied total is ruled out, though lots share their prices" with scenarios {
  totals = "paid 32400.45\nweight 900"
  expect run("", deliveries(totals, [200, 200, 200]))
    == CommandResult { exit_code: 1, stdout: "None: the search finished, and no purchase fits.\n" }
  expect run("--brief", deliveries(totals, [200, 210, 220]))
    == CommandResult { exit_code: 1, stdout: "no purchase fits\n" }
}

test "all the purchases of such lots are found" with scenarios {
  input = deliveries("paid 6888.48\nweight 184", [60, 60, 60])
  lines = [1, 2, 3].map(n => "white{n}\t0..5\ngrey{n}\t55..60\nbrown{n}\t0..4\n")
  expect run("--brief", input) == CommandResult { stdout: lines.join("") }
  expect run("", input).stdout.contains("Complete: the search finished, and 6615 purchases fit.")
}

fn figures_of(outcome: CommandResult) -> (Int, List<Text>) {
  (outcome.exit_code, outcome.stdout.replace("_", "").words().map(word => copy word))
}

// A name of over 1,024 bytes rules out a lookup for the rows. With these limits, it takes a count
// of the purchases to tell whether the search would finish.
test "a list that's close to its limit is the same with a lookup, whole or partial" with scenarios {
  input = "paid 300\ngrade a 1 ..40\ngrade b 2 ..40\ngrade c 3 ..40\ngrade d 5 ..60"
  notebook = reader.read_notebook(input)
  var search = Search(notebook, Int.max_value())
  while search.advance() is :found {}
  limit = Int.max_value() - search.steps_left + each(-1, 0, 2000)
  expect shortcut.for_search(Search(notebook, limit), Listing(notebook))?.most_purchases is not none

  full = run("--limit {limit}", input)
  by_steps = run("--limit {limit}", input.replace("grade a", "grade a{"_".repeat(1024)}"))
  expect figures_of(full) == figures_of(by_steps)
  expect run("--limit {limit} --brief", input) == trimmed(full)
}
