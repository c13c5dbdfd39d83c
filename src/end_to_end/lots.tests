// Notebooks of many lots, which may be legible, share their prices, or be written in any order.
import random
import server/scenarios { CommandResult }
import ../main { may_grades, nothing_fits, run }
import ../samples { Weighing, smudged_lines }
import ./brief { nothing_fits_briefly, trimmed }

test "a legible lot takes one step, in a full report or a brief one" with scenarios {
  input = "paid 9605.35\nweight 255\ngrade fawn 40.00 10\n{may_grades}"
  whole = """
    fawn  white  grey  brown
      10    104    86     55

    Unique: the search finished, and only one purchase fits.

    fawn    10  certain
    white  104  certain
    grey    86  certain
    brown   55  certain

    """
  expect run("--limit 4", input) == CommandResult { stdout: whole }

  partial = """
    PARTIAL LIST: the search stopped at its work limit of 3 steps.
    It had found 0 purchases, and others may fit. Narrow the ranges, or raise --limit.

    """
  expect run("--brief --limit 3", input) == CommandResult { exit_code: 3, stdout: partial }
}

test "--brief puts a legible lot back in its place, among lots that share a price" with scenarios {
  input = """
    paid 9605.35
    weight 255
    grade white1 42.50 40..60
    grade grey 37.50 40..140
    grade fawn 40.00 10
    grade white2 42.50 40..60
    grade brown 28.37 40..60
    seen white2 ?[27]
    """
  stdout = "white1\t47..57\ngrey\t86\nfawn\t10\nwhite2\t47..57\nbrown\t55\n"
  expect run("--brief", input) == CommandResult { stdout }
}

test "--brief gives the full report's figures with legible lots, at limits near their number" (
  seed: u32,
  weighing: Weighing,
) with scenarios {
  var rng = random.new(seed)
  var notebook = samples.random_notebook(edit rng, weighing, :small, rng.between(1, 4), 9)
  for lot in samples.random_notebook(edit rng, weighing, :small, rng.between(1, 20), 0).grades {
    notebook.grades.insert(rng.between(0, notebook.grades.size), lot)
    notebook.paid += lot.price * lot.low
    notebook.weight += lot.unit_weight * lot.low
  }

  // The totals leave this grade one quantity, though it isn't legible.
  if rng.chance(0.5) {
    notebook.grades.push(samples.grade(notebook.paid + 1, 0, 9, 1))
  }

  input = smudged_lines(edit rng, notebook).join("\n")
  limit = "--limit {max(notebook.grades.size + rng.between(-6, 1 << rng.below(8)), 0)}"
  expect run("{limit} --brief", input) == trimmed(run(limit, input))
}

// A partial list's verdict has its number of purchases, and sorting puts the grades in one order.
test "the order of the lines changes no verdict, count or figure, at any limit" (
  seed: u32,
  weighing: Weighing,
) with scenarios {
  var rng = random.new(seed)
  notebook = samples.random_notebook(edit rng, weighing, each(:tiny, :small), rng.between(2, 9), 5)
  var lines = smudged_lines(edit rng, notebook)
  arguments = "--brief --limit {rng.below(1 << rng.below(12))}"
  before = run(arguments, lines.join("\n"))
  rng.shuffle(edit lines)
  after = run(arguments, lines.join("\n"))
  expect after.exit_code == before.exit_code
  expect after.stdout.lines().sorted() == before.stdout.lines().sorted()
}

// It has a delivery of white, grey and brown for each of these upper ends, one after another.
fn deliveries(totals: Str, highs: [Int]) -> Text {
  var text = "{totals}\n"
  for at, high in highs {
    for (name, price) in [("white", "42.50"), ("grey", "37.50"), ("brown", "28.37")] {
      text.add("grade {name}{at + 1} {price} 0..{high}\n")
    }
  }

  text
}

test "a miscopied total is ruled out, though lots share their prices" with scenarios {
  totals = "paid 32400.45\nweight 900"
  expect run("", deliveries(totals, [200, 200, 200])) == nothing_fits
  expect run("--brief", deliveries(totals, [200, 210, 220])) == nothing_fits_briefly
}

test "all the purchases of lots that share their prices are found" with scenarios {
  input = deliveries("paid 6888.48\nweight 184", [60, 60, 60])
  lines = [1, 2, 3].map(n => "white{n}\t0..5\ngrey{n}\t55..60\nbrown{n}\t0..4\n")
  expect run("--brief", input) == CommandResult { stdout: lines.join("") }
  expect run("", input).stdout.contains("Complete: the search finished, and 6615 purchases fit.")
}

test "like lots can each have any quantity up to the largest number" with scenarios {
  input = "paid 9223372036854775807\ngrade a 1 ?\ngrade b 1 ?"
  stdout = """
    PARTIAL LIST: the search stopped at its work limit of 4 steps.
    It had found 2 purchases, and others may fit. Narrow the ranges, or raise --limit.
    a\t0..1
    b\t9223372036854775806..9223372036854775807

    """
  expect run("--brief --limit 4", input) == CommandResult { exit_code: 3, stdout }
  expect trimmed(run("--limit 4", input)) == CommandResult { exit_code: 3, stdout }
}
