// These tests run the real main on a simulated machine. This file has the verdicts and the work
// limit, and the helpers that it shares with the other subjects in end_to_end/.
import server/scenarios { CommandResult, run_command }

pub const may_grades = """
  grade white 42.50 80..130
  grade grey 37.50 40..140
  grade brown 28.37 40..60
  """

// README.md's first example. The machine also has it in a file called may.
pub const may = "paid 9205.35\n{may_grades}"

pub fn run(arguments: Str, input: Str = "") -> CommandResult {
  var outcome = CommandResult {}
  scenarios.run(main, autostart: false, files: [("may", may)], () => {
    outcome = run_command(arguments, input: input)
  })

  outcome
}

pub fn refusal(message: Str) -> CommandResult {
  CommandResult { exit_code: 2, stderr: "quantities: {message}\n" }
}

pub const nothing_fits = CommandResult {
  exit_code: 1,
  stdout: "None: the search finished, and no purchase fits.\n",
}

// The report when just one of the purchases in `may` is left.
pub fn unique_purchase(white: Int, grey: Int) -> CommandResult {
  (first, second) = ("{white}".pad_start(3), "{grey}".pad_start(3))
  stdout = """
    white  grey  brown
      {first}   {second}     55

    Unique: the search finished, and only one purchase fits.

    white  {first}  certain
    grey   {second}  certain
    brown   55  certain

    """
  CommandResult { stdout }
}

test "a report lists the purchases, and says which quantities they share" with scenarios {
  stdout = """
    white  grey  brown
       89   103     55
      104    86     55
      119    69     55

    Complete: the search finished, and 3 purchases fit.

    white  89..119  varies
    grey   69..103  varies
    brown       55  certain

    """
  expect run("may") == CommandResult { stdout }
}

test "a total weight can leave just one purchase" with scenarios {
  stdout = """
    white  grey  brown
      104    86     55

    Unique: the search finished, and only one purchase fits.

    white  104  certain
    grey    86  certain
    brown   55  certain

    """
  expect run(each("", "-"), "{may}\nweight 245") == CommandResult { stdout }
}

test "the total weight can be given as unknown" with scenarios {
  input = """
    paid 9899.50
    grade white 1062.50 3..9 25
    grade grey 937.50 1..9 25
    grade brown 1418.50 ? 50
    weight ?
    """
  stdout = """
    white  grey  brown
        4     3      2

    Unique: the search finished, and only one purchase fits.

    white  4  certain
    grey   3  certain
    brown  2  certain

    """
  expect run("", input) == CommandResult { stdout }
  expect run("", "weight ?\n{may}") == run("may")
  expect run("", "weight ?\n{may}\nweight 245") == refusal("line 6: this total was already given")
}

test "decimals that a float would get wrong add up exactly" with scenarios {
  input = "paid 0.3\nweight 0.7\ngrade a 0.1 ? 0.25\ngrade b 0.2 ? 0.45"
  expect run("", input).stdout.starts_with("a  b\n1  1\n\nUnique")
}

test "a rounded total is taken as exact, so a wrong quantity can be certain" with scenarios {
  stdout = """
    white  grey  brown
       80   117     50
       95   100     50
      110    83     50
      125    66     50

    Complete: the search finished, and 4 purchases fit.

    white  80..125  varies
    grey   66..117  varies
    brown       50  certain

    """
  expect run("", "paid 9206\n{may_grades}") == CommandResult { stdout }
}

test "the verdict is None if nothing fits" with scenarios {
  expect run("", "{may}\nweight 246") == nothing_fits
}

test "a partial list is marked, and nothing in it is certain" with scenarios {
  stdout = """
    a  b  c
    1  0  9
    1  1  8

    PARTIAL LIST: the search stopped at its work limit of 5 steps.
    It had found 2 purchases, and others may fit. Narrow the ranges, or raise --limit.

    a     1  the same so far, but may vary
    b  0..1  varies, perhaps more widely
    c  8..9  varies, perhaps more widely

    """
  expect run("--limit 5", "paid 10\ngrade a 1 1..2\ngrade b 1 0..5\ngrade c 1 0..9")
    == CommandResult { exit_code: 3, stdout }
}

test "a list that's stopped after one purchase doesn't call it unique" with scenarios {
  stdout = """
    white  grey  brown
       89   103     55

    PARTIAL LIST: the search stopped at its work limit of 3 steps.
    It had found 1 purchase, and others may fit. Narrow the ranges, or raise --limit.

    white   89  the same so far, but may vary
    grey   103  the same so far, but may vary
    brown   55  the same so far, but may vary

    """
  expect run("--limit 3", may) == CommandResult { exit_code: 3, stdout }
}

test "at every limit, the answer is either whole or marked as partial" with scenarios {
  input = each(
    may,
    "{may}\nweight 245",
    "{may}\nseen white 1?4 or 8?",
    "paid 41\ngrade a 5 0..3\ngrade b 7 0..3\ngrade c 13 0..3",
  )
  whole = run("", input)
  for limit in 0..30 {
    outcome = run("--limit {limit}", input)
    if outcome == whole { continue }
    expect outcome.exit_code == 3 and outcome.stdout.contains("PARTIAL LIST")
    expect not ["Unique", "Complete", "None", "certain"].any(word => outcome.stdout.contains(word))
  }
}
