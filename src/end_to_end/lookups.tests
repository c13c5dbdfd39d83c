// Searches that are long enough for a lookup to stand in for them.
import server/scenarios { CommandResult }
import ../listing { Listing }
import ../main { nothing_fits, run }
import ../reader
import ../runs { run_to_end }
import ../search { Search }
import ../shortcut
import ./brief { nothing_fits_briefly, trimmed }

// It has twenty grades, each bought once or not at all, and is long enough to get a lookup.
fn twenty_lots(paid: Int) -> Text {
  grades = List.filled_by(20, lot => "grade g{lot} {1_000_000_000 + 3.pow(lot)} 0..1")
  "paid {paid}\n{grades.join("\n")}"
}

test "a lookup's answer can be unique, or none" with scenarios {
  paid = 10_000_000_000 + (3.pow(10) - 1) / 2
  notebook = reader.read_notebook(twenty_lots(paid))
  expect shortcut.for_search(Search(notebook, 10_000_000), Listing(notebook)) is not none

  outcome = run("", twenty_lots(paid))
  [heading, row, "", verdict, "", ..] = outcome.stdout.lines() else panic("it has these lines")
  expect heading.words().count() == 20 and row.replace(" ", "") == "1".repeat(10) + "0".repeat(10)
  expect verdict.starts_with("Unique") and outcome.stdout.count("certain") == 20
  expect outcome.exit_code == 0
  expect run("", twenty_lots(paid + 1)) == nothing_fits
  expect run("--brief", twenty_lots(paid + 1)) == nothing_fits_briefly
}

test "--brief works with a lookup" with scenarios {
  input = """
    paid 38177.63
    grade white 92.53 80..130
    grade ivory 81.27 40..90
    grade grey 67.49 100..150
    grade fawn 58.75 60..110
    grade brown 48.37 120..170
    grade black 35.00 200..250
    """
  notebook = reader.read_notebook(input)
  expect shortcut.for_search(Search(notebook, 1_000_000_000_000), Listing(notebook)) is not none

  stdout = "white\t80..120\nivory\t40..89\ngrey\t100..150\n"
    + "fawn\t60..110\nbrown\t120..170\nblack\t200..250\n"
  expect run("--limit 1000000000000 --brief", input) == CommandResult { stdout }
}

fn figures_of(outcome: CommandResult) -> (Int, List<Text>) {
  (outcome.exit_code, outcome.stdout.replace("_", "").words().map(word => copy word))
}

// A name of over 1,024 bytes rules out a lookup for the rows. With these limits, it takes a count
// of the purchases to tell whether the search would finish.
test "a list that's close to its limit is the same with a lookup, whole or partial" with scenarios {
  input = "paid 300\ngrade a 1 ..40\ngrade b 2 ..40\ngrade c 3 ..40\ngrade d 5 ..60"
  notebook = reader.read_notebook(input)
  limit = run_to_end(notebook).steps + each(-1, 0, 2000)
  expect shortcut.for_search(Search(notebook, limit), Listing(notebook))?.most_purchases is not none

  full = run("--limit {limit}", input)
  by_steps = run("--limit {limit}", input.replace("grade a", "grade a{"_".repeat(1024)}"))
  expect figures_of(full) == figures_of(by_steps)
  expect run("--limit {limit} --brief", input) == trimmed(full)
}
