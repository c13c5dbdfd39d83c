// The --brief option. Its tests with lookups and with many lots are in those subjects' files.
import random
import server/scenarios { CommandResult }
import ../main { may, refusal, run }
import ../samples { Weighing, smudged_lines }

pub const nothing_fits_briefly = CommandResult { exit_code: 1, stdout: "no purchase fits\n" }

test "--brief prints only each grade's name and quantity" with scenarios {
  stdout = "white\t89..119\ngrey\t69..103\nbrown\t55\n"
  expect run("--brief", may) == CommandResult { stdout }
  expect run(each("may --brief", "--brief may", "--limit 99 --brief may"))
    == CommandResult { stdout }
  expect run("- --brief", "{may}\nweight 245")
    == CommandResult { stdout: "white\t104\ngrey\t86\nbrown\t55\n" }
}

test "--brief keeps the order and the spelling of the grade lines" with scenarios {
  input = """
    seen GREY [38]6 or 10?
    grade Brown 28.37 40..60
    grade Écru 9999 ?
    grade grey 37.50 ?
    grade white 42.50 80..130
    paid 9205.35
    """
  expect run("--brief", input)
    == CommandResult { stdout: "Brown\t55\nÉcru\t0\ngrey\t86..103\nwhite\t89..104\n" }
}

test "--brief works with unit weights" with scenarios {
  input = """
    paid 11687.50
    weight 335
    grade white 1062.50 3..9 25
    grade grey 1062.50 ? 40
    grade dust 0 2..4 0
    """
  expect run("--brief", input) == CommandResult { stdout: "white\t7\ngrey\t4\ndust\t2..4\n" }
}

test "--brief says so if nothing fits" with scenarios {
  expect run("--brief", may.replace("9205.35", "9205")) == nothing_fits_briefly
}

test "--brief takes no value, and changes no refusal" with scenarios {
  expect run("--brief", "{may}\nseen black 1?4") == refusal("line 5: no grade has this name")
  expect run("--brief june") == run("june")
  expect run(each("may --brief=yes", "may --brief=false")).exit_code == 2
}

test "--brief still marks a partial list, and doesn't say that nothing fits" with scenarios {
  input = "paid 10\ngrade a 1 1..2\ngrade b 1 0..5\ngrade c 1 0..9"
  some_found = """
    PARTIAL LIST: the search stopped at its work limit of 5 steps.
    It had found 2 purchases, and others may fit. Narrow the ranges, or raise --limit.
    a\t1
    b\t0..1
    c\t8..9

    """
  expect run("--brief --limit 5", input) == CommandResult { exit_code: 3, stdout: some_found }

  none_found = """
    PARTIAL LIST: the search stopped at its work limit of 1 step.
    It had found 0 purchases, and others may fit. Narrow the ranges, or raise --limit.

    """
  expect run("--brief --limit 1", input) == CommandResult { exit_code: 3, stdout: none_found }
}

test "a stopped --brief keeps both lines of its verdict" with scenarios {
  stdout = """
    PARTIAL LIST: the search stopped at its work limit of 3 steps.
    It had found 1 purchase, and others may fit. Narrow the ranges, or raise --limit.
    white\t89
    grey\t103
    brown\t55

    """
  expect run("--brief --limit 3", may) == CommandResult { exit_code: 3, stdout }
}

// Trims a full report by hand, as the buyer used to.
pub fn trimmed(full: CommandResult) -> CommandResult {
  if full.exit_code == 1 {
    return CommandResult { ..full, stdout: "no purchase fits\n" }
  }

  (verdict, foot) = match full.stdout.split_text("\n\n").list() {
    [_, verdict, foot] => ("{verdict}\n", foot)
    else => (copy full.stdout, "")
  }

  var stdout: Text = if full.exit_code == 3 { verdict } else { "" }
  for line in foot.lines() { stdout.add(line.words().list()[..2].join("\t") + "\n") }
  CommandResult { ..full, stdout }
}

test "--brief gives the full report's figures and exit code, at any limit" (
  seed: u32,
  weighing: Weighing,
) with scenarios {
  var rng = random.new(seed)
  notebook = samples.random_notebook(edit rng, weighing, :small, rng.between(1, 5), 9)
  input = smudged_lines(edit rng, notebook).join("\n")
  limit = "--limit {rng.below(1 << rng.below(12))}"
  expect run("{limit} --brief", input) == trimmed(run(limit, input))
}
