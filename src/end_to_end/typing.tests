// How the command takes what was typed: its refusals, comments and line ends.
import server/scenarios { CommandResult }
import ../main { may, may_grades, refusal, run, unique_purchase }

test "bad input is refused with a reason" with scenarios {
  expect run("june")
    == CommandResult { exit_code: 2, stderr: "quantities: \"june\": no such file or folder\n" }
  expect run("", "paid 5\ngrade a 1 9..3") == refusal("line 2: the range ends below its start")
  expect run("") == refusal("the notebook needs a line like: paid 1200.50")
  expect run("may --limit -1").exit_code == 2
}

test "a price that's too large at the total's decimal places is refused" with scenarios {
  expect run("", "paid 0.5\ngrade white 1 ?\ngrade grey 922337203685477581 ?\n")
    == refusal("line 3: a number is too large for 64 bits, at the decimal places that others have")
}

test "a seen line with no grade is reported before an earlier free grade" with scenarios {
  expect run("", "paid 9205.35\ngrade sample 0 ?\n{may_grades}\nseen black 1?4\n")
    == refusal("line 6: no grade has this name")
}

test "names in any script line up, after a byte-order mark" with scenarios {
  input = "\u{feff}paid 0.3\nweight 0.7\ngrade цагаан 0.1 ? 0.25\ngrade 白 0.2 ? 0.45\n"
  stdout = """
    цагаан  白
         1   1

    Unique: the search finished, and only one purchase fits.

    цагаан  1  certain
    白      1  certain

    """
  expect run("-", input) == CommandResult { stdout }
}

test "ranges that are typed with a space aren't taken for unit weights" with scenarios {
  [white, grey, brown] = each(["80.. 110", "40.. 140", "40.. 60"], ["80 130", "40 140", "40 60"])
  input = may.replace("80..130", white).replace("40..140", grey).replace("40..60", brown)
  expect run("", input)
    == refusal("line 2: unit weights need a weight line, and a range has no spaces")
}

test "a smudged digit that's typed as # doesn't cut its figure short" with scenarios {
  reason = "a comment needs a space before its #"
  expect run("", may.replace("80..130", "14#")) == refusal("line 2: {reason}")
  expect run("", "{may_grades}\npaid 9205.3#\n") == refusal("line 4: {reason}")
}

test "a carriage return ends a line, even after a comment" with scenarios {
  input = each(
    "paid 9205.35 # cash\rweight 245\n{may_grades}\n",
    "#lot#7\rpaid 9205.35\t#cash#\r\nweight 245 #\r{may_grades.replace("\n", "\r")}\r",
  )
  expect run("", input) == run("", "{may}\nweight 245")
}

test "each kind of line end counts as one when a line is named" with scenarios {
  input = "# page 7\rpaid 9205.35\r\n\rgrade white 42.50 80..130\ngrade grey 37.50 140..40\r"
  expect run("", input) == refusal("line 5: the range ends below its start")
}

test "a comment can't hide a line that an editor shows" with scenarios {
  reason = "a comment can't hold a vertical tab, a form feed or a Unicode line break"
  expect run("", "{may}\n# on the scales\u{2028}weight 245\n") == refusal("line 5: {reason}")
  expect run("--brief", may.replace("80..130", "80..130 # smudged\u{c}seen white 1?4"))
    == refusal("line 2: {reason}")
}

test "a comment in any script, and a form feed outside a comment, are accepted" with scenarios {
  expect run("", "# Åre lot… paid in cash\n{may}\n\u{c}weight 245\n") == unique_purchase(104, 86)
}

test "names are matched without Turkish rules for case" with scenarios {
  expect run("", "paid 5\ngrade AÇIK 1 ?\nseen açık 5") == refusal("line 3: no grade has this name")
  expect run("--brief", "paid 5\ngrade sarı 1 ?\ngrade sari 1 ?\nseen SARI 4")
    == CommandResult { stdout: "sarı\t1\nsari\t4\n" }
}

test "names that differ by an invisible character are two grades" with scenarios {
  expect run("--brief", "paid 5\ngrade white 1 ?\ngrade white\u{200b} 1 ?")
    == CommandResult { stdout: "white\t0..5\nwhite\u{200b}\t0..5\n" }
}

test "a file that's cut short in its last line may still be read" with scenarios {
  input = may.replace("grade grey 37.50 40..140\n", "") + "\ngrade grey 37.50 86..140\n"
  expect run("--brief", input)
    == CommandResult { stdout: "white\t89..104\nbrown\t55\ngrey\t86..103\n" }
  expect run("--brief", input.trim_suffix("..140\n"))
    == CommandResult { stdout: "white\t104\nbrown\t55\ngrey\t86\n" }
}
