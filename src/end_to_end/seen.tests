// The readings on seen lines.
import server/scenarios { CommandResult }
import ../main { may, nothing_fits, refusal, run, unique_purchase }

test "legible digits can leave just one purchase, however the readings overlap" with scenarios {
  expect run("", "seen White 1?4 # a blot\n{may}") == unique_purchase(104, 86)
  expect run("", "{may}\nseen grey 86 or 8? or [38]6 or 86 or 13?") == unique_purchase(104, 86)
  expect run("", "{may}\nseen grey ???") == unique_purchase(89, 103)
}

test "the count and the spreads are of the purchases that match the readings" with scenarios {
  stdout = """
    white  grey  brown
      104    86     55
      119    69     55

    Complete: the search finished, and 2 purchases fit.

    white  104..119  varies
    grey     69..86  varies
    brown        55  certain

    """
  expect run("", "{may}\nseen white 1?? or 1[01]?") == CommandResult { stdout }
}

test "readings that the totals rule out give None, and others are refused" with scenarios {
  expect run("", "{may}\nseen brown 5[36] or 45") == nothing_fits
  expect run("", "paid 5\ngrade a 1 ?\nseen a {"?".repeat(18)}") == nothing_fits
  expect run("", may.replace("9205.35", "9205.35\nseen white 2?4 or 7?"))
    == refusal("line 2: these readings allow no quantity in the grade's range")
  expect run("", "{may}\nseen grey 69 86")
    == refusal("line 5: two readings need the word or between them")
}

test "readings work with unit weights, and limit a grade that adds to neither total"
    with scenarios {
  input = """
    paid 9899.50
    weight 275
    grade white 1062.50 3..9 25
    grade grey 937.50 ? 25
    grade brown 1418.50 ? 50
    grade sample 0 8.. 0
    seen sample 7 or 12
    seen white [49] or ??????????????????
    """
  stdout = """
    white  grey  brown  sample
        4     3      2      12

    Unique: the search finished, and only one purchase fits.

    white    4  certain
    grey     3  certain
    brown    2  certain
    sample  12  certain

    """
  expect run("", input) == CommandResult { stdout }
}

test "eight grades with a lost digit each finish within the default limit" with scenarios {
  input = """
    paid 82248.88
    weight 1466
    grade white 42.53 ?
    grade ivory 58.19 ?
    grade cream 47.81 ?
    grade beige 39.07 ?
    grade light 71.42 ?
    grade grey 37.56 ?
    grade brown 28.37 ?
    grade black 83.64 ?
    seen white 1?4
    seen ivory ?72
    seen cream 9?
    seen beige 2?5
    seen light 34?
    seen grey ?63
    seen brown ?7
    seen black 1?1
    """
  stdout = """
    white  ivory  cream  beige  light  grey  brown  black
      134    272     96    215    348   163     57    181

    Unique: the search finished, and only one purchase fits.

    white  134  certain
    ivory  272  certain
    cream   96  certain
    beige  215  certain
    light  348  certain
    grey   163  certain
    brown   57  certain
    black  181  certain

    """
  expect run("", input) == CommandResult { stdout }
}

test "a reading on a grade's line is refused, and the message points to seen" with scenarios {
  outcome = run("", may.replace("80..130", "1?4"))
  expect outcome.exit_code == 2 and outcome.stderr.starts_with("quantities: line 2: ")
  expect outcome.stderr.ends_with("put a reading like 1?4 on a seen line\n")
}
