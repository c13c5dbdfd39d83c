// Runs a search and words its outcome: the purchases, then the verdict, then each grade's quantity.
import io
import unicode
import ./findings { Findings, Quantity, Tally, Verdict }
import ./listing { Listing }
import ./notebook { Grade, Notebook }
import ./output
import ./search { Search, Steps }
import ./shortcut

pub fn write(take notebook: Notebook, limit: Steps, print: fn([u8]) fails io.Error) -> Verdict {
  listing = Listing(notebook)
  var search = Search(notebook, limit)
  findings = if shortcut.for_search(search, listing) is some(lookup) {
    output.list(lookup, search.walk, listing.heading)
  } else {
    list_by_steps(edit search, listing, print)
  }

  if findings.count > 0 { print("\n") }
  print(verdict_text(findings.verdict, findings.count, limit))
  if findings.count > 0 {
    print("\n" + quantities_text(findings, search.notebook.grades))
  }

  findings.verdict
}

fn list_by_steps<E>(edit search: Search, listing: Listing, print: fn([u8]) fails E) -> Findings {
  proved require listing.is_for(search.notebook)

  var tally = Tally.empty(), row = listing.blank_row()
  while search.advance() is :found {
    if tally.count == 0 { print(listing.heading) }
    listing.write_row(edit row, search.notebook, search.purchase())
    print(row)
    tally.add(search.purchase())
  }

  tally.findings(search)
}

fn verdict_text(verdict: Verdict, count: Int, limit: Steps) -> Text {
  match verdict {
    :impossible => "None: the search finished, and no purchase fits.\n"
    :unique => "Unique: the search finished, and only one purchase fits.\n"
    :several => "Complete: the search finished, and {count} purchases fit.\n"
    :partial => "PARTIAL LIST: the search stopped at its work limit of {limit.with_noun("step")}.\n"
      + "It had found {count.with_noun("purchase")}, and others may fit. "
      + "Narrow the ranges, or raise --limit.\n"
  }
}

fn quantities_text(findings: Findings, grades: [Grade]) -> Text {
  var rows = List<List<Text>>()
  for index, grade in grades {
    (amount, remark) = describe(findings.quantities[index], findings.verdict is not :partial)
    rows.push([grade.name, amount, remark])
  }

  unicode.format_table(rows, [:left, :right])
}

fn describe(quantity: Quantity, is_finished: Bool) -> (Text, Text) {
  match quantity {
    :certain(n) => ("{n}", "certain")
    :same_so_far(n) => ("{n}", "the same so far, but may vary")
    :varies(least, most) if is_finished => ("{least}..{most}", "varies")
    :varies(least, most) => ("{least}..{most}", "varies, perhaps more widely")
  }
}
