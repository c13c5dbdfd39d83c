// Runs a search and words its outcome: the purchases, then the verdict, then each grade's quantity.
import unicode
import ./findings { Quantity, Tally, Verdict }
import ./listing { Listing }
import ./notebook { Notebook }
import ./search { Search, Steps }

pub fn write<E>(take notebook: Notebook, limit: Steps, print: fn([u8]) fails E) -> Verdict {
  var listing = Listing(notebook), search = Search(notebook, limit), tally = Tally.empty()
  while search.advance() is :found {
    if tally.count == 0 { print(listing.heading) }
    listing.print_row(search.notebook, search.purchase, print)
    tally.add(search.purchase)
  }

  verdict = tally.verdict(search)
  if tally.count > 0 { print("\n") }
  print(verdict_text(verdict, tally.count, limit))
  if tally.count > 0 { print("\n" + quantities_text(tally, search)) }
  verdict
}

fn verdict_text(verdict: Verdict, count: Int, limit: Steps) -> Text {
  match verdict {
    :impossible => "None: the search finished, and no purchase fits.\n"
    :unique => "Unique: the search finished, and only one purchase fits.\n"
    :several => "Complete: the search finished, and {count} purchases fit.\n"
    :partial => "PARTIAL LIST: the search stopped at its work limit of {limit.with_noun("step")}.\n"
      + "It had found {count.with_noun("purchase")}, and others may fit. "
      + "Narrow the ranges, or raise --limit.\n"
  }
}

fn quantities_text(tally: Tally, search: Search) -> Text {
  var rows = List<List<Text>>()
  for index, grade in search.notebook.grades {
    (amount, remark) = describe(tally.quantity(index, search), search.is_finished())
    rows.push([grade.name, amount, remark])
  }

  unicode.format_table(rows, [:left, :right])
}

fn describe(quantity: Quantity, is_finished: Bool) -> (Text, Text) {
  match quantity {
    :certain(n) => ("{n}", "certain")
    :same_so_far(n) => ("{n}", "the same so far, but may vary")
    :varies(least, most) if is_finished => ("{least}..{most}", "varies")
    :varies(least, most) => ("{least}..{most}", "varies, perhaps more widely")
  }
}
