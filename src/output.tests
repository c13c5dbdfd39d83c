import system { FakeStdout }
import ./layout { Layout }
import ./listing { Listing }
import ./reader
import ./search { Search }

test "cores that take turns write just what the search would" with Stdout = FakeStdout.new() {
  notebook = reader.read_notebook(
    "paid 150\ngrade a 3 ..4\ngrade b 5 ..5\ngrade c 7 ..6\ngrade d 11 ..7\ngrade e 13 ..8"
  )

  listing = Listing(notebook)
  var search = Search(notebook, 1_000_000), tally = Tally.empty(), row = listing.blank_row()
  walk = copy search.walk
  var expected = copy listing.heading.bytes
  while search.advance() is :found {
    listing.write_row(edit row, search.notebook, search.purchase())
    expected.extend(row)
    tally.add(search.purchase())
  }

  layout = Layout { middle: 2, pivots: 3, upper: 4, lower: 4 }
  lookup = Lookup.new(listing, walk.place, layout) else panic("the figures are modest")
  simulate(only: [], () => {
    expect list(lookup, walk, listing.heading, Pace { turn_bytes: each(1, 300), looks: 2 })
        .findings(is_finished: true)
      == tally.findings(search.is_finished())
  })

  expect Stdout.out == expected
}
