import sockets { FakeSignals, Signals }
import system { FakeStdout }
import ./layout { Layout }
import ./listing { Listing }
import ./notebook { Notebook }
import ./reader
import ./runs { Answer, answer_by_steps }
import ./search { Search }

fn expect_plain_output(notebook: Notebook, layout: Layout, turn_bytes: Size) {
  listing = Listing(notebook)
  walk = Search(notebook, 1_000_000).walk
  Answer { rows, findings } = answer_by_steps(notebook)
  rows_printed = each(0, 1, findings.count / 2, findings.count)
  job = each(Job.print(rows_printed), Job.count(findings.count))
  heading: Str = if rows_printed == 0 and findings.count > 0 { listing.heading } else { "" }
  expected = concat([heading, rows[rows_printed * listing.row_size..]])

  lookup = Lookup.new(listing, walk.place, layout) else panic("the figures are modest")
  simulate(only: [], () => {
    pace = Pace { turn_bytes, looks: 2 }
    listed = run(lookup, walk, job, pace)
    expect listed.findings(is_finished: true) == findings
    expect run(lookup, walk, :count(findings.count - 1), pace) fails TooMany(_)
  })

  expect Stdout.out == if job is :print(_) { expected } else { [] }
}

with Stdout = FakeStdout.new(), Signals = FakeSignals.new()

test "cores that take turns write just what the search would, or only tally it" {
  notebook = reader.read_notebook(
    "paid 150\ngrade a 3 ..4\ngrade b 5 ..5\ngrade c 7 ..6\ngrade d 11 ..7\ngrade e 13 ..8"
  )

  expect_plain_output(notebook, Layout { middle: 2, pivots: 3, upper: 4, lower: 4 }, each(1, 300))
}

// The walk's last steps then lead to no stem, so they fall to a turn that has no stem of its own.
test "cores that take turns give the search's answer where the walk ends in dead ends" {
  notebook = reader.read_notebook(
    "paid 266\ngrade a 2 0..2\ngrade b 21 1..5\ngrade c 81 1..4\ngrade d 40 2..6"
  )
  expect_plain_output(notebook, Layout { middle: 2, pivots: 2, upper: 3, lower: 3 }, 1)
}
