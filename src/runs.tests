// Runs the step-by-step search, for other modules' tests.
import ./findings { Findings, Tally }
import ./listing { Listing }
import ./notebook { Notebook }
import ./search { Progress, Search, Steps }

pub data Run { purchases: List<List<Int>>, ending: Progress, steps: Int }

pub fn run(notebook: Notebook, limit: Steps = 1_000_000) -> Run {
  var search = Search(notebook, limit), purchases = List<List<Int>>()
  loop {
    ending = search.advance()
    if ending is not :found {
      return Run { purchases, ending, steps: limit - search.steps_left }
    }

    purchases.push(search.purchase())
  }
}

pub fn run_to_end(notebook: Notebook) -> Run { run(notebook, Int.max_value()) }

// A full report's rows, without their heading, and what its summary says.
pub data Answer { rows: List<u8>, findings: Findings }

pub fn answer_by_steps(notebook: Notebook) -> Answer {
  (found, listing) = (run_to_end(notebook), Listing(notebook))
  var rows = List<u8>(), row = listing.blank_row(), tally = Tally.empty()
  for purchase in found.purchases {
    listing.write_row(edit row, notebook, purchase)
    rows.extend(row)
    tally.add(purchase)
  }

  Answer { rows, findings: tally.findings(found.ending is :finished) }
}
