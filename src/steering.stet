// Steers the work of finding a notebook's purchases, step by step or by a lookup. A full report's
// rows are printed on the way.
import io
import system { Stdout }
import ./findings { Tally }
import ./legible
import ./listing { Style }
import ./lookup { Lister, TooMany }
import ./notebook { Notebook, is_part_of_list, is_whole_list }
import ./search { Search, Steps }
import ./shortcut { Shortcut }
import ./stepwise { Stepwise, batch_steps }
import ./turns { Job }

// Counting this many bytes' worth of rows takes about ten times as long as a batch of steps.
const work_between_batches = 32 << 20

// The purchases that were found, which are all that there are if the search finished.
pub data Outcome { tally: Tally, is_finished: Bool }

pub fn solve(notebook: Notebook, limit: Steps, style: Style) -> Outcome fails io.Error {
  claim if succeeds { is_part_of_list(notebook, result.tally.purchases) }
  claim if succeeds and result.is_finished { is_whole_list(notebook, result.tally.purchases) }
  claim if succeeds { search_or_look_up.calls.size == 1 }

  // A full report's rows have all of this notebook's columns.
  claim before search_or_look_up(stepwise) {
    stepwise.style == style and (style is :brief or stepwise.search.notebook == notebook)
  }

  // The list is only partial if the search took every step that it was allowed.
  claim before search_or_look_up(stepwise) {
    set_aside = notebook.grades.size - stepwise.search.notebook.grades.size
    stepwise.search.steps_left == limit - set_aside
  }

  claim if succeeds and not result.is_finished {
    any search_or_look_up(stepwise) returned _ { stepwise.search.steps_left == 0 }
  }

  // Legible lots take the first steps of a search, one each, and only a row needs them after that.
  // So a brief report sets them aside, but pays for those steps, to stop where a full one would.
  if style is :brief and legible.rest_of(notebook) is some(rest) {
    lots = notebook.grades.size - rest.grades.size
    if lots <= limit {
      var search = Search(rest, limit)
      search.charge(lots)
      var stepwise = Stepwise(search, style)
      outcome = search_or_look_up(edit stepwise)
      return Outcome {
        ..outcome,
        tally: legible.put_back(notebook, outcome.tally, proof_only(stepwise.search.notebook)),
      }
    }
  }

  var stepwise = Stepwise(Search(notebook, limit), style)
  search_or_look_up(edit stepwise)
}

// Hands the search over to a lookup if there's a shortcut, and otherwise takes all of its steps.
fn search_or_look_up(edit stepwise: Stepwise) -> Outcome fails io.Error {
  spec notebook = old stepwise.search.notebook

  proved require stepwise.search.found == []
  proved require stepwise.search.is_finished() or stepwise.search.walk.is_at_start()
  claim if succeeds { is_part_of_list(notebook, result.tally.purchases) }
  claim if succeeds {
    if result.is_finished {
      is_whole_list(notebook, result.tally.purchases)
    } else {
      stepwise.search.steps_left == 0
    }
  }

  // Rows are only printed by these, which each take up the table where the last left off.
  claim never uses Stdout except [step_until_handover, finish_by_lookup, Stepwise.finish]
  claim finish_by_lookup.calls.size <= 1
  claim if succeeds {
    (any finish_by_lookup(_, printed) returned some(tally) {
      printed == stepwise and tally == result.tally
    }) or (Stepwise.finish called and result.tally == stepwise.tally)
  }

  if shortcut.for_search(stepwise.search, stepwise.listing) is some(found)
      and step_until_handover(found, edit stepwise) {
    if finish_by_lookup(found, stepwise) is some(tally) {
      return Outcome { tally, is_finished: true }
    }
  }

  stepwise.finish()
  Outcome { tally: stepwise.tally, is_finished: stepwise.search.is_finished() }
}

// Prints rows step by step for as long as a lookup would keep the buyer waiting. Returns whether
// the lookup is then to take over.
fn step_until_handover(shortcut: Shortcut, edit stepwise: Stepwise) -> Bool fails io.Error {
  proved require shortcut.lookup.is_for(shortcut.start.place)
  claim stepwise.is_same_search(old stepwise)
  claim if succeeds {
    io.printed() is some(rows) and (old stepwise).table() + rows == stepwise.table()
  }

  for _ in 0..shortcut.lead_steps.ceil_div(batch_steps) {
    if stepwise.tally.count > 0 or not stepwise.can_go_on() { break }
    stepwise.take_batch()
  }

  // Rows can't be taken back, so a lookup only prints them once it's known that there aren't too
  // many.
  if stepwise.style is :full and shortcut.most_purchases is some(most) {
    var counter = Lister(shortcut.lookup, shortcut.start, :count(most))
    while stepwise.can_go_on() {
      counter.count_for(shortcut.lookup, work_between_batches) catch TooMany(_) { return false }
      if counter.is_finished() { break }
      stepwise.take_batch()
    }
  }

  stepwise.can_go_on()
}

// Prints the rows that the search hasn't. For a brief report, the lookup only counts, and this
// returns none if there are too many purchases.
fn finish_by_lookup(shortcut: Shortcut, stepwise: Stepwise) -> Tally? fails io.Error {
  proved require shortcut.lookup.is_for(shortcut.start.place)

  // Its rows have the same columns as the heading, and as any that were printed before them.
  proved require shortcut.lookup.pieces.listing == stepwise.listing
  claim before turns.run(lookup, _, job, _) {
    lookup.pieces.listing == stepwise.listing and match job {
      :print(rows_printed) => stepwise.style is :full and rows_printed == stepwise.tally.count
      :count(_) => stepwise.style is :brief
    }
  }

  claim every purchase: List<Int> {
    if succeeds and result is some(tally) {
      tally.purchases.count_of(purchase) == Int(shortcut.start.place.is_before(purchase))
    }
  }

  Shortcut { lookup, start, most_purchases, .. } = shortcut
  job: Job = match stepwise.style {
    :full => :print(stepwise.tally.count)
    :brief => :count(most_purchases)
  }

  turns.run(lookup, start, job) catch TooMany(_) { return none }
}
