// Runs a search and words its outcome: the purchases, then the verdict, then each grade's quantity.
// A brief report has only the quantities.
import io
import system { Stdout }
import unicode
import ./findings { Findings, Quantity, Tally, Verdict, only_a_whole_list_settles_it }
import ./legible
import ./listing { Style }
import ./lookup { Lister, TooMany }
import ./notebook { Grade, Notebook, is_part_of_list, is_whole_list }
import ./turns { Job }
import ./printer
import ./search { Search, Steps }
import ./shortcut { Shortcut }
import ./stepwise { Stepwise, batch_steps }

// Counting this many bytes' worth of rows takes about ten times as long as a batch of steps.
const work_between_batches = 32 << 20

pub fn write(notebook: Notebook, limit: Steps, style: Style) -> Verdict fails io.Error {
  claim if succeeds { result.is_true_of(notebook) }

  // One list is printed, and then one summary, which is of that list.
  claim never uses Stdout except [Stepwise.take_batch, turns.run, print_summary]
  claim never uses Stdout except [printer.print, turns.run]  // These hold off signals.
  claim if succeeds {
    list_purchases.calls.size == 1 and print_summary.calls.size == 1
  }

  claim before list_purchases(_, _, list_style) { list_style == style }
  claim before print_summary(findings, summed_up, stated_limit, summary_style) {
    summed_up == notebook
      and stated_limit == limit
      and summary_style == style
      and findings.are_true_of(notebook)
      and any list_purchases returned listed {
        findings.sum_up(listed.tally.purchases, listed.is_finished)
      }
  }

  claim if succeeds {
    every print_summary(findings, _, _, _) returned _ { findings.verdict == result }
  }

  listed = list_purchases(notebook, limit, style)
  findings = listed.tally.findings(listed.is_finished)
  proof only_a_whole_list_settles_it(findings, listed.tally, notebook, listed.is_finished)
  print_summary(findings, notebook, limit, style)
  findings.verdict
}

data Listed { tally: Tally, is_finished: Bool }

fn list_purchases(notebook: Notebook, limit: Steps, style: Style) -> Listed fails io.Error {
  claim if succeeds { is_part_of_list(notebook, result.tally.purchases) }
  claim if succeeds and result.is_finished { is_whole_list(notebook, result.tally.purchases) }
  claim if succeeds { list_search.calls.size == 1 }

  // A full report's rows have all of this notebook's columns.
  claim before list_search(stepwise) {
    stepwise.style == style and (style is :brief or stepwise.search.notebook == notebook)
  }

  // The list is only partial if the search took every step that it was allowed.
  claim before list_search(stepwise) {
    set_aside = notebook.grades.size - stepwise.search.notebook.grades.size
    stepwise.search.steps_left == limit - set_aside
  }

  claim if succeeds and not result.is_finished {
    any list_search(stepwise) returned _ { stepwise.search.steps_left == 0 }
  }

  // Legible lots take the first steps of a search, one each, and only a row needs them after that.
  if style is :brief and legible.rest_of(notebook) is some(rest) {
    lots = notebook.grades.size - rest.grades.size
    if lots <= limit {
      var stepwise = Stepwise(Search(rest, limit, steps_taken: lots), style)
      listed = list_search(edit stepwise)
      return Listed {
        ..listed,
        tally: legible.put_back(notebook, listed.tally, proof_only(stepwise.search.notebook)),
      }
    }
  }

  var stepwise = Stepwise(Search(notebook, limit), style)
  list_search(edit stepwise)
}

fn list_search(edit stepwise: Stepwise) -> Listed fails io.Error {
  spec notebook = old stepwise.search.notebook

  proved require stepwise.search.found == []
  proved require stepwise.search.is_finished() or stepwise.search.walk.is_at_start()
  claim if succeeds { is_part_of_list(notebook, result.tally.purchases) }
  claim if succeeds {
    if result.is_finished {
      is_whole_list(notebook, result.tally.purchases)
    } else {
      stepwise.search.steps_left == 0
    }
  }

  // Rows are only printed by these, which each take up the table where the last left off.
  claim never uses Stdout except [lead_up_to, list_by_lookup, Stepwise.finish]
  claim list_by_lookup.calls.size <= 1
  claim if succeeds {
    (any list_by_lookup(_, printed) returned some(tally) {
      printed == stepwise and tally == result.tally
    }) or (Stepwise.finish called and result.tally == stepwise.tally)
  }

  if shortcut.for_search(stepwise.search, stepwise.listing) is some(found)
      and lead_up_to(found, edit stepwise) {
    if list_by_lookup(found, stepwise) is some(tally) { return Listed { tally, is_finished: true } }
  }

  stepwise.finish()
  Listed { tally: stepwise.tally, is_finished: stepwise.search.is_finished() }
}

// Prints rows step by step for as long as a lookup would keep the buyer waiting. Returns whether
// the lookup is then to take over.
fn lead_up_to(shortcut: Shortcut, edit stepwise: Stepwise) -> Bool fails io.Error {
  proved require shortcut.lookup.is_for(shortcut.start.place)
  claim stepwise.is_same_search(old stepwise)
  claim if succeeds {
    io.printed() is some(rows) and (old stepwise).table() + rows == stepwise.table()
  }

  for _ in 0..shortcut.lead_steps.ceil_div(batch_steps) {
    if stepwise.tally.count > 0 or not stepwise.can_go_on() { break }
    stepwise.take_batch()
  }

  // Rows can't be taken back, so a lookup only prints them once it's known that there aren't too
  // many.
  if stepwise.style is :full and shortcut.most_purchases is some(most) {
    var counter = Lister(shortcut.lookup, shortcut.start, :count(most))
    while stepwise.can_go_on() {
      counter.count_for(shortcut.lookup, work_between_batches) catch TooMany(_) { return false }
      if counter.is_finished() { break }
      stepwise.take_batch()
    }
  }

  stepwise.can_go_on()
}

// Prints the rows that the search hasn't. A brief lookup counts as it goes, and returns none if
// there are too many purchases.
fn list_by_lookup(shortcut: Shortcut, stepwise: Stepwise) -> Tally? fails io.Error {
  proved require shortcut.lookup.is_for(shortcut.start.place)

  // Its rows have the same columns as the heading, and as any that were printed before them.
  proved require shortcut.lookup.pieces.listing == stepwise.listing
  claim before turns.run(lookup, _, job, _) {
    lookup.pieces.listing == stepwise.listing and match job {
      :print(rows_printed) => stepwise.style is :full and rows_printed == stepwise.tally.count
      :count(_) => stepwise.style is :brief
    }
  }

  claim every purchase: List<Int> {
    if succeeds and result is some(tally) {
      tally.purchases.count_of(purchase) == Int(shortcut.start.place.is_before(purchase))
    }
  }

  Shortcut { lookup, start, most_purchases, .. } = shortcut
  job: Job = match stepwise.style {
    :full => :print(stepwise.tally.count)
    :brief => :count(most_purchases)
  }

  turns.run(lookup, start, job) catch TooMany(_) { return none }
}

fn print_summary(findings: Findings, notebook: Notebook, limit: Steps, style: Style)
    fails io.Error {
  claim if succeeds and style is :full { io.printed() == summary(findings, notebook.grades, limit) }
  claim if succeeds and style is :brief {
    io.printed() == brief_summary(findings, notebook.grades, limit)
  }

  match style {
    :full => printer.print(summary(findings, notebook.grades, limit))
    :brief => printer.print(brief_summary(findings, notebook.grades, limit))
  }
}

fn summary(findings: Findings, grades: [Grade], limit: Steps) -> Text {
  claim result[Int(findings.count > 0)..].starts_with(
    verdict_text(findings.verdict, findings.count, limit)
  )
  claim if findings.count > 0 { result.ends_with(quantities_text(findings, grades)) }

  verdict = verdict_text(findings.verdict, findings.count, limit)
  if findings.count <= 0 { return verdict }
  "\n{verdict}\n{quantities_text(findings, grades)}"
}

fn quantities_text(findings: Findings, grades: [Grade]) -> Text {
  unicode.format_table(quantity_rows(findings, grades), [:left, :right])
}

// A search that was stopped keeps its verdict, or its figures would pass for settled ones.
fn brief_summary(findings: Findings, grades: [Grade], limit: Steps) -> Text {
  claim (result == "no purchase fits\n") == (findings.verdict is :impossible)
  claim if findings.verdict is :partial { result.starts_with("PARTIAL LIST") }
  claim if findings.count > 0 {
    match findings.verdict {
      :impossible => true
      :unique | :several => result == ledger_text(findings, grades)
      :partial =>
        result == verdict_text(:partial, findings.count, limit) + ledger_text(findings, grades)
    }
  }

  lines = if findings.count > 0 { ledger_text(findings, grades) } else { "" }
  match findings.verdict {
    :impossible => "no purchase fits\n"
    :unique | :several => lines
    :partial => verdict_text(findings.verdict, findings.count, limit) + lines
  }
}

// It takes the names and figures from the same rows as the foot of a full report.
fn ledger_text(findings: Findings, grades: [Grade]) -> Text {
  require findings.quantities.size == grades.size
  claim result == ledger_lines(findings.quantities, grades, grades.size)
  claim if grades.size > 0 { result.bytes.has('\t') }

  var text = ""
  for at, row in quantity_rows(findings, grades) {
    invariant text == ledger_lines(findings.quantities, grades, at)

    text.add("{row[0]}\t{row[1]}\n")
  }

  text
}

// The lines for the first `count` grades.
spec fn ledger_lines(quantities: [Quantity], grades: [Grade], count: Int) -> [u8] {
  decreases count

  if count <= 0 { return [] }
  grade = grades.get(count - 1) else return []
  quantity = quantities.get(count - 1) else return []
  ledger_lines(quantities, grades, count - 1) + match quantity {
    :certain(n) | :same_so_far(n) => "{grade.name}\t{n}\n".bytes
    :varies(least, most) => "{grade.name}\t{least}..{most}\n".bytes
  }
}

fn verdict_text(verdict: Verdict, count: Int, limit: Steps) -> Text {
  claim result.starts_with("None") == (verdict is :impossible)
  claim result.starts_with("Unique") == (verdict is :unique)
  claim result.starts_with("Complete: the search finished, and {count} ") == (verdict is :several)
  claim result.starts_with("PARTIAL LIST") == (verdict is :partial)

  match verdict {
    :impossible => "None: the search finished, and no purchase fits.\n"
    :unique => "Unique: the search finished, and only one purchase fits.\n"
    :several => "Complete: the search finished, and {count} purchases fit.\n"
    :partial => "PARTIAL LIST: the search stopped at its work limit of {limit.with_noun("step")}.\n"
      + "It had found {count.with_noun("purchase")}, and others may fit. "
      + "Narrow the ranges, or raise --limit.\n"
  }
}

fn quantity_rows(findings: Findings, grades: [Grade]) -> List<List<Text>> {
  require findings.quantities.size == grades.size
  claim result.size == grades.size
  claim every at, row in result {
    row.size == 3 and row[0] == grades[at].name and match findings.quantities[at] {
      :certain(n) => row[1] == "{n}" and row[2] == "certain"
      :same_so_far(n) => row[1] == "{n}" and row[2].ends_with("may vary")
      :varies(least, most) => row[1] == "{least}..{most}"
        and row[2].starts_with("varies")
        and (row[2] == "varies") == (findings.verdict is not :partial)
    }
  }

  var rows = List<List<Text>>()
  for index, grade in grades {
    (amount, remark) = describe(findings.quantities[index], findings.verdict is not :partial)
    rows.push([grade.name, amount, remark])
  }

  rows
}

fn describe(quantity: Quantity, is_finished: Bool) -> (Text, Text) {
  match quantity {
    :certain(n) => ("{n}", "certain")
    :same_so_far(n) => ("{n}", "the same so far, but may vary")
    :varies(least, most) if is_finished => ("{least}..{most}", "varies")
    :varies(least, most) => ("{least}..{most}", "varies, perhaps more widely")
  }
}
