// Has steering.stet find the purchases, and words the summary that follows their rows: the verdict,
// and then each grade's quantity. A brief report has only the quantities.
import io
import system { Stdout }
import unicode
import ./findings { Findings, Quantity, Verdict, only_a_whole_list_settles_it }
import ./listing { Style }
import ./notebook { Grade, Notebook }
import ./printer
import ./search { Steps }
import ./steering
import ./stepwise { Stepwise }
import ./turns

pub fn write(notebook: Notebook, limit: Steps, style: Style) -> Verdict fails io.Error {
  claim if succeeds { result.is_true_of(notebook) }

  // One list is printed, and then one summary, which is of that list.
  claim never uses Stdout except [Stepwise.take_batch, turns.run, print_summary]
  claim never uses Stdout except [printer.print, turns.run]  // These hold off signals.
  claim if succeeds {
    steering.solve.calls.size == 1 and print_summary.calls.size == 1
  }

  claim before steering.solve(_, _, list_style) { list_style == style }
  claim before print_summary(findings, summed_up, stated_limit, summary_style) {
    summed_up == notebook
      and stated_limit == limit
      and summary_style == style
      and findings.are_true_of(notebook)
      and any steering.solve returned outcome {
        findings.sum_up(outcome.tally.purchases, outcome.is_finished)
      }
  }

  claim if succeeds {
    every print_summary(findings, _, _, _) returned _ { findings.verdict == result }
  }

  outcome = steering.solve(notebook, limit, style)
  findings = outcome.tally.findings(outcome.is_finished)
  proof only_a_whole_list_settles_it(findings, outcome.tally, notebook, outcome.is_finished)
  print_summary(findings, notebook, limit, style)
  findings.verdict
}

fn print_summary(findings: Findings, notebook: Notebook, limit: Steps, style: Style)
    fails io.Error {
  claim if succeeds and style is :full { io.printed() == summary(findings, notebook.grades, limit) }
  claim if succeeds and style is :brief {
    io.printed() == brief_summary(findings, notebook.grades, limit)
  }

  match style {
    :full => printer.print(summary(findings, notebook.grades, limit))
    :brief => printer.print(brief_summary(findings, notebook.grades, limit))
  }
}

fn summary(findings: Findings, grades: [Grade], limit: Steps) -> Text {
  claim result[Int(findings.count > 0)..].starts_with(
    verdict_text(findings.verdict, findings.count, limit)
  )
  claim if findings.count > 0 { result.ends_with(quantities_text(findings, grades)) }

  verdict = verdict_text(findings.verdict, findings.count, limit)
  if findings.count <= 0 { return verdict }
  "\n{verdict}\n{quantities_text(findings, grades)}"
}

fn quantities_text(findings: Findings, grades: [Grade]) -> Text {
  unicode.format_table(quantity_rows(findings, grades), [:left, :right])
}

// A search that was stopped keeps its verdict, or its figures would pass for settled ones.
fn brief_summary(findings: Findings, grades: [Grade], limit: Steps) -> Text {
  claim (result == "no purchase fits\n") == (findings.verdict is :impossible)
  claim if findings.verdict is :partial { result.starts_with("PARTIAL LIST") }
  claim if findings.count > 0 {
    match findings.verdict {
      :impossible => true
      :unique | :several => result == ledger_text(findings, grades)
      :partial =>
        result == verdict_text(:partial, findings.count, limit) + ledger_text(findings, grades)
    }
  }

  lines = if findings.count > 0 { ledger_text(findings, grades) } else { "" }
  match findings.verdict {
    :impossible => "no purchase fits\n"
    :unique | :several => lines
    :partial => verdict_text(findings.verdict, findings.count, limit) + lines
  }
}

// It takes the names and figures from the same rows as the foot of a full report.
fn ledger_text(findings: Findings, grades: [Grade]) -> Text {
  require findings.quantities.size == grades.size
  claim result == ledger_lines(findings.quantities, grades, grades.size)
  claim if grades.size > 0 { result.bytes.has('\t') }

  var text = ""
  for at, row in quantity_rows(findings, grades) {
    invariant text == ledger_lines(findings.quantities, grades, at)

    text.add("{row[0]}\t{row[1]}\n")
  }

  text
}

// The lines for the first `count` grades.
spec fn ledger_lines(quantities: [Quantity], grades: [Grade], count: Int) -> [u8] {
  decreases count

  if count <= 0 { return [] }
  grade = grades.get(count - 1) else return []
  quantity = quantities.get(count - 1) else return []
  ledger_lines(quantities, grades, count - 1) + match quantity {
    :certain(n) | :same_so_far(n) => "{grade.name}\t{n}\n".bytes
    :varies(least, most) => "{grade.name}\t{least}..{most}\n".bytes
  }
}

fn verdict_text(verdict: Verdict, count: Int, limit: Steps) -> Text {
  claim result.starts_with("None") == (verdict is :impossible)
  claim result.starts_with("Unique") == (verdict is :unique)
  claim result.starts_with("Complete: the search finished, and {count} ") == (verdict is :several)
  claim result.starts_with("PARTIAL LIST") == (verdict is :partial)

  match verdict {
    :impossible => "None: the search finished, and no purchase fits.\n"
    :unique => "Unique: the search finished, and only one purchase fits.\n"
    :several => "Complete: the search finished, and {count} purchases fit.\n"
    :partial => "PARTIAL LIST: the search stopped at its work limit of {limit.with_noun("step")}.\n"
      + "It had found {count.with_noun("purchase")}, and others may fit. "
      + "Narrow the ranges, or raise --limit.\n"
  }
}

fn quantity_rows(findings: Findings, grades: [Grade]) -> List<List<Text>> {
  require findings.quantities.size == grades.size
  claim result.size == grades.size
  claim every at, row in result {
    row.size == 3 and row[0] == grades[at].name and match findings.quantities[at] {
      :certain(n) => row[1] == "{n}" and row[2] == "certain"
      :same_so_far(n) => row[1] == "{n}" and row[2].ends_with("may vary")
      :varies(least, most) => row[1] == "{least}..{most}"
        and row[2].starts_with("varies")
        and (row[2] == "varies") == (findings.verdict is not :partial)
    }
  }

  var rows = List<List<Text>>()
  for index, grade in grades {
    (amount, remark) = describe(findings.quantities[index], findings.verdict is not :partial)
    rows.push([grade.name, amount, remark])
  }

  rows
}

fn describe(quantity: Quantity, is_finished: Bool) -> (Text, Text) {
  match quantity {
    :certain(n) => ("{n}", "certain")
    :same_so_far(n) => ("{n}", "the same so far, but may vary")
    :varies(least, most) if is_finished => ("{least}..{most}", "varies")
    :varies(least, most) => ("{least}..{most}", "varies, perhaps more widely")
  }
}
