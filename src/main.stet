// quantities [--brief] [--limit STEPS] [NOTEBOOK]
import cli
import io
import system
import ./findings { Verdict }
import ./listing { Style }
import ./notebook { fits }
import ./reader { Mistake }
import ./report
import ./search { Steps }

// Lists the whole-number quantities that match a notebook's prices and exact totals. Its lines are
// "paid AMOUNT", an optional "weight AMOUNT", and "grade NAME PRICE QUANTITY [UNIT-WEIGHT]" for
// each grade. A QUANTITY is written like 57, 40..60, 40.., ..60 or ?. It has no spaces. Unit
// weights need a weight line, which is "weight ?" if the total weight is unknown. A # begins a
// comment at the start of a line, or after a space or a tab. A line may end with LF, CR or CR LF.
//
// If some digits of a quantity can still be read, add "seen NAME READING", with any further
// readings each after "or", as in "seen grey [38]6 or 10?". A READING has a place for each digit,
// which is a digit, ? for any digit, or digits in brackets for any of those. The quantity has to be
// in its range, and match at least one reading.
//
// With --brief, each grade gets one line: its name, a tab, and a quantity like 55 or 89..119. If
// there's no purchase, the one line is "no purchase fits". If the work limit stops the search, the
// output begins with PARTIAL LIST.
data Options {
  notebook: cli.FileOrDash?,  // the file to read, or else standard input
  brief: Bool,                // print only each grade's name and quantity
  limit: Steps = 10_000_000,  // stop after trying this many quantities
}

Options is cli.Cli { notebook as "NOTEBOOK", limit as "--limit STEPS" }

const bad_input = 2
const closed_pipe = 141  // As if by SIGPIPE, which is how a C program ends after `| head`.

table exit_code(verdict: Verdict) -> u8 {
  :unique or :several => 0
  :impossible         => 1
  :partial            => 3
}

fn describe(mistake: Mistake) -> Text {
  line = mistake.line else return mistake.problem.message
  "line {line}: {mistake.problem.message}"
}

fn main() -> u8 {
  // The report is on the notebook that was read, under the limit and in the style that were asked
  // for.
  claim report.write.calls.size <= 1
  claim before report.write(notebook, limit, style) {
    (any reader.read_notebook returned read { read == notebook })
      and any cli.read<Options>(_, _, _, _, _) returned options {
        options.limit == limit and options.brief == (style is :brief)
      }
  }

  // The exit code follows the verdict, and only a whole report gets one of these.
  claim every report.write(notebook, _, _) returned verdict {
    (result == 3) == (verdict is :partial)
      and (verdict is :partial
        or result == if any purchase: List<Int> { fits(notebook, purchase) } { 0 } else { 1 })
  }

  claim if report.write failed _ { result == 101 or result == closed_pipe }
  claim if reader.read_notebook failed _ { result == bad_input and report.write never called }

  options = cli.read<Options>("quantities") catch e { return cli.report(e) }
  input = io.reader_or_stdin(options.notebook?.path()).read_all() catch e {
    return io.report(bad_input, "quantities: {e}")
  }

  notebook = reader.read_notebook(input) catch mistake {
    return io.report(bad_input, "quantities: {system.unquoted_line(describe(mistake))}")
  }

  style: Style = if options.brief { :brief } else { :full }
  verdict = report.write(notebook, options.limit, style) catch e {
    if e.reason is :closed { return closed_pipe }
    if e.reason is :canceled { return 101 }  // The signal that came ends the program in its place.
    return io.report(101, "quantities: the output is incomplete: {e}")
  }

  exit_code(verdict)
}
