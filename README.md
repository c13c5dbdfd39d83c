# quantities

A cashmere buyer's notebook shows the price of each grade and the amount paid, but some of the quantities can no longer be read. This command works out what they could have been. It lists every purchase in whole numbers that adds up to the exact total, and says which quantities are the same in all of them.

## A first run
Build the program from this folder, and give it the amount paid and a line for each grade. Each of these grade lines has a name, a price, and a range that the quantity is sure to be in.

    stet build -o tmp/quantities
    tmp/quantities <<'END'
    paid 9205.35
    grade white 42.50 80..130
    grade grey  37.50 40..140
    grade brown 28.37 40..60
    END

It prints:

    white  grey  brown
       89   103     55
      104    86     55
      119    69     55

    Complete: the search finished, and 3 purchases fit.

    white  89..119  varies
    grey   69..103  varies
    brown       55  certain

Each row is a purchase that fits. Below the rows comes the verdict, and then what can be said of each grade. Here the buyer certainly bought 55 of brown. A range such as `89..119` gives the least and greatest quantities found, and not every number between them need be possible.

Anything else that you know can narrow the answer. If you add the line `weight 245`, only the second purchase fits. The same happens if you add `seen white 1?4`, which says that the first and last digits of white's quantity can still be read.

You can also keep the notebook in a file, and run `tmp/quantities FILE`.

| Verdict | Meaning | Exit code |
|-|-|-|
| `Unique` | The search finished, and just one purchase fits. | 0 |
| `Complete` | The search finished, and several purchases fit. | 0 |
| `None` | The search finished, and no purchase fits. | 1 |
| `PARTIAL LIST` | The search reached its work limit, so other purchases may fit. Nothing is called unique or certain. | 3 |

If the program can't accept the notebook, it says why, names any line that's at fault, and exits with 2.

## Writing a notebook
The lines may come in any order. A `#` starts a comment, at the start of a line or after a space or a tab.

| Line | Meaning |
|-|-|
| `paid 9205.35` | This is the exact amount paid. |
| `grade white 42.50 80..130` | A grade has a one-word name, the price of a unit, and a quantity. Write `57` if the quantity is legible, `80..130`, `80..` or `..130` for a range that includes its ends, or `?` for anything from 0 up. |
| `weight 245` | This is the exact total weight, if you know it. Without unit weights, each quantity is itself a weight, such as whole kilograms, and they add up to this. A notebook has at most one `weight` line. |
| `grade white 1062.50 3..9 25` | The last number is the weight of a unit, such as a bale. Give one for every grade or for none. Unit weights need a `weight` line, even if it's `weight ?`. |
| `weight ?` | The total weight is unknown, so any unit weights go unused. |
| `seen grey [38]6 or 10?` | These are readings of a smudged quantity. It has to be in its grade's range, and also match at least one reading. A grade has at most one `seen` line, where its name may differ in case. |

### Smudged quantities
A reading has one place for each digit of the quantity, up to 18. A place is a digit, a `?` for any digit, or digits in square brackets for any of those. So `[17][38]` is 13, 18, 73 or 78.

A quantity has no leading zero, so `?4` is 14, 24 and so on to 94, and `04` and `[06]4` are refused. A `?` alone is refused too, so write `[0123456789]` if you mean any one digit.

Readings may overlap, repeat or differ in length. If they allow nothing in the grade's range, the notebook is refused. If it's the totals that rule them out, the verdict is `None`.

## Options
Options may come before or after the file's name.

**`--brief`** prints only the quantities, to paste into a ledger. Each grade gets a line, in the notebook's order, with its name, one tab, and the figure from the foot of the full report. So the first example gives:

    white	89..119
    grey	69..103
    brown	55

If no purchase fits, the one line is `no purchase fits`. If the work limit stops the search, the two lines of the `PARTIAL LIST` verdict come first, and any figures below them are only of the purchases found so far. The search, the refusals and the exit codes are the same as without `--brief`. Legible quantities and long names add little to its time.

**`--limit STEPS`** sets the work limit. A step is trying one quantity of one grade. The default of ten million takes about a second, or longer if it lists millions of long rows. With a hundred readings on every grade, it takes about 15 times as long.

If you get a partial list, narrow the ranges or raise the limit. A large search is often far quicker under a generous limit, such as `--limit 1000000000000`, because the program may then use a faster method.

## What can mislead you
- **A rounded total can make a wrong quantity certain.** The amount paid is taken as exact. If the first example says `paid 9206` in place of 9205.35, four other purchases fit, and brown is called certain at 50, though the true total gives 55. A rounded total may also fit nothing.
- **A range must have no spaces, and that slip can't always be caught.** If there's a `weight` line, even `weight ?`, then `80 130` on every grade is read as 80 bales that weigh 130 each. Likewise `80.. 110` is read as 80 or more bales of 110.
- **A file that's cut short in its last line may still be read,** because that line needs no line end. If `grade grey 37.50 86..140` is cut after the `86`, the quantity is taken to be just 86.
- **Names are matched without Turkish rules for case.** So `seen açık` doesn't find the grade `AÇIK`. If there are grades called `sarı` and `sari`, then `seen SARI` goes to the second, with no warning.
- **Names that differ by an invisible character are two grades.** Pasted text may hold one, such as a zero-width space, and the second grade isn't refused as a repeat.

## Less common cases

### Line ends and comments
A line may end with a line feed, a carriage return, or a carriage return and line feed together.

If a line's first `#` comes straight after anything but a space or a tab, as in `14#`, the notebook is refused. It's also refused if a comment holds a vertical tab, a form feed, U+0085, U+2028 or U+2029. Those five don't end a line, but some editors show what follows them as a new one.

### Other exit codes
| Exit code | Meaning |
|-|-|
| 2 | The notebook or an option is wrong, or the file can't be read. |
| 101 | The output couldn't be written, or the program found a bug in itself. |
| 102 | The system ran short of something that the program needs, such as memory. |
| 141 | The output's reader stopped early, as `head` does. |

### Stopping a run
After Ctrl-C (SIGINT), SIGTERM or SIGHUP, the program finishes the write that it has begun and ends by that signal, within about a second. So a file holds only whole rows, and an unfinished search gets no verdict.

A row can still be cut in three ways. A cut row has no line end, so don't trust a last line that lacks one.
- The reader of a pipe or a terminal doesn't take the rest of a write within 0.3 s.
- The disk fills up, or it holds up a write for most of a second, or a second Ctrl-C comes during such a write.
- The program gets SIGKILL or any other signal, or the power fails.

## What's proved and what's only tested
The program finds purchases in one of two ways. The *search* tries quantities step by step, and prints each row as it finds it. For a long job, a *lookup* may take its place, which finds the same purchases in a table, on several processor cores.

What's proved holds for every notebook, and what's tested has only been tried on examples. Apart from the one on crashes, the proofs are about runs that don't crash, get stopped by a signal or lose their output.

### Proved
These hold for both the search and a lookup, unless one is named. For a lookup, they rest on the check that's described below, and they cover its verdict and the rows that it makes, but not the printing of those rows.

**The answer is right.**
- Every listed purchase matches both totals, every range and at least one reading on each `seen` line, even in a partial list. None is listed twice, however the readings overlap.
- Unless the verdict is `PARTIAL LIST`, every possible purchase is listed.
- `None` means that no purchase is possible, `Unique` means that just one is, and `Complete` gives their true number. The list is partial only if the search had no steps left.
- A quantity is called `certain` only if the list is whole and every possible purchase has it. In a whole list, one that `varies` gets its true least and greatest values. In a partial list, those are of the purchases found so far.

**The output says what was found.**
- A row has its purchase's quantities in decimal, in the notebook's order, with only spaces between.
- In a full report, the search prints the heading and a row for each purchase that it counts, and nothing else.
- One summary follows, which is of the same purchases. In a full report, the verdict's first words are right, and so are the figures and the remark that are chosen for each grade.
- With `--brief`, the search prints no heading or row, and a lookup makes no rows for printing.
- `--brief` says `no purchase fits` just when the search finished and none is possible, and begins with `PARTIAL LIST` if the list is partial. If a purchase was found, each grade gets a line with its name, a tab and its figures, in the notebook's order. For a whole list, those are its true least and greatest values.
- After a report, the exit code is 3 if the list is partial, and otherwise 0 if a purchase is possible and 1 if none is. It's 2 if the notebook is refused, and 101 or 141 once a write is seen to have failed.

**The notebook is read as it was typed.**
- If a notebook is accepted, every line of it has been read, whichever line ends it has. Only comments and a leading byte-order mark are left out. A comment never cuts a word, or holds one of the five characters that can look like a line end.
- Its figures and ranges are read exactly. The money is then scaled exactly by one power of ten, and the weights by another. Reading or scaling a figure is refused only if it's malformed or doesn't fit in 64 bits.
- A reading matches just the quantities whose digits fit it as it was typed, and each `seen` line is applied to the grade with its name. A notebook is only accepted if each such line names a grade, is that grade's only one, and allows a quantity in its range.
- A notebook is only accepted if every grade has a unit weight, or none has. Unit weights are left unused only if it says `weight ?`.

**Reading and searching don't crash.**
- Reading a notebook, planning and taking the search's steps, and filling in the search's rows never overflow or crash, on any input. That leaves out running out of memory, or of stack in two shallow recursions.

### Checked on every run of a lookup
A lookup divides its work into stretches, which the cores share. The program checks that the first stretch begins at the start of the work, that each of the others begins where the one before it ended, and that the last reaches the end. Otherwise it stops with 101, before any verdict. It's proved that stretches which pass this check cover every purchase once. That they always pass is only tested, with several cores in different orders.

### Taken on trust
- The proofs rely on the claims of Stet's standard library and of its `unicode` and `random` libraries. Most of those are proved separately, and not by this project.
- The standard sorts (`sort_by`, `sort_by_int` and `sort_with`) each have a claim that nothing proves, which is that a sort only looks at items of the list that it was given. The program sorts the grades, a survey's results and a lookup's table. `stet prove` reports that it assumes "some unproved library code" without naming it, and these are the only such claims that were found in the library calls that the program makes.
- `unicode.name_key` decides which names are the same, and `unicode.format_table` lays out the foot of a full report. Nothing here proves that they do that well.
- The proofs also assume that work on several cores gives what a plain loop would and doesn't deadlock, and that the code which words the summary returns.

### Only tested
Reading and printing:
- The whole file or standard input is taken as the notebook, and a write that fails is noticed.
- Every good notebook is accepted, and is scaled by the least power of ten. Each bad one is refused with the right message and line number, whichever line ends it has. That includes every reading of the wrong form.
- The heading has the right names, and each grade's figures and remark are laid out at the foot of a full report. The rest of the verdict's words are right, and so is the exit code for a bad option or an unreadable file.
- Rows are printed soon after they're found, and a generous limit doesn't hold up the first.
- A signal leaves only whole rows in a file, and soon ends the run.

The work limit:
- Trying one quantity uses just one step of the limit, and a survey (see below) keeps to its own allowance.
- The order of the lines changes no verdict, count or figure, and grades that share a price cost few steps beyond those of their purchases.
- Readings save steps, a long one costs little time, and the limit stops a search however many quantities they rule out.

Lookups:
- A lookup's rows are all printed, once each, under one heading and in the search's order, even where the search printed the first few.
- A lookup is only used where the search would have finished within its limit. A mistake there would give a whole list in place of a partial one.
- A lookup is seldom much slower than the search. That rests on estimates, which can't change the answer.
- Nothing overflows or indexes out of range in a lookup, in the estimates that choose one, or in working out the columns' widths, counting the purchases or putting legible quantities back for `--brief`. That's also checked at run time, so a mistake would stop the program and not give a wrong answer.

`--brief`:
- A lookup prints no heading, and a partial list stops at the same purchase as without `--brief`, and so has the same figures.
- Legible quantities and long names cost it little time, and a generous limit doesn't make it do its work twice. That it's no slower than the full report was only timed by hand.

The tests also compare the search with trying every combination, and a lookup with the search. They do that on generated notebooks with small and huge figures, with readings and without.

## For programmers
NOTES.md has the rules that must always hold. Run `stet prove --thorough` for the proofs, and `stet test --thorough --scripts` for the tests. The tests of the whole command are in src/main.tests and src/end_to_end/, and the scripts in test/ try the built program. slow/brief.sh is a longer timing that you run by hand.

`stet prove --list-claims` prints the claims. Those in src/main.stet, src/report.stet and src/steering.stet are the ones that the others lead up to. `fits` in src/notebook.stet says what a possible purchase is, and src/proofs/ has the longer lemmas.

A run reads the notebook (src/reader.stet), and scales its decimals to 64-bit integers (src/figure.stet). It then finds the purchases by the search or a lookup (src/steering.stet), and words the summary (src/report.stet). The rows and the summary are printed through src/printer.stet. With `--brief`, grades whose quantities are legible are set aside until the end (src/legible.stet).

### The search
The search takes one grade at a time (src/search.stet), starting with those that have the fewest candidates (src/order.stet). Ties go by price and then by name, never by the order of the lines. What each grade needs is worked out first (src/plan.stet), and each step then skips quantities in five ways (src/candidates.stet):
- The money that's left has to be a multiple of the later prices' common divisor, and a like rule holds for the weight. Extended Euclid gives the first such quantity and the stride to the next (src/lattice.stet).
- What's left can't be more or less than the later grades can make up (src/bounds.stet).
- Where most candidates would put the next grade out of range, more Euclid steps jump to one that doesn't (src/euclid.stet).
- A grade's readings narrow its range, and the search jumps to the next quantity that they allow (src/readings.stet). That's worked out digit by digit (src/reading.stet), so a reading's quantities are never listed.
- Grades with the same price and unit weight are called like lots, and are pooled (src/lots.stet). Where that saves much work, a short *survey* first solves the notebook with each pool as one grade (src/survey.stet). The search then jumps to the quantities that leave one of those answers within reach (src/goal.stet).

### The lookup
If a search would be long, and would finish within its limit (src/effort.stet), a lookup stands in for it (src/shortcut.stet). It writes the same rows in the same order, on up to three cores. Setting `STET_CORES=1` keeps it to one.
- The first grades are tried as the search tries them (src/layout.stet, src/walk.stet).
- Every combination of the last few grades goes in a table (src/pairs.stet), sorted by a key that extended Euclid makes from its cost and weight (src/keys.stet).
- The entries that can complete a purchase then lie together, and their keys give the quantities of one more grade, or two with a total weight (src/windows.stet).
- A row is joined from pieces of text that were made ahead of time (src/pieces.stet). A piece that the readings rule out is never part of a row.
- The cores take turns to print their rows and hand in a tally of them (src/turns.stet), and the tallies are joined end to end (src/share.stet). With `--brief`, they make the tallies and no rows.

Before a long lookup, the search spends a little time looking for the first row. If the search is only sure to finish provided that there aren't too many purchases, those are counted before the lookup prints any, and the search goes on printing rows meanwhile. With `--brief`, the lookup does that counting itself.

Any other search that might reach its limit goes step by step. So does one whose last ranges are over about 4,000 wide, whose greatest scaled cost times its greatest weight, if any, passes 2^60, or whose rows are over 1,024 bytes. With `--brief`, names and legible quantities don't count toward a row's size. There's also no lookup where the bounds rule out so much that it would be slower, going by a sample of the search's branches (src/trial.stet).

`bench/load.py PROGRAM…` times builds on twenty notebooks of 7 to 12 unknown grades, and compares their output. Their 11 million purchases take about 0.3 s and up to about 6 MB with lookups, and 45 s step by step.
