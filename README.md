# quantities

Recovers whole-number quantities from known prices and an exact total. A cashmere buyer's notebook shows the price of each grade and the amount paid, but some quantities can't be read. This command lists the purchases that are possible, and says which quantities are the same in all of them.

## Running it

    stet build -o tmp/quantities
    tmp/quantities <<'END'
    paid 9205.35
    grade white 42.50 80..130
    grade grey  37.50 40..140
    grade brown 28.37 40..60
    END

It prints:

    white  grey  brown
       89   103     55
      104    86     55
      119    69     55

    Complete: the search finished, and 3 purchases fit.

    white  89..119  varies
    grey   69..103  varies
    brown       55  certain

Add the line `weight 245`, and only the second purchase fits, so the verdict is `Unique`. So it is with `seen white 1?4`, which says that the first and last digits of white's quantity can still be read.

The notebook comes from standard input, or from a file that you name. Its lines may be in any order, and each may end with a line feed, a carriage return, or a carriage return and line feed together. A `#` starts a comment at the start of a line, or after a space or a tab. If a line's first `#` comes straight after anything else, as in `14#`, the notebook is refused. So it is if a comment holds a vertical tab, a form feed, U+0085, U+2028 or U+2029. Those don't end a line, but some editors show what follows them as a new one.

| Line | Meaning |
|-|-|
| `paid 9205.35` | The exact amount paid. |
| `weight 245` | The exact total weight, if it's known. |
| `weight ?` | The total weight is unknown, so any unit weights go unused. A notebook has at most one `weight` line. |
| `grade white 42.50 80..130` | A one-word name, the price of a unit, and the quantity. Write `57` if it's legible, `80..130`, `80..` or `..130` for a range that includes its ends, or `?` for anything from 0 up. |
| `grade white 1062.50 3..9 25` | The same, with the weight of a unit, such as a bale. Give one for every grade or for none. They need a `weight` line, even if it's `weight ?`. With none, the quantities themselves add up to the total weight. |
| `seen grey [38]6 or 10?` | What can still be read of a grade's quantity, which has to be in its range and also match at least one reading. A grade has at most one `seen` line, and its name may differ in case. |

A reading has 1 to 18 places, one for each digit of the quantity. A place is a digit, `?` for any digit, or digits in square brackets for any of those, so `[17][38]` is 13, 18, 73 or 78. A quantity has no leading zero, so `?4` is 14, 24 and so on to 94, and `04` and `[06]4` are refused. So is `?` alone: for any one digit, write `[0123456789]`. Readings may overlap, repeat or differ in length. If they allow nothing in the grade's range, the notebook is refused, but if it's the totals that rule them out, the verdict is `None`.

A range has no spaces, and that slip can't always be caught. If there's a `weight` line, even `weight ?`, then `80 130` on every grade can't be told from 80 bales of 130, and is read that way. Likewise `80.. 110` is read as 80 or more bales of 110.

`--limit STEPS` sets the work limit. A step is trying one quantity of one grade, and the default of ten million takes about a second, or longer if it lists millions of long rows. A step also looks at each of its grade's readings, so with a hundred on every grade it takes about 15 times as long. A large search is often far quicker under a generous limit, such as `--limit 1000000000000`, which lets it use a lookup (see below). If the limit stops the search, the verdict below the rows is `PARTIAL LIST`, and nothing is called unique or certain.

`--brief` prints only the quantities, to paste into a ledger. It may come before or after the other arguments. Each grade gets a line, in the notebook's order, with its name, one tab, and the figure from the foot of the full report. So the first example gives:

    white	89..119
    grey	69..103
    brown	55

If the search finishes with no purchase, the one line is `no purchase fits`. If the limit stops it, the two lines of the `PARTIAL LIST` verdict come first, and any figures below them are only of the purchases found so far. The search, the refusals and the exit codes are the same as without `--brief`. Legible lots and long names add little to its time, since the lots are set aside until the end (src/legible.stet).

| Exit code | Meaning |
|-|-|
| 0 | The search finished, and at least one purchase fits. |
| 1 | The search finished, and none fits. |
| 2 | The notebook or an option is wrong, or the file can't be read. |
| 3 | The work limit was reached, so the list is partial. |
| 101 | The output couldn't be written, or the program found a bug in itself. |
| 141 | The output's reader stopped early, as `head` does. |

After Ctrl-C (SIGINT), SIGTERM or SIGHUP, the program finishes the write that it has begun and ends by that signal, within about a second. So a file holds only whole rows, and an unfinished search gets no verdict. A row can still be cut:
- in a pipe or on a terminal, if its reader doesn't take the rest of a write within 0.3 s
- in a file, if the disk fills up, or holds up a write for most of a second, or a second Ctrl-C comes during such a write
- after SIGKILL or any other signal, or a power cut

A cut row has no line end, so don't trust a last line that lacks one.

## How it works
Decimals are scaled to 64-bit integers (src/figure.stet). The search takes one grade at a time (src/search.stet), starting with those that have the fewest candidates (src/order.stet). Ties go by price and then by name, never by the order of the lines. It skips quantities in five ways:
- The money that's left has to be a multiple of the later prices' common divisor, and a like rule holds for the weight. Extended Euclid gives the first such quantity and the stride to the next (src/lattice.stet).
- What's left can't be more or less than the later grades can make up (src/bounds.stet).
- Where most candidates would put the next grade out of range, more Euclid steps jump to one that doesn't (src/candidates.stet).
- A grade's readings narrow its range, and the search jumps to the next quantity that they allow (src/readings.stet). That's worked out digit by digit (src/reading.stet), so a reading's quantities are never listed.
- Lots with the same price and unit weight are pooled (src/lots.stet). Where that saves much work, a short survey first solves the notebook with each pool as one grade (src/survey.stet). The search then jumps to the quantities that leave one of those answers within reach (src/goal.stet).

### The lookup
If a search would be long, and is sure to finish within its limit (src/effort.stet), a lookup stands in for it (src/shortcut.stet). It writes the same rows in the same order, on up to three cores. `STET_CORES=1` keeps it to one.
- The first grades are walked by strides and bounds, as above (src/layout.stet).
- Every combination of the last few grades goes in a table (src/pairs.stet), sorted by a key that extended Euclid makes from its cost and weight (src/keys.stet).
- The entries that can complete a purchase then lie together, and their keys give the quantities of one more grade, or two with a total weight (src/windows.stet).
- A row is joined from pieces of text that were made ahead of time (src/pieces.stet), and the cores take turns to write (src/turns.stet). A piece that the readings rule out is never part of a row.
- Each turn ends by handing in a tally of its rows, and those are joined end to end (src/share.stet). With `--brief`, it makes the tally and no rows.

Before a long lookup, the search spends a little time looking for the first row (src/steering.stet). If it's only sure to finish provided that there aren't too many purchases, those are counted before the lookup prints any, and the search goes on printing rows meanwhile. With `--brief`, the lookup does that counting itself.

Any other search that might reach its limit goes step by step. So does one whose last ranges are over about 4,000 wide, whose greatest scaled cost times its greatest weight, if any, passes 2^60, or whose rows are over 1,024 bytes. And so does one whose bounds rule out so much that a lookup would be slower, going by a sample of its branches (src/trial.stet). With `--brief`, names and legible lots don't count toward a row's size.

`bench/load.py PROGRAM…` times builds on twenty notebooks of 7 to 12 unknown grades, and compares their output. Their 11 million purchases take about 0.3 s and up to about 6 MB with lookups, and 45 s step by step.

## What's proved, checked and tested
`stet prove --list-claims` prints the claims. Those in src/main.stet and src/report.stet are the ones that the others lead up to, `fits` in src/notebook.stet says what a possible purchase is, and src/proofs/ has the longer lemmas. Apart from the one on crashes, the proofs are about runs that don't stop with a panic or a signal, or lose their output.

**Proved,** for a lookup as well as the step-by-step search, unless one is named. For a lookup, the proofs rest on the check below. They cover its verdict and the rows that it makes, but not the printing of those rows.

The answer:
- Every listed purchase matches both totals, every range and at least one reading on each `seen` line, even in a partial list. None is listed twice, however the readings overlap.
- Unless the verdict is `PARTIAL LIST`, every possible purchase is listed.
- `None` means that no purchase is possible, `Unique` that just one is, and `Complete` gives their true number. The list is partial only if the search had no steps left.
- A quantity is called `certain` only if the list is whole and every possible purchase has it. In a whole list, one that `varies` gets its true least and greatest values. In a partial list, those are of the purchases found so far.

The output:
- A row has its purchase's quantities in decimal, in the notebook's order, with only spaces between.
- In a full report, the step-by-step search prints the heading and a row for each purchase that it counts, and nothing else.
- One summary follows, which is of the same purchases. In a full report, the verdict's first words are right, and so are the figures and the remark that are chosen for each grade.
- With `--brief`, the step-by-step search prints no heading or row, and a lookup makes no rows for printing.
- `--brief` says `no purchase fits` just when the search finished and none is possible, and begins with `PARTIAL LIST` if the list is partial. If a purchase was found, each grade gets a line with its name, a tab and its figures, in the notebook's order. For a whole list, those are its true least and greatest values.
- After a report, the exit code is 3 if the list is partial, and otherwise 0 if a purchase is possible and 1 if none is. It's 2 if the notebook is refused, and 101 or 141 once a write is seen to have failed.

The notebook:
- If a notebook is accepted, every line of it has been read, whichever line ends it has. Only comments and a leading byte-order mark are left out, and a comment never cuts a word, or holds one of the five characters that can look like a line end.
- Its figures and ranges are read exactly. The money is then scaled exactly by one power of ten, and the weights by another. Reading or scaling a figure is refused only if it's malformed or doesn't fit in 64 bits.
- A reading matches just the quantities whose digits fit it as it was typed, and each `seen` line is applied to the grade with its name. A notebook is only accepted if each such line names a grade, is that grade's only one, and allows a quantity in its range.
- A notebook is only accepted if every grade has a unit weight, or none has. Unit weights are left unused only if it says `weight ?`.

Crashes:
- Reading a notebook, planning and taking the search's steps, and filling in that search's rows never overflow or panic, on any input. That leaves out running out of memory, or of stack in two shallow recursions.

**Checked on every run of a lookup.** Each core's turn has to begin at the place in the walk where the last one ended, and the turns have to reach from the walk's start to its end. Otherwise the program stops with 101, before any verdict. It's proved that turns which pass this cover every purchase once. That they always pass is only tested, with several cores in different orders.

**Only tested.**
- The whole file or standard input is taken as the notebook, and a write that fails is noticed.
- A lookup's rows are all printed, once each, even where the search printed the first few, under one heading, and in the same order as the search's.
- Rows are printed soon after they're found. A generous limit doesn't hold up the first, and doesn't make `--brief` do its work twice.
- A signal leaves only whole rows in a file, and soon ends the run.
- Trying one quantity uses just one step of the limit, and a survey keeps to its own allowance.
- A lookup is only used where the search would have finished within its limit. A mistake there would give a whole list in place of a partial one.
- With `--brief`, a lookup prints no heading, and a partial list stops at the same purchase as without it, and so has the same figures. Legible lots and long names cost it little time. That it's no slower than the full report was only timed by hand.
- The order of the lines changes no verdict, count or figure, and lots that share prices cost few steps beyond those of their purchases.
- The readings save steps, a long one costs little time, and the work limit stops a search however many quantities they rule out.
- A lookup is seldom much slower than the search. That rests on estimates, which can't change the answer.
- A lookup, the estimates that choose one, the columns' widths, putting legible lots back and the count of purchases don't overflow or index out of range. That's also checked at run time, so it would stop the program and not give a wrong answer.
- Choosing the least power of ten, accepting every good notebook, and refusing each bad one with the right message and line number, whichever line ends it has. That includes refusing every reading of the wrong form.
- The heading's names, laying out each grade's figures and remark at the foot of a full report, the rest of the verdict's words, and the exit code for a bad option or an unreadable file.

The tests also compare the search with trying every combination, and a lookup with the search, on generated notebooks with small and huge figures, with readings and without.
