# quantities

Recovers whole-number quantities from known prices and an exact total. A cashmere buyer's notebook shows the price of each grade and the amount paid, but some quantities can't be read. This command lists the purchases that are possible, and says which quantities are the same in all of them.

## Running it

    stet build -o tmp/quantities
    tmp/quantities <<'END'
    paid 9205.35
    grade white 42.50 80..130
    grade grey  37.50 40..140
    grade brown 28.37 40..60
    END

It prints:

    white  grey  brown
       89   103     55
      104    86     55
      119    69     55

    Complete: the search finished, and 3 purchases fit.

    white  89..119  varies
    grey   69..103  varies
    brown       55  certain

Add the line `weight 245`, and only the second purchase fits, so the verdict is `Unique`.

The notebook comes from standard input, or from a file that you name. Its lines may be in any order, and `#` starts a comment.

| Line | Meaning |
|-|-|
| `paid 9205.35` | The exact amount paid. |
| `weight 245` | The exact total weight, if it's known. |
| `grade white 42.50 80..130` | A one-word name, the price of a unit, and the quantity. Write `57` if it's legible, `80..130`, `80..` or `..130` for a range that includes its ends, or `?` for anything from 0 up. |
| `grade white 1062.50 3..9 25` | The same, with the weight of a unit, such as a bale. Give one for every grade or for none. With none, the quantities themselves add up to the total weight. |

`--limit STEPS` sets the work limit. A step is trying one quantity of one grade, and the default of ten million takes up to about a second. A large search is often far quicker under a generous limit, such as `--limit 1000000000000`, which lets it use a lookup (see below). If the limit stops the search, the verdict below the rows is `PARTIAL LIST`, and nothing is called unique or certain.

| Exit code | Meaning |
|-|-|
| 0 | The search finished, and at least one purchase fits. |
| 1 | The search finished, and none fits. |
| 2 | The notebook or an option is wrong, or the file can't be read. |
| 3 | The work limit was reached, so the list is partial. |
| 101 | The output couldn't be written, or the program found a bug in itself. |
| 141 | The output's reader stopped early, as `head` does. |

## How it works
Decimals are scaled to 64-bit integers (src/figure.stet). The search takes one grade at a time (src/search.stet), starting with those that have the fewest candidates (src/order.stet). It skips quantities in three ways:
- The money that's left has to be a multiple of the later prices' common divisor, and a like rule holds for the weight. Extended Euclid gives the first such quantity and the stride to the next (src/lattice.stet).
- What's left can't be more or less than the later grades can make up (src/bounds.stet).
- Where most candidates would put the next grade out of range, more Euclid steps jump to one that doesn't (src/plan.stet).

### The lookup
If a search would be long, and is sure to finish within its limit (src/effort.stet), a lookup stands in for it (src/shortcut.stet). It writes the same rows in the same order, on up to three cores. `STET_CORES=1` keeps it to one.
- The first grades are walked by strides and bounds, as above (src/layout.stet).
- Every combination of the last few grades goes in a table (src/pairs.stet), sorted by a key that extended Euclid makes from its cost and weight (src/keys.stet).
- The entries that can complete a purchase then lie together, and their keys give the quantities of one more grade, or two with a total weight (src/windows.stet).
- A row is joined from pieces of text that were made ahead of time (src/pieces.stet), and the cores take turns to write (src/output.stet).

A search that might reach its limit goes step by step. So does one whose last ranges are over about 4,000 wide, whose greatest scaled cost times its greatest weight, if any, passes 2^60, or whose rows are over 1,024 bytes.

`bench/load.py PROGRAM…` times builds on twenty notebooks of 7 to 12 unknown grades, and compares their output. Their 11 million purchases take about 0.3 s and at most 6 MB with lookups, and 45 s step by step.

## What's proved, checked and tested
**Checked on every purchase.**
- The step-by-step search checks a purchase against both scaled totals and every range before it's listed. It's proved that this check accepts exactly the purchases that fit, and that only those reach the code that prints that search's rows.
- A lookup lists a purchase only if its pieces add up to both scaled totals, and pieces are only made for quantities in range. That check is tested, and not proved.

**Proved.** The first two are about the step-by-step search, and not a lookup.
- The verdict is unique, complete or none only when the search has nothing left to try, and is partial otherwise. Unique means that exactly one purchase was tallied.
- A quantity is judged certain only when the search has nothing left to try and every tallied purchase has that quantity. One that varies gets its true least and greatest values among them.
- Once a figure has been read, scaling it is exact, and is refused only if the result doesn't fit in 64 bits.

**Only tested.**
- The search misses no purchase and repeats none. It's compared with trying every combination, on generated notebooks with small and huge figures. The words unique, complete, none and certain rely on this.
- A lookup gives the same rows, verdict and quantities as the search. The two are compared on generated notebooks, and with several cores taking turns in different orders.
- A lookup is only used where the search would have finished within its limit.
- The arithmetic doesn't overflow. That's also checked at run time, so an overflow would stop the program and not give a wrong answer.
- Reading the notebook, tallying each listed purchase, the printed digits and words, and the exit codes.
