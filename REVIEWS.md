# Reviews

## 2027-01-09, at 380e13c
One bug was found, which is a long silence. No wrong purchase, verdict or quantity was seen, and no panic.

### Bug: under the limit that README.md suggests, a loose notebook prints nothing for minutes
Run `quantities --limit 1000000000000 book | head -n 2`, where book is:

    paid 16229.00
    grade white 79.50 0..100
    grade ivory 33.00 0..100
    grade cream 82.00 0..100
    grade beige 117.00 0..100
    grade fawn 21.50 0..100
    grade grey 37.00 0..100
    grade brown 85.00 0..100
    grade black 36.00 0..100

- **Right answer:** the heading and the first row, at once. NOTES.md says that rows are printed as they're found, or a batch at a time, so that an interrupted search leaves its rows. With the default limit, or one ten times smaller or larger than this one, the command takes about 3 ms.
- **What it did:** it printed nothing for 194 s, with three like runs on the other cores. Run alone into a file and stopped after 60 s, it left 0 bytes. So the buyer sees a hang, and no sign that the ranges need narrowing.
- **How often:** 98 of 1,144 generated notebooks printed nothing in their first 2 s at this limit. They had 4 to 9 grades, prices from 20 to 120, and ranges 50 to 1,000 wide. Four were followed to the first row, which took 49 to 211 s.

`--brief` loses the time too. This notebook takes 45 s with `--brief --limit 1000000000000`, and 6 s with `--brief --limit 1000000000000000`, for the same whole answer:

    paid 259623.00
    weight 3346
    grade white 98.00 0..1000
    grade ivory 116.00 0..1000
    grade cream 43.00 0..1000
    grade beige 107.00 0..1000
    grade fawn 52.00 0..1000
    grade grey 45.00 0..1000

### For the owner to decide
These aren't counted as bugs, but each was seen, and could mislead. "The example" is README.md's first.
1. **A space in every range gives a wrong answer with no warning,** if there's a `weight` line. README.md says so. Give the example `weight ?` and the ranges `80.. 100`, `40.. 140` and `40.. 60`. White is then `89..134`, with exit code 0, where without the spaces it's certainly 89. Should an open range with a unit weight after it be refused under `weight ?`?
2. **A rounded total can make a wrong quantity certain.** NOTES.md says so, but README.md only asks for the exact amount. With `paid 9206` for 9205.35, the example's brown is certainly 50, and not 55.
3. **A partial `--brief` list has figures that look settled.** The example with `--limit 3` gives white `89` and grey `103`, though both vary. Only the two lines above them and the exit code say so. That's the open question in NOTES.md, and those lines are worth keeping.
4. **A file that's cut short can still be read.** A last line `grade grey 37.50 86..140` that's cut after `86` turns the example into one purchase. A last line needs no line end, so nothing shows it.
5. **A comment runs past a form feed or a Unicode line separator** (U+2028), which some editors show as a new line. A `weight 245` after one is dropped in silence. README.md names just three line ends.
6. **An interrupted lookup can leave half a row** at the end of its file, which was seen after SIGINT and SIGTERM.
7. **Readings that the prices never meet give a partial list with no rows,** where the answer is `None`. NOTES.md says so. Seen with `paid 200000000`, `grade a 1 ?`, `grade b 2 ?` and `seen a ????????[13579]`.

### What was tried
- 23,000 generated notebooks against a separate solver, comparing every row, the exit code and `--brief`. They had ties, free grades, huge figures, each kind of weight and overlapping readings. All agreed.
- 2,600 runs against the step-by-step search, which a name of over 1,024 bytes forces. The limits included the exact number of steps needed, one fewer and 2^63 - 1. All agreed.
- 6,400 more notebooks, of up to 45 grades, for panics and slow lookups. The slowest against the search took 1.8 s with a limit of 2^63 - 1, and 0.2 s with the default.
- `--brief` against the full report on 169 timed notebooks. It was no slower, within the machine's noise.
- Bad and repeated options, closed input and output, a folder, a link, a notebook given twice, the program's own output, UTF-16, names in other scripts or like keywords, quantities of 2^63 - 1, 200,000 grades and a 50 MB comment.

### What README.md calls proved
Each item was read against its claims. These parts had no claim, and README.md now lists them as only tested:
- that the whole file or standard input reaches the code that reads a notebook
- that a failed write is noticed, since only the exit code that follows is claimed
- that trying a quantity uses just one step of the limit
- that the figures chosen for a full report's foot are all laid out in it
- how soon a row is printed, since the claim only counts the flushes

It also said that a lookup makes no rows with `--brief`. The claims only cover the rows that it makes for printing, so it now says that.

## 2027-01-09, second review, at 063af14
This one looked where the first didn't. One more bug was found, which is also lost time. No wrong purchase, verdict or quantity was seen, and no panic. The program hasn't changed, so the bug above still stands.

### Bug: when lots share a price, the order of the lines turns an instant answer into none at all
A buyer takes three grades from each of three herders, notes them herder by herder, and miscopies the total:

    paid 32400.45
    weight 900
    grade white1 42.50 0..200
    grade grey1 37.50 0..200
    grade brown1 28.37 0..200
    grade white2 42.50 0..200
    grade grey2 37.50 0..200
    grade brown2 28.37 0..200
    grade white3 42.50 0..200
    grade grey3 37.50 0..200
    grade brown3 28.37 0..200

- **Right answer:** `None`, at once. No amounts of white, grey and brown from 0 to 600 meet both totals, as a separate count confirmed. README.md says that the lines may be in any order. With the three white lines first, then the grey and then the brown, the program says `None` in 2 ms, and within 10,000 steps.
- **What it did:** with the default limit, it gave `PARTIAL LIST` and 0 purchases. It said to narrow the ranges or raise the limit. With `--limit 1000000000000`, and again with `--limit 1000000000000000`, it had printed nothing when it was stopped after 8 minutes. So the buyer never learns that the total is wrong. Unlike the first review's bug, this one isn't escaped by the larger limit.
- **How often:** 4,888 generated notebooks had 5 to 10 lots at two or three prices, most with a slightly wrong total, and finished within 0.2 s when grouped by price. With their lines shuffled, 224 took over 5 s under `--limit 1000000000000`.
- **It also happens where purchases fit.** One notebook of 12 lots gave its whole list under the default limit in one order, and 19,436 of its 443,228 purchases in another.

### For the owner to decide
These aren't counted as bugs, but each was seen. "The example" is README.md's first.
1. **A few more legible lines can make a run 100 times as long.** README.md says that rows of over 1,024 bytes rule out a lookup, and that goes for `--brief` too, which prints no rows. Eight grades with ranges 50 wide took 0.5 s with `--brief --limit 1000000000000` beside 120 legible lots, and 51 s beside 125.
2. **The first row can also be late under limits far above README.md's.** One notebook of seven grades, with ranges 3,000 wide, printed it after 0.1 s with `--limit 1000000000000`, and after 11 s with `--limit 1000000000000000`. Only 9 of 62,000 generated notebooks showed such a delay, with a limit of 2^63 - 1, and none took over 12 s.
3. **Two names that look the same can be two grades.** Add `grade white 42.50 ?` to the example, with a zero-width space (U+200B) after the name, as pasted text may have. It isn't refused as a repeat, and white becomes `80..130`.
4. **Turkish names don't always match across case,** though README.md says that a `seen` line's name may differ in case. `seen açık` is refused for the grade `AÇIK`. With grades `sarı` and `sari`, `seen SARI` goes to the second with no warning.
5. **`--brief` prints a name such as `=1+1` or `"white` as it stands.** The ticket asks for that, but a spreadsheet may take it for a formula, or for the start of a quoted cell. No spreadsheet was tried.

### What was tried
- 82,000 notebooks with patterned prices: tied, evenly spaced, nearly equal, round, or in proportion to a bale's weight. Many had totals near the ends of their ranges. Wherever the step-by-step search finished in a million steps, `--brief` gave the same with a lookup allowed, on one core or three, and was never much slower.
- The ones that finished, and 39,000 more, again with a reading, a narrower range or the weight added, or with the lines shuffled. Only shuffling turned a quick answer into a partial or slow one.
- 14,800 notebooks of up to 300 grades, with free and weightless grades, figures near 2^63 and ranges at powers of two, in short runs that looked for panics.
- Output to pipes, sockets and terminals, blocking or not, to a reader that waits 12 s, and to the end of a file. Also stopping and continuing a run, and several cores on one CPU. The bytes were always the same.
- A limit on a file's size, which gives 101, and signals during a lookup, which end it at once. With 8 or fewer open files allowed, a run can stop with 102, which README.md doesn't list.
- Input that comes a byte at a time or from a terminal, 17 odd spellings of the options, and about 65 near misses in names, ranges, readings and weights.
