# Reviews

## 2027-01-09, at 380e13c
One bug was found, which is a long silence. No wrong purchase, verdict or quantity was seen, and no panic.

### Bug: under the limit that README.md suggests, a loose notebook prints nothing for minutes
Run `quantities --limit 1000000000000 book | head -n 2`, where book is:

    paid 16229.00
    grade white 79.50 0..100
    grade ivory 33.00 0..100
    grade cream 82.00 0..100
    grade beige 117.00 0..100
    grade fawn 21.50 0..100
    grade grey 37.00 0..100
    grade brown 85.00 0..100
    grade black 36.00 0..100

- **Right answer:** the heading and the first row, at once. NOTES.md says that rows are printed as they're found, or a batch at a time, so that an interrupted search leaves its rows. With the default limit, or one ten times smaller or larger than this one, the command takes about 3 ms.
- **What it did:** it printed nothing for 194 s, with three like runs on the other cores. Run alone into a file and stopped after 60 s, it left 0 bytes. So the buyer sees a hang, and no sign that the ranges need narrowing.
- **How often:** 98 of 1,144 generated notebooks printed nothing in their first 2 s at this limit. They had 4 to 9 grades, prices from 20 to 120, and ranges 50 to 1,000 wide. Four were followed to the first row, which took 49 to 211 s.

`--brief` loses the time too. This notebook takes 45 s with `--brief --limit 1000000000000`, and 6 s with `--brief --limit 1000000000000000`, for the same whole answer:

    paid 259623.00
    weight 3346
    grade white 98.00 0..1000
    grade ivory 116.00 0..1000
    grade cream 43.00 0..1000
    grade beige 107.00 0..1000
    grade fawn 52.00 0..1000
    grade grey 45.00 0..1000

### For the owner to decide
These aren't counted as bugs, but each was seen, and could mislead. "The example" is README.md's first.
1. **A space in every range gives a wrong answer with no warning,** if there's a `weight` line. README.md says so. Give the example `weight ?` and the ranges `80.. 100`, `40.. 140` and `40.. 60`. White is then `89..134`, with exit code 0, where without the spaces it's certainly 89. Should an open range with a unit weight after it be refused under `weight ?`?
2. **A rounded total can make a wrong quantity certain.** NOTES.md says so, but README.md only asks for the exact amount. With `paid 9206` for 9205.35, the example's brown is certainly 50, and not 55.
3. **A partial `--brief` list has figures that look settled.** The example with `--limit 3` gives white `89` and grey `103`, though both vary. Only the two lines above them and the exit code say so. That's the open question in NOTES.md, and those lines are worth keeping.
4. **A file that's cut short can still be read.** A last line `grade grey 37.50 86..140` that's cut after `86` turns the example into one purchase. A last line needs no line end, so nothing shows it.
5. **A comment runs past a form feed or a Unicode line separator** (U+2028), which some editors show as a new line. A `weight 245` after one is dropped in silence. README.md names just three line ends.
6. **An interrupted lookup can leave half a row** at the end of its file, which was seen after SIGINT and SIGTERM.
7. **Readings that the prices never meet give a partial list with no rows,** where the answer is `None`. NOTES.md says so. Seen with `paid 200000000`, `grade a 1 ?`, `grade b 2 ?` and `seen a ????????[13579]`.

### What was tried
- 23,000 generated notebooks against a separate solver, comparing every row, the exit code and `--brief`. They had ties, free grades, huge figures, each kind of weight and overlapping readings. All agreed.
- 2,600 runs against the step-by-step search, which a name of over 1,024 bytes forces. The limits included the exact number of steps needed, one fewer and 2^63 - 1. All agreed.
- 6,400 more notebooks, of up to 45 grades, for panics and slow lookups. The slowest against the search took 1.8 s with a limit of 2^63 - 1, and 0.2 s with the default.
- `--brief` against the full report on 169 timed notebooks. It was no slower, within the machine's noise.
- Bad and repeated options, closed input and output, a folder, a link, a notebook given twice, the program's own output, UTF-16, names in other scripts or like keywords, quantities of 2^63 - 1, 200,000 grades and a 50 MB comment.

### What README.md calls proved
Each item was read against its claims. These parts had no claim, and README.md now lists them as only tested:
- that the whole file or standard input reaches the code that reads a notebook
- that a failed write is noticed, since only the exit code that follows is claimed
- that trying a quantity uses just one step of the limit
- that the figures chosen for a full report's foot are all laid out in it
- how soon a row is printed, since the claim only counts the flushes

It also said that a lookup makes no rows with `--brief`. The claims only cover the rows that it makes for printing, so it now says that.
