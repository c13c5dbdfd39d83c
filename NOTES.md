# Notes

## Rules that must always hold
1. Every listed purchase costs exactly what I paid, weighs exactly what I noted, keeps each quantity in its range, and matches my readings. That goes for a partial list too, and for every row in a file, which is whole even after SIGINT or SIGTERM.
2. When the search finishes, every possible purchase has been listed and counted, and none twice, however my readings overlap.
3. I'm told that an answer is unique, or that there's none, only after the search has finished. If the work limit stops it, the list is clearly marked as partial, even by `--brief`, which keeps the two `PARTIAL LIST` lines.
4. A quantity is called certain only if it's the same in every possible purchase.
5. Everything that I type outside a comment is read exactly, or the notebook is refused. No line or part of a figure is dropped, no figure is rounded, and a unit weight is left unused only when I've written `weight ?`.
6. A notebook gives the same answer, or the same refusal, whichever line ends it has. Under any limit, the order of its lines changes neither the verdict nor the number of purchases found.
7. The work limit bounds the search, however many quantities my readings rule out.
8. `--brief` gives the figures at the foot of the full report for the same notebook, and is no slower than that report.

## Other rules that a user would notice

### Reading a notebook
- A number is digits with an optional point between them. Signs and commas are refused, since 1,200 means different things in different places.
- The prices and the amount paid are scaled by one power of ten, and the weights by another. A figure that then passes 2^63 - 1 is refused, with its line.
- A price or a unit weight may be 0. A grade that adds to neither total needs an upper end to its range or a `seen` line, or there would be endless purchases.
- Two grades can't have the same name, even in different case, and a name can't have control characters or a `#`.
- A reading of one place may be or include 0, as in `0` or `[06]`. A digit may repeat within brackets. `or` is in lower case.
- A reading that allows nothing in the grade's range is accepted, so long as another on its line allows something.

### Refusals
- When a message names a line, a carriage return and the line feed straight after it count as one line end. Any other of either counts as one by itself.
- Unit weights with no `weight` line are refused at the first grade's line. If only some grades have one, the refusal names the first that has none, whatever the `weight` line says.
- A quantity on a `grade` line that has a `?` or a `[` among its digits, and isn't a range, is refused with a pointer to `seen`.
- A `seen` line whose name no grade has is reported before any other fault of the notebook as a whole, except a missing `paid` line.

### The work limit
- A search that ends on its last allowed step has finished, and isn't partial. A legible quantity takes a step too.
- The search jumps over quantities that my readings rule out. If the prices then take it to another that the readings rule out, that takes a step. So readings that the prices never meet can give a partial list with no rows.
- A survey's steps aren't taken from the limit. It has its own allowance, which is the same number, but at least 1,000 and at most a million. If that runs out, the search goes on without it, and may find few purchases among lots that share prices.
- The limit counts the step-by-step search's steps, even where a lookup stands in for it. So the output is the same with or without one, and on any number of cores, and a list may be partial though a lookup could finish it quickly.

### The output
- Rows come in an order that's the same under any limit and for any order of the lines, but isn't sorted. The columns keep the notebook's order.
- Rows are printed as they're found, even to a file or a pipe, or a batch at a time by a lookup. So an interrupted search keeps the rows that it has printed, and loses the batch in hand.
- If the default limit gives a first row at once, any larger limit gives it within about a second. While purchases are being counted for a lookup, rows keep coming, but more slowly.
- With `--brief`, nothing is printed until the search ends. So one that's interrupted leaves nothing, and lost output is only noticed at the end.
