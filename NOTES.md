# Notes

## Open questions about the spec
None.

## Rules that must always hold
1. Every listed purchase costs exactly what I paid, weighs exactly what I noted, keeps each quantity in its range, and matches my readings. That goes for a partial list too.
2. When the search finishes, every possible purchase has been listed and counted, and none twice, however my readings overlap.
3. I'm told that an answer is unique, or that there's none, only after the search has finished.
4. If the work limit stops the search, the list is clearly marked as partial. That goes for `--brief` too, which keeps the two `PARTIAL LIST` lines and never says `no purchase fits`.
5. A quantity is called certain only if it's the same in every possible purchase.
6. My figures are never rounded. One that can't be held exactly is refused.
7. A unit weight is left unused only when I've written `weight ?`.
8. Everything that I type outside a comment is read, or the notebook is refused. No line, and no part of a figure, is dropped.
9. A notebook gives the same answer, or the same refusal, whichever line ends it has.
10. The work limit bounds the search, however many quantities my readings rule out.
11. The figures that `--brief` gives are the ones at the foot of the full report for the same notebook.
12. A run with `--brief` is no slower than the same run without it.
13. Under any limit, the order of my lines changes neither the verdict nor the number of purchases found.
14. Every row in a file is a whole purchase that fits, even after SIGINT or SIGTERM.

## Other rules that a user would notice
- With no unit weights, a quantity is itself a weight, such as whole kilograms, and the quantities add up to the total weight.
- The amount paid is exact, as written. A total that the buyer rounded may fit nothing, or fit a purchase that wasn't the real one.
- Rows are printed as they're found, even to a file or a pipe, or a batch at a time by a lookup. So a search that's interrupted leaves the rows that it has printed, with no verdict, and loses the batch in hand. They come in an order that's the same under any limit and for any order of the lines, but isn't sorted. The columns keep the notebook's order.
- If the default limit gives a first row at once, any larger limit gives it within about a second. While purchases are being counted for a lookup, rows keep coming, but more slowly.
- With `--brief`, nothing is printed until the search ends. So one that's interrupted leaves nothing, and lost output is only noticed at the end.
- A search that ends on its last allowed step has finished, and isn't partial. A legible quantity takes a step too.
- A survey's steps aren't taken from the limit. It has its own allowance, which is the same number, but at least 1,000 and at most a million. If that runs out, the search goes on without it, and may find few purchases among lots that share prices.
- The search jumps over quantities that my readings rule out. If the prices then take it to another that the readings rule out, that takes a step. So readings that the prices never meet can give a partial list with no rows.
- The limit counts the step-by-step search's steps, even where a lookup stands in for it. So the output is the same with or without one, and on any number of cores, and a list may be partial though a lookup could finish it quickly.
- When a message names a line, a carriage return and the line feed straight after it count as one line end. Any other of either counts as one by itself.
- A number is digits with an optional point between them. Signs and commas are refused, since 1,200 means different things in different places.
- The prices and the amount paid are scaled by one power of ten, and the weights by another. A figure that then passes 2^63 - 1 is refused, with its line.
- A price or a unit weight may be 0. A grade that adds to neither total needs an upper end to its range or a `seen` line, or there would be endless purchases.
- Unit weights with no `weight` line are refused at the first grade's line. If only some grades have one, the refusal names the first that has none, whatever the `weight` line says.
- Two grades can't have the same name, even in different case, and a name can't have control characters or a `#`.
- A reading of one place may be or include 0, as in `0` or `[06]`. A digit may repeat within brackets. `or` is in lower case.
- A quantity on a `grade` line that has a `?` or a `[` among its digits, and isn't a range, is refused with a pointer to `seen`.
- A reading that allows nothing in the grade's range is accepted, so long as another on its line allows something.
- A `seen` line whose name no grade has is reported before any other fault of the notebook as a whole, except a missing `paid` line.
- A range such as 89..119 in the summary gives the least and greatest values found. Not every number between them need be possible.
