# Notes

## Open questions about the spec
- **What does the total weight add up?** The spec gives no weight for a unit. So a quantity is taken to be a weight itself, such as whole kilograms, and the quantities add up to the total. For bales or sacks, a notebook can give each grade a unit weight.
- **Was the amount paid rounded?** The spec says "exact", so it's taken as written. A total that the buyer rounded may fit nothing, or fit a purchase that wasn't the real one.

## Rules that must always hold
1. Every listed purchase costs exactly what I paid, weighs exactly what I noted, and keeps each quantity in its range.
2. When the search finishes, every possible purchase has been listed, and none twice.
3. I'm told that an answer is unique, or that there's none, only after the search has finished.
4. If the work limit stops the search, the list is clearly marked as partial.
5. A quantity is called certain only if it's the same in every possible purchase.
6. My figures are never rounded. One that can't be held exactly is refused.
