# Notes

## Open questions
None.

## What must always hold
1. Every result is sorted, and none of its regions contains another.
2. Containing and not containing split a list exactly in two. So do inside and not inside, and no longer than and longer than.
3. The evidence for each match lies where the operation says it must. It's my own stretches, with the positions and payloads that I gave them.
4. A result has exactly the tightest matches. No smaller match lies within one of them, and a match is left out only if it contains one of them.
5. A refusal names stretches, a match, a text or a number that I gave, and they have the fault that it says they have.
6. Every call ends without a panic, and an operation's work is in proportion to the sizes of its input lists, however large its distance, length, count or context is.
7. A limit on distance only removes matches. It keeps exactly those of followed by, or of both, whose two parts are within the distance, with the same evidence.
8. A quotation contains a match of at least n of a list exactly when it wholly contains n or more of that list's regions. No region is counted twice, so in a list of mentions no mention is.
9. A passage lies within the text, contains the match that is its evidence, and has that match's original stretches. It has exactly the context on each side, unless the text stops sooner on that side, so a context of 0 leaves every match in its place.
10. Every way of asking that README.md recommends gives what it promises, within the limits stated beside it. In particular, however quotations nest, each mention is found either inside one or not, and each page either containing one or not, and on the right side.

## Other rules
These are the ones that neither SPEC.md nor README.md gives.
- A region may contain one that shares its start, its end or both. So an empty stretch on a boundary, such as `10..10`, is inside the regions on both sides of it.
- An empty region follows any longer region that ends where it lies, and comes before any that starts there. It doesn't follow itself, so page breaks that are followed by page breaks give the pages.
- The two parts of `both` or `near_within` may overlap.
- `at_least` gives an empty list if there are too few regions to count.
- A refusal names one fault, however many the list has.
