# Notes

## Open questions
None.

## What must always hold
1. Every result is sorted, and none of its regions contains another.
2. Containing and not containing split a list exactly in two. So do inside and not inside, and no longer than and longer than.
3. The evidence for each match lies where the operation says it must.
4. The evidence is my own stretches, with the positions and payloads that I gave them.
5. No match is missed: one is left out only if it contains a match that's in the result.
6. Only the tightest matches are given: no smaller match lies within one.
7. A refusal names stretches, a match, a text or a number that I gave, and they have the fault that it says they have.
8. Every call ends without a panic, and an operation's work is in proportion to the sizes of its input lists, however large its distance, length, count or context is.
9. A limit on distance only removes matches. It keeps exactly those of followed by, or of both, whose two parts are within the distance, with the same evidence.
10. A quotation contains a match of at least n of a list exactly when it wholly contains n or more of that list's regions. No region is counted twice, so in a list of mentions no mention is.
11. A passage lies within the text, and contains the match that is its evidence. It has exactly k more on each side, unless the text stops sooner on that side.
12. A context of 0 leaves the places and the original stretches as they were.
13. Every way of asking that README.md recommends gives what it promises, within the limits stated beside it.
14. However quotations nest, the recommended queries find each mention either inside one or not, and each page either containing one or not, and on the right side.

## Other rules
- An end isn't part of its stretch, and regions that touch follow each other. So `0..5` is followed by `5..9`.
- A region contains one that shares its start, its end or both.
- A list that nests is refused, unless the caller asks for the tightest. Its stretches may overlap.
- Empty stretches are allowed. One on a boundary, such as `10..10`, is inside the regions on both sides of it.
- An empty region doesn't follow itself, or another empty one in the same place. So page breaks that are followed by page breaks give the pages. It does follow a longer region that ends there, and comes before one that starts there.
- The two parts of `both` or `near_within` may overlap, or be the same stretch. `stretches()` gives a stretch once for each part that it played.
- If several regions could be the evidence, `containing` and `inside` give the first, and `both` and `near_within` give the last of each list that fits in the match.
- Of two matches in one place, one is kept. `a.either(b)` keeps a's.
- The second list of `not_containing` or `not_inside` adds nothing to the evidence, and nor does a limit on length.
- The distance between two regions runs from the earlier one's end to the later one's start. It's 0 if they touch or overlap, or one contains the other.
- Distance is measured between the regions that the two lists hold. A match that an earlier step dropped plays no part. That includes a name that `either` dropped for a shorter one within it.
- A region's length is its end minus its start. Lengths and distances are exact, even when they're too large for an Int.
- `at_least(n)` counts each region of its list once, even if it's empty or overlaps another. It doesn't count the stretches behind them, so two matches of an earlier step count as two even if they share a mention. A match's evidence is exactly its n regions, in the list's order. A list with fewer than n gives an empty list.
- Regions can be keys of a Set or a Map, and be compared by `==`, but that reads their evidence. The quick way is by place, with `span()`. Matches of `at_least(n)` from different lists are to be compared by their places, and their stretches if those matter, since `==` may tell them apart by their neighbors.
- Passages that overlap aren't joined, but one that contains another is dropped, since no result may nest. So a match at the text's edge may get no passage. If every passage is the whole text, the first match's is kept.
- `with_context` refuses a negative context, then a text that ends before it starts, then the first match that isn't wholly within the text, even one whose passage would be dropped. The first two are refused even on an empty list.
- A negative distance or length, or a count below 1, is refused, even on an empty list. The failure says which kind of number it was, and gives it.
- A refusal names one fault, however many the list has. A backward stretch is reported ahead of any nesting.
