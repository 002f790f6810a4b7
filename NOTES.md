# Notes

## Open questions
- **Should empty stretches be allowed?** SPEC.md doesn't say. Here they are, so that page breaks give pages, but `followed_by` can mislead where two of them meet:
  - With just two events, at `0..0` and `40..40`, `events.followed_by(events).followed_by(events)` finds three in a row. The match `0..40` is followed by its own last event, just as a page is by its page break.
  - With a at `0..5`, and b and c at `5..5`, `a.followed_by(c)` matches, but `a.either(b).followed_by(c)` doesn't.
  - Refusing empty stretches would rule out both. So would saying that regions that touch don't follow each other. Each changes answers that are right today.
- **Should `stretches()` give a stretch only once?** Here it gives one for each part that the stretch played, so a caller can tell the parts by their positions in the list. But the list doubles with each step that uses the last result twice, and some 30 such steps run out of memory. Giving each once would bound it by the input, and would need an identity for each stretch and match.
- **May the stretches of one input list nest,** as a quotation within a quotation does? SPEC.md doesn't say. Containing and not containing can't split such a list in two without a result that nests. So `Regions.of` refuses it and names the pair, and `Regions.tightest` drops the outer stretch for a caller who asks for that. Stretches may overlap.
- **Is a stretch's end part of it?** Here it isn't, as in a slice. So `0..5` is followed by `5..9`.
- **What if two matches cover the same positions?** Each contains the other, so only one is kept.

## What must always hold
1. Every result is sorted, and none of its regions contains another.
2. Containing and not containing split a list exactly in two, and so do inside and not inside.
3. The evidence for each match lies where the operation says it must.
4. The evidence is my own stretches, with the positions and payloads that I gave them.
5. No match is missed: one is left out only if it contains a match that's in the result.
6. Only the tightest matches are given: no smaller match lies within one.
7. A refusal names stretches that I gave, and they have the fault that it says they have.
8. Every call ends without a panic, and an operation's work is in proportion to the sizes of its inputs.

## Other rules
- A region contains one that shares its start, its end or both.
- An empty stretch on a boundary, such as `10..10`, is inside the regions on both sides of it.
- An empty region doesn't follow itself, or another empty one in the same place. So page breaks that are followed by page breaks give the pages. It does follow a longer region that ends there, and comes before one that starts there.
- The two parts of `both` may overlap, or be the same stretch. `stretches()` gives a stretch once for each part that it played.
- If several regions could be the evidence, `containing` and `inside` give the first, and `both` gives the last of each list that fits in the match.
- Of two regions in the same place, `a.either(b)` keeps a's.
- The second list of `not_containing` or `not_inside` adds nothing to the evidence.
- A refusal names one fault, however many the list has. A backward stretch is reported ahead of any nesting.
