# Reviews

## 2027-01-08, at 6423aaf
I found one bug, which is slowness. No operation gave a wrong answer.

### What I tried
All of it was from a separate program that imports the package.
- 180,000 operations in random queries of six steps, against a brute-force model of my own. It compared places, evidence, stretches and refusals. The lists had many ties, empty stretches and positions at both ends of Int. All agreed.
- Queries a million steps deep, and `with_context` on one and ten million matches (0.08 s and 1.5 s).
- Payloads that can't be copied or are NaN, and README.md's two programs. They work. Building or editing a list from outside doesn't compile.
- Four deliberate slips in a copy, such as an overflow in `with_context` and a wrong `span()`. The prover caught each.

### Bug: matches of `at_least(n)` take minutes to use as keys, when n is large
**Input.** 200,000 mentions at `0..1`, `2..3`, `4..5` and so on, with Int payloads, and then `Set.of(mentions.at_least(100_000).items)`.

**The right answer** is a Set of 100,001 regions, in seconds at most. The ticket says that regions stay usable as keys, and the one before it (2fefab6, case 8) asks for at least 500,000 of a million mentions. These matches all come from one list, so README.md's warning about different lists doesn't apply.

**What it did.** It gave the right Set after 5 min 27 s. The same query with a Set of the matches' spans takes 0.05 s. A small n is fine:

| Mentions | n | Time to make the Set |
|-|-|-|
| 1,000,000 | 3 | 0.8 s |
| 1,000,000 | 1,000 | 30 s |
| 20,000 | 10,000 | 3 s |
| 200,000 | 100,000 | 5 min 27 s |

Comparing is slow too. On a million mentions, I stopped `==` on two separately built results of `at_least(500_000)` after 6 min 40 s.

### For the owner to decide
I saw each of these, and don't count them as bugs.
1. **A match near the text's edge can lose its passage, and a search then misses what's near it.** This is the open question in NOTES.md, and it affects more than printing. In the text `0..1000`, with a whale at `40..45` and a ship at `60..64`, `ships.inside(whales.with_context(50, text))` finds the ship. Add a whale at `2..7`, and it finds nothing, with no warning, since only the passage `0..57` is kept.
2. **README.md's way around that, a text that's k longer on each side, has two catches that it doesn't mention.** With its 56-byte book and k = 20, a stray match at `60..65` is no longer refused, and prints as " under the ship.". With the largest k, the example's own `book.size + k` panics with Overflow.
3. **`==` is slow on a query that's built in a loop.** README.md warns of the doubling only for `stretches()`. After 32 steps of `found = found.inside(chapters.containing(found))` on one stretch, comparing two separately built results took 64 s. After a million steps of `at_least(1)`, it panics with Depth, though 400,000 are fine.

README.md's other warnings are as it says, and the owner has settled them already: a chain with a distance on each link, an empty event that's counted twice or lost by `either`, and an outer quotation that `tightest` drops.
