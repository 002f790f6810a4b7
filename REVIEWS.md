# Reviews

## 2027-01-08, at 6423aaf
I found one bug, which is slowness. No operation gave a wrong answer.

### What I tried
All of it was from a separate program that imports the package.
- 180,000 operations in random queries of six steps, against a brute-force model of my own. It compared places, evidence, stretches and refusals. The lists had many ties, empty stretches and positions at both ends of Int. All agreed.
- Queries a million steps deep, and `with_context` on one and ten million matches (0.08 s and 1.5 s).
- Payloads that can't be copied or are NaN, and README.md's two programs. They work. Building or editing a list from outside doesn't compile.
- Four deliberate slips in a copy, such as an overflow in `with_context` and a wrong `span()`. The prover caught each.

### Bug: matches of `at_least(n)` take minutes to use as keys, when n is large
**Input.** 200,000 mentions at `0..1`, `2..3`, `4..5` and so on, with Int payloads, and then `Set.of(mentions.at_least(100_000).items)`.

**The right answer** is a Set of 100,001 regions, in seconds at most. The ticket says that regions stay usable as keys, and the one before it (2fefab6, case 8) asks for at least 500,000 of a million mentions. These matches all come from one list, so README.md's warning about different lists doesn't apply.

**What it did.** It gave the right Set after 5 min 27 s. The same query with a Set of the matches' spans takes 0.05 s. A small n is fine:

| Mentions | n | Time to make the Set |
|-|-|-|
| 1,000,000 | 3 | 0.8 s |
| 1,000,000 | 1,000 | 30 s |
| 20,000 | 10,000 | 3 s |
| 200,000 | 100,000 | 5 min 27 s |

Comparing is slow too. On a million mentions, I stopped `==` on two separately built results of `at_least(500_000)` after 6 min 40 s.

### For the owner to decide
I saw each of these, and don't count them as bugs.
1. **A match near the text's edge can lose its passage, and a search then misses what's near it.** This is the open question in NOTES.md, and it affects more than printing. In the text `0..1000`, with a whale at `40..45` and a ship at `60..64`, `ships.inside(whales.with_context(50, text))` finds the ship. Add a whale at `2..7`, and it finds nothing, with no warning, since only the passage `0..57` is kept.
2. **README.md's way around that, a text that's k longer on each side, has two catches that it doesn't mention.** With its 56-byte book and k = 20, a stray match at `60..65` is no longer refused, and prints as " under the ship.". With the largest k, the example's own `book.size + k` panics with Overflow.
3. **`==` is slow on a query that's built in a loop.** README.md warns of the doubling only for `stretches()`. After 32 steps of `found = found.inside(chapters.containing(found))` on one stretch, comparing two separately built results took 64 s. After a million steps of `at_least(1)`, it panics with Depth, though 400,000 are fine.

README.md's other warnings are as it says, and the owner has settled them already: a chain with a distance on each link, an empty event that's counted twice or lost by `either`, and an outer quotation that `tightest` drops.

## 2027-01-08, a second review, at 741426a
I found one bug, which is in README.md's advice. No operation broke its own rule.

### What I tried
All of it was from a separate program that imports the package, and looks where the first review didn't.
- `of` and `tightest` on 4,043 lists of up to a million stretches, against a model of my own. They came in 13 shapes, such as sorted, reversed, all tied and spread over the whole of Int. All agreed, and `tightest` never took much over 0.1 s.
- Sixteen tasks querying the same lists, tasks stopped partway through a query, and results a million steps deep that were passed out of a task and dropped. All were fine.
- 9,000 random operations in both a native and a JavaScript build, with positions near 2^31, 2^32, 2^53 and the ends of Int. The answers were the same.
- Saving a match's stretches as JSON and reading them back, and proving a caller with Text payloads that says `must not panic`. Both work. A list can't be forged through JSON or a test's generated values.
- README.md's advice on nested quotations and on events, queries with synonyms, and large payloads. Those gave what's below.

### Bug: README.md's way to search things that nest gives wrong answers
It says to "make a list for each depth, run the query on each, and merge the results with `either`", and doesn't limit that to any kind of query.

**Input.** The list `outer` has a quotation at `0..100`, and `inner` has one at `40..60`. Whales are at `10..15` and `200..205`. For the whales that aren't in a quotation, the advice gives `whales.not_inside(outer).either(whales.not_inside(inner))`.

**The right answer** is just `200..205`, since `10..15` is inside `0..100`.

**What it did.** It gave both whales, with no warning. The same advice with `inside` gives `10..15` too, so that whale is both inside and not inside, where SPEC.md says that those split a list exactly in two.

Two more queries go wrong by the same advice, with the same `inner`:

| Query | Chapters | `outer` | Right answer | What it gave |
|-|-|-|-|-|
| `chapters.not_containing(quotations)` | `0..150`, `150..300` | `0..100`, `160..190` | Nothing, since each has a quotation | `150..300` |
| `chapters.containing(quotations.at_least(2))` | `0..150` | `0..100` | `0..150`, which has two | Nothing |

### For the owner to decide
I saw each of these, and don't count them as bugs.
1. **Adding a synonym can lose a match that has a distance, even with no empty stretch.** Take "whale ship" at `0..10`, "whale" at `0..5` and "sea" at `14..17`. `phrases.near_within(seas, 5)` gives `0..17`, but `phrases.either(whales).near_within(seas, 5)` gives nothing. The same goes for `followed_within`. That follows the settled rule that a dropped match plays no part, but README.md shows it only for chains, and warns of `either` here only for empty stretches.
2. **Events at the same instant can't all be counted,** though README.md says that `at_least` counts each empty event once. With events at `5..5`, `5..5` and `9..9`, `of` refuses the list, and after `tightest`, `at_least(3)` gives nothing. Giving each a length of 1 doesn't help. Any log that's timed to the second can have such ties.
3. **`at_least` of an earlier step's matches can use one mention twice.** With a whale at `10..15`, and seas at `0..3` and `20..23`, `whales.near_within(seas, 10).at_least(2)` gives `0..23`. It rightly counts two pairs, but a user who meant "two whales near a sea" gets a lone whale, and NOTES.md's rule 10 says that no mention is counted twice.
4. **Large payloads make keys slow too, with no `at_least` or loop.** With 200,000 words inside one stretch whose payload is its 1.2 MB of text, `inside` took 0.01 s, but making a Set of the matches took 28 s, and calling `stretches()` on each took 5.5 s. With that text in 135 chapters, each took under 0.3 s.
5. **A caller's record that holds a `Span` can't be made `Json`.** The compiler asks for a line that only this package can add. Stretches work.
