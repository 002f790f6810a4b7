# regions
An algebra over sorted lists of marked stretches, which yields only the tightest matches. Mark the chapters, quotations and topics of a text, or the events on a timeline, and ask how they lie against one another. Each match comes with the stretches that produced it.

Add it to your program with `stet add PATH_TO_THIS_FOLDER text/regions`.

```stet
import text/regions { Regions, Stretch }

fn main() {
  quotations = Regions.of([
    Stretch { start: 0, end: 40, payload: "the mate" },
    Stretch { start: 50, end: 90, payload: "the captain" },
  ])

  whales = Regions.of([
    Stretch { start: 5, end: 10, payload: "whale" },
    Stretch { start: 80, end: 85, payload: "whale" },
  ])

  seas = Regions.of([
    Stretch { start: 30, end: 33, payload: "sea" },
    Stretch { start: 55, end: 58, payload: "sea" },
  ])

  for found in quotations.containing(whales.followed_by(seas)).items {
    payloads = found.stretches().map(stretch => stretch.payload)
    Console.print("{found.span()}: {payloads.join(", ")}")  // 0..40: the mate, whale, sea
  }
}
```

demo/main.stet does the same on a real text, with a payload type of its own.

## Making a list
A stretch runs from `start` up to, but not including, `end`. Its payload is of any type that owns its data, and all the lists of a query share that type. Stretches may come in any order, overlap or be empty. One that ends before it starts fails with `:backward`.

| Call | If one stretch contains or repeats another |
|-|-|
| `Regions.of(stretches)` | It fails with `:nested(outer, inner)`. |
| `Regions.tightest(stretches)` | It drops the outer one, or the later of two in the same place. |

To search quotations within quotations, see [Things that nest](#things-that-nest).

## Operations
Each returns another list, and takes time in proportion to the sizes of its input lists, however large d, k, n or w is: well under a second for a million stretches each.

| Call | Its regions | A region's `evidence` |
|-|-|-|
| `a.containing(b)` | Those of a that contain one of b | `:containing(outer, inner)` |
| `a.not_containing(b)` | The rest of a | What it had in a |
| `a.inside(b)` | Those of a that lie inside one of b | `:inside(inner, outer)` |
| `a.not_inside(b)` | The rest of a | What it had in a |
| `a.followed_by(b)` | The tightest that run from one of a to a later one of b. The two may touch, but not overlap. | `:followed_by(first, second)` |
| `a.both(b)` | The tightest that cover one of a and one of b, in either order | `:both(left, right)` |
| `a.either(b)` | The tightest of a and b together | What it had in a or b |
| `a.followed_within(b, d)` | Those of `a.followed_by(b)` whose two parts are at most d apart | `:followed_by(first, second)` |
| `a.near_within(b, d)` | Those of `a.both(b)` whose two parts are at most d apart | `:both(left, right)` |
| `a.at_least(n)` | The tightest that cover n different regions of a, which may overlap or be empty | `:at_least(run)`, where `run.regions()` is those n, in order |
| `a.no_longer_than(w)` | Those of a whose length is at most w | What it had in a |
| `a.longer_than(w)` | The rest of a | What it had in a |
| `a.with_context(k, text)` | The tightest passages that run from k before one of a to k after it, cut off at the text's start and end | `:with_context(matched)` |

A list's `items` are its regions, in order. Each has a `start`, an `end` and its `evidence`, which is a tree of the regions that matched, with `:marked(stretch)` at its leaves. `region.stretches()` lists those leaves, in the order that the query names their lists. The evidence is one reason for the match, and not every reason: to get all the mentions in quotations, ask for `mentions.inside(quotations)`.

## Ways of asking
The functions that are written out below aren't part of the package. Copy the ones that you need into your program.

### Things that nest
A list can't hold a quotation and one within it, and `tightest` and `either` both drop the outer one. So make a list for each depth. Any other split into lists that `Regions.of` accepts will do too. A mention is inside a quotation if it's inside one at *any* depth, but it's outside them only if it's outside at *every* depth:

```stet
pub fn inside_any<T: Owned>(mentions: Regions<T>, depths: [Regions<T>]) -> Regions<T> {
  // Every region is inside itself, so this is empty. Unlike `Regions.of([])`, it needs no `catch`.
  var found = mentions.not_inside(mentions)
  for depth in depths { found = found.either(mentions.inside(depth)) }
  found
}

pub fn inside_none<T: Owned>(mentions: Regions<T>, depths: [Regions<T>]) -> Regions<T> {
  var found = mentions
  for depth in depths { found = found.not_inside(depth) }
  found
}

pub fn containing_any<T: Owned>(pages: Regions<T>, depths: [Regions<T>]) -> Regions<T> {
  // Every region is inside itself, so this is empty. Unlike `Regions.of([])`, it needs no `catch`.
  var found = pages.not_inside(pages)
  for depth in depths { found = found.either(pages.containing(depth)) }
  found
}

pub fn containing_none<T: Owned>(pages: Regions<T>, depths: [Regions<T>]) -> Regions<T> {
  var found = pages
  for depth in depths { found = found.not_containing(depth) }
  found
}
```

With `outer` at `0..100`, `inner` at `40..60`, and whales at `10..15` and `200..205`, `inside_any(whales, [outer, inner])` gives `10..15`, and `inside_none` gives `200..205`. Each pair splits its list exactly in two, however the quotations nest.

To find the quotations themselves, ask of each depth and keep the results apart, as in `depths.map(depth => depth.containing(whales))`. You can pass those as `depths` above. Merging them would drop an outer match that holds an inner one.

**Other queries see one depth at a time, and merging their results doesn't mend that.** In particular, `at_least` can't count quotations across depths. The chapter `0..150` holds both of the quotations above, but `at_least(2)` finds nothing there, whether you merge before it or after.

### How near, and how often
```stet
// Sea within 50 characters of whale, in either order.
close = whales.near_within(seas, 50)

// The quotations that mention the whale three times in 200 characters.
insistent = quotations.containing(whales.at_least(3).no_longer_than(200))
```

The distance between two regions runs from the earlier one's end to the later one's start. It's 0 if they touch or overlap, or one contains the other. A region's length is its end minus its start. Both are exact, even when they're too large for an Int.

A negative distance or length, or a count below 1, fails with a `BadNumber`, even on an empty list. That's `:negative_distance(d)`, `:negative_length(w)` or `:count_below_one(n)`.

`a.both(a)` and `a.near_within(a, d)` match a lone mention, which plays both parts. To ask for two, use `a.at_least(2)`, and `no_longer_than` to keep them close.

### Synonyms
**Merging two names before you ask about a distance can lose a match.** `either` drops a name that contains the other, and the shorter one may be farther away. "Whale ship" at `0..10` is within 5 of "sea" at `14..17`, but "whale" at `0..5` isn't. So `phrases.either(whales).near_within(seas, 5)` gives nothing, and nor does `followed_within`. Ask for each name, and merge last. Both of these give `0..17`:

```stet
pub fn either_near<T: Owned>(
  names: Regions<T>,
  synonyms: Regions<T>,
  others: Regions<T>,
  distance: Int,
) -> Regions<T> {
  names.near_within(others, distance).either(synonyms.near_within(others, distance))
}

pub fn either_then<T: Owned>(
  names: Regions<T>,
  synonyms: Regions<T>,
  others: Regions<T>,
  distance: Int,
) -> Regions<T> {
  names.followed_within(others, distance).either(synonyms.followed_within(others, distance))
}
```

A match then gives way only to a tighter one within it, as `0..17` would to `6..17` if the other name were "ship" at `6..10`.

Merging first also loses the longer name's passage, and so does merging the passages. They're [things that nest](#things-that-nest), so make each name's with [`around_each`](#printing-or-searching-around-every-match), and search them with `inside_any(ships, [phrase_passages, whale_passages])`. The same goes for what's inside the names themselves. Use `containing` and `longer_than` on each name before you merge. To count both names together you have to merge first, and then a name that contains another isn't counted.

### Printing matches with their context
```stet
import text/regions { Regions, Span, Stretch }

fn main() {
  book = "A whale! The boy had seen the whale dive under the ship."
  whales = Regions.of([
    Stretch { start: 2, end: 7, payload: "whale" },
    Stretch { start: 30, end: 35, payload: "whale" },
  ])

  // 0..16: A whale! The boy
  // 21..44: seen the whale dive und
  passages = whales.with_context(9, Span { start: 0, end: book.size })
  for passage in passages.items {
    words = book.bytes[passage.start..passage.end].utf8_lossy()
    Console.print("{passage.span()}: {words}")
  }
}
```

These positions count bytes, so a passage may begin or end inside a character. `utf8_lossy()` prints such a piece as �, where slicing `book` itself would panic.

What's cut from one side isn't added to the other, and passages that overlap aren't joined. A passage's evidence is the match that it was widened from, and its `stretches()` are that match's. Passages are a list like any other, so `ships.inside(passages)` asks what else is in them.

It fails with a `BadContext`, for the first of these that applies: `:negative_context(k)`, `:backward_text(text)`, or `:outside_text(span)` with the first match that isn't wholly within the text. The first two are refused even on an empty list.

**A match within k of the text's start or end may get no passage.** Passages that reach the same edge contain one another, and only the tightest is kept. In the text `0..100`, context 10 gives just `0..15` for matches at `0..5` and `10..30`. If every passage is the whole text, the first match's is kept. So `ships.inside(passages)` can miss a ship that's within k of a whale.

### Printing or searching around every match
Let the passages run past the text's edges, and cut each as you print it:

```stet
pub fn around_each<T: Owned>(matches: Regions<T>, context: Int, text: Span) -> Regions<T> {
  // This refuses a bad context, text or match.
  _ = matches.with_context(context, text)

  // A context that's as long as the text already reaches all of it.
  reach = Int(min(i128(text.end) - text.start, context))
  matches.with_context(reach, Span { start: text.start - reach, end: text.end + reach })
}

pub fn print_around_each<T: Owned>(matches: Regions<T>, context: Int, book: Str) {
  for passage in around_each(matches, context, Span { start: 0, end: book.size }).items {
    Console.print(book.bytes[max(passage.start, 0)..min(passage.end, book.size)].utf8_lossy())
  }
}
```

Each match gets its own passage, in order. Both functions refuse just what `with_context` does, before anything is printed. `print_around_each` takes any book and any k, and the largest k prints the whole book for each match.

`ships.inside(around_each(whales, k, text))` finds the ships that lie wholly within k of a whale. In the text `0..1000`, with whales at `2..7` and `40..45`, context 50 finds a ship at `60..64`, but not one at `92..96`. There are two limits:
- Only the part of a passage that's within the text has a meaning, so the ships must lie within the text too.
- The widened text must fit in an Int, or `around_each` panics. It fits for any k if the text lies within ±3 × 10^18. A text beyond that needs k to spare at each end of Int.

### Counting the whales that are near a sea
**`at_least(n)` counts the regions of the list that you call it on, and not the stretches behind them.** After `near_within`, `followed_within`, `both` or `followed_by`, those regions are pairs, and two pairs can share a mention. So can two matches of an earlier `at_least`. A lone whale at `10..15`, between seas at `0..3` and `20..23`, makes two pairs, so `whales.near_within(seas, 10).at_least(2)` gives `0..23`. To count whales, narrow the list of whales, with `around_each` from above:

```stet
pub fn at_least_near<T: Owned>(
  count: Int,
  mentions: Regions<T>,
  others: Regions<T>,
  distance: Int,
  text: Span,
) -> Regions<T> {
  mentions.inside(around_each(others, distance, text)).at_least(count)
}
```

That gives nothing for the lone whale, and `10..30` once there's another at `25..30`. A whale counts once if it lies *wholly* within d of a sea: it starts at most d before that sea starts, and ends at most d after it ends. `near_within` asks less, since it measures to the whale's nearer end. Each whale may be near a different sea, however far apart they are. The two limits of searching with `around_each` apply here too.

### Chains with a distance on each link
Distance is measured between the regions that the two lists hold. A match that an earlier step dropped as not the tightest plays no part, so a chain with a distance on each link can miss a looser chain. Limit the length of the whole chain instead. That doesn't limit each link, but it finds every chain that's so short, or a tighter one within it, if b has no [empty stretch](#empty-stretches). With a at `0..1`, b at `2..3` and `5..6`, and c at `10..11`:

```stet
// This is empty. The first link keeps only 0..3, which is 7 from c.
linked = a.followed_within(b, 4).followed_within(c, 4)

// This gives 0..11.
whole = a.followed_by(b).followed_by(c).no_longer_than(11)
```

### Empty stretches
Give each event a length, as in `t..t + 1`, if you'll ask what order they came in. Two empty stretches in one place don't follow each other, but an empty one does follow a match that ends with it. So `events.followed_by(events).followed_by(events)` can count an empty event twice. And if b and c both have empty stretches, `a.either(b).followed_by(c)` can miss what `a.followed_by(c)` finds. The same goes for `followed_within`.

To count empty events, use `events.at_least(n)`, which counts each once. But a list holds only one event at each instant, whether or not you give them a length: `Regions.of` refuses a second, and `tightest` drops it. So events that tie can't all be counted, unless you give each a position of its own.

### Queries that are built in a loop
`stretches()` gives a stretch once for each part that it played. If each step uses the last result twice, as `found = found.inside(chapters.containing(found))` does, that list doubles each time, and 25 steps take gigabytes. Each `at_least(n)` likewise multiplies it by n. The operations stay cheap, since they share their evidence. To filter a list without adding to its evidence, negate twice: `a.not_inside(a.not_inside(b))`, or the same with `not_containing`.

### Keys, and comparing results
Key a match by its `span()`, and compare two results by their lists of those:

```stet
pub fn keys_of<T: Owned>(found: Regions<T>) -> List<Span> {
  found.items.map(region => region.span())
}
```

No two matches in a list share a span, so `Set.of(keys_of(found))` has a key for each. `keys_of(a) == keys_of(b)` says whether two results have the same places, whatever their evidence or payloads. Each takes well under a second for a million matches, however they were found.

Regions can be keys themselves, and `==` works on regions and lists. But a Set, a Map and `==` all read through the evidence, and Stet has no way to leave that out of a key. They're slow, or crash, on these:

| Matches | As keys, or with `==` |
|-|-|
| Of `at_least(n)`, with a large n | Each takes time in proportion to n. For at least 40,000 of 80,000 mentions, a Set or a comparison takes 20 seconds or more, and twice both numbers take four times as long. |
| Of a loop whose steps each use the last result twice | The time doubles with each step, and is over 10 seconds after 30. |
| Of a loop with very many steps | It runs out of stack, and panics. A million steps are enough, or fewer where the stack is small. |
| With a large payload in their evidence | The payload is read again for each match. A Set of 200,000 that share 1.2 MB takes about half a minute. |

Neighboring matches of `at_least(n)` share their storage, and `==` sees that. So the same n regions, counted in two different lists, may give matches that aren't equal. If you need more than their places, compare their `stretches()` too, but only for small matches: that copies every stretch and payload, so it can be as slow as `==`, and can run out of memory.

## What's proved
### Every result
- Every list is sorted, and none of its regions contains another.
- The evidence for each match lies where the operation says it must, and is made of its inputs' regions, unchanged. `stretches()` gives exactly the original stretches in that evidence.
- Making a list, each operation and `stretches()` always end, and never panic unless memory runs out.

### Each call
- `of` fails exactly when a stretch is backward, nested or repeated, and otherwise keeps every stretch. `tightest` fails only for a backward stretch. It keeps one stretch for each place that has no smaller stretch within it, and drops the rest.
- A failure to make a list names stretches that you gave, and they really are backward or nested, as it says. A backward one is reported ahead of any nesting.
- `containing` and `not_containing` split a list exactly in two, and each region goes to the right side. So do `inside` and `not_inside`, and `no_longer_than` and `longer_than`.
- `followed_by`, `both` and `either` give all the tightest matches and no others: each possible match contains a result, and no result contains a smaller possible match.
- `followed_within` and `near_within` keep exactly those matches of `followed_by` and `both` whose two parts are within the distance, with the same evidence. Those are the tightest of all the pairs that are that close.
- When several regions could be the evidence, `containing` and `inside` give the first, and `both` gives the last of each list that fits. Of two in the same place, `a.either(b)` keeps a's, and `tightest` keeps the one that you gave first.
- The evidence for a match of `at_least(n)` is exactly n different regions of the list, in order. No smaller part of the match holds n of them.
- A distance or a length is refused exactly when it's negative, and a count exactly when it's below 1. The failure names the right kind of number, and gives yours.
- A passage from `with_context(k, text)` lies within the text, and contains the match that is its evidence. It has exactly k more on each side, unless the text stops sooner on that side, and its stretches are that match's. A context of 0 leaves the places and the stretches as they were.
- A match that's more than k from both edges of the text always gets its own passage. If no passage is cut off, every match does, in order. Otherwise the tightest passages are kept, and each that's left out contains one of those.
- `with_context` refuses exactly a negative k, a backward text and a match that isn't wholly within the text, in that order. The failure gives your number, your text or the place of the first such match.

### Longer queries
- The query at the top of this page finds exactly the quotations in which one topic follows the other. Each comes with three of your own stretches: the quotation, and a mention of each topic, in order and inside it.
- `quotations.containing(a.followed_by(b).followed_by(c))` finds exactly the quotations that have the three topics in order, if b has no empty stretch. The same goes for `a.followed_by(b.followed_by(c))`.
- `quotations.containing(mentions.at_least(n))` finds exactly the quotations that wholly contain n or more regions of `mentions`.
- `mentions.at_least(n).no_longer_than(w)` has a match in every part of the text that's at most w long and holds n mentions. If b has no empty stretch, `a.followed_by(b).followed_by(c).no_longer_than(w)` has one in every chain of the three that's at most w long.
- Putting `a.either(b)` in place of a, in `a.followed_by(c)` or `c.followed_by(a)`, loses a match only to a tighter one, unless b and c both have empty stretches. That doesn't hold with a distance.
- `a.not_inside(a.not_inside(b))` keeps the same places as `a.inside(b)`. The same goes for `not_containing` and `containing`.

### The functions to copy
These are proved in laws/advice.stet, as they stand in advice.stet, and a test checks that this page shows the same code.
- However quotations nest, `inside_any` gives exactly the places of the mentions that are inside one, and `inside_none` those of the rest. The same goes for pages, with `containing_any` and `containing_none`.
- `either_near` and `either_then` give only pairs of a name and a sea that are within the distance, and in order for `either_then`. Every such pair, of either name, is a match or contains one.
- `around_each` gives every match its own passage, in order, and the part that's in the text has exactly k more on each side, unless the text stops sooner. It fails exactly when `with_context` does, and never panics within its stated limit. `print_around_each` never panics, and prints nothing if it fails. What it prints, and what the failure says, are only tested.
- If the whales lie within the text, any part of it holds a match of `at_least_near` exactly when it holds n or more different whales that each lie wholly within d of a sea. It fails only if n is below 1, or `around_each` fails.

### Where the proofs stop
- They say what each operation does with the lists that it's given. What a longer query means is proved only for those named above. For example, `ships.inside(whales.with_context(k, text))` can miss a ship within k of a whale, if that whale lost its passage at the text's edge.
- They don't cover comparing regions with `==`, or using them as keys, which can be [slow or crash](#keys-and-comparing-results). `keys_of` is only tested, and test/keys.stet fails if it's slow on large matches.
- They're checked with Int payloads, and the code never looks at a payload. They assume the claims of Stet's own library, such as that its sort is stable.
- The wording of a failure's message, and of a printed span, is only tested.
- That the first match's passage is kept, when every passage is the whole text, is only tested.
- No limit on time or memory is proved. test/large.stet times each call on a million stretches. test/shapes.stet runs each operation on lists of 100,000 that match, miss, overlap and run out, with counts, lengths and contexts from 1 to the largest Int, and fails if one exceeds a limit on CPU time. slow/shapes.stet does the same with 500,000. That takes about a minute, so `stet test` leaves it out: run `stet build slow/shapes.stet -o tmp/shapes && tmp/shapes`.
- The claims have their own definitions of "contains", "follows" and "within a distance". Tests check that those mean what this page says, by examples and by comparing each operation's positions and evidence with a slow model, on every pair of lists that fit in 0..4 and on generated queries.

`stet prove` lists some loop invariants as "Not proved, since this program doesn't build their code". Nothing above rests on an unproved one. That line comes from its passes over demo/main.stet and the scripts in test/ and slow/, which each skip the functions that they don't call. The same run then proves those invariants with the rest of the package, and fails if it can't. `stet prove proved.stet` proves just the package, and prints no such line.
