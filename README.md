# regions
This Stet package searches the marked stretches of a text or a timeline. You give it lists of them, such as a book's chapters, its quotations and its mentions of a topic, and ask how they lie against one another. It gives only the *tightest* matches, which are those that contain no smaller match. Each comes with the stretches that produced it.

## A first search
Make a program, and add this package to it:

```sh
stet new search tool empty
cd search
stet add PATH_TO_THIS_FOLDER text/regions
```

This example asks which quotations mention a whale and then the sea. Save it as src/main.stet, and run it with `stet run`.

```stet
import text/regions { Regions, Stretch }

fn main() {
  quotations = Regions.of([
    Stretch { start: 0, end: 40, payload: "the mate" },
    Stretch { start: 50, end: 90, payload: "the captain" },
  ])

  whales = Regions.of([
    Stretch { start: 5, end: 10, payload: "whale" },
    Stretch { start: 80, end: 85, payload: "whale" },
  ])

  seas = Regions.of([
    Stretch { start: 30, end: 33, payload: "sea" },
    Stretch { start: 55, end: 58, payload: "sea" },
  ])

  for found in quotations.containing(whales.followed_by(seas)).items {
    payloads = found.stretches().map(stretch => stretch.payload)
    Console.print("{found.span()}: {payloads.join(", ")}")  // 0..40: the mate, whale, sea
  }
}
```

It prints the mate's quotation. The captain's doesn't match, since he mentions the sea first. demo/main.stet asks the same of a real text, with a payload type of its own.

## What's proved, and what's only tested
These are proved for every input:
- Every result is sorted, and none of its regions contains another.
- [Making a list](#making-a-list) and [each operation](#operations) give exactly the regions and the evidence that their tables say. So `containing` and `not_containing` split a list exactly in two, as do the other two pairs of opposites.
- Each match's evidence lies where its operation says, and is made of your own stretches, unchanged. `stretches()` gives exactly those.
- Those calls refuse just the input that this page says they do, and name a real fault in it. They always end, and never panic unless memory runs out.
- A search for the quotations that have two topics in order, or at least so many mentions, finds exactly those. So does a search for three in order, if the middle list has no empty stretch.
- A limit on the length of such a chain of three, or of `at_least`'s matches, misses none that's short enough, except for a tighter one within it.
- [Negating twice](#queries-that-are-built-in-a-loop) keeps the same places as `inside` or `containing`.
- The [functions to copy](#functions-to-copy), apart from `keys_of` and the printing, find exactly the places that they promise and refuse just bad input, within their stated limits.

These are only tested:
- All that this page says about time and memory.
- What other longer queries mean, unless it's called proved below. Each step is right for the lists that it's given, but an earlier one may have dropped a match that you wanted.
- Comparing with `==`, keys, and `keys_of`.
- The wording of failures and spans, and what `print_around_each` prints.
- Which failure a function to copy gives, and which evidence it chooses when several would do.
- Which match's passage is kept when every passage is the whole text.

The proofs are checked with Int payloads, but the operations never look at a payload. They assume the claims of Stet's own library, such as that its sort is stable.

## Everyday use
### Making a list
A stretch runs from `start` up to, but not including, `end`. Its payload is of any type that owns its data, and all the lists of a query share that type. Stretches may come in any order, overlap or be empty. One that ends before it starts is refused with `:backward`, ahead of any other fault.

| Call | If one stretch contains or repeats another |
|-|-|
| `Regions.of(stretches)` | It fails with `:nested(outer, inner)`. |
| `Regions.tightest(stretches)` | It drops the outer one, or the later of two in the same place. |

To search quotations within quotations, see [Things that nest](#things-that-nest).

### Operations
Each operation returns another list. It takes time in proportion to the sizes of its input lists, however large a number you give it, and a million stretches take well under a second.

| Call | Its regions | A region's `evidence` |
|-|-|-|
| `a.containing(b)` | Those of a that contain one of b | `:containing(outer, inner)`, with the first inner that fits |
| `a.not_containing(b)` | The rest of a | What it had in a |
| `a.inside(b)` | Those of a that lie inside one of b | `:inside(inner, outer)`, with the first outer that fits |
| `a.not_inside(b)` | The rest of a | What it had in a |
| `a.followed_by(b)` | The tightest that run from one of a to a later one of b. The two may touch, but not overlap. | `:followed_by(first, second)` |
| `a.both(b)` | The tightest that cover one of a and one of b, in either order | `:both(left, right)`, with the last of each list that fits |
| `a.either(b)` | The tightest of a and b together. Of two in one place, it keeps a's. | What it had in a or b |
| `a.followed_within(b, distance)` | Those of `a.followed_by(b)` whose two parts are at most that far apart | What it had there |
| `a.near_within(b, distance)` | Those of `a.both(b)` whose two parts are at most that far apart | What it had there |
| `a.at_least(count)` | The tightest that cover that many different regions of a, which may overlap or be empty | `:at_least(run)`, where `run.regions()` is just those, in order |
| `a.no_longer_than(length)` | Those of a that are at most that long | What it had in a |
| `a.longer_than(length)` | The rest of a | What it had in a |
| `a.with_context(context, text)` | The tightest passages that add that much to each side of one of a, cut off at the text's start and end | `:with_context(matched)` |

A list's `items` are its regions, in order. Each has a `start`, an `end` and its `evidence`, which is a tree of the regions that matched, with `:marked(stretch)` at its leaves. `region.stretches()` lists those leaves, in the order that the query names their lists. The evidence is one reason for the match, and not every reason: to get all the mentions in quotations, ask for `mentions.inside(quotations)`.

### How near, and how often
```stet
// Sea within 50 characters of whale, in either order.
close = whales.near_within(seas, 50)

// The quotations that mention the whale three times in 200 characters.
insistent = quotations.containing(whales.at_least(3).no_longer_than(200))
```

The distance between two regions runs from the earlier one's end to the later one's start. It's 0 if they touch or overlap, or one contains the other. A region's length is its end minus its start. Both are exact, even when they're too large for an Int. A pair that's within the distance is proved to be a match, or to contain one.

A bad number fails with a `BadNumber`, even on an empty list. That's `:negative_distance(distance)`, `:negative_length(length)` or `:count_below_one(count)`.

`a.both(a)` and `a.near_within(a, distance)` match a lone mention, which plays both parts. To ask for two, use `a.at_least(2)`, and `no_longer_than` to keep them close.

### Printing matches with their context
This program prints each whale with nine bytes on each side.

```stet
import text/regions { Regions, Span, Stretch }

fn main() {
  book = "A whale! The boy had seen the whale dive under the ship."
  whales = Regions.of([
    Stretch { start: 2, end: 7, payload: "whale" },
    Stretch { start: 30, end: 35, payload: "whale" },
  ])

  // 0..16: A whale! The boy
  // 21..44: seen the whale dive und
  passages = whales.with_context(9, Span { start: 0, end: book.size })
  for passage in passages.items {
    words = book.bytes[passage.start..passage.end].utf8_lossy()
    Console.print("{passage.span()}: {words}")
  }
}
```

A passage of bytes may begin or end inside a character. `utf8_lossy()` prints such a piece as �, where slicing `book` itself would panic.

What's cut from one side isn't added to the other, and passages that overlap aren't joined. A passage's `stretches()` are its match's.

`with_context` fails with a `BadContext`, for the first of these that applies: `:negative_context(context)`, `:backward_text(text)`, or `:outside_text(span)` with the first match that isn't wholly within the text, even one whose passage would be dropped. The first two are refused even on an empty list.

**A match whose context reaches the text's start or end may get no passage.** Passages that reach the same edge nest, and only the tightest is kept. In the text `0..100`, context 10 gives just `0..15` for matches at `0..5` and `10..30`. If every passage is the whole text, the first match's is kept. So `ships.inside(passages)` can miss a ship that's near a whale. To lose none, use [`around_each`](#printing-or-searching-around-every-match).

## Functions to copy
These functions aren't part of the package. Copy the ones that you need into your program.

### Printing or searching around every match
To give each match its own passage, in order, let the passages run past the text's edges, and cut each as you print it:

```stet
pub fn around_each<T: Owned>(matches: Regions<T>, context: Int, text: Span) -> Regions<T> {
  // This refuses a bad context, text or match.
  _ = matches.with_context(context, text)

  // A context that's as long as the text already reaches all of it.
  reach = Int(min(i128(text.end) - text.start, context))
  matches.with_context(reach, Span { start: text.start - reach, end: text.end + reach })
}

pub fn print_around_each<T: Owned>(matches: Regions<T>, context: Int, book: Str) {
  for passage in around_each(matches, context, Span { start: 0, end: book.size }).items {
    Console.print(book.bytes[max(passage.start, 0)..min(passage.end, book.size)].utf8_lossy())
  }
}
```

Both functions refuse just what `with_context` does. `print_around_each` is proved never to panic, and to print nothing if it fails. The largest context prints the whole book for each match.

`ships.inside(around_each(whales, 50, text))` finds the ships that lie wholly within 50 of a whale. `around_each` has two limits:
- Only the part of a passage that's within the text has a meaning, so the ships must lie within the text too.
- The widened text must fit in an Int, or it panics. Any context fits if the text lies within ±3 × 10^18. A text beyond that needs the context to spare at each end of Int.

### Counting the mentions that are near another
**`at_least` counts the regions of its list, and not the stretches behind them.** After `near_within`, `followed_within`, `both`, `followed_by` or an earlier `at_least`, two regions can share a mention. A lone whale between two seas makes two pairs, so it matches `whales.near_within(seas, 10).at_least(2)`. To count whales, ask for `at_least_near(2, whales, seas, 10, text)`:

```stet
pub fn at_least_near<T: Owned>(
  count: Int,
  mentions: Regions<T>,
  others: Regions<T>,
  distance: Int,
  text: Span,
) -> Regions<T> {
  mentions.inside(around_each(others, distance, text)).at_least(count)
}
```

A whale counts once if it lies *wholly* within the distance of a sea: it starts at most that far before the sea starts, and ends at most that far after it ends. `near_within` asks less, since it measures to the whale's nearer end. Each whale may be near a different sea, however far apart they are. The two limits of `around_each` apply here too.

### Things that nest
A list can't hold a quotation and one within it, and `tightest` and `either` both drop the outer one. So make a list for each depth. Any other split into lists that `Regions.of` accepts will do too. The first two functions find the mentions that are inside a quotation at any depth, and the rest. The other two find the pages that contain one, and the rest.

```stet
pub fn inside_any<T: Owned>(mentions: Regions<T>, depths: [Regions<T>]) -> Regions<T> {
  // Every region is inside itself, so this is empty. Unlike `Regions.of([])`, it needs no `catch`.
  var found = mentions.not_inside(mentions)
  for depth in depths { found = found.either(mentions.inside(depth)) }
  found
}

pub fn inside_none<T: Owned>(mentions: Regions<T>, depths: [Regions<T>]) -> Regions<T> {
  var found = mentions
  for depth in depths { found = found.not_inside(depth) }
  found
}

pub fn containing_any<T: Owned>(pages: Regions<T>, depths: [Regions<T>]) -> Regions<T> {
  // Every region is inside itself, so this is empty. Unlike `Regions.of([])`, it needs no `catch`.
  var found = pages.not_inside(pages)
  for depth in depths { found = found.either(pages.containing(depth)) }
  found
}

pub fn containing_none<T: Owned>(pages: Regions<T>, depths: [Regions<T>]) -> Regions<T> {
  var found = pages
  for depth in depths { found = found.not_containing(depth) }
  found
}
```

To find the quotations themselves, ask of each depth and keep the results apart, as in `depths.map(depth => depth.containing(whales))`. You can pass those as `depths` above. Merging them would drop an outer match that holds an inner one.

**Other queries see one depth at a time, and merging their results doesn't mend that.** In particular, `at_least` can't count quotations across depths, whether you merge before it or after.

### Synonyms
To ask what follows either of two names, merge them, as in `a.either(b).followed_by(c)`. On either side of `followed_by`, that's proved to lose a match of a only to a tighter one, unless b and c both have [empty stretches](#empty-stretches).

**Merging two names before you ask about a distance can lose a match.** `either` drops a name that contains the other, and the shorter one may be farther away. "Whale ship" at `0..10` is within 5 of "sea" at `14..17`, but "whale" at `0..5` isn't. So ask for each name, and merge last. Both of these give `0..17`, and lose a match only to a tighter one within it:

```stet
pub fn either_near<T: Owned>(
  names: Regions<T>,
  synonyms: Regions<T>,
  others: Regions<T>,
  distance: Int,
) -> Regions<T> {
  names.near_within(others, distance).either(synonyms.near_within(others, distance))
}

pub fn either_then<T: Owned>(
  names: Regions<T>,
  synonyms: Regions<T>,
  others: Regions<T>,
  distance: Int,
) -> Regions<T> {
  names.followed_within(others, distance).either(synonyms.followed_within(others, distance))
}
```

Merging first also loses the longer name's passage, and so does merging the passages. They're things that nest, so make each name's with `around_each`, and search them with `inside_any(ships, [phrase_passages, whale_passages])`. The same goes for what's inside the names themselves. Use `containing` and `longer_than` on each name before you merge. To count both names together you have to merge first, and then a name that contains another isn't counted.

### Keys, and comparing results
Key a match by its `span()`, and compare two results by their lists of those:

```stet
pub fn keys_of<T: Owned>(found: Regions<T>) -> List<Span> {
  found.items.map(region => region.span())
}
```

No two matches in a list share a span, so `Set.of(keys_of(found))` has a key for each. `keys_of(a) == keys_of(b)` says whether two results have the same places, whatever their evidence or payloads. Each takes well under a second for a million matches, however they were found.

If you need more than their places, compare their `stretches()` too, but only for small matches. That copies every stretch and payload, so it can be as slow as [comparing whole regions](#whole-regions-as-keys), and can run out of memory.

## Rare cases
### Chains with a distance on each link
Distance is measured between the regions that the two lists hold. A match that an earlier step dropped plays no part, so a chain with a distance on each link can miss a looser chain. Limit the length of the whole chain instead. That doesn't limit each link, and b must have no empty stretch. Here a is at `0..1`, b at `2..3` and `5..6`, and c at `10..11`:

```stet
// This is empty. The first link keeps only 0..3, which is 7 from c.
linked = a.followed_within(b, 4).followed_within(c, 4)

// This gives 0..11.
whole = a.followed_by(b).followed_by(c).no_longer_than(11)
```

### Empty stretches
Give each event a length, as in `t..t + 1`, if you'll ask what order they came in. Two empty stretches in one place don't follow each other, but an empty one does follow a match that ends with it. So `events.followed_by(events).followed_by(events)` can count an empty event twice. And if `either` drops a region for an empty one within it, `followed_by` and `followed_within` can lose that region's match.

To count empty events, use `at_least`, which counts each once. But a list holds only one event at each instant, whether or not you give them a length. So events that tie can't all be counted, unless you give each a position of its own.

### Queries that are built in a loop
`stretches()` gives a stretch once for each part that it played. If each step uses the last result twice, as `found = found.inside(chapters.containing(found))` does, that list doubles each time, and 25 steps take gigabytes. Each `at_least` likewise multiplies it by the count. The operations stay cheap, since they share their evidence. To filter a list without adding to its evidence, negate twice: `a.not_inside(a.not_inside(b))`, or the same with `not_containing`.

### Whole regions as keys
Regions can be keys themselves, and `==` works on regions and lists. But a Set, a Map and `==` all read through the evidence, so they're slow, or crash, on these:

| Matches | As keys, or with `==` |
|-|-|
| Of `at_least`, with a large count | Each takes time in proportion to the count. For at least 40,000 of 80,000 mentions, a Set or a comparison takes 20 seconds or more. |
| Of a loop whose steps each use the last result twice | The time doubles with each step, and is over 10 seconds after 30. |
| Of a loop with very many steps | It runs out of stack, and panics. A million steps are enough, or fewer where the stack is small. |
| With a large payload in their evidence | The payload is read again for each match. A Set of 200,000 that share 1.2 MB takes about half a minute. |

Neighboring matches of `at_least` share their storage, and `==` sees that. So the same regions, counted in two different lists, may give matches that aren't equal. Compare those [by place](#keys-and-comparing-results).

## For maintainers
A change must pass `stet prove --thorough`, and then `stet test --thorough --scripts`. NOTES.md has the rules that it must keep.

| Where | What's there |
|-|-|
| regions.stet and its parts | The package, with each function's own claims. terms.stet defines the terms that they share. |
| advice.stet | The functions to copy. tests/readme.tests fails if this page shows Stet code that the tests don't run. |
| proved.stet and laws/ | The laws of single operations, of longer queries and of the functions to copy. |
| tests/ | Examples, and comparisons with a slow model on every pair of lists that fit in `0..4` and on generated queries. These check that the claims' terms, such as "contains" and "follows", mean what this page says. |
| test/ | Scripts. large.stet times each call on a million stretches. shapes.stet limits each operation's CPU time on lists of many shapes, and keys.stet limits that of `keys_of`. importer.sh uses the package from a separate program. |
| slow/shapes.stet | A longer run of test/shapes.stet, which takes about a minute. `stet test` leaves it out, so run `stet build slow/shapes.stet -o tmp/shapes && tmp/shapes`. |

`stet prove` lists some loop invariants as "Not proved, since this program doesn't build their code". That line comes from its passes over the demo and the scripts, which each skip the functions that they don't call. The same run then proves those invariants with the rest of the package, and fails if it can't. `stet prove proved.stet` proves just the package, and prints no such line.
