// The ways of asking that README.md recommends. Users can't import this file, and copy its
// functions from README.md instead. tests/readme.tests fails unless the two have the same lines,
// so write no claims here. What's proved of these functions is all in laws/advice.stet.
import ./regions { Regions, Span }

pub fn inside_any<T: Owned>(mentions: Regions<T>, depths: [Regions<T>]) -> Regions<T> {
  // Every region is inside itself, so this is empty. Unlike `Regions.of([])`, it needs no `catch`.
  var found = mentions.not_inside(mentions)
  for depth in depths { found = found.either(mentions.inside(depth)) }
  found
}

pub fn inside_none<T: Owned>(mentions: Regions<T>, depths: [Regions<T>]) -> Regions<T> {
  var found = mentions
  for depth in depths { found = found.not_inside(depth) }
  found
}

pub fn containing_any<T: Owned>(pages: Regions<T>, depths: [Regions<T>]) -> Regions<T> {
  // Every region is inside itself, so this is empty. Unlike `Regions.of([])`, it needs no `catch`.
  var found = pages.not_inside(pages)
  for depth in depths { found = found.either(pages.containing(depth)) }
  found
}

pub fn containing_none<T: Owned>(pages: Regions<T>, depths: [Regions<T>]) -> Regions<T> {
  var found = pages
  for depth in depths { found = found.not_containing(depth) }
  found
}

pub fn either_near<T: Owned>(
  names: Regions<T>,
  synonyms: Regions<T>,
  others: Regions<T>,
  distance: Int,
) -> Regions<T> {
  names.near_within(others, distance).either(synonyms.near_within(others, distance))
}

pub fn either_then<T: Owned>(
  names: Regions<T>,
  synonyms: Regions<T>,
  others: Regions<T>,
  distance: Int,
) -> Regions<T> {
  names.followed_within(others, distance).either(synonyms.followed_within(others, distance))
}

pub fn around_each<T: Owned>(matches: Regions<T>, context: Int, text: Span) -> Regions<T> {
  // This refuses a bad context, text or match.
  _ = matches.with_context(context, text)

  // A context that's as long as the text already reaches all of it.
  reach = Int(min(i128(text.end) - text.start, context))
  matches.with_context(reach, Span { start: text.start - reach, end: text.end + reach })
}

pub fn print_around_each<T: Owned>(matches: Regions<T>, context: Int, book: Str) {
  for passage in around_each(matches, context, Span { start: 0, end: book.size }).items {
    Console.print(book.bytes[max(passage.start, 0)..min(passage.end, book.size)].utf8_lossy())
  }
}

pub fn at_least_near<T: Owned>(
  count: Int,
  mentions: Regions<T>,
  others: Regions<T>,
  distance: Int,
  text: Span,
) -> Regions<T> {
  mentions.inside(around_each(others, distance, text)).at_least(count)
}

pub fn keys_of<T: Owned>(found: Regions<T>) -> List<Span> {
  found.items.map(region => region.span())
}
