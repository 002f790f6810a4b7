// The ways of asking that README.md recommends. They're here to be tested and proved. Users can't
// import this file, and copy them from README.md, which tests/readme.tests keeps the same.
import ./regions {
  Region, Regions, Span, are_close, has_around, has_at, has_within, is_in_text, is_widened_from,
  lists, passage_end, passage_start,
}

pub fn inside_any<T: Owned>(mentions: Regions<T>, depths: [Regions<T>]) -> Regions<T> {
  claim keeps_places(mentions.items, result.items, mention => is_quoted(mention, depths))

  var found = mentions.not_inside(mentions)  // This is empty.
  for depth in depths { found = found.either(mentions.inside(depth)) }
  found
}

pub fn inside_none<T: Owned>(mentions: Regions<T>, depths: [Regions<T>]) -> Regions<T> {
  claim keeps_places(mentions.items, result.items, mention => not is_quoted(mention, depths))

  var found = mentions
  for depth in depths { found = found.not_inside(depth) }
  found
}

pub fn containing_any<T: Owned>(pages: Regions<T>, depths: [Regions<T>]) -> Regions<T> {
  claim keeps_places(pages.items, result.items, page => has_quotation(page, depths))

  var found = pages.not_inside(pages)  // This is empty.
  for depth in depths { found = found.either(pages.containing(depth)) }
  found
}

pub fn containing_none<T: Owned>(pages: Regions<T>, depths: [Regions<T>]) -> Regions<T> {
  claim keeps_places(pages.items, result.items, page => not has_quotation(page, depths))

  var found = pages
  for depth in depths { found = found.not_containing(depth) }
  found
}

pub fn either_near<T: Owned>(a: Regions<T>, b: Regions<T>, seas: Regions<T>, d: Int) -> Regions<T> {
  claim succeeds == (d >= 0)
  claim if succeeds {
    every found in result.items {
      found.evidence is :both(name, sea)
        and lists(a.items + b.items, name)
        and lists(seas.items, sea)
        and are_close(name, sea, d)
    }
  }

  a.near_within(seas, d).either(b.near_within(seas, d))
}

pub fn either_then<T: Owned>(a: Regions<T>, b: Regions<T>, seas: Regions<T>, d: Int) -> Regions<T> {
  claim succeeds == (d >= 0)
  claim if succeeds {
    every found in result.items {
      found.evidence is :followed_by(name, sea)
        and lists(a.items + b.items, name)
        and lists(seas.items, sea)
        and are_close(name, sea, d)
    }
  }

  a.followed_within(seas, d).either(b.followed_within(seas, d))
}

pub fn around_each<T: Owned>(matches: Regions<T>, k: Int, text: Span) -> Regions<T> {
  claim succeeds == can_widen(matches.items, k, text)
  claim if succeeds {
    result.items.size == matches.items.size and every at, passage in result.items {
      is_widened_from(passage, matches.items[at])
        and max(passage.start, text.start) == passage_start(matches.items[at], k, text)
        and min(passage.end, text.end) == passage_end(matches.items[at], k, text)
    }
  }

  // This refuses a bad context, text or match.
  _ = matches.with_context(k, text)

  // A context that's as long as the text already reaches all of it.
  reach = Int(min(i128(text.end) - text.start, k))
  matches.with_context(reach, Span { start: text.start - reach, end: text.end + reach })
}

pub fn print_around_each<T: Owned>(matches: Regions<T>, k: Int, book: Str) {
  claim never panics
  claim if fails { Console.print never called }

  for passage in around_each(matches, k, Span { start: 0, end: book.size }).items {
    Console.print(book.bytes[max(passage.start, 0)..min(passage.end, book.size)].utf8_lossy())
  }
}

pub fn at_least_near<T: Owned>(
  n: Int,
  whales: Regions<T>,
  seas: Regions<T>,
  d: Int,
  text: Span,
) -> Regions<T> {
  claim succeeds == (n >= 1 and can_widen(seas.items, d, text))

  whales.inside(around_each(seas, d, text)).at_least(n)
}

pub fn keys_of<T: Owned>(found: Regions<T>) -> List<Span> {
  found.items.map(region => region.span())
}

// What's kept lies at just the places of the wanted regions of the whole.
pub spec fn keeps_places<T: Owned>(
  whole: [Region<T>],
  kept: [Region<T>],
  is_wanted: fn(Region<T>) -> Bool,
) -> Bool {
  (every region in kept { has_at(whole, region.start, region.end) })
    and every region in whole { has_at(kept, region.start, region.end) == is_wanted(region) }
}

pub spec fn is_quoted<T: Owned>(mention: Region<T>, depths: [Regions<T>]) -> Bool {
  any depth in depths { has_around(depth.items, mention.start, mention.end) }
}

pub spec fn has_quotation<T: Owned>(page: Region<T>, depths: [Regions<T>]) -> Bool {
  any depth in depths { has_within(depth.items, page.start, page.end) }
}

pub spec fn can_widen<T: Owned>(matches: [Region<T>], k: Int, text: Span) -> Bool {
  k >= 0 and text.start <= text.end and every matched in matches { is_in_text(matched, text) }
}
