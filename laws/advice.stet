// All that's proved of the functions in advice.stet. They have no claims of their own, so that
// they read there just as users copy them from README.md.

part of proved

// --- Things that nest ---

pub spec fn is_quoted(mention: Region<Int>, depths: [Regions<Int>]) -> Bool {
  any depth in depths { has_around(depth.items, mention.start, mention.end) }
}

pub spec fn has_quotation(page: Region<Int>, depths: [Regions<Int>]) -> Bool {
  any depth in depths { has_within(depth.items, page.start, page.end) }
}

// The prover follows these four functions' loops only from an ordinary function, and only if the
// first claim stands apart from the second.

pub fn inside_any_is_exact(mentions: Regions<Int>, depths: [Regions<Int>]) -> Regions<Int> {
  claim every found in result.items { has_region_at(mentions.items, found.start, found.end) }
  claim every mention in mentions.items {
    has_region_at(result.items, mention.start, mention.end) == is_quoted(mention, depths)
  }

  advice.inside_any(mentions, depths)
}

pub fn inside_none_is_exact(mentions: Regions<Int>, depths: [Regions<Int>]) -> Regions<Int> {
  claim every found in result.items { has_region_at(mentions.items, found.start, found.end) }
  claim every mention in mentions.items {
    has_region_at(result.items, mention.start, mention.end) != is_quoted(mention, depths)
  }

  advice.inside_none(mentions, depths)
}

pub fn containing_any_is_exact(pages: Regions<Int>, depths: [Regions<Int>]) -> Regions<Int> {
  claim every found in result.items { has_region_at(pages.items, found.start, found.end) }
  claim every page in pages.items {
    has_region_at(result.items, page.start, page.end) == has_quotation(page, depths)
  }

  advice.containing_any(pages, depths)
}

pub fn containing_none_is_exact(pages: Regions<Int>, depths: [Regions<Int>]) -> Regions<Int> {
  claim every found in result.items { has_region_at(pages.items, found.start, found.end) }
  claim every page in pages.items {
    has_region_at(result.items, page.start, page.end) != has_quotation(page, depths)
  }

  advice.containing_none(pages, depths)
}

// --- Synonyms ---

pub proof fn a_synonym_gives_only_close_pairs(
  names: Regions<Int>,
  synonyms: Regions<Int>,
  others: Regions<Int>,
  distance: Int,
) {
  claim (advice.either_near(names, synonyms, others, distance) fails _) == (distance < 0)
  claim if advice.either_near(names, synonyms, others, distance) returns near {
    every found in near.items {
      found.evidence is :both(name, other)
        and has_member(names.items + synonyms.items, name)
        and has_member(others.items, other)
        and are_close(name, other, distance)
    }
  }

  claim (advice.either_then(names, synonyms, others, distance) fails _) == (distance < 0)
  claim if advice.either_then(names, synonyms, others, distance) returns followed {
    every found in followed.items {
      found.evidence is :followed_by(name, other)
        and has_member(names.items + synonyms.items, name)
        and has_member(others.items, other)
        and are_close(name, other, distance)
    }
  }
}

// Asking for each name first, and merging last, misses no pair that's within the distance.
pub proof fn a_synonym_loses_no_close_pair(
  names: Regions<Int>,
  synonyms: Regions<Int>,
  others: Regions<Int>,
  distance: Int,
) {
  require distance >= 0

  spec near = advice.either_near(names, synonyms, others, distance).items
  spec followed = advice.either_then(names, synonyms, others, distance).items

  claim every name in names.items + synonyms.items {
    every other in others.items {
      if are_close(name, other, distance) {
        has_within(near, min(name.start, other.start), max(name.end, other.end))
      }
    }
  }

  claim every name in names.items + synonyms.items {
    every other in others.items {
      if in_order(name, other) and are_close(name, other, distance) {
        has_within(followed, name.start, other.end)
      }
    }
  }

  near_within_gives_the_tightest_close_pairs(names, others, distance)
  near_within_gives_the_tightest_close_pairs(synonyms, others, distance)
}

// --- A passage for every match ---

pub spec fn can_widen(matches: [Region<Int>], context: Int, text: Span) -> Bool {
  context >= 0 and text.start <= text.end and every matched in matches { is_in_text(matched, text) }
}

// This takes two claims, since a call that's past README.md's limit neither returns nor fails.
pub proof fn around_each_refuses_just_bad_input(matches: Regions<Int>, context: Int, text: Span) {
  spec is_good = can_widen(matches.items, context, text)

  claim if advice.around_each(matches, context, text) returns _ { is_good }
  claim if advice.around_each(matches, context, text) fails _ { not is_good }
}

pub proof fn every_match_gets_its_passage(matches: Regions<Int>, context: Int, text: Span) {
  claim if advice.around_each(matches, context, text) returns found {
    found.items.size == matches.items.size and every at, passage in found.items {
      is_widened_from(passage, matches.items[at])
        and max(passage.start, text.start) == passage_start(matches.items[at], context, text)
        and min(passage.end, text.end) == passage_end(matches.items[at], context, text)
    }
  }
}

// No context is too large for README.md's way to give every match a passage, within the limit that
// it states. Only a function can claim not to panic.
pub fn any_context_fits(matches: Regions<Int>, context: Int, text: Span) {
  proved require (-3_000_000_000_000_000_000 <= text.start
      and text.end <= 3_000_000_000_000_000_000)
    or (Int.min_value() <= text.start - context and text.end + context <= Int.max_value())

  claim never panics

  _ = advice.around_each(matches, context, text)
}

pub fn printing_is_safe(matches: Regions<Int>, context: Int, book: Str) {
  claim never panics
  claim if fails { Console.print never called }

  advice.print_around_each(matches, context, book)
}

// --- Counting the mentions that are near another ---

pub proof fn at_least_near_refuses_just_bad_input(
  count: Int,
  mentions: Regions<Int>,
  others: Regions<Int>,
  distance: Int,
  text: Span,
) {
  spec is_good = count >= 1 and can_widen(others.items, distance, text)

  claim if advice.at_least_near(count, mentions, others, distance, text) returns _ { is_good }
  claim if advice.at_least_near(count, mentions, others, distance, text) fails _ { not is_good }
}

pub spec fn is_wholly_near(mention: Region<Int>, others: [Region<Int>], distance: Int) -> Bool {
  any other in others {
    other.start - distance <= mention.start and mention.end <= other.end + distance
  }
}

// There's a match between any two positions exactly when enough different mentions there are near
// one of the others, however many of those each is near.
pub proof fn counts_each_near_mention_once(
  count: Int,
  mentions: Regions<Int>,
  others: Regions<Int>,
  distance: Int,
  text: Span,
  start: Int,
  end: Int,
) {
  require every mention in mentions.items { is_in_text(mention, text) }

  spec near = mentions.items.filter(mention => is_wholly_near(mention, others.items, distance))

  claim if advice.at_least_near(count, mentions, others, distance, text) returns found {
    has_within(found.items, start, end) == (count_between(near, start, end) >= count)
  }

  if count >= 1 and advice.around_each(others, distance, text) returns passages {
    at_least_is_exact(mentions.inside(passages), count, start, end)
    same_places_count_alike(mentions.inside(passages).items, near, start, end)
  }
}

proof fn same_places_count_alike(one: [Region<Int>], other: [Region<Int>], start: Int, end: Int) {
  require is_rising(one), is_rising(other)
  require every region in one { has_region_at(other, region.start, region.end) }
  require every region in other { has_region_at(one, region.start, region.end) }

  claim count_between(one, start, end) == count_between(other, start, end)

  if one.size > 0 and other.size > 0 {
    same_places_count_alike(one[..one.size - 1], other[..other.size - 1], start, end)
  }
}
