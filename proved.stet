// Laws about several calls. This file is only here for its proofs, and users can't import it.
import ./advice
import ./regions {
  Region, Regions, Span, Stretch, all_given, are_close, encloses, has_at, has_within, in_order,
  is_in_text, is_rising, is_widened_from, lists,
}

// Each region of the whole is in exactly one part, and the parts have no others.
pub spec fn splits(whole: [Region<Int>], one: [Region<Int>], other: [Region<Int>]) -> Bool {
  (every region in whole {
    has_at(one, region.start, region.end) != has_at(other, region.start, region.end)
  })
    and (every region in one { has_at(whole, region.start, region.end) })
    and every region in other { has_at(whole, region.start, region.end) }
}

pub proof fn containing_splits(a: Regions<Int>, b: Regions<Int>) {
  claim splits(a.items, a.containing(b).items, a.not_containing(b).items)
}

pub proof fn inside_splits(a: Regions<Int>, b: Regions<Int>) {
  claim splits(a.items, a.inside(b).items, a.not_inside(b).items)
}

pub proof fn length_splits(a: Regions<Int>, length: Int) {
  require length >= 0

  claim splits(a.items, a.no_longer_than(length).items, a.longer_than(length).items)
}

// Negating twice keeps the same places as the plain filter does.
pub proof fn negating_twice_filters(a: Regions<Int>, b: Regions<Int>) {
  claim every region in a.items {
    has_at(a.not_containing(a.not_containing(b)).items, region.start, region.end)
      == has_at(a.containing(b).items, region.start, region.end)
  }

  claim every region in a.items {
    has_at(a.not_inside(a.not_inside(b)).items, region.start, region.end)
      == has_at(a.inside(b).items, region.start, region.end)
  }
}

// Every operation returns a Regions, so this covers every result.
pub proof fn sorted_and_never_nested(list: Regions<Int>) {
  claim every i in 1..list.items.size { list.items[i - 1].start < list.items[i].start }
  claim every i, outer in list.items {
    every j, inner in list.items { i == j or not encloses(outer, inner) }
  }
}

// No region of the list has start..end as a smaller part of it.
pub spec fn none_is_looser(found: [Region<Int>], start: Int, end: Int) -> Bool {
  every region in found {
    if region.start <= start and end <= region.end { region.start == start and region.end == end }
  }
}

pub proof fn tightest_keeps_no_outer(stretches: List<Stretch<Int>>) {
  claim if Regions.tightest(stretches) returns kept {
    every stretch in stretches { none_is_looser(kept.items, stretch.start, stretch.end) }
  }
}

pub proof fn joins_are_tightest(a: Regions<Int>, b: Regions<Int>) {
  claim every x in a.items {
    every y in b.items {
      if in_order(x, y) { none_is_looser(a.followed_by(b).items, x.start, y.end) }
    }
  }

  claim every x in a.items {
    every y in b.items {
      none_is_looser(a.both(b).items, min(x.start, y.start), max(x.end, y.end))
    }
  }

  claim every x in a.items { none_is_looser(a.either(b).items, x.start, x.end) }
  claim every y in b.items { none_is_looser(a.either(b).items, y.start, y.end) }
}

// No close pair is lost to a tighter match whose own parts are too far apart.
pub proof fn followed_within_gives_the_tightest_close_pairs(
  a: Regions<Int>,
  b: Regions<Int>,
  distance: Int,
) {
  require distance >= 0

  spec found = a.followed_within(b, distance).items

  claim every x in a.items {
    every y in b.items {
      if in_order(x, y) and are_close(x, y, distance) {
        has_within(found, x.start, y.end) and none_is_looser(found, x.start, y.end)
      }
    }
  }
}

pub proof fn near_within_gives_the_tightest_close_pairs(
  a: Regions<Int>,
  b: Regions<Int>,
  distance: Int,
) {
  require distance >= 0

  spec found = a.near_within(b, distance).items

  claim every x in a.items {
    every y in b.items {
      if are_close(x, y, distance) {
        has_within(found, min(x.start, y.start), max(x.end, y.end))
          and none_is_looser(found, min(x.start, y.start), max(x.end, y.end))
      }
    }
  }

  prove every x in a.items {
    every y in b.items {
      if are_close(x, y, distance) { has_within(found, min(x.start, y.start), max(x.end, y.end)) }
    }
  } by {
    close_pair_holds_a_match(a, b, distance, x, y)
  }
}

// A close pair holds a match of `both`. If that match's parts are too far apart, they come in the
// opposite order, and one of them makes a shorter close pair with x or y.
proof fn close_pair_holds_a_match(
  a: Regions<Int>,
  b: Regions<Int>,
  distance: Int,
  x: Region<Int>,
  y: Region<Int>,
) {
  require distance >= 0, lists(a.items, x), lists(b.items, y), are_close(x, y, distance)
  decreases max(x.end, y.end) - min(x.start, y.start)

  spec start = min(x.start, y.start)
  spec end = max(x.end, y.end)

  claim has_within(a.near_within(b, distance).items, start, end)

  if a.both(b).items.first_where(region => start <= region.start and region.end <= end)
        is some(held)
      and held.evidence is :both(left, right)
      and not are_close(left, right, distance) {
    if right.end < left.start {
      close_pair_holds_a_match(a, b, distance, x, right)
    } else {
      close_pair_holds_a_match(a, b, distance, left, y)
    }
  }
}

// Dropping the looser matches along the way never costs the researcher a quotation, and she never
// gets one that lacks her topics.
pub proof fn finds_exactly_her_quotations(
  quotations: Regions<Int>,
  firsts: Regions<Int>,
  seconds: Regions<Int>,
) {
  claim every quotation in quotations.items {
    has_at(quotations.containing(firsts.followed_by(seconds)).items, quotation.start, quotation.end)
      == any first in firsts.items {
        any second in seconds.items {
          in_order(first, second) and encloses(quotation, first) and encloses(quotation, second)
        }
      }
  }
}

// She is never shown a stretch that she didn't mark, one from the wrong list, or mentions that are
// out of order or outside the quotation. Both `of` and `tightest` make lists that are `all_given`.
pub proof fn shows_only_her_own_stretches(
  quotations: Regions<Int>,
  firsts: Regions<Int>,
  seconds: Regions<Int>,
  her_quotations: [Stretch<Int>],
  her_firsts: [Stretch<Int>],
  her_seconds: [Stretch<Int>],
) {
  require all_given(quotations.items, her_quotations)
  require all_given(firsts.items, her_firsts), all_given(seconds.items, her_seconds)

  claim every found in quotations.containing(firsts.followed_by(seconds)).items {
    found.stretches() is [quotation, first, second]
      and her_quotations.has(quotation)
      and her_firsts.has(first)
      and her_seconds.has(second)
      and found.span() == quotation.span()
      and quotation.start <= first.start <= first.end <= second.start <= second.end <= quotation.end
  }
}

pub spec fn none_is_empty(list: Regions<Int>) -> Bool {
  every region in list.items { region.start < region.end }
}

// One region of each list lies in the quotation, and each comes after the one before.
pub spec fn holds_three_in_order(
  quotation: Region<Int>,
  a: Regions<Int>,
  b: Regions<Int>,
  c: Regions<Int>,
) -> Bool {
  any x in a.items {
    any y in b.items {
      any z in c.items {
        in_order(x, y) and in_order(y, z) and encloses(quotation, x) and encloses(quotation, z)
      }
    }
  }
}

// A chain of three topics is exact, however it's grouped. An empty middle could be counted twice.
pub proof fn finds_exactly_three_in_order(
  quotations: Regions<Int>,
  a: Regions<Int>,
  b: Regions<Int>,
  c: Regions<Int>,
) {
  require none_is_empty(b)

  claim every quotation in quotations.items {
    has_at(
      quotations.containing(a.followed_by(b).followed_by(c)).items,
      quotation.start,
      quotation.end,
    ) == holds_three_in_order(quotation, a, b, c)
  }

  claim every quotation in quotations.items {
    has_at(
      quotations.containing(a.followed_by(b.followed_by(c))).items,
      quotation.start,
      quotation.end,
    ) == holds_three_in_order(quotation, a, b, c)
  }
}

// Unlike a distance on each link, a limit on the whole chain's length misses none.
pub proof fn misses_no_short_chain(a: Regions<Int>, b: Regions<Int>, c: Regions<Int>, length: Int) {
  require none_is_empty(b), length >= 0

  spec found = a.followed_by(b).followed_by(c).no_longer_than(length).items

  claim every x in a.items {
    every y in b.items {
      every z in c.items {
        if in_order(x, y) and in_order(y, z) and z.end - x.start <= length {
          has_within(found, x.start, z.end)
        }
      }
    }
  }
}

// Each of the narrow query's matches is one of the wide query's, or contains one.
pub spec fn loses_none(wide: Regions<Int>, narrow: Regions<Int>) -> Bool {
  every region in narrow.items { has_within(wide.items, region.start, region.end) }
}

// Adding another word for a topic, on either side of `followed_by`, never costs her a match.
pub proof fn widening_loses_no_match(a: Regions<Int>, b: Regions<Int>, c: Regions<Int>) {
  require none_is_empty(b) or none_is_empty(c)

  claim loses_none(a.either(b).followed_by(c), a.followed_by(c))
  claim loses_none(c.followed_by(a.either(b)), c.followed_by(a))
}

// With a distance, that takes asking for each name first, as README.md's advice does.
pub proof fn a_synonym_loses_no_close_pair(
  a: Regions<Int>,
  b: Regions<Int>,
  seas: Regions<Int>,
  distance: Int,
) {
  require distance >= 0

  spec near = advice.either_near(a, b, seas, distance).items
  spec followed = advice.either_then(a, b, seas, distance).items

  claim every name in a.items + b.items {
    every sea in seas.items {
      if are_close(name, sea, distance) {
        has_within(near, min(name.start, sea.start), max(name.end, sea.end))
      }
    }
  }

  claim every name in a.items + b.items {
    every sea in seas.items {
      if in_order(name, sea) and are_close(name, sea, distance) {
        has_within(followed, name.start, sea.end)
      }
    }
  }

  near_within_gives_the_tightest_close_pairs(a, seas, distance)
  near_within_gives_the_tightest_close_pairs(b, seas, distance)
}

pub spec fn count_between(mentions: [Region<Int>], start: Int, end: Int) -> Int {
  mentions.count(mention => start <= mention.start and mention.end <= end)
}

// No quotation with enough mentions is missed, and none gets in by having one counted twice.
pub proof fn finds_exactly_the_quotations_with_enough(
  quotations: Regions<Int>,
  mentions: Regions<Int>,
  count: Int,
) {
  require count >= 1

  claim every quotation in quotations.items {
    has_at(quotations.containing(mentions.at_least(count)).items, quotation.start, quotation.end)
      == (count_between(mentions.items, quotation.start, quotation.end) >= count)
  }

  prove every quotation in quotations.items {
    has_within(mentions.at_least(count).items, quotation.start, quotation.end)
      == (count_between(mentions.items, quotation.start, quotation.end) >= count)
  } by {
    at_least_is_exact(mentions, count, quotation.start, quotation.end)
  }
}

// Wherever there are enough mentions there's a match, and no match is looser than it has to be.
pub proof fn at_least_is_exact(mentions: Regions<Int>, count: Int, start: Int, end: Int) {
  require count >= 1

  spec all = mentions.items
  spec found = mentions.at_least(count).items

  claim has_within(found, start, end) == (count_between(all, start, end) >= count)
  claim if count_between(all, start, end) >= count { none_is_looser(found, start, end) }

  // The mentions between start and end are all in a row.
  spec from = all.find_where(mention => start <= mention.start) else all.size
  spec to = all.find_where(mention => end < mention.end) else all.size
  count_in_a_row(all, start, end, from, to)
  prove if to - from >= count { start <= found[from].start and found[from].end <= end }
}

proof fn count_in_a_row(mentions: [Region<Int>], start: Int, end: Int, from: Int, to: Int) {
  require from >= 0
  require every at, mention in mentions {
    (start <= mention.start and mention.end <= end) == (from <= at < to)
  }

  claim count_between(mentions, start, end) == max(min(to, mentions.size) - from, 0)

  if mentions.size > 0 {
    count_in_a_row(mentions[..mentions.size - 1], start, end, from, to)
  }
}

pub proof fn misses_no_close_mentions(
  mentions: Regions<Int>,
  count: Int,
  length: Int,
  start: Int,
  end: Int,
) {
  require count >= 1, 0 <= end - start <= length
  require count_between(mentions.items, start, end) >= count

  claim has_within(mentions.at_least(count).no_longer_than(length).items, start, end)

  at_least_is_exact(mentions, count, start, end)
}

pub spec fn is_wholly_near(whale: Region<Int>, seas: [Region<Int>], distance: Int) -> Bool {
  any sea in seas {
    sea.start - distance <= whale.start and whale.end <= sea.end + distance
  }
}

// By README.md's advice, there's a match between any two positions exactly when enough different
// whales there are near a sea, however many seas each is near.
pub proof fn counts_each_near_whale_once(
  count: Int,
  whales: Regions<Int>,
  seas: Regions<Int>,
  distance: Int,
  text: Span,
  start: Int,
  end: Int,
) {
  require every whale in whales.items { is_in_text(whale, text) }

  spec near = whales.items.filter(whale => is_wholly_near(whale, seas.items, distance))

  claim if advice.at_least_near(count, whales, seas, distance, text) returns found {
    has_within(found.items, start, end) == (count_between(near, start, end) >= count)
  }

  if count >= 1 and advice.around_each(seas, distance, text) returns passages {
    at_least_is_exact(whales.inside(passages), count, start, end)
    same_places_count_alike(whales.inside(passages).items, near, start, end)
  }
}

proof fn same_places_count_alike(one: [Region<Int>], other: [Region<Int>], start: Int, end: Int) {
  require is_rising(one), is_rising(other)
  require every region in one { has_at(other, region.start, region.end) }
  require every region in other { has_at(one, region.start, region.end) }

  claim count_between(one, start, end) == count_between(other, start, end)

  if one.size > 0 and other.size > 0 {
    same_places_count_alike(one[..one.size - 1], other[..other.size - 1], start, end)
  }
}

// She can cut any passage from her text, and it shows its match with neither more nor less around
// it than she asked for.
pub proof fn passages_have_just_their_context(a: Regions<Int>, context: Int, text: Span) {
  claim if a.with_context(context, text) returns found {
    every passage in found.items {
      passage.evidence is :with_context(matched)
        and lists(a.items, matched)
        and text.start <= passage.start <= passage.end <= text.end
        and 0 <= matched.start - passage.start <= context
        and 0 <= passage.end - matched.end <= context
        and (matched.start - passage.start == context or passage.start == text.start)
        and (passage.end - matched.end == context or passage.end == text.end)
        and identical(passage.stretches(), matched.stretches())
    }
  }
}

pub proof fn no_context_changes_nothing(a: Regions<Int>, text: Span) {
  claim if a.with_context(0, text) returns found {
    found.items.size == a.items.size and every at, passage in found.items {
      passage.span() == a.items[at].span()
        and identical(passage.stretches(), a.items[at].stretches())
    }
  }
}

pub proof fn passages_are_tightest(a: Regions<Int>, context: Int, text: Span) {
  claim if a.with_context(context, text) returns found {
    every x in a.items {
      none_is_looser(
        found.items,
        max(x.start - context, text.start),
        min(x.end + context, text.end),
      )
    }
  }
}

// However close together her matches are, one can lose its passage only at the edge of the text.
pub proof fn loses_no_match_away_from_the_edges(a: Regions<Int>, context: Int, text: Span) {
  claim if a.with_context(context, text) returns found {
    every matched in a.items {
      if matched.start - text.start > context and text.end - matched.end > context {
        any passage in found.items { is_widened_from(passage, matched) }
      }
    }
  }
}

// No context is too large for README.md's way to give every match a passage, within the limit that
// it states. Only a function can claim not to panic.
pub fn any_context_fits(matches: Regions<Int>, k: Int, text: Span) {
  proved require (-3_000_000_000_000_000_000 <= text.start
      and text.end <= 3_000_000_000_000_000_000)
    or (Int.min_value() <= text.start - k and text.end + k <= Int.max_value())

  claim never panics

  _ = advice.around_each(matches, k, text)
}
