// Laws of single operations. A lemma comes after the law that needs it.

part of proved

// --- Every list ---

// Every operation returns a Regions, so this covers every result.
pub proof fn sorted_and_never_nested(list: Regions<Int>) {
  claim every i in 1..list.items.size { list.items[i - 1].start < list.items[i].start }
  claim every i, outer in list.items {
    every j, inner in list.items { i == j or not encloses(outer, inner) }
  }
}

// --- Filters that split a list in two ---

// Each region of the whole is in exactly one part, and the parts have no others.
pub spec fn splits(whole: [Region<Int>], one: [Region<Int>], other: [Region<Int>]) -> Bool {
  (every region in whole {
    has_region_at(one, region.start, region.end) != has_region_at(other, region.start, region.end)
  })
    and (every region in one { has_region_at(whole, region.start, region.end) })
    and every region in other { has_region_at(whole, region.start, region.end) }
}

pub proof fn containing_splits(a: Regions<Int>, b: Regions<Int>) {
  claim splits(a.items, a.containing(b).items, a.not_containing(b).items)
}

pub proof fn inside_splits(a: Regions<Int>, b: Regions<Int>) {
  claim splits(a.items, a.inside(b).items, a.not_inside(b).items)
}

pub proof fn length_splits(a: Regions<Int>, length: Int) {
  require length >= 0

  claim splits(a.items, a.no_longer_than(length).items, a.longer_than(length).items)
}

// --- Only the tightest matches ---

// No region of the list has start..end as a smaller part of it.
pub spec fn none_is_looser(found: [Region<Int>], start: Int, end: Int) -> Bool {
  every region in found {
    if region.start <= start and end <= region.end { region.start == start and region.end == end }
  }
}

pub proof fn tightest_keeps_no_outer(stretches: List<Stretch<Int>>) {
  claim if Regions.tightest(stretches) returns kept {
    every stretch in stretches { none_is_looser(kept.items, stretch.start, stretch.end) }
  }
}

pub proof fn joins_are_tightest(a: Regions<Int>, b: Regions<Int>) {
  claim every x in a.items {
    every y in b.items {
      if in_order(x, y) { none_is_looser(a.followed_by(b).items, x.start, y.end) }
    }
  }

  claim every x in a.items {
    every y in b.items {
      none_is_looser(a.both(b).items, min(x.start, y.start), max(x.end, y.end))
    }
  }

  claim every x in a.items { none_is_looser(a.either(b).items, x.start, x.end) }
  claim every y in b.items { none_is_looser(a.either(b).items, y.start, y.end) }
}

// --- Distances ---

// No close pair is lost to a tighter match whose own parts are too far apart.
pub proof fn followed_within_gives_the_tightest_close_pairs(
  a: Regions<Int>,
  b: Regions<Int>,
  distance: Int,
) {
  require distance >= 0

  spec found = a.followed_within(b, distance).items

  claim every x in a.items {
    every y in b.items {
      if in_order(x, y) and are_close(x, y, distance) {
        has_within(found, x.start, y.end) and none_is_looser(found, x.start, y.end)
      }
    }
  }
}

pub proof fn near_within_gives_the_tightest_close_pairs(
  a: Regions<Int>,
  b: Regions<Int>,
  distance: Int,
) {
  require distance >= 0

  spec found = a.near_within(b, distance).items

  claim every x in a.items {
    every y in b.items {
      if are_close(x, y, distance) {
        has_within(found, min(x.start, y.start), max(x.end, y.end))
          and none_is_looser(found, min(x.start, y.start), max(x.end, y.end))
      }
    }
  }

  prove every x in a.items {
    every y in b.items {
      if are_close(x, y, distance) { has_within(found, min(x.start, y.start), max(x.end, y.end)) }
    }
  } by {
    close_pair_holds_a_match(a, b, distance, x, y)
  }
}

// A close pair holds a match of `both`. If that match's parts are too far apart, they come in the
// opposite order, and one of them makes a shorter close pair with x or y.
proof fn close_pair_holds_a_match(
  a: Regions<Int>,
  b: Regions<Int>,
  distance: Int,
  x: Region<Int>,
  y: Region<Int>,
) {
  require distance >= 0, has_member(a.items, x), has_member(b.items, y), are_close(x, y, distance)
  decreases max(x.end, y.end) - min(x.start, y.start)

  spec start = min(x.start, y.start)
  spec end = max(x.end, y.end)

  claim has_within(a.near_within(b, distance).items, start, end)

  if a.both(b).items.first_where(region => start <= region.start and region.end <= end)
        is some(held)
      and held.evidence is :both(left, right)
      and not are_close(left, right, distance) {
    if right.end < left.start {
      close_pair_holds_a_match(a, b, distance, x, right)
    } else {
      close_pair_holds_a_match(a, b, distance, left, y)
    }
  }
}

// --- Counts ---

pub spec fn count_between(mentions: [Region<Int>], start: Int, end: Int) -> Int {
  mentions.count(mention => start <= mention.start and mention.end <= end)
}

// Wherever there are enough mentions there's a match, and no match is looser than it has to be.
pub proof fn at_least_is_exact(mentions: Regions<Int>, count: Int, start: Int, end: Int) {
  require count >= 1

  spec all = mentions.items
  spec found = mentions.at_least(count).items

  claim has_within(found, start, end) == (count_between(all, start, end) >= count)
  claim if count_between(all, start, end) >= count { none_is_looser(found, start, end) }

  // The mentions between start and end are all in a row.
  spec from = all.find_where(mention => start <= mention.start) else all.size
  spec to = all.find_where(mention => end < mention.end) else all.size
  count_in_a_row(all, start, end, from, to)
  prove if to - from >= count { start <= found[from].start and found[from].end <= end }
}

proof fn count_in_a_row(mentions: [Region<Int>], start: Int, end: Int, from: Int, to: Int) {
  require from >= 0
  require every at, mention in mentions {
    (start <= mention.start and mention.end <= end) == (from <= at < to)
  }

  claim count_between(mentions, start, end) == max(min(to, mentions.size) - from, 0)

  if mentions.size > 0 {
    count_in_a_row(mentions[..mentions.size - 1], start, end, from, to)
  }
}

// --- Passages ---

// She can cut any passage from her text, and it shows its match with neither more nor less around
// it than she asked for.
pub proof fn passages_have_just_their_context(a: Regions<Int>, context: Int, text: Span) {
  claim if a.with_context(context, text) returns found {
    every passage in found.items {
      passage.evidence is :with_context(matched)
        and has_member(a.items, matched)
        and text.start <= passage.start <= passage.end <= text.end
        and 0 <= matched.start - passage.start <= context
        and 0 <= passage.end - matched.end <= context
        and (matched.start - passage.start == context or passage.start == text.start)
        and (passage.end - matched.end == context or passage.end == text.end)
        and identical(passage.stretches(), matched.stretches())
    }
  }
}

pub proof fn no_context_changes_nothing(a: Regions<Int>, text: Span) {
  claim if a.with_context(0, text) returns found {
    found.items.size == a.items.size and every at, passage in found.items {
      passage.span() == a.items[at].span()
        and identical(passage.stretches(), a.items[at].stretches())
    }
  }
}

pub proof fn passages_are_tightest(a: Regions<Int>, context: Int, text: Span) {
  claim if a.with_context(context, text) returns found {
    every x in a.items {
      none_is_looser(
        found.items,
        max(x.start - context, text.start),
        min(x.end + context, text.end),
      )
    }
  }
}

// However close together her matches are, one can lose its passage only at the edge of the text.
pub proof fn loses_no_match_away_from_the_edges(a: Regions<Int>, context: Int, text: Span) {
  claim if a.with_context(context, text) returns found {
    every matched in a.items {
      if matched.start - text.start > context and text.end - matched.end > context {
        any passage in found.items { is_widened_from(passage, matched) }
      }
    }
  }
}
