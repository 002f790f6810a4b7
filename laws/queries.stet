// Laws of queries that take several operations.

part of proved

// --- Negating twice ---

// Negating twice keeps the same places as the plain filter does.
pub proof fn negating_twice_filters(a: Regions<Int>, b: Regions<Int>) {
  claim every region in a.items {
    has_region_at(a.not_containing(a.not_containing(b)).items, region.start, region.end)
      == has_region_at(a.containing(b).items, region.start, region.end)
  }

  claim every region in a.items {
    has_region_at(a.not_inside(a.not_inside(b)).items, region.start, region.end)
      == has_region_at(a.inside(b).items, region.start, region.end)
  }
}

// --- One topic that follows another ---

// Dropping the looser matches along the way never costs the researcher a quotation, and she never
// gets one that lacks her topics.
pub proof fn finds_exactly_her_quotations(
  quotations: Regions<Int>,
  firsts: Regions<Int>,
  seconds: Regions<Int>,
) {
  claim every quotation in quotations.items {
    has_region_at(
      quotations.containing(firsts.followed_by(seconds)).items,
      quotation.start,
      quotation.end,
    )
      == any first in firsts.items {
        any second in seconds.items {
          in_order(first, second) and encloses(quotation, first) and encloses(quotation, second)
        }
      }
  }
}

// She is never shown a stretch that she didn't mark, one from the wrong list, or mentions that are
// out of order or outside the quotation. Both `of` and `tightest` make lists that are `all_given`.
pub proof fn shows_only_her_own_stretches(
  quotations: Regions<Int>,
  firsts: Regions<Int>,
  seconds: Regions<Int>,
  her_quotations: [Stretch<Int>],
  her_firsts: [Stretch<Int>],
  her_seconds: [Stretch<Int>],
) {
  require all_given(quotations.items, her_quotations)
  require all_given(firsts.items, her_firsts), all_given(seconds.items, her_seconds)

  claim every found in quotations.containing(firsts.followed_by(seconds)).items {
    found.stretches() is [quotation, first, second]
      and her_quotations.has(quotation)
      and her_firsts.has(first)
      and her_seconds.has(second)
      and found.span() == quotation.span()
      and quotation.start <= first.start <= first.end <= second.start <= second.end <= quotation.end
  }
}

// --- Chains of three topics ---

pub spec fn none_is_empty(list: Regions<Int>) -> Bool {
  every region in list.items { region.start < region.end }
}

// One region of each list lies in the quotation, and each comes after the one before.
pub spec fn holds_three_in_order(
  quotation: Region<Int>,
  a: Regions<Int>,
  b: Regions<Int>,
  c: Regions<Int>,
) -> Bool {
  any x in a.items {
    any y in b.items {
      any z in c.items {
        in_order(x, y) and in_order(y, z) and encloses(quotation, x) and encloses(quotation, z)
      }
    }
  }
}

// A chain of three topics is exact, however it's grouped. An empty middle could be counted twice.
pub proof fn finds_exactly_three_in_order(
  quotations: Regions<Int>,
  a: Regions<Int>,
  b: Regions<Int>,
  c: Regions<Int>,
) {
  require none_is_empty(b)

  claim every quotation in quotations.items {
    has_region_at(
      quotations.containing(a.followed_by(b).followed_by(c)).items,
      quotation.start,
      quotation.end,
    ) == holds_three_in_order(quotation, a, b, c)
  }

  claim every quotation in quotations.items {
    has_region_at(
      quotations.containing(a.followed_by(b.followed_by(c))).items,
      quotation.start,
      quotation.end,
    ) == holds_three_in_order(quotation, a, b, c)
  }

  prove every quotation in quotations.items {
    has_within(a.followed_by(b).followed_by(c).items, quotation.start, quotation.end)
        == holds_three_in_order(quotation, a, b, c)
      and has_within(a.followed_by(b.followed_by(c)).items, quotation.start, quotation.end)
        == holds_three_in_order(quotation, a, b, c)
  } by {
    chain_is_exact(quotation, a, b, c)
  }
}

proof fn chain_is_exact(quotation: Region<Int>, a: Regions<Int>, b: Regions<Int>, c: Regions<Int>) {
  require none_is_empty(b)

  claim has_within(a.followed_by(b).followed_by(c).items, quotation.start, quotation.end)
    == holds_three_in_order(quotation, a, b, c)
  claim has_within(a.followed_by(b.followed_by(c)).items, quotation.start, quotation.end)
    == holds_three_in_order(quotation, a, b, c)
}

// Unlike a distance on each link, a limit on the whole chain's length misses none.
pub proof fn misses_no_short_chain(a: Regions<Int>, b: Regions<Int>, c: Regions<Int>, length: Int) {
  require none_is_empty(b), length >= 0

  spec found = a.followed_by(b).followed_by(c).no_longer_than(length).items

  claim every x in a.items {
    every y in b.items {
      every z in c.items {
        if in_order(x, y) and in_order(y, z) and z.end - x.start <= length {
          has_within(found, x.start, z.end)
        }
      }
    }
  }
}

// --- Synonyms ---

// Each match of the original query is a match of the one with a synonym, or contains one.
pub spec fn loses_none(with_synonym: Regions<Int>, original: Regions<Int>) -> Bool {
  every region in original.items { has_within(with_synonym.items, region.start, region.end) }
}

// Adding another word for a topic, on either side of `followed_by`, never costs her a match.
pub proof fn a_synonym_loses_no_match(a: Regions<Int>, b: Regions<Int>, c: Regions<Int>) {
  require none_is_empty(b) or none_is_empty(c)

  claim loses_none(a.either(b).followed_by(c), a.followed_by(c))
  claim loses_none(c.followed_by(a.either(b)), c.followed_by(a))
}

// --- Enough mentions ---

// No quotation with enough mentions is missed, and none gets in by having one counted twice.
pub proof fn finds_exactly_the_quotations_with_enough(
  quotations: Regions<Int>,
  mentions: Regions<Int>,
  count: Int,
) {
  require count >= 1

  claim every quotation in quotations.items {
    has_region_at(
      quotations.containing(mentions.at_least(count)).items,
      quotation.start,
      quotation.end,
    ) == (count_between(mentions.items, quotation.start, quotation.end) >= count)
  }

  prove every quotation in quotations.items {
    has_within(mentions.at_least(count).items, quotation.start, quotation.end)
      == (count_between(mentions.items, quotation.start, quotation.end) >= count)
  } by {
    at_least_is_exact(mentions, count, quotation.start, quotation.end)
  }
}

pub proof fn misses_no_close_mentions(
  mentions: Regions<Int>,
  count: Int,
  length: Int,
  start: Int,
  end: Int,
) {
  require count >= 1, 0 <= end - start <= length
  require count_between(mentions.items, start, end) >= count

  claim has_within(mentions.at_least(count).no_longer_than(length).items, start, end)

  at_least_is_exact(mentions, count, start, end)
}
