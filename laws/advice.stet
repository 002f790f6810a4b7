// Laws of the functions in advice.stet.

part of proved

// --- Synonyms ---

// Asking for each name first, and merging last, misses no pair that's within the distance.
pub proof fn a_synonym_loses_no_close_pair(
  a: Regions<Int>,
  b: Regions<Int>,
  seas: Regions<Int>,
  distance: Int,
) {
  require distance >= 0

  spec near = advice.either_near(a, b, seas, distance).items
  spec followed = advice.either_then(a, b, seas, distance).items

  claim every name in a.items + b.items {
    every sea in seas.items {
      if are_close(name, sea, distance) {
        has_within(near, min(name.start, sea.start), max(name.end, sea.end))
      }
    }
  }

  claim every name in a.items + b.items {
    every sea in seas.items {
      if in_order(name, sea) and are_close(name, sea, distance) {
        has_within(followed, name.start, sea.end)
      }
    }
  }

  near_within_gives_the_tightest_close_pairs(a, seas, distance)
  near_within_gives_the_tightest_close_pairs(b, seas, distance)
}

// --- A passage for every match ---

// No context is too large for README.md's way to give every match a passage, within the limit that
// it states. Only a function can claim not to panic.
pub fn any_context_fits(matches: Regions<Int>, k: Int, text: Span) {
  proved require (-3_000_000_000_000_000_000 <= text.start
      and text.end <= 3_000_000_000_000_000_000)
    or (Int.min_value() <= text.start - k and text.end + k <= Int.max_value())

  claim never panics

  _ = advice.around_each(matches, k, text)
}

// --- Counting the mentions that are near another ---

pub spec fn is_wholly_near(whale: Region<Int>, seas: [Region<Int>], distance: Int) -> Bool {
  any sea in seas {
    sea.start - distance <= whale.start and whale.end <= sea.end + distance
  }
}

// By README.md's advice, there's a match between any two positions exactly when enough different
// whales there are near a sea, however many seas each is near.
pub proof fn counts_each_near_whale_once(
  count: Int,
  whales: Regions<Int>,
  seas: Regions<Int>,
  distance: Int,
  text: Span,
  start: Int,
  end: Int,
) {
  require every whale in whales.items { is_in_text(whale, text) }

  spec near = whales.items.filter(whale => is_wholly_near(whale, seas.items, distance))

  claim if advice.at_least_near(count, whales, seas, distance, text) returns found {
    has_within(found.items, start, end) == (count_between(near, start, end) >= count)
  }

  if count >= 1 and advice.around_each(seas, distance, text) returns passages {
    at_least_is_exact(whales.inside(passages), count, start, end)
    same_places_count_alike(whales.inside(passages).items, near, start, end)
  }
}

proof fn same_places_count_alike(one: [Region<Int>], other: [Region<Int>], start: Int, end: Int) {
  require is_rising(one), is_rising(other)
  require every region in one { has_at(other, region.start, region.end) }
  require every region in other { has_at(one, region.start, region.end) }

  claim count_between(one, start, end) == count_between(other, start, end)

  if one.size > 0 and other.size > 0 {
    same_places_count_alike(one[..one.size - 1], other[..other.size - 1], start, end)
  }
}
