// The operations that draw their matches from two lists, and keep only the tightest.

part of regions

// The tightest regions that run from one of these to one of the seconds that comes after it. The
// two may touch, unless both are empty, but not overlap.
pub fn Regions.followed_by(self, seconds: Regions<T>) -> Regions<T> {
  claim terminates
  claim every region in result.items {
    region.evidence is :followed_by(first, second)
      and has_member(@items, first)
      and has_member(seconds.items, second)
  }

  claim every first in @items {
    every second in seconds.items {
      if in_order(first, second) { has_within(result.items, first.start, second.end) }
    }
  }

  var items = List<Region<T>>(), next = 0
  for at, first in @items {
    invariant every j in 0..next {
      every i in at..@items.size { not in_order(@items[i], seconds.items[j]) }
    }

    invariant every region in items {
      every i in at..@items.size {
        region.start < @items[i].start and every second in seconds.items {
          if in_order(@items[i], second) { region.end < second.end }
        }
      }
    }

    // A pair that's been passed holds a match already, or the current first will give it one.
    invariant every i in 0..at {
      every second in seconds.items {
        if in_order(@items[i], second) {
          has_within(items, @items[i].start, second.end)
            or (at < @items.size and in_order(@items[at], second))
        }
      }
    }

    while next < seconds.items.size and not first.precedes(seconds.items[next]) { next += 1 }
    second = seconds.items.get(next) else break

    // A later first that reaches the same second makes a tighter match.
    if @items.get(at + 1) is some(later) and later.precedes(second) { continue }

    evidence = Frozen.of(Evidence.followed_by(first, second))
    items.push(Region { start: first.start, end: second.end, evidence })
  }

  Regions { items }
}

// The second test keeps an empty region from following itself.
fn Region.precedes(self, other: Region<T>) -> Bool { @end <= other.start and @start < other.end }

// The tightest regions that cover one of these and one of the others, in either order. The two may
// overlap. The evidence is the last of each list that fits in the match.
pub fn Regions.both(self, others: Regions<T>) -> Regions<T> {
  claim terminates
  claim every region in result.items {
    region.evidence is :both(left, right)
      and has_member(@items, left)
      and has_member(others.items, right)
  }

  claim every left in @items {
    every right in others.items {
      has_within(result.items, min(left.start, right.start), max(left.end, right.end))
    }
  }

  claim every region in result.items { has_last_that_fit(region, @items, others.items) }

  lefts = @items
  rights = others.items
  var items = List<Region<T>>(), i = 0, j = 0
  while i < lefts.size and j < rights.size {
    invariant is_rising(items) and 0 <= i <= lefts.size and 0 <= j <= rights.size
    invariant every region in items {
      region.evidence is :both(a, b) and has_member(lefts, a) and has_member(rights, b)
    }

    invariant if i < lefts.size and j < rights.size {
      every region in items {
        region.start < min(lefts[i].start, rights[j].start)
          and region.end < max(lefts[i].end, rights[j].end)
      }
    }

    // Each pair holds a match already, or ends no sooner than the current pair does.
    invariant every a in lefts {
      every b in rights {
        has_within(items, min(a.start, b.start), max(a.end, b.end))
          or (i < lefts.size
            and j < rights.size
            and max(lefts[i].end, rights[j].end) <= max(a.end, b.end))
      }
    }

    left = lefts[i]
    right = rights[j]
    start = min(left.start, right.start)
    end = max(left.end, right.end)

    // A later region that fits before the same end can only tighten the match.
    if lefts.get(i + 1) is some(later) and later.end <= end {
      i += 1
    } else if rights.get(j + 1) is some(later) and later.end <= end {
      j += 1
    } else {
      items.push(Region { start, end, evidence: Frozen.of(:both(left, right)) })
      if left.start == start { i += 1 }
      if right.start == start { j += 1 }
    }
  }

  Regions { items }
}

// Nothing of either list lies in the region and comes after that list's part of the evidence.
pub spec fn has_last_that_fit<T: Owned>(
  region: Region<T>,
  lefts: [Region<T>],
  rights: [Region<T>],
) -> Bool {
  region.evidence is :both(left, right)
    and (every other in lefts {
      if encloses(region, other) { other.start <= left.start }
    })
    and every other in rights {
      if encloses(region, other) { other.start <= right.start }
    }
}

// The tightest regions of the two lists, each with the evidence that it had. Of two that lie in the
// same place, it keeps this list's.
pub fn Regions.either(self, others: Regions<T>) -> Regions<T> {
  claim terminates
  claim every region in result.items {
    has_member(@items, region) or has_member(others.items, region)
  }

  claim every left in @items { has_within(result.items, left.start, left.end) }
  claim every right in others.items { has_within(result.items, right.start, right.end) }
  claim every region in result.items {
    if has_region_at(@items, region.start, region.end) { has_member(@items, region) }
  }

  lefts = @items
  rights = others.items
  var items = List<Region<T>>(), i = 0, j = 0
  while i < lefts.size or j < rights.size {
    invariant is_rising(items) and 0 <= i <= lefts.size and 0 <= j <= rights.size
    invariant every region in items { has_member(lefts, region) or has_member(rights, region) }
    invariant if i < lefts.size {
      every region in items { region.start < lefts[i].start and region.end < lefts[i].end }
    }

    invariant if j < rights.size {
      every region in items {
        region.start < rights[j].start and region.end < rights[j].end
      }
    }

    // A region that's been passed holds a match, or the other list's current region.
    invariant every p in 0..i {
      has_within(items, lefts[p].start, lefts[p].end)
        or (j < rights.size and encloses(lefts[p], rights[j]))
    }

    invariant every q in 0..j {
      has_within(items, rights[q].start, rights[q].end)
        or (i < lefts.size and encloses(rights[q], lefts[i]))
    }

    // No right that's still to come can take the place of a left that's been passed.
    invariant every p in 0..i {
      every q in j..rights.size { not region_is_at(lefts[p], rights[q].start, rights[q].end) }
    }

    invariant every region in items {
      if has_region_at(lefts, region.start, region.end) { has_member(lefts, region) }
    }

    has_pair = i < lefts.size and j < rights.size
    if has_pair and rights[j].contains(lefts[i]) {
      j += 1
    } else if has_pair and lefts[i].contains(rights[j]) {
      i += 1
    } else if j == rights.size or (has_pair and lefts[i].start < rights[j].start) {
      items.push(lefts[i])
      i += 1
    } else {
      items.push(rights[j])
      j += 1
    }
  }

  Regions { items }
}

fn Region.contains(self, other: Region<T>) -> Bool { @start <= other.start and other.end <= @end }
