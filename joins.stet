// The operations that draw their matches from two lists, and keep only the tightest.

part of regions

// The tightest regions that run from one of these to one of the seconds that comes after it. The
// two may touch, but not overlap.
pub fn Regions.followed_by(self, seconds: Regions<T>) -> Regions<T> {
  claim every region in result.items {
    region.evidence is :followed_by(first, second)
      and lists(@items, first)
      and lists(seconds.items, second)
  }

  claim every first in @items {
    every second in seconds.items {
      if in_order(first, second) { has_within(result.items, first.start, second.end) }
    }
  }

  var items = List<Region<T>>(), next = 0
  for at, first in @items {
    invariant is_rising(items) and 0 <= next <= seconds.items.size
    invariant every region in items {
      region.evidence is :followed_by(a, b) and lists(@items, a) and lists(seconds.items, b)
    }

    invariant every j in 0..next {
      every i in at..@items.size { not in_order(@items[i], seconds.items[j]) }
    }

    invariant every region in items {
      every i in at..@items.size {
        region.start < @items[i].start and every second in seconds.items {
          if in_order(@items[i], second) { region.end < second.end }
        }
      }
    }

    invariant every i in 0..at {
      every second in seconds.items {
        if in_order(@items[i], second) {
          has_within(items, @items[i].start, second.end)
            or (at < @items.size and in_order(@items[at], second))
        }
      }
    }

    while next < seconds.items.size and not first.precedes(seconds.items[next]) { next += 1 }
    second = seconds.items.get(next) else break

    // A later first that reaches the same second makes a tighter match.
    if @items.get(at + 1) is some(later) and later.precedes(second) { continue }

    evidence = Frozen.of(Evidence.followed_by(first, second))
    items.push(Region { start: first.start, end: second.end, evidence })
  }

  Regions { items }
}

// The second test keeps an empty region from following itself.
fn Region.precedes(self, other: Region<T>) -> Bool { @end <= other.start and @start < other.end }
