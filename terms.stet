// The terms that the claims of several files share. They're never compiled, and are kept apart from
// the code's own tests of position, so that one slip can't change both.

part of regions

// Starts and ends both rise, which is to say that the list is sorted and nothing in it nests.
pub spec fn is_rising<T: Owned>(regions: [Region<T>]) -> Bool {
  every j in 0..regions.size {
    every i in 0..j {
      regions[i].start < regions[j].start and regions[i].end < regions[j].end
    }
  }
}

pub spec fn region_is_at<T: Owned>(region: Region<T>, start: Int, end: Int) -> Bool {
  region.start == start and region.end == end
}

pub spec fn encloses<T: Owned>(outer: Region<T>, inner: Region<T>) -> Bool {
  outer.start <= inner.start and inner.end <= outer.end
}

// The first is over when the second begins, and they aren't both the same empty region.
pub spec fn in_order<T: Owned>(first: Region<T>, second: Region<T>) -> Bool {
  first.end <= second.start
    and not (region_is_at(first, first.end, first.end)
      and region_is_at(second, first.end, first.end))
}

// Whether the list has this very region, evidence and all.
pub spec fn has_member<T: Owned>(regions: [Region<T>], wanted: Region<T>) -> Bool {
  any region in regions { identical(region, wanted) }
}

// Whether some region runs exactly from start to end, whatever its evidence.
pub spec fn has_region_at<T: Owned>(regions: [Region<T>], start: Int, end: Int) -> Bool {
  any region in regions { region_is_at(region, start, end) }
}

// Whether some region lies wholly between start and end.
pub spec fn has_within<T: Owned>(regions: [Region<T>], start: Int, end: Int) -> Bool {
  any region in regions { start <= region.start and region.end <= end }
}

// Whether some region covers all from start to end.
pub spec fn has_around<T: Owned>(regions: [Region<T>], start: Int, end: Int) -> Bool {
  any region in regions { region.start <= start and end <= region.end }
}
