// The operations that keep some of a list's regions, by how they lie against those of another list.

part of regions

// The regions that wholly contain one of the inners. The evidence is the first that each contains.
pub fn Regions.containing(self, inners: Regions<T>) -> Regions<T> {
  claim terminates
  claim every region in result.items {
    region.evidence is :containing(outer, inner)
      and has_member(@items, outer)
      and has_member(inners.items, inner)
  }

  claim every outer in @items {
    has_region_at(result.items, outer.start, outer.end)
      == has_within(inners.items, outer.start, outer.end)
  }

  // No inner that comes before the evidence would have done.
  claim every region in result.items {
    region.evidence is :containing(_, chosen) and every inner in inners.items {
      if encloses(region, inner) { chosen.start <= inner.start }
    }
  }

  found = first_within_each(@items, inners.items)
  @keeping_with_evidence((at, outer) => {
    index = try found[at]
    Frozen.of(Evidence.containing(outer, inners.items[index]))
  })
}

// The regions that `containing` leaves out, each with the evidence that it had.
pub fn Regions.not_containing(self, inners: Regions<T>) -> Regions<T> {
  claim terminates
  claim every region in result.items { has_member(@items, region) }
  claim every outer in @items {
    has_region_at(result.items, outer.start, outer.end)
      != has_within(inners.items, outer.start, outer.end)
  }

  found = first_within_each(@items, inners.items)
  @keeping((at, _) => found[at] is none)
}

// The regions that lie wholly inside one of the outers. The evidence is the first that holds each.
pub fn Regions.inside(self, outers: Regions<T>) -> Regions<T> {
  claim terminates
  claim every region in result.items {
    region.evidence is :inside(inner, outer)
      and has_member(@items, inner)
      and has_member(outers.items, outer)
  }

  claim every inner in @items {
    has_region_at(result.items, inner.start, inner.end)
      == has_around(outers.items, inner.start, inner.end)
  }

  // No outer that comes before the evidence would have done.
  claim every region in result.items {
    region.evidence is :inside(_, chosen) and every outer in outers.items {
      if encloses(outer, region) { chosen.start <= outer.start }
    }
  }

  found = first_around_each(@items, outers.items)
  @keeping_with_evidence((at, inner) => {
    index = try found[at]
    Frozen.of(Evidence.inside(inner, outers.items[index]))
  })
}

// The regions that `inside` leaves out, each with the evidence that it had.
pub fn Regions.not_inside(self, outers: Regions<T>) -> Regions<T> {
  claim terminates
  claim every region in result.items { has_member(@items, region) }
  claim every inner in @items {
    has_region_at(result.items, inner.start, inner.end)
      != has_around(outers.items, inner.start, inner.end)
  }

  found = first_around_each(@items, outers.items)
  @keeping((at, _) => found[at] is none)
}

// Keeps the wanted regions, each with the evidence that it had. The test gets a region's index too.
inline fn Regions.keeping(self, is_wanted: pure fn(Int, Region<T>) -> Bool) -> Regions<T> {
  @keeping_with_evidence((at, region) => if is_wanted(at, region) { region.evidence } else { none })
}

// Keeps the place of each region that's given evidence, and drops the rest. Every operation that
// keeps some of a list's regions does it here.
inline fn Regions.keeping_with_evidence(
  self,
  evidence_for: pure fn(Int, Region<T>) -> Frozen<Evidence<T>>?,
) -> Regions<T> {
  var items = List<Region<T>>()
  for at, region in @items {
    evidence = evidence_for(at, region) else continue
    items.push(Region { ..region, evidence })
  }

  Regions { items }
}

// For each outer, finds the index of the first inner that it contains.
fn first_within_each<T: Owned>(outers: [Region<T>], inners: [Region<T>]) -> List<Size?> {
  proved require is_rising(outers) and is_rising(inners)

  claim result.size == outers.size
  claim every i, outer in outers {
    if result[i] is some(index) {
      index < inners.size
        and encloses(outer, inners[index])
        and every j in 0..index { not encloses(outer, inners[j]) }
    } else {
      not has_within(inners, outer.start, outer.end)
    }
  }

  var found = List<Size?>(), next = 0
  for at, outer in outers {
    invariant every j in 0..next {
      every i in at..outers.size { inners[j].start < outers[i].start }
    }

    // Of the inners that start late enough, the first also ends soonest, so only it needs a test.
    while next < inners.size and inners[next].start < outer.start { next += 1 }
    found.push(if next < inners.size and inners[next].end <= outer.end { next } else { none })
  }

  found
}

// For each inner, finds the index of the first outer that contains it.
fn first_around_each<T: Owned>(inners: [Region<T>], outers: [Region<T>]) -> List<Size?> {
  proved require is_rising(inners) and is_rising(outers)

  claim result.size == inners.size
  claim every i, inner in inners {
    if result[i] is some(index) {
      index < outers.size
        and encloses(outers[index], inner)
        and every j in 0..index { not encloses(outers[j], inner) }
    } else {
      not has_around(outers, inner.start, inner.end)
    }
  }

  var found = List<Size?>(), next = 0
  for at, inner in inners {
    invariant every j in 0..next {
      every i in at..inners.size { outers[j].end < inners[i].end }
    }

    // Of the outers that end late enough, the first also starts soonest, so only it needs a test.
    while next < outers.size and outers[next].end < inner.end { next += 1 }
    found.push(if next < outers.size and outers[next].start <= inner.start { next } else { none })
  }

  found
}
