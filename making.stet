// The two ways to make a list from the caller's stretches.

part of regions

// Why some stretches can't be made into a list.
pub type Problem = backward(Span) | nested(outer: Span, inner: Span)

Problem is Shown {
  fn text(self) -> Text {
    match self {
      :backward(span) => "the stretch {span} ends before it starts"
      :nested(outer, inner) => "the stretch {outer} contains {inner}, which is in the same list"
    }
  }
}

// Makes a list of all the stretches, which may come in any order. It fails if one ends before it
// starts, or contains or repeats another.
pub fn Regions.of(take stretches: List<Stretch<T>>) -> Regions<T> fails Problem {
  spec given = old stretches

  claim terminates
  claim fails == (has_backward(given) or has_nesting(given))
  claim if has_backward(given) { fails :backward(_) }
  claim if fails :backward(span) { names_backward(given, span) }
  claim if fails :nested(outer, inner) { names_nested(given, outer, inner) }
  claim if succeeds {
    result.items.size == given.size and all_given(result.items, given)
  }

  claim if succeeds {
    every stretch in given {
      any region in result.items { marks(region, stretch) }
    }
  }

  refuse_backward(stretches)
  stretches.sort_by_int(stretch => stretch.start)
  for at in 1..stretches.size {
    earlier = stretches[at - 1]
    later = stretches[at]
    if later.end <= earlier.end { fail Problem.nested(earlier.span(), later.span()) }
    if later.start == earlier.start { fail Problem.nested(later.span(), earlier.span()) }
  }

  // Starts and ends rise from each stretch to the next, and so between any two.
  prove every j in 0..stretches.size {
    every i in 0..j {
      stretches[i].start < stretches[j].start and stretches[i].end < stretches[j].end
    }
  }

  // So testing each stretch against its neighbor was enough.
  prove not has_nesting(stretches)
  var items = List<Region<T>>()
  for stretch in take stretches { items.push(mark(stretch)) }
  Regions { items }
}

// Makes a list as `of` does, but drops each stretch that contains another. Of several that lie in
// the same place, it keeps the first.
pub fn Regions.tightest(take stretches: List<Stretch<T>>) -> Regions<T> fails Problem {
  spec given = old stretches

  claim terminates
  claim fails == has_backward(given)
  claim if fails { fails :backward(span) and names_backward(given, span) }
  claim if succeeds { all_given(result.items, given) }
  claim if succeeds { all_first_in_place(result.items, given) }
  claim if succeeds {
    every stretch in given { has_within(result.items, stretch.start, stretch.end) }
  }

  refuse_backward(stretches)
  stretches.sort_by_int(stretch => stretch.start)
  spec sorted = stretches
  var items = List<Region<T>>()
  for at, stretch in take stretches {
    invariant is_rising(items) and all_given(items, sorted)
    invariant every region in items {
      every i in at..sorted.size { region.start <= sorted[i].start }
    }

    invariant every i in 0..at { has_within(items, sorted[i].start, sorted[i].end) }
    invariant all_first_in_place(items, sorted)

    if items.last() is some(last) and last.start == stretch.start and last.end <= stretch.end {
      continue
    }

    // No earlier stretch starts after this one, so those that end as late contain it.
    var kept = items.size
    while kept > 0 and items[kept - 1].end >= stretch.end {
      invariant 0 <= kept <= items.size
      invariant every i in kept..items.size { items[i].end >= stretch.end }

      kept -= 1
    }

    items.truncate(kept)
    items.push(mark(stretch))
  }

  Regions { items }
}

fn refuse_backward<T: Owned>(stretches: [Stretch<T>]) fails Problem {
  for stretch in stretches {
    if stretch.end < stretch.start { fail Problem.backward(stretch.span()) }
  }
}

fn mark<T: Owned>(take stretch: Stretch<T>) -> Region<T> {
  proved require stretch.start <= stretch.end

  Region { start: stretch.start, end: stretch.end, evidence: Frozen.of(:marked(stretch)) }
}

// The region's whole evidence is this very stretch, payload and all.
pub spec fn marks<T: Owned>(region: Region<T>, stretch: Stretch<T>) -> Bool {
  region.evidence.value is :marked(found) and identical(found, stretch)
}

// Each region marks one of the stretches.
pub spec fn all_given<T: Owned>(regions: [Region<T>], stretches: [Stretch<T>]) -> Bool {
  every region in regions {
    any stretch in stretches { marks(region, stretch) }
  }
}

// Where several stretches share a region's place, it's the first of them that the region marks.
pub spec fn all_first_in_place<T: Owned>(regions: [Region<T>], stretches: [Stretch<T>]) -> Bool {
  every region in regions {
    every at, stretch in stretches {
      if region_is_at(region, stretch.start, stretch.end) and is_first_in_place(stretches, at) {
        marks(region, stretch)
      }
    }
  }
}

pub spec fn is_first_in_place<T: Owned>(stretches: [Stretch<T>], at: Int) -> Bool {
  0 <= at < stretches.size and every i in 0..at {
    not stretch_is_at(stretches[i], stretches[at].start, stretches[at].end)
  }
}

pub spec fn has_backward<T: Owned>(stretches: [Stretch<T>]) -> Bool {
  any stretch in stretches { stretch.end < stretch.start }
}

pub spec fn has_nesting<T: Owned>(stretches: [Stretch<T>]) -> Bool {
  any i, outer in stretches {
    any j, inner in stretches {
      i != j and outer.start <= inner.start and inner.end <= outer.end
    }
  }
}

// One of the stretches lies at this span, and it does end before it starts.
pub spec fn names_backward<T: Owned>(stretches: [Stretch<T>], span: Span) -> Bool {
  span.end < span.start
    and any stretch in stretches { stretch_is_at(stretch, span.start, span.end) }
}

// Two different stretches lie at these spans, and the outer does contain the inner.
pub spec fn names_nested<T: Owned>(stretches: [Stretch<T>], outer: Span, inner: Span) -> Bool {
  outer.start <= inner.start and inner.end <= outer.end and any i, one in stretches {
    any j, other in stretches {
      i != j
        and stretch_is_at(one, outer.start, outer.end)
        and stretch_is_at(other, inner.start, inner.end)
    }
  }
}

pub spec fn stretch_is_at<T: Owned>(stretch: Stretch<T>, start: Int, end: Int) -> Bool {
  stretch.start == start and stretch.end == end
}
