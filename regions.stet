// An algebra over sorted lists of marked stretches, which yields only the tightest matches.
//
// Make a list with `Regions.of`, and compose operations on it. Each returns another such list,
// whose regions carry the stretches that produced them.

pub module

part context, counts, filters, joins, limits

must not panic

// The positions from start up to, but not including, end, with a payload of the caller's own.
pub data Stretch<T: Owned> { start: Int, end: Int, payload: T }

// Says why a region matched. The regions in it are those of the operation's inputs.
pub type Evidence<T: Owned> =
  | marked(Stretch<T>)
  | containing(outer: Region<T>, inner: Region<T>)
  | inside(inner: Region<T>, outer: Region<T>)
  | followed_by(first: Region<T>, second: Region<T>)
  | both(left: Region<T>, right: Region<T>)
  | at_least(Run<T>)
  | with_context(matched: Region<T>)

// One match. Its evidence is shared, so copying a region copies no payloads.
pub type Region<T: Owned> {
  pub readonly start: Int,
  pub readonly end: Int,
  pub readonly evidence: Frozen<Evidence<T>>,
}
  claim @start <= @end
  claim lies_rightly(@evidence.value, @start, @end)

// A sorted list of regions, none of which contains another. They may overlap.
pub type Regions<T: Owned> { pub readonly items: List<Region<T>> }
  claim is_rising(@items)

// Where a stretch or a region lies.
pub data Span { start: Int, end: Int }

Span is Shown {
  fn text(self) -> Text { "{@start}..{@end}" }
}

// Why some stretches can't be made into a list.
pub type Problem = backward(Span) | nested(outer: Span, inner: Span)

Problem is Shown {
  fn text(self) -> Text {
    match self {
      :backward(span) => "the stretch {span} ends before it starts"
      :nested(outer, inner) => "the stretch {outer} contains {inner}, which is in the same list"
    }
  }
}

// Why an operation refused the number that it was given.
pub type BadNumber = negative_distance(Int) | negative_length(Int) | count_below_one(Int)

BadNumber is Shown {
  fn text(self) -> Text {
    match self {
      :negative_distance(distance) => "the distance {distance} is negative"
      :negative_length(length) => "the length {length} is negative"
      :count_below_one(count) => "the count {count} is below 1"
    }
  }
}

// Makes a list of all the stretches, which may come in any order. It fails if one ends before it
// starts, or contains or repeats another.
pub fn Regions.of(take stretches: List<Stretch<T>>) -> Regions<T> fails Problem {
  spec given = old stretches

  claim terminates
  claim fails == (has_backward(given) or has_nesting(given))
  claim if has_backward(given) { fails :backward(_) }
  claim if fails :backward(span) { names_backward(given, span) }
  claim if fails :nested(outer, inner) { names_nested(given, outer, inner) }
  claim if succeeds {
    result.items.size == given.size and all_given(result.items, given)
  }

  claim if succeeds {
    every stretch in given {
      any region in result.items { marks(region, stretch) }
    }
  }

  refuse_backward(stretches)
  stretches.sort_by_int(stretch => stretch.start)
  for at in 1..stretches.size {
    earlier = stretches[at - 1]
    later = stretches[at]
    if later.end <= earlier.end { fail Problem.nested(earlier.span(), later.span()) }
    if later.start == earlier.start { fail Problem.nested(later.span(), earlier.span()) }
  }

  // Starts and ends rise from each stretch to the next, and so between any two.
  prove every j in 0..stretches.size {
    every i in 0..j {
      stretches[i].start < stretches[j].start and stretches[i].end < stretches[j].end
    }
  }

  // So testing each stretch against its neighbor was enough.
  prove not has_nesting(stretches)
  var items = List<Region<T>>()
  for stretch in take stretches { items.push(mark(stretch)) }
  Regions { items }
}

// Makes a list as `of` does, but drops each stretch that contains another. Of several that lie in
// the same place, it keeps the first.
pub fn Regions.tightest(take stretches: List<Stretch<T>>) -> Regions<T> fails Problem {
  spec given = old stretches

  claim terminates
  claim fails == has_backward(given)
  claim if fails { fails :backward(span) and names_backward(given, span) }
  claim if succeeds { all_given(result.items, given) }
  claim if succeeds { all_first_in_place(result.items, given) }
  claim if succeeds {
    every stretch in given { has_within(result.items, stretch.start, stretch.end) }
  }

  refuse_backward(stretches)
  stretches.sort_by_int(stretch => stretch.start)
  spec sorted = stretches
  var items = List<Region<T>>()
  for at, stretch in take stretches {
    invariant is_rising(items) and all_given(items, sorted)
    invariant every region in items {
      every i in at..sorted.size { region.start <= sorted[i].start }
    }

    invariant every i in 0..at { has_within(items, sorted[i].start, sorted[i].end) }
    invariant all_first_in_place(items, sorted)

    if items.last() is some(last) and last.start == stretch.start and last.end <= stretch.end {
      continue
    }

    // No earlier stretch starts after this one, so those that end as late contain it.
    var kept = items.size
    while kept > 0 and items[kept - 1].end >= stretch.end {
      invariant 0 <= kept <= items.size
      invariant every i in kept..items.size { items[i].end >= stretch.end }

      kept -= 1
    }

    items.truncate(kept)
    items.push(mark(stretch))
  }

  Regions { items }
}

fn refuse_backward<T: Owned>(stretches: [Stretch<T>]) fails Problem {
  for stretch in stretches {
    if stretch.end < stretch.start { fail Problem.backward(stretch.span()) }
  }
}

pub fn Stretch.span(self) -> Span { Span { start: @start, end: @end } }

pub fn Region.span(self) -> Span { Span { start: @start, end: @end } }

fn mark<T: Owned>(take stretch: Stretch<T>) -> Region<T> {
  proved require stretch.start <= stretch.end

  Region { start: stretch.start, end: stretch.end, evidence: Frozen.of(:marked(stretch)) }
}

// Copies of the original stretches that produced this match, in the order that the query names
// their lists. One that played two parts is given twice, so the list doubles with each step of a
// query that uses the last step's result twice.
pub fn Region.stretches<T: Owned + Copy>(self) -> List<Stretch<T>> {
  claim terminates
  claim identical(result, leaves(self))

  // A query that's built in a loop can be too deep to recurse over.
  var found = List<Stretch<T>>(), pending: List<Region<T>> = [self]
  while pending.pop() is some(region) {
    invariant identical(found + stacked_leaves(pending), leaves(self))
    decreases pending.sum(each => node_count(each))

    match region.evidence {
      :marked(stretch) => found.push(stretch)
      :containing(a, b) | :inside(a, b) | :followed_by(a, b) | :both(a, b) => {
        pending.push(b)
        pending.push(a)
      }
      :at_least(run) => {
        spec below = pending
        for at, counted in reverse run.regions() {
          invariant identical(
            stacked_leaves(pending),
            run.regions()[at..].flat_map(each => leaves(each)) + stacked_leaves(below),
          )
          invariant pending.sum(each => node_count(each))
            == below.sum(each => node_count(each))
              + run.regions()[at..].sum(each => node_count(each))

          pending.push(counted)
        }
      }
      :with_context(matched) => pending.push(matched)
    }
  }

  found
}

// The claims are written in terms of these definitions, which are never compiled.

// Starts and ends both rise, which is to say that the list is sorted and nothing in it nests.
pub spec fn is_rising<T: Owned>(regions: [Region<T>]) -> Bool {
  every j in 0..regions.size {
    every i in 0..j {
      regions[i].start < regions[j].start and regions[i].end < regions[j].end
    }
  }
}

pub spec fn is_at<T: Owned>(region: Region<T>, start: Int, end: Int) -> Bool {
  region.start == start and region.end == end
}

pub spec fn encloses<T: Owned>(outer: Region<T>, inner: Region<T>) -> Bool {
  outer.start <= inner.start and inner.end <= outer.end
}

// The first is over when the second begins, and they aren't both the same empty region.
pub spec fn in_order<T: Owned>(first: Region<T>, second: Region<T>) -> Bool {
  first.end <= second.start
    and not (is_at(first, first.end, first.end) and is_at(second, first.end, first.end))
}

// Whether the list has this very region, evidence and all.
pub spec fn lists<T: Owned>(regions: [Region<T>], wanted: Region<T>) -> Bool {
  any region in regions { identical(region, wanted) }
}

pub spec fn has_at<T: Owned>(regions: [Region<T>], start: Int, end: Int) -> Bool {
  any region in regions { is_at(region, start, end) }
}

// Whether some region lies wholly between start and end.
pub spec fn has_within<T: Owned>(regions: [Region<T>], start: Int, end: Int) -> Bool {
  any region in regions { start <= region.start and region.end <= end }
}

// Whether some region covers all from start to end.
pub spec fn has_around<T: Owned>(regions: [Region<T>], start: Int, end: Int) -> Bool {
  any region in regions { region.start <= start and end <= region.end }
}

// Where each operation says that its evidence must lie, for a region from start to end.
pub spec fn lies_rightly<T: Owned>(evidence: Evidence<T>, start: Int, end: Int) -> Bool {
  match evidence {
    :marked(stretch) => stretch.start == start and stretch.end == end
    :containing(outer, inner) => is_at(outer, start, end) and encloses(outer, inner)
    :inside(inner, outer) => is_at(inner, start, end) and encloses(outer, inner)
    :followed_by(first, second) =>
      first.start == start and second.end == end and in_order(first, second)
    :both(left, right) => start == min(left.start, right.start) and end == max(left.end, right.end)
    :at_least(run) => is_rising(run.regions())
      and run.regions().first()?.start == start
      and run.regions().last()?.end == end
    :with_context(matched) => start <= matched.start and matched.end <= end
  }
}

pub spec fn marks<T: Owned>(region: Region<T>, stretch: Stretch<T>) -> Bool {
  region.evidence.value is :marked(found) and identical(found, stretch)
}

pub spec fn all_given<T: Owned>(regions: [Region<T>], stretches: [Stretch<T>]) -> Bool {
  every region in regions {
    any stretch in stretches { marks(region, stretch) }
  }
}

// Where several stretches share a region's place, it's the first of them that the region marks.
pub spec fn all_first_in_place<T: Owned>(regions: [Region<T>], stretches: [Stretch<T>]) -> Bool {
  every region in regions {
    every at, stretch in stretches {
      if is_at(region, stretch.start, stretch.end) and is_first_in_place(stretches, at) {
        marks(region, stretch)
      }
    }
  }
}

pub spec fn is_first_in_place<T: Owned>(stretches: [Stretch<T>], at: Int) -> Bool {
  0 <= at < stretches.size and every i in 0..at { not share_place(stretches[i], stretches[at]) }
}

pub spec fn share_place<T: Owned>(one: Stretch<T>, other: Stretch<T>) -> Bool {
  one.start == other.start and one.end == other.end
}

pub spec fn has_backward<T: Owned>(stretches: [Stretch<T>]) -> Bool {
  any stretch in stretches { stretch.end < stretch.start }
}

pub spec fn has_nesting<T: Owned>(stretches: [Stretch<T>]) -> Bool {
  any i, outer in stretches {
    any j, inner in stretches {
      i != j and outer.start <= inner.start and inner.end <= outer.end
    }
  }
}

// One of the stretches lies at this span, and it does end before it starts.
pub spec fn names_backward<T: Owned>(stretches: [Stretch<T>], span: Span) -> Bool {
  span.end < span.start and any stretch in stretches { lies_at(stretch, span) }
}

// Two different stretches lie at these spans, and the outer does contain the inner.
pub spec fn names_nested<T: Owned>(stretches: [Stretch<T>], outer: Span, inner: Span) -> Bool {
  outer.start <= inner.start and inner.end <= outer.end and any i, one in stretches {
    any j, other in stretches { i != j and lies_at(one, outer) and lies_at(other, inner) }
  }
}

pub spec fn lies_at<T: Owned>(stretch: Stretch<T>, span: Span) -> Bool {
  stretch.start == span.start and stretch.end == span.end
}

pub spec fn leaves<T: Owned>(region: Region<T>) -> [Stretch<T>] {
  match region.evidence {
    :marked(stretch) => [stretch]
    :containing(a, b) | :inside(a, b) | :followed_by(a, b) | :both(a, b) => leaves(a) + leaves(b)
    :at_least(run) => run.regions().flat_map(each => leaves(each))
    :with_context(matched) => leaves(matched)
  }
}

spec fn stacked_leaves<T: Owned>(stack: [Region<T>]) -> [Stretch<T>] {
  top = stack.last() else return []
  leaves(top) + stacked_leaves(stack[..stack.size - 1])
}

spec fn node_count<T: Owned>(region: Region<T>) -> Int {
  claim result > 0

  match region.evidence {
    :marked(_) => 1
    :containing(a, b) | :inside(a, b) | :followed_by(a, b) | :both(a, b) =>
      1 + node_count(a) + node_count(b)
    :at_least(run) => 1 + run.regions().sum(each => node_count(each))
    :with_context(matched) => 1 + node_count(matched)
  }
}
