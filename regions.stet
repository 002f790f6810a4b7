// An algebra over sorted lists of marked stretches, which yields only the tightest matches.
//
// Make a list with `Regions.of`, and compose operations on it. Each returns another such list,
// whose regions carry the stretches that produced them.
//
// This file has the types that every operation shares. The operations are in its parts.

pub module

part context, counts, filters, joins, limits, making, stretches, terms

must not panic

// The positions from start up to, but not including, end, with a payload of the caller's own.
pub data Stretch<T: Owned> { start: Int, end: Int, payload: T }

// Says why a region matched. The regions in it are those of the operation's inputs.
pub type Evidence<T: Owned> =
  | marked(Stretch<T>)
  | containing(outer: Region<T>, inner: Region<T>)
  | inside(inner: Region<T>, outer: Region<T>)
  | followed_by(first: Region<T>, second: Region<T>)
  | both(left: Region<T>, right: Region<T>)
  | at_least(Run<T>)
  | with_context(matched: Region<T>)

// One match. Its evidence is shared, so copying a region copies no payloads.
pub type Region<T: Owned> {
  pub readonly start: Int,
  pub readonly end: Int,
  pub readonly evidence: Frozen<Evidence<T>>,
}
  claim @start <= @end
  claim lies_rightly(@evidence.value, @start, @end)

// A sorted list of regions, none of which contains another. They may overlap.
pub type Regions<T: Owned> { pub readonly items: List<Region<T>> }
  claim is_rising(@items)

// Where a stretch or a region lies.
pub data Span { start: Int, end: Int }

Span is Shown {
  fn text(self) -> Text { "{@start}..{@end}" }
}

pub fn Stretch.span(self) -> Span { Span { start: @start, end: @end } }

pub fn Region.span(self) -> Span { Span { start: @start, end: @end } }

// Where each operation says that its evidence must lie, for a region from start to end.
pub spec fn lies_rightly<T: Owned>(evidence: Evidence<T>, start: Int, end: Int) -> Bool {
  match evidence {
    :marked(stretch) => stretch.start == start and stretch.end == end
    :containing(outer, inner) => region_is_at(outer, start, end) and encloses(outer, inner)
    :inside(inner, outer) => region_is_at(inner, start, end) and encloses(outer, inner)
    :followed_by(first, second) =>
      first.start == start and second.end == end and in_order(first, second)
    :both(left, right) => start == min(left.start, right.start) and end == max(left.end, right.end)
    :at_least(run) => is_rising(run.regions())
      and run.regions().first()?.start == start
      and run.regions().last()?.end == end
    :with_context(matched) => start <= matched.start and matched.end <= end
  }
}
