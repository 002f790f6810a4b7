// A slow model, written from SPEC.md's words. It tries every pair, and calls nothing of the
// package's.
import ../regions { Span }

pub fn contains(outer: Span, inner: Span) -> Bool {
  outer.start <= inner.start and inner.end <= outer.end
}

// Every outer and inner that a list could be refused for.
pub fn nested_pairs(spans: [Span]) -> List<(Span, Span)> {
  var pairs = List<(Span, Span)>()
  for i, outer in spans {
    for j, inner in spans {
      if i != j and contains(outer, inner) { pairs.push((outer, inner)) }
    }
  }

  pairs
}

// Drops repeats, and any match that wholly contains a smaller one, and sorts the rest.
pub fn tightest(matches: [Span]) -> List<Span> {
  var kept = List<Span>()
  for span in matches {
    if not matches.any(other => other != span and contains(span, other)) { kept.push_unique(span) }
  }

  kept.sorted_by(span => span.start)
}

pub fn containing(outers: [Span], inners: [Span]) -> List<Span> {
  outers.filter(outer => inners.any(inner => contains(outer, inner)))
}

pub fn not_containing(outers: [Span], inners: [Span]) -> List<Span> {
  outers.filter(outer => inners.all(inner => not contains(outer, inner)))
}

pub fn inside(inners: [Span], outers: [Span]) -> List<Span> {
  inners.filter(inner => outers.any(outer => contains(outer, inner)))
}

pub fn not_inside(inners: [Span], outers: [Span]) -> List<Span> {
  inners.filter(inner => outers.all(outer => not contains(outer, inner)))
}

pub fn comes_before(first: Span, second: Span) -> Bool {
  first.end <= second.start and first != second
}

pub fn followed_by(firsts: [Span], seconds: [Span]) -> List<Span> {
  tightest(firsts.flat_map(first => {
    seconds
      .filter(second => comes_before(first, second))
      .map(second => Span { start: first.start, end: second.end })
  }))
}

pub fn covering(a: Span, b: Span) -> Span {
  Span { start: min(a.start, b.start), end: max(a.end, b.end) }
}

pub fn both(lefts: [Span], rights: [Span]) -> List<Span> {
  tightest(lefts.flat_map(left => rights.map(right => covering(left, right))))
}

pub fn either(lefts: [Span], rights: [Span]) -> List<Span> { tightest(lefts + rights) }
