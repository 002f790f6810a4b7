// A slow model, written from the words of SPEC.md and NOTES.md. It tries every pair, and calls
// nothing of the package's.
import ../regions { Span, Stretch }

// Where a match lies, and all its evidence, as in "containing(a0, b1)".
pub data Match { span: Span, reason: Text }

pub fn marked(stretches: [Stretch<Text>]) -> List<Match> {
  stretches.map(stretch => Match {
    span: Span { start: stretch.start, end: stretch.end },
    reason: stretch.payload,
  })
}

fn paired(operation: Str, a: Match, b: Match, span: Span) -> Match {
  Match { span, reason: "{operation}({a.reason}, {b.reason})" }
}

pub fn contains(outer: Span, inner: Span) -> Bool {
  outer.start <= inner.start and inner.end <= outer.end
}

// Every outer and inner that a list could be refused for.
pub fn nested_pairs(spans: [Span]) -> List<(Span, Span)> {
  var pairs = List<(Span, Span)>()
  for i, outer in spans {
    for j, inner in spans {
      if i != j and contains(outer, inner) { pairs.push((outer, inner)) }
    }
  }

  pairs
}

// Drops any match that wholly contains a smaller one, and sorts the rest. Of several in one place
// it keeps the first, so each operation lists the evidence that it prefers first.
pub fn tightest(matches: [Match]) -> List<Match> {
  var kept = List<Match>()
  for found in matches {
    is_loose = matches.any(other => other.span != found.span and contains(found.span, other.span))
    is_repeat = kept.any(other => other.span == found.span)
    if not is_loose and not is_repeat { kept.push(found) }
  }

  kept.sorted_by(found => found.span.start)
}

pub fn containing(outers: [Match], inners: [Match]) -> List<Match> {
  outers.filter_map(outer => {
    inners
      .first_where(inner => contains(outer.span, inner.span))
      .map(inner => paired("containing", outer, inner, outer.span))
  })
}

pub fn not_containing(outers: [Match], inners: [Match]) -> List<Match> {
  outers.filter(outer => inners.all(inner => not contains(outer.span, inner.span)))
}

pub fn inside(inners: [Match], outers: [Match]) -> List<Match> {
  inners.filter_map(inner => {
    outers
      .first_where(outer => contains(outer.span, inner.span))
      .map(outer => paired("inside", inner, outer, inner.span))
  })
}

pub fn not_inside(inners: [Match], outers: [Match]) -> List<Match> {
  inners.filter(inner => outers.all(outer => not contains(outer.span, inner.span)))
}

pub fn comes_before(first: Span, second: Span) -> Bool {
  first.end <= second.start and first != second
}

pub fn followed_by(firsts: [Match], seconds: [Match]) -> List<Match> {
  tightest(firsts.flat_map(first => {
    seconds
      .filter(second => comes_before(first.span, second.span))
      .map(second => paired("followed_by", first, second, covering(first.span, second.span)))
  }))
}

pub fn covering(a: Span, b: Span) -> Span {
  Span { start: min(a.start, b.start), end: max(a.end, b.end) }
}

// The lists are reversed, since the last of each that fits is the evidence.
pub fn both(lefts: [Match], rights: [Match]) -> List<Match> {
  tightest(lefts.reversed().flat_map(left => {
    rights.reversed().map(right => paired("both", left, right, covering(left.span, right.span)))
  }))
}

pub fn either(lefts: [Match], rights: [Match]) -> List<Match> { tightest(lefts + rights) }

fn distance_between(a: Span, b: Span) -> i128 {
  if a.end < b.start { return length_of(Span { start: a.end, end: b.start }) }
  if b.end < a.start { return length_of(Span { start: b.end, end: a.start }) }
  0
}

// These two drop the distant pairs before they look for the tightest. The package does so after.
pub fn followed_within(firsts: [Match], seconds: [Match], distance: Int) -> List<Match> {
  tightest(firsts.flat_map(first => {
    seconds
      .filter(second => comes_before(first.span, second.span))
      .filter(second => distance_between(first.span, second.span) <= distance)
      .map(second => paired("followed_by", first, second, covering(first.span, second.span)))
  }))
}

pub fn near_within(lefts: [Match], rights: [Match], distance: Int) -> List<Match> {
  tightest(lefts.reversed().flat_map(left => {
    rights.reversed()
      .filter(right => distance_between(left.span, right.span) <= distance)
      .map(right => paired("both", left, right, covering(left.span, right.span)))
  }))
}

fn length_of(span: Span) -> i128 { i128(span.end) - i128(span.start) }

pub fn no_longer_than(matches: [Match], length: Int) -> List<Match> {
  matches.filter(found => length_of(found.span) <= length)
}

pub fn longer_than(matches: [Match], length: Int) -> List<Match> {
  short = no_longer_than(matches, length)
  matches.filter(found => not short.has(found))
}

// Every way to choose some different matches, neighbors or not, in the list's order.
fn choices(matches: [Match], count: Int) -> List<List<Match>> {
  if count == 0 { return [[]] }
  first = matches.first() else return []
  choices(matches[1..], count - 1).map(rest => [first] + rest) + choices(matches[1..], count)
}

pub fn covering_all(spans: [Span]) -> Span {
  var whole = spans[0]
  for span in spans { whole = covering(whole, span) }
  whole
}

pub fn at_least(matches: [Match], count: Int) -> List<Match> {
  tightest(choices(matches, count).map(chosen => Match {
    span: covering_all(chosen.map(found => found.span)),
    reason: "at_least({chosen.map(found => found.reason).join(", ")})",
  }))
}

// Each side gets the context, or else all the room that the text has there.
pub fn with_context(matches: [Match], context: Int, text: Span) -> List<Match> {
  tightest(matches.map(found => {
    before = Int(min(length_of(Span { start: text.start, end: found.span.start }), context))
    after = Int(min(length_of(Span { start: found.span.end, end: text.end }), context))
    Match {
      span: Span { start: found.span.start - before, end: found.span.end + after },
      reason: "with_context({found.reason})",
    }
  }))
}
