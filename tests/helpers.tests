import ../regions { Region, Regions, Span, Stretch }
import ./model { Match }

pub fn span(start: Int, end: Int) -> Span { Span { start, end } }

// Stretches whose payloads are the name and a number, such as a0 and a1.
pub fn named(name: Str, spans: [(Int, Int)]) -> List<Stretch<Text>> {
  List.filled_by(spans.size, at => Stretch {
    start: spans[at].0,
    end: spans[at].1,
    payload: "{name}{at}",
  })
}

pub fn list(name: Str, spans: [(Int, Int)]) -> Regions<Text> {
  Regions.of(named(name, spans)) catch e { panic("a test's list is wrong: {e}") }
}

pub type UpTo<limit> = Int where 0 <= it <= limit

// The start and the length of each of some generated stretches.
pub type Drawn<last_start, longest> = List<(UpTo<last_start>, UpTo<longest>)>

pub fn places<last_start, longest>(drawn: Drawn<last_start, longest>) -> List<(Int, Int)> {
  drawn.map(((start, length)) => (Int(start), start + length))
}

pub const last_position = 4

// Every list whose stretches lie in 0..last_position, empty stretches included.
pub fn all_lists(name: Str) -> List<Regions<Text>> {
  var found: List<List<(Int, Int)>> = [[]]
  for start in 0..=last_position {
    for spans in copy found {
      for end in start..=last_position {
        if spans.all(span => span.1 < end) { found.push(spans + [(start, end)]) }
      }
    }
  }

  found.map(spans => list(name, spans))
}

pub fn for_each_pair<E>(check: fn(Regions<Text>, Regions<Text>) fails E) fails E {
  seconds = all_lists("b")
  for first in all_lists("a") {
    for second in seconds { check(first, second) }
  }
}

pub fn spans_of(regions: Regions<Text>) -> List<Span> { regions.items.map(region => region.span()) }

// The regions' positions, as in "0..2 5..9".
pub fn positions(regions: Regions<Text>) -> Text {
  spans_of(regions).map(span => "{span}").join(" ")
}

// Each region's evidence, as in "containing(a0, b1) a2".
pub fn reasons(regions: Regions<Text>) -> Text { regions.items.map(reason).join(" ") }

// The payloads of the region's stretches, as in "a0 b1".
pub fn payloads(region: Region<Text>) -> Text {
  region.stretches().map(stretch => stretch.payload).join(" ")
}

// The regions' positions and evidence, in the model's terms.
pub fn matches_of(regions: Regions<Text>) -> List<Match> {
  regions.items.map(region => Match { span: region.span(), reason: reason(region) })
}

fn reason(region: Region<Text>) -> Text {
  match region.evidence {
    :marked(stretch) => stretch.payload
    :containing(outer, inner) => "containing({reason(outer)}, {reason(inner)})"
    :inside(inner, outer) => "inside({reason(inner)}, {reason(outer)})"
    :followed_by(first, second) => "followed_by({reason(first)}, {reason(second)})"
    :both(left, right) => "both({reason(left)}, {reason(right)})"
    :at_least(run) => "at_least({run.regions().map(reason).join(", ")})"
    :with_context(matched) => "with_context({reason(matched)})"
  }
}
