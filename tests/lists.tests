import ../regions { Regions, Span, Stretch }
import ./helpers { Drawn, list, matches_of, named, places, positions }
import ./model

test "stretches are sorted, and keep their payloads" {
  regions = list("a", [(5, 9), (-3, 6)])
  expect positions(regions) == "-3..6 5..9"
  expect regions.items[0].evidence is :marked(first) and first.payload == "a1"
}

test "a list may be empty, and so may a stretch" {
  expect positions(list("a", [])) == ""
  expect positions(list("a", [(4, 4), (5, 5)])) == "4..4 5..5"
}

test "a stretch that ends before it starts is refused" {
  expect Regions.of(named("a", [(0, 1), (7, 6)])) fails :backward(Span { start: 7, end: 6 })
}

fn refusal(spans: [(Int, Int)]) -> Text {
  _ = Regions.of(named("a", spans)) catch e { return "{e}" }
  "accepted"
}

test refusal {
  [(2, 3), (0, 9)]  => "the stretch 0..9 contains 2..3, which is in the same list"
  [(0, 3), (0, 9)]  => "the stretch 0..9 contains 0..3, which is in the same list"
  [(0, 9), (0, 3)]  => "the stretch 0..9 contains 0..3, which is in the same list"
  [(0, 9), (3, 9)]  => "the stretch 0..9 contains 3..9, which is in the same list"
  [(0, 9), (0, 9)]  => "the stretch 0..9 contains 0..9, which is in the same list"
  [(9, 0)]          => "the stretch 9..0 ends before it starts"
  [(0, 9), (1, 10)] => "accepted"
}

test "a refusal names the stretches at fault, and not their neighbors" {
  nested = "the stretch 10..20 contains 12..13, which is in the same list"
  expect refusal([(0, 1), (10, 20), (12, 13)]) == nested
  expect refusal([(30, 31), (12, 13), (0, 1), (10, 20)]) == nested
  expect refusal([(7, 6), (10, 11)]) == "the stretch 7..6 ends before it starts"
}

test "a backward stretch is reported ahead of any nesting" {
  expect refusal([(0, 9), (2, 3), (21, 20)]) == "the stretch 21..20 ends before it starts"
}

unique type Manuscript { shelf: Int }

test "a payload needn't be copyable" {
  regions = Regions.of([Stretch { start: 0, end: 1, payload: Manuscript { shelf: 7 } }])
  expect regions.items[0].evidence is :marked(only) and only.payload.shelf == 7
}

test "tightest drops the outer stretches, and keeps the first of two in one place" {
  regions = Regions.tightest(named("a", [(0, 20), (8, 9), (1, 12), (2, 4), (2, 4), (2, 3), (8, 9)]))
  expect positions(regions) == "2..3 8..9"
  expect regions.items[1].evidence is :marked(kept) and kept.payload == "a1"
}

test "tightest refuses a stretch that ends before it starts" {
  expect Regions.tightest(named("a", [(0, 9), (7, 6)])) fails :backward(Span { start: 7, end: 6 })
}

// Few positions, so that stretches often touch, tie and nest.
type Crowded = Drawn<20, 5>

test "lists are made as the model makes them" (drawn: Crowded) {
  stretches = named("a", places(drawn))
  spans = stretches.map(stretch => stretch.span())
  wanted = model.tightest(model.marked(stretches))
  regions = Regions.tightest(stretches)
  expect matches_of(regions) == wanted
  for region in regions.items {
    first = stretches.first_where(stretch => stretch.span() == region.span())
    expect region.evidence is :marked(kept) and first == kept
  }

  if wanted.size == stretches.size {
    expect matches_of(Regions.of(stretches)) == wanted
  } else {
    expect Regions.of(stretches) fails :nested(outer, inner)
      and model.nested_pairs(spans).has((outer, inner))
  }
}

test "a backward stretch is named, wherever it is in the list" (before: Crowded, after: Crowded) {
  stretches = named("a", places(before) + [(7, 6)] + places(after))
  expect Regions.of(stretches) fails :backward(Span { start: 7, end: 6 })
  expect Regions.tightest(stretches) fails :backward(Span { start: 7, end: 6 })
}
