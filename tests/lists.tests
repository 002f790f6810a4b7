import ../regions { Regions, Span, Stretch }
import ./helpers { list, named, positions }

test "stretches are sorted, and keep their payloads" {
  regions = list("a", [(5, 9), (-3, 6)])
  expect positions(regions) == "-3..6 5..9"
  expect regions.items[0].evidence is :marked(first) and first.payload == "a1"
}

test "a list may be empty, and so may a stretch" {
  expect positions(list("a", [])) == ""
  expect positions(list("a", [(4, 4), (5, 5)])) == "4..4 5..5"
}

test "a stretch that ends before it starts is refused" {
  expect Regions.of(named("a", [(0, 1), (7, 6)])) fails :backward(Span { start: 7, end: 6 })
}

fn refusal(spans: [(Int, Int)]) -> Text {
  _ = Regions.of(named("a", spans)) catch e { return "{e}" }
  "accepted"
}

test refusal {
  [(2, 3), (0, 9)]  => "the stretch 0..9 contains 2..3, which is in the same list"
  [(0, 3), (0, 9)]  => "the stretch 0..9 contains 0..3, which is in the same list"
  [(0, 9), (0, 3)]  => "the stretch 0..9 contains 0..3, which is in the same list"
  [(0, 9), (3, 9)]  => "the stretch 0..9 contains 3..9, which is in the same list"
  [(0, 9), (0, 9)]  => "the stretch 0..9 contains 0..9, which is in the same list"
  [(9, 0)]          => "the stretch 9..0 ends before it starts"
  [(0, 9), (1, 10)] => "accepted"
}

unique type Manuscript { shelf: Int }

test "a payload needn't be copyable" {
  regions = Regions.of([Stretch { start: 0, end: 1, payload: Manuscript { shelf: 7 } }])
  expect regions.items[0].evidence is :marked(only) and only.payload.shelf == 7
}
