import ../regions { BadContext, Span, Stretch }
import ./helpers { list, payloads, positions, reasons, span, spans_of }

test "a passage has the context on each side, and isn't joined to one that it overlaps" {
  whales = list("whale", [(100, 105), (130, 135), (500, 505)])
  passages = whales.with_context(20, span(0, 1000))
  expect positions(passages) == "80..125 110..155 480..525"
  expect passages.items[0].stretches()
    == [Stretch<Text> { start: 100, end: 105, payload: "whale0" }]
  expect positions(whales.with_context(0, span(0, 1000))) == "100..105 130..135 500..505"
}

test "a passage is cut off at the text's edges, whether it's widened in one step or two" {
  (whales, text) = (list("whale", [(3, 8), (50, 55), (92, 97)]), span(0, 100))
  passages = each(whales.with_context(10, text), whales.with_context(4, text).with_context(6, text))
  expect positions(passages) == "0..18 40..65 82..100"
  expect passages.items.map(passage => passage.stretches())
    == whales.items.map(whale => whale.stretches())
}

test "a passage keeps its match as evidence, and can be searched" {
  pairs = list("whale", [(100, 105)]).followed_by(list("sea", [(120, 123)]))
  ships = list("ship", [(85, 89), (131, 135), (300, 304)])
  passages = pairs.with_context(15, span(0, 1000))
  expect positions(passages) == "85..138"
  expect passages.items[0].evidence is :with_context(matched)
    and matched.span() == span(100, 123)
    and matched == pairs.items[0]
  expect payloads(passages.items[0]) == "whale0 sea0"
  expect positions(ships.inside(passages)) == "85..89 131..135"
  expect positions(ships.inside(pairs.with_context(14, span(0, 1000)))) == "131..135"
}

test "the match, the text or the list may be empty" {
  event = list("event", [(40, 40)])
  expect positions(event.with_context(5, span(0, 100))) == "35..45"
  expect positions(event.with_context(5, span(38, 100))) == "38..45"
  expect positions(event.with_context(5, span(40, 40))) == "40..40"
  expect positions(list("a", []).with_context(5, span(0, 100))) == ""
}

test "a passage of bytes may begin or end inside a character" {
  book = "“whale”"
  passage = list("whale", [(3, 8)]).with_context(1, span(0, book.size)).items[0]
  expect book.bytes[passage.start..passage.end].utf8_lossy() == "\u{FFFD}whale\u{FFFD}"
}

test "a context may reach past the ends of Int" {
  (far, low, high) = (9_000_000_000_000_000_000, Int.min_value(), Int.max_value())
  text = span(-far, far)
  expect spans_of(list("a", [(far, far)]).with_context(far, text)) == [span(0, far)]
  expect spans_of(list("a", [(-15, 15)]).with_context(high, text)) == [text]

  edges = list("a", [(low, low), (high, high)])
  expect spans_of(edges.with_context(high, span(low, high))) == [span(low, -1), span(0, high)]
}

test "of the passages that reach one edge of the text, only the tightest is kept" {
  passages = list("a", [(0, 5), (10, 30), (70, 90), (95, 100)]).with_context(10, span(0, 100))
  expect positions(passages) == "0..15 85..100"
  expect reasons(passages) == "with_context(a0) with_context(a3)"
}

test "if every passage is the whole text, the first match's is kept" {
  passages = list("a", [(3, 8), (50, 55), (92, 97)]).with_context(1000, span(0, 100))
  expect positions(passages) == "0..100"
  expect reasons(passages) == "with_context(a0)"
}

test "a passage may be widened very many times" {
  var found = list("a", [(0, 1)])
  for _ in 0..200_000 { found = found.with_context(1, span(-5, 1_000_000)) }
  expect positions(found) == "-5..200001"
  expect payloads(found.items[0]) == "a0"
}

test "a negative context is refused first and a backward text next, even on an empty list" {
  words = each(list("a", []), list("a", [(50, 55), (200, 205)]))
  expect words.with_context(-1, each(span(0, 100), span(10, 5))) fails :negative_context(-1)
  expect words.with_context(10, span(10, 5)) fails :backward_text(Span { start: 10, end: 5 })
}

test "the first match that isn't wholly within the text is refused" {
  words = list("a", [(50, 55), (98, 103), (200, 205)])
  expect words.with_context(10, span(0, 100)) fails :outside_text(Span { start: 98, end: 103 })
  expect words.with_context(10, span(51, 300)) fails :outside_text(Span { start: 50, end: 55 })

  // Its passage would have been dropped.
  expect words.with_context(1000, span(0, 204)) fails :outside_text(Span { start: 200, end: 205 })
}

expect "{BadContext.negative_context(-1)}" == "the context -1 is negative"
expect "{BadContext.backward_text(span(10, 5))}" == "the text 10..5 ends before it starts"

expect "{BadContext.outside_text(span(98, 103))}"
  == "the match 98..103 isn't wholly within the text"
