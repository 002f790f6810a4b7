// README.md's ways to print matches with their context.
import ../regions { Span }
import ./helpers { list }

test "passages can be cut from the text" {
  book = "A whale! The boy had seen the whale dive under the ship."
  whales = list("whale", [(2, 7), (30, 35)])
  lines = whales.with_context(9, Span { start: 0, end: book.size }).items.map(passage => {
    words = book.bytes[passage.start..passage.end].utf8_lossy()
    "{passage.span()}: {words}"
  })

  expect lines == ["0..16: A whale! The boy", "21..44: seen the whale dive und"]
}

test "a passage of bytes may begin or end inside a character" {
  book = "“whale”"
  passage = list("whale", [(3, 8)]).with_context(1, Span { start: 0, end: book.size }).items[0]
  expect book.bytes[passage.start..passage.end].utf8_lossy() == "\u{FFFD}whale\u{FFFD}"
}

test "a text that's given with room to spare keeps a passage for every match" {
  (book, k) = ("whale, whale, and whale", 8)
  whales = list("whale", [(0, 5), (7, 12), (18, 23)])
  expect whales.with_context(k, Span { start: 0, end: book.size }).items.size == 2

  lines = whales.with_context(k, Span { start: -k, end: book.size + k }).items.map(passage => {
    book.bytes[max(passage.start, 0)..min(passage.end, book.size)].utf8_lossy()
  })

  expect lines == ["whale, whale,", "whale, whale, and wh", "le, and whale"]
}
