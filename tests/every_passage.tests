// README.md's advice on printing or searching around every match.
import system { FakeStdout }
import ../advice { around_each, print_around_each }
import ../regions { Span }
import ./helpers { list, positions, span }

const book = "A whale! The boy had seen the whale dive under the ship."

with Console = FakeStdout.new()

test "a whale at the edge doesn't hide the ship that's near another" {
  (whales, ships) = (list("whale", [(2, 7), (40, 45)]), list("ship", [(60, 64), (92, 96)]))
  text = span(0, 1000)
  expect positions(ships.inside(around_each(whales, 50, text))) == "60..64"
  expect positions(ships.inside(whales.with_context(50, text))) == ""
}

test "the largest context prints the whole book for each match" {
  print_around_each(list("whale", [(2, 7), (30, 35)]), Int.max_value(), book)
  expect Console.out.utf8_lossy() == "{book}\n{book}\n"
}

test "a match outside the book is refused, and nothing is printed" {
  whales = each(list("whale", [(60, 65)]), list("whale", [(2, 7), (30, 35), (60, 65)]))
  expect print_around_each(whales, 20, book) fails :outside_text(Span { start: 60, end: 65 })
  expect Console.out.is_empty()
}

test "a backward text is refused, even on an empty list" {
  expect around_each(list("whale", []), 5, span(10, 5)) fails :backward_text(Span {
    start: 10,
    end: 5,
  })
}

test "every match is printed, with its context cut off at the book's edges" {
  print_around_each(list("whale", [(2, 7), (11, 16)]), 12, "A whale, a whale!")
  print_around_each(list("word", [(0, 1), (2, 7), (47, 50), (51, 55)]), 6, book)
  expect Console.out.utf8_lossy().lines() == [
    "A whale, a whale!", "A whale, a whale!", "A whale", "A whale! The ", "under the ship.",
    "r the ship.",
  ]
}

test "a match is printed even if with context would drop its passage" {
  (line, whales) = ("whale, whale, and whale", list("whale", [(0, 5), (7, 12), (18, 23)]))
  expect whales.with_context(8, span(0, line.size)).items.size == 2

  print_around_each(whales, 8, line)
  expect Console.out.utf8_lossy().lines()
    == ["whale, whale,", "whale, whale, and wh", "le, and whale"]
}

test "a character that's cut in two is printed as U+FFFD" {
  whales = list("whale", [(3, 8)])
  print_around_each(whales, 1, "“whale”")
  print_around_each(whales, 3, "“whale”")
  expect Console.out.utf8() == "\u{FFFD}whale\u{FFFD}\n“whale”\n"
}

test "a vast text takes any context that leaves it within Int" {
  (far, k) = each((3_000_000_000_000_000_000, Int.max_value()), (Int.max_value() - 5, 5))
  events = list("event", [(-far, -far), (1 - far, 1 - far), (far - 1, far - 1), (far, far)])
  expect around_each(events, k, span(-far, far)).items.size == 4
}
