// README.md's advice on printing or searching around every match.
import system { FakeStdout }
import ../advice { around_each, print_around_each }
import ../regions { Span }
import ./helpers { list, positions }

const book = "A whale! The boy had seen the whale dive under the ship."

with Console = FakeStdout.new()

test "a whale at the edge doesn't hide the ship that's near another" {
  (whales, ships) = (list("whale", [(2, 7), (40, 45)]), list("ship", [(60, 64), (92, 96)]))
  text = Span { start: 0, end: 1000 }
  expect positions(ships.inside(around_each(whales, 50, text))) == "60..64"
  expect positions(ships.inside(whales.with_context(50, text))) == ""
}

test "the largest context prints the whole book for each match" {
  print_around_each(list("whale", [(2, 7), (30, 35)]), Int.max_value(), book)
  expect Console.out.utf8_lossy() == "{book}\n{book}\n"
}

test "a match outside the book is refused, and nothing is printed" {
  whales = each(list("whale", [(60, 65)]), list("whale", [(2, 7), (30, 35), (60, 65)]))
  expect print_around_each(whales, 20, book) fails :outside_text(Span { start: 60, end: 65 })
  expect Console.out.is_empty()
}
