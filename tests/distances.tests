import ../regions { BadNumber }
import ./helpers { list, positions, reasons }

test "followed within keeps a pair that's just the distance apart" {
  (whales, seas) = (list("whale", [(0, 5), (100, 105)]), list("sea", [(55, 58), (156, 159)]))
  expect positions(whales.followed_within(seas, 49)) == ""
  expect positions(whales.followed_within(seas, 50)) == "0..58"
  expect reasons(whales.followed_within(seas, 50)) == "followed_by(whale0, sea0)"
  expect positions(whales.followed_within(seas, 51)) == "0..58 100..159"
}

test "near within takes its parts in either order, and gives its first list's first" {
  (whales, seas) = (list("whale", [(0, 5), (100, 105)]), list("sea", [(55, 58), (156, 159)]))
  expect positions(whales.near_within(seas, 41)) == ""

  found = whales.near_within(seas, 42)
  expect positions(found) == "55..105"
  expect found.items[0].stretches().map(stretch => stretch.payload) == ["whale1", "sea0"]
}

// What followed within 0 gives for two stretches, and what near within 0 gives.
fn at_no_distance(one: (Int, Int), other: (Int, Int)) -> (Text, Text) {
  (a, b) = (list("a", [one]), list("b", [other]))
  (positions(a.followed_within(b, 0)), positions(a.near_within(b, 0)))
}

test "regions that touch, overlap or nest are no distance apart" {
  expect at_no_distance((0, 5), (5, 9)) == ("0..9", "0..9")
  expect at_no_distance((0, 5), (6, 9)) == ("", "")
  expect at_no_distance((0, 5), (3, 9)) == ("", "0..9")
  expect at_no_distance((0, 10), (4, 6)) == ("", "0..10")
  expect at_no_distance((5, 5), (5, 5)) == ("", "5..5")
}

test "a distance may be too large for an Int" {
  far = each(9_000_000_000_000_000_000, Int.max_value())
  (low, zero, high) = (list("a", [(-far, -far)]), list("b", [(0, 0)]), list("c", [(far, far)]))
  expect positions(low.followed_within(high, far)) == ""
  expect positions(low.near_within(high, far)) == ""
  expect positions(high.near_within(low, far)) == ""
  expect positions(low.followed_within(zero, far)) == "{-far}..0"
  expect positions(zero.near_within(low, far)) == "{-far}..0"
  expect positions(low.followed_within(zero, far - 1)) == ""
}

test "so may an overlap" {
  vast = list("a", [(Int.min_value(), Int.max_value())])
  expect reasons(vast.near_within(vast, 0)) == "both(a0, a0)"
}

test "a negative distance is refused, even on empty lists" {
  (words, distance) = (each(list("a", []), list("a", [(0, 5)])), each(-1, Int.min_value()))
  expect words.followed_within(words, distance) fails :negative_distance(given)
    and given == distance
  expect words.near_within(words, distance) fails :negative_distance(given) and given == distance
}

expect "{BadNumber.negative_distance(-1)}" == "the distance -1 is negative"
