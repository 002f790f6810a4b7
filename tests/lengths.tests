import ../regions { BadNumber }
import ./helpers { list, positions, reasons }

test "a region of just the length is no longer than it" {
  words = list("a", [(0, 18), (10, 305), (300, 317)])
  expect reasons(words.no_longer_than(18)) == "a0 a2"
  expect reasons(words.longer_than(18)) == "a1"
  expect reasons(words.no_longer_than(17)) == "a2"
  expect reasons(words.longer_than(17)) == "a0 a1"
}

test "an empty region is no longer than 0" {
  events = list("a", [(0, 0), (40, 40)])
  expect positions(events.no_longer_than(0)) == "0..0 40..40"
  expect positions(events.longer_than(0)) == ""
}

test "a length may be too large for an Int" {
  far = each(9_000_000_000_000_000_000, Int.max_value())
  vast = list("a", [(each(-far, Int.min_value()), far)])
  expect reasons(vast.longer_than(far)) == "a0"
  expect reasons(vast.no_longer_than(far)) == ""
}

test "the largest length keeps a region that long, and none that's longer" {
  high = Int.max_value()
  vast = list("a", [(-2, high - 1), (0, high)])
  expect reasons(vast.longer_than(high)) == "a0"
  expect reasons(vast.no_longer_than(high)) == "a1"
}

test "a negative length is refused, even on an empty list" {
  (words, length) = (each(list("a", []), list("a", [(0, 5)])), each(-1, Int.min_value()))
  expect words.no_longer_than(length) fails :negative_length(given) and given == length
  expect words.longer_than(length) fails :negative_length(given) and given == length
}

expect "{BadNumber.negative_length(-1)}" == "the length -1 is negative"
