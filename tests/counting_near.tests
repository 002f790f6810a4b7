// README.md's advice on counting the whales that are near a sea.
import ../advice { at_least_near }
import ../regions { Span }
import ./helpers { list, payloads, positions, span }

const text = span(0, 1000)

test "a lone whale between two seas makes two pairs, but isn't two whales" {
  (whales, seas) = (list("whale", [(10, 15)]), list("sea", [(0, 3), (20, 23)]))
  expect positions(at_least_near(2, whales, seas, 10, text)) == ""

  two_pairs = whales.near_within(seas, 10).at_least(2)
  expect positions(two_pairs) == "0..23"
  expect payloads(two_pairs.items[0]) == "whale0 sea0 whale0 sea1"
}

test "just the whales that lie wholly within the distance are counted" {
  whales = list("whale", [(10, 15), (25, 30), (100, 105)])
  seas = list("sea", [(0, 3), (20, 23)])
  expect positions(at_least_near(2, whales, seas, 10, text)) == "10..30"
  expect positions(at_least_near(2, whales, seas, 9, text)) == ""
}

test "a sea at the text's edge doesn't hide the whales that are near another" {
  (whales, seas) = (list("whale", [(9, 12), (14, 18)]), list("sea", [(0, 3), (5, 8)]))
  expect positions(at_least_near(2, whales, seas, 10, text)) == "9..18"
}

test "each whale may be near a different sea, and comes with the first" {
  (whales, seas) =
    (list("whale", [(5, 10), (500, 505)]), list("sea", [(0, 3), (12, 15), (510, 513)]))
  expect at_least_near(2, whales, seas, 10, text).items.map(payloads) == ["whale0 sea0 whale1 sea2"]
}

test "a whale that reaches one position too far, on either side, isn't counted" {
  (whales, seas) =
    (list("whale", [(39, 44), (40, 45), (58, 63), (59, 64)]), list("sea", [(50, 53)]))
  expect positions(at_least_near(2, whales, seas, 10, text)) == "40..63"
  expect positions(at_least_near(3, whales, seas, 10, text)) == ""
}

test "a count below 1 is refused, and so is a sea that isn't within the text" {
  whales = list("whale", [(10, 15)])
  expect at_least_near(0, whales, list("sea", [(0, 3)]), 10, text) fails :count_below_one(0)
  expect at_least_near(2, whales, list("sea", [(998, 1001)]), 10, text) fails :outside_text(Span {
    start: 998,
    end: 1001,
  })
}
