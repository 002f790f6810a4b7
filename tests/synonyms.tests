// README.md's advice on asking for either of two names within a distance.
import ../advice { around_each, either_near, either_then, inside_any }
import ./helpers { list, positions, reasons, span }

test "a shorter name doesn't cost a longer one its match" {
  (phrases, whales) = (list("phrase", [(0, 10)]), list("whale", [(0, 5), (50, 55)]))
  seas = list("sea", [(14, 17), (58, 61)])
  expect positions(either_near(phrases, whales, seas, 5)) == "0..17 50..61"
  expect reasons(either_near(phrases, whales, seas, 5)) == "both(phrase0, sea0) both(whale1, sea1)"
  expect positions(either_then(phrases, whales, seas, 5)) == "0..17 50..61"
}

test "merging the names first loses the match" {
  (phrases, whales, seas) =
    (list("phrase", [(0, 10)]), list("whale", [(0, 5)]), list("sea", [(14, 17)]))
  expect positions(phrases.near_within(seas, 5)) == "0..17"
  expect positions(phrases.either(whales).near_within(seas, 5)) == ""
  expect positions(phrases.either(whales).followed_within(seas, 5)) == ""
}

test "a match still gives way to a tighter one" {
  (phrases, ships, seas) =
    (list("phrase", [(0, 10)]), list("ship", [(6, 10)]), list("sea", [(14, 17)]))
  expect positions(either_near(phrases, ships, seas, 5)) == "6..17"
  expect positions(either_then(phrases, ships, seas, 5)) == "6..17"
}

test "two names that match in one place give one match, with the name that was passed first" {
  (seas, phrases, ships) =
    (list("sea", [(0, 3)]), list("phrase", [(8, 18)]), list("ship", [(14, 18)]))
  expect positions(either_near(phrases, ships, seas, 4)) == ""
  expect positions(either_near(phrases, ships, seas, 5)) == "0..18"
  expect positions(either_near(phrases, ships, seas, 11)) == "0..18"
  expect reasons(either_near(phrases, ships, seas, 11)) == "both(phrase0, sea0)"
  expect reasons(either_near(ships, phrases, seas, 11)) == "both(ship0, sea0)"

  // The sea comes first.
  expect positions(either_then(phrases, ships, seas, 11)) == ""
}

test "a negative distance is refused" {
  (seas, phrases, ships) =
    (list("sea", [(0, 3)]), list("phrase", [(8, 18)]), list("ship", [(14, 18)]))
  expect either_near(phrases, ships, seas, -1) fails :negative_distance(-1)
}

test "the two names' passages are searched as things that nest" {
  (text, ships) = (span(0, 100), list("ship", [(31, 35), (56, 60), (90, 94)]))
  phrase_passages = around_each(list("phrase", [(20, 30)]), 5, text)
  whale_passages = around_each(list("whale", [(20, 25), (50, 55)]), 5, text)
  expect positions(inside_any(ships, [phrase_passages, whale_passages])) == "31..35 56..60"
  expect positions(ships.inside(phrase_passages.either(whale_passages))) == "56..60"
}
