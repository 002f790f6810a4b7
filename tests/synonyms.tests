// README.md's advice on asking for either of two names within a distance.
import ../advice { either_near, either_then }
import ./helpers { list, positions, reasons }

test "a shorter name doesn't cost a longer one its match" {
  (phrases, whales) = (list("phrase", [(0, 10)]), list("whale", [(0, 5), (50, 55)]))
  seas = list("sea", [(14, 17), (58, 61)])
  expect positions(either_near(phrases, whales, seas, 5)) == "0..17 50..61"
  expect reasons(either_near(phrases, whales, seas, 5)) == "both(phrase0, sea0) both(whale1, sea1)"
  expect positions(either_then(phrases, whales, seas, 5)) == "0..17 50..61"
}

test "merging the names first loses the match" {
  (phrases, whales, seas) =
    (list("phrase", [(0, 10)]), list("whale", [(0, 5)]), list("sea", [(14, 17)]))
  expect positions(phrases.near_within(seas, 5)) == "0..17"
  expect positions(phrases.either(whales).near_within(seas, 5)) == ""
  expect positions(phrases.either(whales).followed_within(seas, 5)) == ""
}

test "a match still gives way to a tighter one" {
  (phrases, ships, seas) =
    (list("phrase", [(0, 10)]), list("ship", [(6, 10)]), list("sea", [(14, 17)]))
  expect positions(either_near(phrases, ships, seas, 5)) == "6..17"
  expect positions(either_then(phrases, ships, seas, 5)) == "6..17"
}
