// README.md's advice on asking for either of two names within a distance.
import ../advice { either_near, either_then }
import ./helpers { list, positions, reasons }

test "a shorter name doesn't cost a longer one its match" {
  (phrases, whales) = (list("phrase", [(0, 10)]), list("whale", [(0, 5), (50, 55)]))
  seas = list("sea", [(14, 17), (58, 61)])
  expect positions(either_near(phrases, whales, seas, 5)) == "0..17 50..61"
  expect reasons(either_near(phrases, whales, seas, 5)) == "both(phrase0, sea0) both(whale1, sea1)"
  expect positions(either_then(phrases, whales, seas, 5)) == "0..17 50..61"
}
