import ../regions { BadNumber, Regions }
import ./helpers { list, payloads, positions, reasons }

fn mentions() -> Regions<Text> { list("a", [(0, 5), (10, 15), (12, 18), (300, 305)]) }

test "at least 1 gives each region's place" {
  found = mentions().at_least(1)
  expect positions(found) == "0..5 10..15 12..18 300..305"
  expect found.items.map(payloads) == ["a0", "a1", "a2", "a3"]
}

test "a match has exactly the regions that were counted, which may overlap" {
  found = mentions().at_least(3)
  expect positions(found) == "0..18 10..305"
  expect reasons(found) == "at_least(a0, a1, a2) at_least(a1, a2, a3)"
  expect found.items.map(payloads) == ["a0 a1 a2", "a1 a2 a3"]
  expect positions(mentions().at_least(4)) == "0..305"
}

test "a list with too few regions gives nothing" {
  expect positions(mentions().at_least(each(5, Int.max_value()))) == ""
  expect positions(list("a", []).at_least(each(1, Int.max_value()))) == ""
}

test "the quotations that have three mentions close together" {
  threes = mentions().at_least(3)
  expect positions(threes.no_longer_than(18)) == "0..18"
  expect positions(threes.longer_than(18)) == "10..305"
  expect positions(threes.no_longer_than(17)) == ""

  quotations = list("quotation", [(0, 20), (8, 400)])
  expect positions(quotations.containing(threes)) == "0..20 8..400"

  found = quotations.containing(threes.no_longer_than(18))
  expect positions(found) == "0..20"
  expect found.items[0].stretches().map(stretch => "{stretch.span()}")
    == ["0..20", "0..5", "10..15", "12..18"]
}

test "an empty event counts once" {
  events = list("a", [(0, 0), (40, 40)])
  expect positions(events.at_least(2)) == "0..40"
  expect positions(events.at_least(3)) == ""
}

test "matches are counted with their evidence, even if they share a stretch" {
  breaks = list("a", [(0, 0), (40, 40), (90, 90)])
  found = breaks.followed_by(breaks).at_least(2)
  expect reasons(found) == "at_least(followed_by(a0, a1), followed_by(a1, a2))"
  expect payloads(found.items[0]) == "a0 a1 a1 a2"
}

test "counts may be nested very deeply" {
  var found = list("a", [(0, 1)])
  for _ in 0..200_000 { found = found.at_least(1) }
  expect payloads(found.items[0]) == "a0"
}

test "a count below 1 is refused, even on an empty list" {
  (words, count) = (each(list("a", []), mentions()), each(0, -1, Int.min_value()))
  expect words.at_least(count) fails :count_below_one(given) and given == count
}

expect "{BadNumber.count_below_one(0)}" == "the count 0 is below 1"
