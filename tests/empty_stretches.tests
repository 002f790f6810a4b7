// Ordering, merging and counting stretches that are empty, or that lie at the same instant.
// README.md warns of the surprises.
import ../regions { Regions }
import ./helpers { list, named, positions, reasons }

test "two empty stretches in one place don't follow each other, even from different lists" {
  expect positions(list("a", [(5, 5)]).followed_by(list("b", [(5, 5)]))) == ""
}

test "an empty stretch follows a region that ends there, and comes before one that starts there" {
  (page, breaks) = (list("page", [(0, 40)]), list("break", [(0, 0), (40, 40)]))
  expect reasons(page.followed_by(breaks)) == "followed_by(page0, break1)"
  expect reasons(breaks.followed_by(page)) == "followed_by(break0, page0)"
}

test "a query for three in a row can count an empty stretch twice" {
  events = list("a", [(0, 0), (40, 40)])
  pairs = events.followed_by(events)
  expect reasons(pairs.followed_by(events)) == "followed_by(followed_by(a0, a1), a1)"
  expect reasons(events.followed_by(pairs)) == "followed_by(a0, followed_by(a0, a1))"
}

test "it takes three stretches that have a length to make three in a row" {
  two = list("a", [(0, 1), (40, 41)])
  expect positions(two.followed_by(two).followed_by(two)) == ""
  expect positions(two.followed_by(two.followed_by(two))) == ""

  three = list("a", [(0, 1), (40, 41), (41, 42)])
  expect positions(three.followed_by(three).followed_by(three)) == "0..42"
  expect positions(three.followed_by(three.followed_by(three))) == "0..42"
}

test "either can swap a region for an empty one, which an empty one then can't follow" {
  (a, b, c) = (list("a", [(0, 5)]), list("b", [(5, 5)]), list("c", [(5, 5)]))
  expect positions(a.followed_by(c)) == "0..5"
  expect positions(a.either(b).followed_by(c)) == ""
}

test "events at the same instant can't all be counted" {
  length = each(0, 1)
  events = named("a", [(5, 5 + length), (5, 5 + length), (9, 9 + length)])
  expect Regions.of(events) fails :nested(_, _)
  expect positions(Regions.tightest(events).at_least(3)) == ""
}
