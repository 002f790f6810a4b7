import ./helpers { list, positions, reasons }

test "followed by pairs the last of a run of firsts with the next second" {
  found = list("a", [(0, 1), (2, 3), (10, 11), (20, 21)])
    .followed_by(list("b", [(5, 6), (7, 8), (12, 13)]))
  expect positions(found) == "2..6 10..13"
  expect reasons(found) == "followed_by(a1, b0) followed_by(a2, b2)"
}

test "a region is followed by one that touches it, but not by one that overlaps it" {
  expect positions(list("a", [(0, 5)]).followed_by(list("b", [(5, 9)]))) == "0..9"
  expect positions(list("a", [(0, 5)]).followed_by(list("b", [(4, 9)]))) == ""
}

test "page breaks that are followed by page breaks give the pages" {
  breaks = list("a", [(0, 0), (40, 40), (90, 90)])
  expect positions(breaks.followed_by(breaks)) == "0..40 40..90"
}

test "both takes its two parts in either order, and its matches may overlap" {
  found = list("a", [(0, 1), (2, 3), (10, 11)]).both(list("b", [(5, 6), (7, 8)]))
  expect positions(found) == "2..6 7..11"
  expect reasons(found) == "both(a1, b0) both(a2, b1)"
  expect positions(list("a", [(0, 1), (8, 9)]).both(list("b", [(4, 5)]))) == "0..5 4..9"
}

test "both gives a wide region once, with the last of the others that it holds" {
  found = list("a", [(0, 10)]).both(list("b", [(1, 2), (5, 6)]))
  expect positions(found) == "0..10"
  expect reasons(found) == "both(a0, b1)"
}

test "both gives the last that fits from its first list too" {
  expect reasons(list("a", [(1, 2), (5, 6)]).both(list("b", [(0, 10)]))) == "both(a1, b0)"
}

test "either merges the lists, and drops a region that contains one of the other's" {
  found = list("a", [(0, 10), (12, 13), (30, 35)]).either(list("b", [(2, 3), (11, 20), (33, 40)]))
  expect positions(found) == "2..3 12..13 30..35 33..40"
  expect reasons(found) == "b0 a1 a2 b2"
}

test "of two regions in one place, either keeps the first list's" {
  expect reasons(list("a", [(1, 2)]).either(list("b", [(1, 2)]))) == "a0"
}
