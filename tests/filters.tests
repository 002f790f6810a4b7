import ./helpers { list, positions, reasons }

test "a region contains what shares its edges, but not what crosses them" {
  outers = list("a", [(0, 10), (10, 20), (20, 30), (30, 40)])
  inners = list("b", [(0, 10), (18, 22), (30, 31), (39, 40)])
  expect positions(outers.containing(inners)) == "0..10 30..40"
  expect reasons(outers.containing(inners)) == "containing(a0, b0) containing(a3, b2)"
  expect reasons(outers.not_containing(inners)) == "a1 a2"
}

test "one inner can be the evidence for several outers" {
  found = list("a", [(0, 10), (2, 12)]).containing(list("b", [(4, 5)]))
  expect reasons(found) == "containing(a0, b0) containing(a1, b0)"
}

test "a region that straddles two outers is inside neither" {
  inners = list("a", [(0, 10), (18, 22), (30, 31), (39, 40)])
  outers = list("b", [(0, 10), (10, 20), (20, 30), (30, 40)])
  expect positions(inners.inside(outers)) == "0..10 30..31 39..40"
  expect reasons(inners.inside(outers)) == "inside(a0, b0) inside(a2, b3) inside(a3, b3)"
  expect reasons(inners.not_inside(outers)) == "a1"
}

test "a region inside two outers is given once, with the first" {
  expect reasons(list("a", [(4, 5)]).inside(list("b", [(0, 10), (2, 12)]))) == "inside(a0, b0)"
}

test "an empty stretch on a boundary is in the regions on both sides" {
  found = list("a", [(0, 10), (10, 20)]).containing(list("b", [(10, 10)]))
  expect positions(found) == "0..10 10..20"
}
