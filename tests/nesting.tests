// README.md's advice on quotations within quotations.
import ../advice { containing_any, containing_none, inside_any, inside_none }
import ../regions { Regions }
import ./helpers { list, positions, reasons }

fn outer_and_inner() -> List<Regions<Text>> {
  [list("outer", [(0, 100), (160, 190)]), list("inner", [(40, 60)])]
}

test "the whales that are inside a quotation, and those that aren't" {
  whales = list("whale", [(10, 15), (45, 50), (200, 205)])
  quoted = inside_any(whales, outer_and_inner())
  expect positions(quoted) == "10..15 45..50"
  expect reasons(quoted) == "inside(whale0, outer0) inside(whale1, outer0)"
  expect positions(inside_none(whales, outer_and_inner())) == "200..205"
}

test "the pages that contain a whole quotation, and those that don't" {
  pages = list("page", [(0, 70), (70, 150), (150, 300)])
  quoting = containing_any(pages, outer_and_inner())
  expect positions(quoting) == "0..70 150..300"
  expect reasons(quoting) == "containing(page0, inner0) containing(page2, outer1)"
  expect positions(containing_none(pages, outer_and_inner())) == "70..150"
}

test "with no depths, nothing is inside a quotation and no page contains one" {
  whales = list("whale", [(10, 15), (45, 50), (200, 205)])
  pages = list("page", [(0, 70), (70, 150), (150, 300)])
  expect positions(inside_any(whales, [])) == ""
  expect positions(containing_any(pages, [])) == ""
  expect inside_none(whales, []) == whales
  expect containing_none(pages, []) == pages
}

test "a whale's evidence is from the first depth that holds it" {
  depths = [list("inner", [(44, 52)]), list("middle", [(40, 60)]), list("outer", [(0, 100)])]
  whales = list("whale", [(10, 15), (45, 50), (54, 59), (98, 103)])
  quoted = inside_any(whales, depths)
  expect positions(quoted) == "10..15 45..50 54..59"
  expect reasons(quoted) == "inside(whale0, outer0) inside(whale1, inner0) inside(whale2, middle0)"
  expect positions(inside_none(whales, depths)) == "98..103"
}

test "a query's results for each depth are kept apart, and can be used as depths" {
  whales = list("whale", [(45, 50)])
  about_whales = outer_and_inner().map(depth => depth.containing(whales))
  expect about_whales.map(positions) == ["0..100", "40..60"]
  expect positions(inside_any(list("ship", [(5, 9), (170, 174)]), about_whales)) == "5..9"

  // Merging them drops the outer one.
  expect positions(about_whales[0].either(about_whales[1])) == "40..60"
}

test "merging the depths loses quotations, whether it's done before a query or after" {
  (outer, inner) = (list("outer", [(0, 50), (60, 99)]), list("inner", [(10, 20), (70, 80)]))
  topics = list("whale", [(2, 3), (72, 73)]).followed_by(list("sea", [(30, 31), (75, 76)]))
  expect positions(outer.containing(topics)) == "0..50 60..99"
  expect positions(inner.containing(topics)) == "70..80"

  // Both lose 60..99. Merging first also drops 0..50, for a quotation within it that doesn't match.
  expect positions(outer.containing(topics).either(inner.containing(topics))) == "0..50 70..80"
  expect positions(outer.either(inner).containing(topics)) == "70..80"
}

test "at least counts the quotations of one depth, and can't count across depths" {
  (chapters, depths) = (list("chapter", [(0, 150), (150, 300)]), outer_and_inner())
  pairs = depths.map(depth => depth.at_least(2))
  expect pairs.map(positions) == ["0..190", ""]
  expect positions(containing_any(chapters, pairs)) == ""
  expect positions(chapters.containing(depths[0].either(depths[1]).at_least(2))) == ""
}
