// Compares each operation with the model, evidence and all, on every pair of lists that fit in a
// few positions.
import ../advice { keys_of }
import ../regions { Regions, Span }
import ./helpers { list, matches_of, spans_of }
import ./model

const last_position = 4

// Every list whose stretches lie in 0..last_position, empty stretches included.
fn all_lists(name: Str) -> List<Regions<Text>> {
  var found: List<List<(Int, Int)>> = [[]]
  for start in 0..=last_position {
    for spans in copy found {
      for end in start..=last_position {
        if spans.all(span => span.1 < end) { found.push(spans + [(start, end)]) }
      }
    }
  }

  found.map(spans => list(name, spans))
}

fn for_each_pair<E>(check: fn(Regions<Text>, Regions<Text>) fails E) fails E {
  seconds = all_lists("b")
  for first in all_lists("a") {
    for second in seconds { check(first, second) }
  }
}

// Such lists are counted by the Catalan numbers.
expect all_lists("a").size == 132

test "containing and not containing agree with the model" {
  for_each_pair((a, b) => {
    expect matches_of(a.containing(b)) == model.containing(matches_of(a), matches_of(b))
    expect matches_of(a.not_containing(b)) == model.not_containing(matches_of(a), matches_of(b))
  })
}

test "inside and not inside agree with the model" {
  for_each_pair((a, b) => {
    expect matches_of(a.inside(b)) == model.inside(matches_of(a), matches_of(b))
    expect matches_of(a.not_inside(b)) == model.not_inside(matches_of(a), matches_of(b))
  })
}

test "followed by agrees with the model" {
  for_each_pair((a, b) => {
    expect matches_of(a.followed_by(b)) == model.followed_by(matches_of(a), matches_of(b))
  })
}

test "both agrees with the model" {
  for_each_pair((a, b) => {
    expect matches_of(a.both(b)) == model.both(matches_of(a), matches_of(b))
  })
}

test "either agrees with the model" {
  for_each_pair((a, b) => {
    expect matches_of(a.either(b)) == model.either(matches_of(a), matches_of(b))
  })
}

test "no longer than and longer than agree with the model" {
  length = each(0..=last_position)
  for a in all_lists("a") {
    expect matches_of(a.no_longer_than(length)) == model.no_longer_than(matches_of(a), length)
    expect matches_of(a.longer_than(length)) == model.longer_than(matches_of(a), length)
  }
}

test "followed within and near within agree with the model" {
  distance = each(0..=last_position)
  for_each_pair((a, b) => {
    (x, y) = (matches_of(a), matches_of(b))
    expect matches_of(a.followed_within(b, distance)) == model.followed_within(x, y, distance)
    expect matches_of(a.near_within(b, distance)) == model.near_within(x, y, distance)
  })
}

test "at least agrees with the model" {
  count = each(1..=last_position + 2)
  for a in all_lists("a") {
    expect matches_of(a.at_least(count)) == model.at_least(matches_of(a), count)
  }
}

test "with context agrees with the model, in every text that holds the list" {
  context = each(0..=last_position + 2)
  for a in all_lists("a") {
    for start in -2..=last_position {
      for end in start..=last_position + 2 {
        text = Span { start, end }
        if spans_of(a).first_where(span => not model.contains(text, span)) is some(stray) {
          expect a.with_context(context, text) fails :outside_text(given) and given == stray
        } else {
          wanted = model.with_context(matches_of(a), context, text)
          expect matches_of(a.with_context(context, text)) == wanted
        }
      }
    }
  }
}

// A key that held any of the evidence would be slow wherever that's large.
test "README.md's keys go by the places, and by nothing else" {
  for_each_pair((a, b) => {
    expect (keys_of(a) == keys_of(b)) == (spans_of(a) == spans_of(b))
    expect Set.of(keys_of(a) + keys_of(b)).size == Set.of(spans_of(a) + spans_of(b)).size
  })
}
