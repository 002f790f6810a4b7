// Compares each operation with the model, evidence and all, on every list or pair of lists that
// fits in a few positions, and with every small number or text that it takes.
import ./helpers { all_lists, for_each_pair, last_position, matches_of, span, spans_of }
import ./model

// Such lists are counted by the Catalan numbers.
expect all_lists("a").size == 132

test "containing and not containing agree with the model" {
  for_each_pair((a, b) => {
    expect matches_of(a.containing(b)) == model.containing(matches_of(a), matches_of(b))
    expect matches_of(a.not_containing(b)) == model.not_containing(matches_of(a), matches_of(b))
  })
}

test "inside and not inside agree with the model" {
  for_each_pair((a, b) => {
    expect matches_of(a.inside(b)) == model.inside(matches_of(a), matches_of(b))
    expect matches_of(a.not_inside(b)) == model.not_inside(matches_of(a), matches_of(b))
  })
}

test "followed by agrees with the model" {
  for_each_pair((a, b) => {
    expect matches_of(a.followed_by(b)) == model.followed_by(matches_of(a), matches_of(b))
  })
}

test "both agrees with the model" {
  for_each_pair((a, b) => {
    expect matches_of(a.both(b)) == model.both(matches_of(a), matches_of(b))
  })
}

test "either agrees with the model" {
  for_each_pair((a, b) => {
    expect matches_of(a.either(b)) == model.either(matches_of(a), matches_of(b))
  })
}

test "no longer than and longer than agree with the model" {
  length = each(0..=last_position)
  for a in all_lists("a") {
    expect matches_of(a.no_longer_than(length)) == model.no_longer_than(matches_of(a), length)
    expect matches_of(a.longer_than(length)) == model.longer_than(matches_of(a), length)
  }
}

test "followed within and near within agree with the model" {
  distance = each(0..=last_position)
  for_each_pair((a, b) => {
    (x, y) = (matches_of(a), matches_of(b))
    expect matches_of(a.followed_within(b, distance)) == model.followed_within(x, y, distance)
    expect matches_of(a.near_within(b, distance)) == model.near_within(x, y, distance)
  })
}

test "at least agrees with the model" {
  count = each(1..=last_position + 2)
  for a in all_lists("a") {
    expect matches_of(a.at_least(count)) == model.at_least(matches_of(a), count)
  }
}

test "with context agrees with the model, in every text that holds the list" {
  context = each(0..=last_position + 2)
  for a in all_lists("a") {
    for start in -2..=last_position {
      for end in start..=last_position + 2 {
        text = span(start, end)
        if spans_of(a).first_where(place => not model.contains(text, place)) is some(stray) {
          expect a.with_context(context, text) fails :outside_text(given) and given == stray
        } else {
          wanted = model.with_context(matches_of(a), context, text)
          expect matches_of(a.with_context(context, text)) == wanted
        }
      }
    }
  }
}
