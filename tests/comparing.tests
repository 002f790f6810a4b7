// Comparing results and using them as keys, both whole and by README.md's `keys_of`.
import ../advice { keys_of }
import ../regions { Regions, Stretch }
import ./helpers { for_each_pair, list, spans_of }

fn events(count: Size) -> Regions<Int> {
  Regions.of(List.filled_by(count, at => Stretch { start: at, end: at, payload: Int(at) }))
}

test "the same query on equal lists gives equal matches, which can be keys" {
  (one, other) = (events(9).at_least(3), events(9).at_least(3))
  expect one == other
  expect Set.of(one.items + other.items).size == 7
}

// This is the price of keeping regions usable as keys, and README.md warns of it.
test "== can tell apart counted matches that differ only in their neighbors" {
  (one, other) = (events(3).at_least(3), events(4).at_least(3))
  expect one.items[0].span() == other.items[0].span()
  expect one.items[0].stretches() == other.items[0].stretches()
  expect one.items[0] != other.items[0]
}

test "== sees the evidence, where keys see only the places" {
  mentions = list("a", [(0, 5), (10, 15), (20, 25)])
  same_places = mentions.inside(mentions)
  expect same_places != mentions
  expect keys_of(same_places) == keys_of(mentions)
  expect mentions.not_inside(mentions.not_inside(mentions)) == mentions
  expect Set.of(mentions.items + same_places.items).size == 6
}

// A key that held any of the evidence would be slow wherever that's large.
test "README.md's keys go by the places, and by nothing else" {
  for_each_pair((a, b) => {
    expect (keys_of(a) == keys_of(b)) == (spans_of(a) == spans_of(b))
    expect Set.of(keys_of(a) + keys_of(b)).size == Set.of(spans_of(a) + spans_of(b)).size
  })
}
