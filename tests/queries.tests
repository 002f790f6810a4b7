// Tests of operations that are composed.
import ../regions { Region, Regions, Stretch }
import ./helpers { Drawn, list, matches_of, named, payloads, places, positions, span, spans_of }
import ./model { Match }

test "the quotations in which one topic follows the other" {
  chapters = list("chapter", [(0, 50), (50, 100)])
  quotations = list("quotation", [(5, 20), (25, 40), (60, 80), (85, 95)])
  whales = list("whale", [(6, 7), (35, 36), (62, 63), (65, 66), (82, 83)])
  seas = list("sea", [(10, 11), (30, 31), (45, 46), (70, 71), (90, 91)])

  found = quotations.containing(whales.followed_by(seas)).inside(chapters)
  expect positions(found) == "5..20 60..80"
  expect payloads(found.items[0]) == "quotation0 whale0 sea0 chapter0"
  expect payloads(found.items[1]) == "quotation2 whale3 sea3 chapter1"
}

test "a stretch that plays two parts is given twice" {
  words = list("a", [(0, 1)])
  expect payloads(words.both(words).items[0]) == "a0 a0"
}

// The chapter, if the topic follows one of the mentions in it. Its evidence includes that mention.
fn chapter_with_topic_after(mentions: Regions<Text>) -> Regions<Text> {
  list("chapter", [(0, 100)]).containing(mentions.followed_by(list("topic", [(5, 6)])))
}

test "each step that uses the last result twice doubles the stretches" {
  var found = list("a", [(0, 1), (200, 201)])
  for _ in 0..10 { found = found.inside(chapter_with_topic_after(found)) }
  expect positions(found) == "0..1"
  expect found.items[0].stretches().count(stretch => stretch.payload == "a0") == 1024
}

test "negating twice narrows a list without adding to its evidence" {
  var found = list("a", [(0, 1), (200, 201)])
  for _ in 0..100 {
    found = found.not_inside(found.not_inside(chapter_with_topic_after(found)))
  }

  expect positions(found) == "0..1"
  expect payloads(found.items[0]) == "a0"
}

test "a query may be very deep" {
  words = list("a", [(0, 1)])
  var found = words
  for _ in 0..200_000 { found = found.inside(words) }
  expect found.items[0].stretches().size == 200_001
}

test "positions may be at the ends of Int" {
  (low, high) = (Int.min_value(), Int.max_value())
  edges = list("a", [(high, high), (low, low)])
  expect spans_of(edges.followed_by(edges)) == [span(low, high)]
}

// Every drawn stretch fits in this.
const text = span(0, 48)

type Operation =
  | containing
  | not_containing
  | inside
  | not_inside
  | followed_by
  | both
  | either
  | followed_within
  | near_within
  | at_least
  | no_longer_than
  | longer_than
  | with_context

type Limit = Int where 0 <= it <= 12
type Count = Int where 1 <= it <= 4

// Its inputs are picked from the three drawn lists and the earlier steps' results.
data Step { operation: Operation, left: u8, right: u8, limit: Limit, count: Count }

// The evidence can double in size at each step.
type Steps = List<Step> where it.size <= 10

test "any query agrees with the model, and its evidence is in place" (
  drawn: [Drawn<40, 8>; 3],
  steps: Steps,
) {
  var given = List<Stretch<Text>>(), results = List<Regions<Text>>(), models = List<List<Match>>()
  for at, spans in drawn {
    stretches = named("list{at}.", places(spans))
    given.extend(stretches)
    results.push(Regions.tightest(stretches))
    models.push(model.tightest(model.marked(stretches)))
  }

  for step in steps {
    (left, right) = (Int(step.left) % results.size, Int(step.right) % results.size)
    (a, b, x, y) = (results[left], results[right], models[left], models[right])
    (found, wanted) = match step.operation {
      :containing => (a.containing(b), model.containing(x, y))
      :not_containing => (a.not_containing(b), model.not_containing(x, y))
      :inside => (a.inside(b), model.inside(x, y))
      :not_inside => (a.not_inside(b), model.not_inside(x, y))
      :followed_by => (a.followed_by(b), model.followed_by(x, y))
      :both => (a.both(b), model.both(x, y))
      :either => (a.either(b), model.either(x, y))
      :followed_within =>
        (a.followed_within(b, step.limit), model.followed_within(x, y, step.limit))
      :near_within => (a.near_within(b, step.limit), model.near_within(x, y, step.limit))
      :at_least => (a.at_least(step.count), model.at_least(x, step.count))
      :no_longer_than => (a.no_longer_than(step.limit), model.no_longer_than(x, step.limit))
      :longer_than => (a.longer_than(step.limit), model.longer_than(x, step.limit))
      :with_context => (a.with_context(step.limit, text), model.with_context(x, step.limit, text))
    }

    expect matches_of(found) == wanted
    expect found.items.all(
      region => is_in_place(region) and region.stretches().all(stretch => given.has(stretch))
    )
    results.push(found)
    models.push(wanted)
  }
}

fn is_in_place(region: Region<Text>) -> Bool {
  place = region.span()
  (a, b, holds) = match region.evidence {
    :marked(stretch) => return stretch.span() == place
    :containing(a, b) => (a, b, a.span() == place and model.contains(place, b.span()))
    :inside(a, b) => (a, b, a.span() == place and model.contains(b.span(), place))
    :followed_by(a, b) =>
      (a, b, model.comes_before(a.span(), b.span()) and model.covering(a.span(), b.span()) == place)
    :both(a, b) => (a, b, model.covering(a.span(), b.span()) == place)
    :at_least(run) => {
      spans = run.regions().map(counted => counted.span())
      return model.covering_all(spans) == place and run.regions().all(is_in_place)
    }
    :with_context(matched) => return model.contains(place, matched.span()) and is_in_place(matched)
  }

  holds and is_in_place(a) and is_in_place(b)
}
