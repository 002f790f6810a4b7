// Runs each operation on lists of a million stretches, and prints its time. One that tried every
// pair would never finish.
import random
import regions { Regions, Span, Stretch }
import ./helpers { Failure }

const count = 1_000_000

// A stretch in each block of ten positions, in shuffled order.
fn one_per_block(offset: Int, length: Int) -> List<Stretch<Int>> {
  var stretches = List.filled_by(count, block => Stretch {
    start: block * 10 + offset,
    end: block * 10 + offset + length,
    payload: Int(block),
  })

  var rng = random.new(1)
  rng.shuffle(edit stretches)
  stretches
}

fn timed(
  name: Str,
  wanted_size: Int,
  operation: fn() -> Regions<Int> fails regions.Problem | regions.BadNumber | regions.BadContext,
) -> Regions<Int> {
  began = Clock.monotonic()
  found = operation()
  Console.print("{name}: {found.items.size} regions in {(Clock.monotonic() - began).ms()} ms")
  if found.items.size != wanted_size {
    fail Failure { reason: "{name} should give {wanted_size} regions" }
  }

  found
}

fn main() {
  shuffled = one_per_block(0, 8)
  quotations = timed("of", count, () => Regions.of(shuffled))
  _ = timed("tightest", count, () => Regions.tightest(shuffled))
  nested = shuffled + one_per_block(1, 1)
  _ = timed("tightest, nested", count, () => Regions.tightest(nested))
  whales = Regions.of(one_per_block(1, 1))
  seas = Regions.of(one_per_block(5, 1))

  pairs = timed("followed_by", count, () => whales.followed_by(seas))
  near = timed("both", 2 * count - 1, () => whales.both(seas))
  _ = timed("either", 2 * count, () => whales.either(seas))
  _ = timed("containing", count, () => quotations.containing(pairs))
  _ = timed("not_containing", 0, () => quotations.not_containing(pairs))
  _ = timed("inside", count, () => near.inside(quotations))
  _ = timed("not_inside", count - 1, () => near.not_inside(quotations))
  _ = timed("followed_within", count, () => whales.followed_within(seas, Int.max_value()))
  _ = timed("near_within", count, () => whales.near_within(seas, 3))
  _ = timed("no_longer_than", count, () => near.no_longer_than(5))
  _ = timed("longer_than", count - 1, () => near.longer_than(5))

  text = Span { start: 0, end: 10 * count }
  _ = timed("with_context", count, () => whales.with_context(5, text))
  _ = timed(
    "with_context, half cut off",
    count / 2 + 2,
    () => whales.with_context(text.end / 4, text),
  )
  _ = timed("with_context, all cut off", 1, () => whales.with_context(Int.max_value(), text))

  // Each of these overlaps half a million others, and holds as many whales.
  wide = Regions.of(one_per_block(0, 5 * count))
  _ = timed("containing, overlapped", count, () => wide.containing(whales))
  _ = timed("inside, overlapped", count, () => whales.inside(wide))
  _ = timed("followed_by, overlapped", count / 2, () => wide.followed_by(wide))
  _ = timed("both, overlapped", count, () => wide.both(whales))
  _ = timed("either, overlapped", count, () => wide.either(whales))

  time_counts()
}

// Copying each match's regions into its evidence would take terabytes.
fn time_counts() {
  mentions = helpers.mentions(count, at => at)
  threes = timed("at_least 3", 999_998, () => mentions.at_least(3))
  halves = timed("at_least 500,000", 500_001, () => mentions.at_least(500_000))
  _ = timed("at_least, of those", 250_002, () => halves.at_least(250_000))
  _ = timed("containing, of those", 500_001, () => halves.containing(threes))

  first = halves.items[0]
  if first.start != 0 or first.end != 999_999 or first.stretches().size != 500_000 {
    fail Failure { reason: "the first match should be 0..999999, with 500,000 stretches" }
  }

  // This would never finish if comparing a match read the whole list that it came from.
  if threes != mentions.at_least(3) {
    fail Failure { reason: "the same query should give an equal list" }
  }
}
