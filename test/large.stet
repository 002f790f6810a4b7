// Runs each operation on lists of a million stretches, and prints its time. One that tried every
// pair would never finish.
import random
import regions { Regions, Stretch }

const count = 1_000_000

// A stretch in each block of ten positions, in shuffled order.
fn one_per_block(offset: Int, length: Int) -> List<Stretch<Int>> {
  var stretches = List.filled_by(count, block => Stretch {
    start: block * 10 + offset,
    end: block * 10 + offset + length,
    payload: Int(block),
  })

  var rng = random.new(1)
  rng.shuffle(edit stretches)
  stretches
}

fn timed(
  name: Str,
  wanted_size: Int,
  operation: fn() -> Regions<Int> fails regions.Problem,
) -> Regions<Int> {
  began = Clock.monotonic()
  found = operation()
  Console.print("{name}: {found.items.size} regions in {(Clock.monotonic() - began).ms()} ms")
  if found.items.size != wanted_size { panic("{name} should give {wanted_size} regions") }
  found
}

fn main() {
  shuffled = one_per_block(0, 8)
  quotations = timed("of", count, () => Regions.of(shuffled))
  _ = timed("tightest", count, () => Regions.tightest(shuffled))
  nested = shuffled + one_per_block(1, 1)
  _ = timed("tightest, nested", count, () => Regions.tightest(nested))
  whales = Regions.of(one_per_block(1, 1))
  seas = Regions.of(one_per_block(5, 1))

  pairs = timed("followed_by", count, () => whales.followed_by(seas))
  near = timed("both", 2 * count - 1, () => whales.both(seas))
  _ = timed("either", 2 * count, () => whales.either(seas))
  _ = timed("containing", count, () => quotations.containing(pairs))
  _ = timed("not_containing", 0, () => quotations.not_containing(pairs))
  _ = timed("inside", count, () => near.inside(quotations))
  _ = timed("not_inside", count - 1, () => near.not_inside(quotations))

  // Each of these overlaps half a million others, and holds as many whales.
  wide = Regions.of(one_per_block(0, 5 * count))
  _ = timed("containing, overlapped", count, () => wide.containing(whales))
  _ = timed("inside, overlapped", count, () => whales.inside(wide))
  _ = timed("followed_by, overlapped", count / 2, () => wide.followed_by(wide))
  _ = timed("both, overlapped", count, () => wide.both(whales))
  _ = timed("either, overlapped", count, () => wide.either(whales))
}
