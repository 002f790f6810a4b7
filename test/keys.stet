// Keys and compares large matches in the way that README.md recommends, and fails if that's slow.
// It imports the package by path, since a script that does so by name can't see advice.stet.
import tasks
import ../advice { keys_of }
import ../regions { Regions, Stretch }
import ./helpers { Failure, mentions, within_limits }

// Each check takes a fraction of a second, which leaves room for a slow machine.
const limits = tasks.Limits { cpu: :total(5s), memory: 1 << 30 }

// The query gives `size` matches on `count` mentions. Its result is the same each time that it's
// built, and different with one mention less.
fn check<E>(name: Str, count: Size, size: Int, query: fn(Regions<Text>) -> Regions<Text> fails E) {
  found = query(mentions<Text>(count, _ => ""))
  again = query(mentions<Text>(count, _ => ""))
  fewer = query(mentions<Text>(count - 1, _ => ""))
  began = Clock.monotonic()
  is_right = within_limits(name, limits, () => {
    Set.of(keys_of(found)).size == size
      and keys_of(found) == keys_of(again)
      and keys_of(found) != keys_of(fewer)
  })

  if not is_right { fail Failure { reason: "{name} has the wrong keys" } }
  Console.print("{name}: {size} keys in {(Clock.monotonic() - began).ms()} ms")
}

fn main() {
  check("at least 100,000", 200_000, 100_001, found => found.at_least(100_000))
  check("at least 500,000", 1_000_000, 500_001, found => found.at_least(500_000))

  book = Regions.of([Stretch { start: 0, end: 1_200_000, payload: "whale ".repeat(200_000) }])
  check("a large payload", 200_000, 200_000, found => found.inside(book))
  check("30 steps that double", 2, 2, first => {
    var found = first
    for _ in 0..30 { found = found.inside(book.containing(found)) }
    found
  })

  check("a million steps", 2, 2, first => {
    var found = first
    for _ in 0..1_000_000 { found = found.at_least(1) }
    found
  })
}
