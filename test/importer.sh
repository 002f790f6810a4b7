#!/bin/sh
# Adds the package to a new program, as a user does, and runs that program. Code in this project can
# compare regions even when a user's can't, so only this fails if counts.stet loses `Run is Equal`.
set -eu

package=$PWD
scratch=$(mktemp -d)
trap 'rm -rf "$scratch"' EXIT

cd "$scratch"
stet new search tool empty
cd search
stet add "$package" text/regions

# Runs the program on standard input, and fails unless it prints $1.
expect_output() {
  cat > src/main.stet
  printed=$(stet run)
  if [ "$printed" != "$1" ]; then
    printf 'The program should print:\n%s\nBut it printed:\n%s\n' "$1" "$printed" >&2
    exit 1
  fi
}

expect_output 'equal with more evidence: false
equal keys: true
equal after negating twice: true
different regions: 6' <<'END'
import text/regions { Regions, Span, Stretch }

fn keys_of<T: Owned>(found: Regions<T>) -> List<Span> { found.items.map(region => region.span()) }

fn main() {
  mentions = Regions.of([
    Stretch { start: 0, end: 5, payload: "whale" },
    Stretch { start: 10, end: 15, payload: "whale" },
    Stretch { start: 20, end: 25, payload: "whale" },
  ])

  same_places = mentions.inside(mentions)
  negated_twice = mentions.not_inside(mentions.not_inside(mentions))
  Console.print("equal with more evidence: {same_places == mentions}")
  Console.print("equal keys: {keys_of(same_places) == keys_of(mentions)}")
  Console.print("equal after negating twice: {negated_twice == mentions}")
  Console.print("different regions: {Set.of(mentions.items + same_places.items).size}")
}
END

# README.md's first example runs just as it's shown.
awk '/^```$/ && found { exit } found; /^```stet$/ { found = 1 }' "$package/README.md" |
  expect_output '0..40: the mate, whale, sea'
