// Runs the code that README.md shows, and checks that it shows no other.
import system { FakeStdout }
import ../regions { Regions, Span, Stretch }
import ./helpers { list, positions }

const readme: [u8] = embed "../README.md"
const advice: [u8] = embed "../advice.stet"
const this_file: [u8] = embed "readme.tests"

// The lines of some code, with no indentation and none that's blank.
fn bare(code: Str) -> Text {
  lines = code.lines().filter(line => not line.is_blank()).map(line => line.trim())
  "\n{lines.join("\n")}\n"
}

test "all of README.md's code is code that the tests run" {
  tested = bare(this_file.utf8_lossy() + advice.utf8_lossy())
  page = readme.utf8_lossy()
  blocks = page.split_text("```stet\n").list()
  expect blocks.size > 1

  var untested = List<Text>()
  for block in blocks[1..] {
    (code, _) = block.cut_text("```")

    // A whole program's body is the body of a function here.
    (_, body) = code.cut_text("fn main() \{")
    if not tested.contains(bare(body else code)) { untested.push(code) }
  }

  expect untested == []
}

fn first_program() {
  quotations = Regions.of([
    Stretch { start: 0, end: 40, payload: "the mate" },
    Stretch { start: 50, end: 90, payload: "the captain" },
  ])

  whales = Regions.of([
    Stretch { start: 5, end: 10, payload: "whale" },
    Stretch { start: 80, end: 85, payload: "whale" },
  ])

  seas = Regions.of([
    Stretch { start: 30, end: 33, payload: "sea" },
    Stretch { start: 55, end: 58, payload: "sea" },
  ])

  for found in quotations.containing(whales.followed_by(seas)).items {
    payloads = found.stretches().map(stretch => stretch.payload)
    Console.print("{found.span()}: {payloads.join(", ")}")  // 0..40: the mate, whale, sea
  }
}

fn context_program() {
  book = "A whale! The boy had seen the whale dive under the ship."
  whales = Regions.of([
    Stretch { start: 2, end: 7, payload: "whale" },
    Stretch { start: 30, end: 35, payload: "whale" },
  ])

  // 0..16: A whale! The boy
  // 21..44: seen the whale dive und
  passages = whales.with_context(9, Span { start: 0, end: book.size })
  for passage in passages.items {
    words = book.bytes[passage.start..passage.end].utf8_lossy()
    Console.print("{passage.span()}: {words}")
  }
}

with Console = FakeStdout.new()

test "the first program prints what it says" {
  first_program()
  expect Console.out.utf8_lossy() == "0..40: the mate, whale, sea\n"
}

test "the program about context prints what it says" {
  context_program()
  expect Console.out.utf8_lossy() == "0..16: A whale! The boy\n21..44: seen the whale dive und\n"
}

test "the examples of how near and how often" {
  quotations = list("quotation", [(0, 200), (300, 600)])
  whales = list("whale", [(0, 5), (10, 15), (195, 200), (300, 305), (310, 315), (496, 501)])
  seas = list("sea", [(65, 68), (552, 555)])

  // Sea within 50 characters of whale, in either order.
  close = whales.near_within(seas, 50)

  // The quotations that mention the whale three times in 200 characters.
  insistent = quotations.containing(whales.at_least(3).no_longer_than(200))

  expect positions(close) == "10..68"
  expect positions(insistent) == "0..200"
}

test "the example of a chain" {
  (a, b, c) = (list("a", [(0, 1)]), list("b", [(2, 3), (5, 6)]), list("c", [(10, 11)]))

  // This is empty. The first link keeps only 0..3, which is 7 from c.
  linked = a.followed_within(b, 4).followed_within(c, 4)

  // This gives 0..11.
  whole = a.followed_by(b).followed_by(c).no_longer_than(11)

  expect positions(a.followed_within(b, 4)) == "0..3"
  expect positions(linked) == ""
  expect positions(whole) == "0..11"
}
