// A researcher wants the quotations in which talk of the whale is followed by talk of the sea.
import regions { Region, Regions, Stretch }

const book = """
  Chapter 1
  "The whale has gone back to the sea," said the mate.
  "The sea will give up that whale," said the captain.

  Chapter 2
  "A whale!" cried the boy, and pointed at the sea.
  "One whale or another whale, it's all one to the sea," said the cook.
  """

// All the lists of a query have one type of payload, so this has a case for each.
type Mark = chapter(Text) | quotation | mention(Text)

fn chapters() -> Regions<Mark> {
  var stretches = List<Stretch<Mark>>(), start = 0
  for chapter in book.split_text("\n\n") {
    (title, _) = chapter.cut('\n')
    stretches.push(Stretch { start, end: start + chapter.size, payload: :chapter(title) })
    start += chapter.size + "\n\n".size
  }

  Regions.of(stretches)
}

fn quotations() -> Regions<Mark> {
  Regions.of(offsets_of("\"")
    .chunks(2)
    .map(pair => Stretch<Mark> { start: pair[0], end: pair[1] + 1, payload: :quotation }))
}

fn mentions(word: Str) -> Regions<Mark> {
  Regions.of(offsets_of(word)
    .map(start => Stretch<Mark> { start, end: start + word.size, payload: :mention(word) }))
}

fn offsets_of(wanted: Str) -> List<Int> {
  var offsets = List<Int>()
  for at in 0..book.size {
    if book.bytes[at..].starts_with(wanted) { offsets.push(at) }
  }

  offsets
}

fn print_match(found: Region<Mark>) {
  Console.print(book[found.start..found.end])
  for stretch in found.stretches() {
    match stretch.payload {
      :quotation => {}
      :mention(word) => Console.print("  {word} at {stretch.span()}")
      :chapter(title) => Console.print("  in {title}")
    }
  }
}

fn main() {
  whale_then_sea = mentions("whale").followed_by(mentions("sea"))
  for found in quotations().containing(whale_then_sea).inside(chapters()).items {
    print_match(found)
  }

  others = quotations().not_containing(whale_then_sea)
  Console.print("{others.items.size} other quotations don't match.")
}
