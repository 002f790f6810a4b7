// The operation that widens each match to the passage around it.

part of regions

// Why `with_context` refused. `outside_text` has the place of the first match that's at fault.
pub type BadContext = negative_context(Int) | backward_text(Span) | outside_text(Span)

BadContext is Shown {
  fn text(self) -> Text {
    match self {
      :negative_context(context) => "the context {context} is negative"
      :backward_text(span) => "the text {span} ends before it starts"
      :outside_text(span) => "the match {span} isn't wholly within the text"
    }
  }
}

// Widens each region by the context on both sides, as far as the text goes. Passages that reach the
// same edge of the text contain one another, so only the tightest of those is kept. If they're all
// the whole text, that's the first.
pub fn Regions.with_context(self, context: Int, text: Span) -> Regions<T> fails BadContext {
  claim terminates
  claim if context < 0 {
    fails :negative_context(given) and given == context
  } else if text.end < text.start {
    fails :backward_text(given) and given == text
  } else if @items.first_where(region => not is_in_text(region, text)) is some(stray) {
    fails :outside_text(span) and region_is_at(stray, span.start, span.end)
  } else {
    succeeds
  }

  claim if succeeds {
    every passage in result.items {
      passage.evidence is :with_context(matched)
        and has_member(@items, matched)
        and passage.start == passage_start(matched, context, text)
        and passage.end == passage_end(matched, context, text)
    }
  }

  claim if succeeds {
    every matched in @items {
      has_within(
        result.items,
        passage_start(matched, context, text),
        passage_end(matched, context, text),
      )
    }
  }

  // If no passage is cut off, none is dropped.
  claim if succeeds and all_have_room(@items, context, text) {
    result.items.size == @items.size
      and every at, passage in result.items { is_widened_from(passage, @items[at]) }
  }

  if context < 0 { fail BadContext.negative_context(context) }
  if text.end < text.start { fail BadContext.backward_text(text) }
  if @items.first_where(region => region.start < text.start or text.end < region.end)
      is some(stray) {
    fail BadContext.outside_text(stray.span())
  }

  var items = List<Region<T>>()
  for matched in @items {
    // Until it's cut off, a passage can reach past the ends of Int.
    start = Int(max(i128(matched.start) - context, text.start))
    end = Int(min(i128(matched.end) + context, text.end))

    // Starts and ends never fall, so two passages nest only if they share one of those.
    if items.last()?.start == start { continue }
    if items.last()?.end == end { _ = items.pop() }
    items.push(Region { start, end, evidence: Frozen.of(:with_context(matched)) })
  }

  Regions { items }
}

pub spec fn is_in_text<T: Owned>(region: Region<T>, text: Span) -> Bool {
  text.start <= region.start and region.end <= text.end
}

pub spec fn all_have_room<T: Owned>(regions: [Region<T>], context: Int, text: Span) -> Bool {
  every region in regions {
    text.start <= region.start - context and region.end + context <= text.end
  }
}

pub spec fn is_widened_from<T: Owned>(passage: Region<T>, matched: Region<T>) -> Bool {
  passage.evidence.value is :with_context(found) and identical(found, matched)
}

pub spec fn passage_start<T: Owned>(matched: Region<T>, context: Int, text: Span) -> Int {
  if matched.start - text.start < context { text.start } else { matched.start - context }
}

pub spec fn passage_end<T: Owned>(matched: Region<T>, context: Int, text: Span) -> Int {
  if text.end - matched.end < context { text.end } else { matched.end + context }
}
