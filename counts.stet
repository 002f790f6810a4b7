// The operation that counts the regions of one list.

part of regions

// Some regions that come one after another in a list. Neighboring runs share a block of that list,
// so a long run costs no more to make than a short one.
pub type Run<T: Owned> { block: Frozen<List<Region<T>>>, from: Size, to: Size }
  claim @from < @to <= @block.size

// Without this, other packages couldn't compare any regions. It compares whole blocks. An `equals`
// of our own could compare just the runs, but then no region could be a key.
Run is Equal

// The regions in their list's order, each with the evidence that it had.
pub fn Run.regions(self) -> [Region<T>] { @block[@from..@to] }

// The tightest regions that cover `count` different regions of this list. Those may overlap or be
// empty.
pub fn Regions.at_least(self, count: Int) -> Regions<T> fails BadNumber {
  claim terminates
  claim if count < 1 { fails :count_below_one(given) and given == count } else { succeeds }
  claim if succeeds { result.items.size == max(@items.size - count + 1, 0) }
  claim if succeeds {
    every first, region in result.items { has_run(region, @items, first, count) }
  }

  if count < 1 { fail BadNumber.count_below_one(count) }

  // Starts and ends both rise, so the matches are just the runs of `count` regions in a row.
  var items = List<Region<T>>()
  while count <= @items.size - items.size {
    invariant items.size <= max(@items.size - count + 1, 0)
    invariant every first, region in items { has_run(region, @items, first, count) }
    decreases @items.size - items.size

    // A block serves up to `count` matches, so no region is copied more than twice. If they all
    // shared one, each would keep the whole list alive, and `==` would read all of it for each.
    offset = items.size
    block = Frozen.of(copy @items[offset..].first_items(2 * count - 1))
    for from in 0..block.size - count + 1 {
      invariant items.size == offset + from
      invariant every first, region in items { has_run(region, @items, first, count) }

      to = from + count
      evidence = Frozen.of(Evidence.at_least(Run { block, from, to }))
      items.push(Region { start: block[from].start, end: block[to - 1].end, evidence })
    }
  }

  Regions { items }
}

// The region's evidence is just `count` regions of the list, from the index `first` on.
pub spec fn has_run<T: Owned>(
  region: Region<T>,
  list: [Region<T>],
  first: Int,
  count: Int,
) -> Bool {
  0 <= first <= first + count <= list.size
    and region.evidence is :at_least(run)
    and identical(run.regions(), list[first..first + count])
}
