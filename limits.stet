// The operations that limit a match's length.

part of regions

// The regions whose end minus start is at most the length, each with the evidence that it had.
pub fn Regions.no_longer_than(self, length: Int) -> Regions<T> fails BadNumber {
  claim terminates
  claim if length < 0 { fails :negative_length(given) and given == length } else { succeeds }
  claim if succeeds {
    keeps_exactly(@items, result.items, region => region.end - region.start <= length)
  }

  if length < 0 { fail BadNumber.negative_length(length) }
  @keeping(region => region.length() <= length)
}

// The regions that `no_longer_than` leaves out, each with the evidence that it had.
pub fn Regions.longer_than(self, length: Int) -> Regions<T> fails BadNumber {
  claim terminates
  claim if length < 0 { fails :negative_length(given) and given == length } else { succeeds }
  claim if succeeds {
    keeps_exactly(@items, result.items, region => region.end - region.start > length)
  }

  if length < 0 { fail BadNumber.negative_length(length) }
  @keeping(region => region.length() > length)
}

// Two positions can be too far apart for an Int to hold their difference.
fn Region.length(self) -> i128 { i128(@end) - i128(@start) }

fn Regions.keeping(self, is_wanted: pure fn(Region<T>) -> Bool) -> Regions<T> {
  Regions { items: @items.filter(is_wanted) }
}

// What's kept is just the wanted regions of the whole, evidence and all.
pub spec fn keeps_exactly<T: Owned>(
  whole: [Region<T>],
  kept: [Region<T>],
  is_wanted: fn(Region<T>) -> Bool,
) -> Bool {
  (every region in kept { lists(whole, region) and is_wanted(region) }) and every region in whole {
    if is_wanted(region) { lists(kept, region) }
  }
}
