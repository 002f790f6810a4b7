// The operations that limit the distance between a match's parts, or its length.

part of regions

// Why an operation refused its distance or its length, or why `at_least` refused its count.
pub type BadNumber = negative_distance(Int) | negative_length(Int) | count_below_one(Int)

BadNumber is Shown {
  fn text(self) -> Text {
    match self {
      :negative_distance(distance) => "the distance {distance} is negative"
      :negative_length(length) => "the length {length} is negative"
      :count_below_one(count) => "the count {count} is below 1"
    }
  }
}

// The matches of `followed_by` whose two parts are at most the distance apart. They're also the
// tightest of all the pairs that are that close, as proved.stet shows.
pub fn Regions.followed_within(self, seconds: Regions<T>, distance: Int) -> Regions<T>
    fails BadNumber {
  claim terminates
  claim if distance < 0 { fails :negative_distance(given) and given == distance } else { succeeds }
  claim if succeeds {
    keeps_exactly(
      @followed_by(seconds).items,
      result.items,
      region => has_close_parts(region, distance),
    )
  }

  if distance < 0 { fail BadNumber.negative_distance(distance) }
  @followed_by(seconds).keeping((_, region) => {
    region.evidence is :followed_by(first, second) and first.distance_to(second) <= distance
  })
}

// The matches of `both` whose two parts are at most the distance apart. These too are the tightest
// of all such pairs.
pub fn Regions.near_within(self, others: Regions<T>, distance: Int) -> Regions<T> fails BadNumber {
  claim terminates
  claim if distance < 0 { fails :negative_distance(given) and given == distance } else { succeeds }
  claim if succeeds {
    keeps_exactly(@both(others).items, result.items, region => has_close_parts(region, distance))
  }

  if distance < 0 { fail BadNumber.negative_distance(distance) }
  @both(others).keeping((_, region) => {
    region.evidence is :both(left, right) and left.distance_to(right) <= distance
  })
}

// The regions whose end minus start is at most the length, each with the evidence that it had.
pub fn Regions.no_longer_than(self, length: Int) -> Regions<T> fails BadNumber {
  claim terminates
  claim if length < 0 { fails :negative_length(given) and given == length } else { succeeds }
  claim if succeeds {
    keeps_exactly(@items, result.items, region => region.end - region.start <= length)
  }

  if length < 0 { fail BadNumber.negative_length(length) }
  @keeping((_, region) => region.length() <= length)
}

// The regions that `no_longer_than` leaves out, each with the evidence that it had.
pub fn Regions.longer_than(self, length: Int) -> Regions<T> fails BadNumber {
  claim terminates
  claim if length < 0 { fails :negative_length(given) and given == length } else { succeeds }
  claim if succeeds {
    keeps_exactly(@items, result.items, region => region.end - region.start > length)
  }

  if length < 0 { fail BadNumber.negative_length(length) }
  @keeping((_, region) => region.length() > length)
}

// Two positions can be too far apart for an Int to hold their difference.
fn Region.length(self) -> i128 { i128(@end) - i128(@start) }

fn Region.distance_to(self, other: Region<T>) -> i128 {
  max(i128(max(@start, other.start)) - i128(min(@end, other.end)), 0)
}

// What's kept is just the wanted regions of the whole, evidence and all.
pub spec fn keeps_exactly<T: Owned>(
  whole: [Region<T>],
  kept: [Region<T>],
  is_wanted: fn(Region<T>) -> Bool,
) -> Bool {
  (every region in kept { has_member(whole, region) and is_wanted(region) })
    and every region in whole {
      if is_wanted(region) { has_member(kept, region) }
    }
}

// Neither starts more than the distance after the other ends.
pub spec fn are_close<T: Owned>(one: Region<T>, other: Region<T>, distance: Int) -> Bool {
  other.start <= one.end + distance and one.start <= other.end + distance
}

pub spec fn has_close_parts<T: Owned>(region: Region<T>, distance: Int) -> Bool {
  region.evidence is :followed_by(a, b) | :both(a, b) and are_close(a, b, distance)
}
