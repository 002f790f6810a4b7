// The walk that gathers the original stretches from a match's evidence.

part of regions

// Copies of the original stretches that produced this match, in the order that the query names
// their lists. One that played two parts is given twice, so the list doubles with each step of a
// query that uses the last step's result twice.
pub fn Region.stretches<T: Owned + Copy>(self) -> List<Stretch<T>> {
  claim terminates
  claim identical(result, leaves(self))

  // A query that's built in a loop can be too deep to recurse over.
  var found = List<Stretch<T>>(), pending: List<Region<T>> = [self]
  while pending.pop() is some(region) {
    invariant identical(found + stacked_leaves(pending), leaves(self))
    decreases pending.sum(each => node_count(each))

    match region.evidence {
      :marked(stretch) => found.push(stretch)
      :containing(a, b) | :inside(a, b) | :followed_by(a, b) | :both(a, b) => {
        pending.push(b)
        pending.push(a)
      }
      :at_least(run) => {
        spec below = pending
        for at, counted in reverse run.regions() {
          invariant identical(
            stacked_leaves(pending),
            run.regions()[at..].flat_map(each => leaves(each)) + stacked_leaves(below),
          )
          invariant pending.sum(each => node_count(each))
            == below.sum(each => node_count(each))
              + run.regions()[at..].sum(each => node_count(each))

          pending.push(counted)
        }
      }
      :with_context(matched) => pending.push(matched)
    }
  }

  found
}

// The stretches at the leaves of the region's evidence, from left to right.
pub spec fn leaves<T: Owned>(region: Region<T>) -> [Stretch<T>] {
  match region.evidence {
    :marked(stretch) => [stretch]
    :containing(a, b) | :inside(a, b) | :followed_by(a, b) | :both(a, b) => leaves(a) + leaves(b)
    :at_least(run) => run.regions().flat_map(each => leaves(each))
    :with_context(matched) => leaves(matched)
  }
}

// The leaves that the walk has yet to reach, from the top of its stack down.
spec fn stacked_leaves<T: Owned>(stack: [Region<T>]) -> [Stretch<T>] {
  top = stack.last() else return []
  leaves(top) + stacked_leaves(stack[..stack.size - 1])
}

// The size of the region's evidence, by which the walk is proved to end.
spec fn node_count<T: Owned>(region: Region<T>) -> Int {
  claim result > 0

  match region.evidence {
    :marked(_) => 1
    :containing(a, b) | :inside(a, b) | :followed_by(a, b) | :both(a, b) =>
      1 + node_count(a) + node_count(b)
    :at_least(run) => 1 + run.regions().sum(each => node_count(each))
    :with_context(matched) => 1 + node_count(matched)
  }
}
