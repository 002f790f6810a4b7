// Laws about several calls. This file is only here for its proofs, and users can't import it.
import ./regions { Region, Regions, has_at }

// Each region of the whole is in exactly one part, and the parts have no others.
pub spec fn splits(whole: [Region<Int>], one: [Region<Int>], other: [Region<Int>]) -> Bool {
  (every region in whole {
    has_at(one, region.start, region.end) != has_at(other, region.start, region.end)
  })
    and (every region in one { has_at(whole, region.start, region.end) })
    and every region in other { has_at(whole, region.start, region.end) }
}

pub proof fn containing_splits(a: Regions<Int>, b: Regions<Int>) {
  claim splits(a.items, a.containing(b).items, a.not_containing(b).items)
}

pub proof fn inside_splits(a: Regions<Int>, b: Regions<Int>) {
  claim splits(a.items, a.inside(b).items, a.not_inside(b).items)
}
