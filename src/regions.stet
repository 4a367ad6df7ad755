// Finds the smallest regions of ground whose borders cut through no patch.

import graph
import ./patches { Ground, Piece }

// Numbers each piece of some patches by its region. Each patch is given as its ground.
pub fn number(patches: [Ground]) -> Map<Piece, Size> {
  claim every patch in patches { is_in_one_region(patch, result) }

  // No region could be divided without cutting through a patch.
  claim every ground: Ground {
    if cuts_none(ground, patches) { is_whole_regions(ground, result) }
  }

  (links, first_holder) = link(patches)
  roots = links.labels(patches.size)
  var regions = Map<Piece, Size>()
  for piece, holder in first_holder {
    invariant every other: Piece {
      regions.get(other)
        == if first_holder.get(other) is some(at) and not _rest.has(other) {
          roots[at]
        } else {
          none
        }
    }

    regions[piece] = roots[holder]
  }

  regions
}

pub fn region_of(patch: Ground, numbers: Map<Piece, Size>) -> Size? {
  claim if is_in_one_region(patch, numbers) {
    every piece in patch { numbers.get(piece) == result }
  }

  for piece in patch { return numbers.get(piece) }
  none
}

// Joins each patch to the first that has any of its pieces.
fn link(patches: [Ground]) -> (graph.UnionFind, Map<Piece, Size>) {
  claim are_holders(result.1, patches)
  claim every at in 0..patches.size {
    every piece in patches[at] { is_linked(at, piece, result.0, result.1) }
  }

  claim every ground: Ground {
    if cuts_none(ground, patches) { keeps_sides(result.0, patches, ground) }
  }

  var links = graph.UnionFind.new(), first_holder = Map<Piece, Size>()
  for at, patch in patches {
    invariant are_holders(first_holder, patches)
    invariant every done in 0..at {
      every piece in patches[done] { is_linked(done, piece, links, first_holder) }
    }

    for piece in patch {
      invariant are_holders(first_holder, patches)
      invariant every done in 0..at {
        every other in patches[done] { is_linked(done, other, links, first_holder) }
      }

      invariant every other in patch {
        _rest.has(other) or is_linked(at, other, links, first_holder)
      }

      invariant every ground: Ground {
        if cuts_none(ground, patches) { keeps_sides(links, patches, ground) }
      }

      _ = links.union(at, first_holder.get_or_insert(piece, at))
    }
  }

  (links, first_holder)
}

spec fn are_holders(holders: Map<Piece, Size>, patches: [Ground]) -> Bool {
  every piece, at in holders { at < patches.size and patches[at].has(piece) }
}

spec fn is_linked(
  at: Int,
  piece: Piece,
  links: graph.UnionFind,
  holders: Map<Piece, Size>,
) -> Bool {
  holders.get(piece) is some(holder) and links.smallest_in_set(holder) == links.smallest_in_set(at)
}

// Whether the patches that are linked are all in the ground, or all outside it.
spec fn keeps_sides(links: graph.UnionFind, patches: [Ground], ground: Ground) -> Bool {
  every a in 0..patches.size {
    every b in 0..patches.size {
      links.smallest_in_set(a) != links.smallest_in_set(b)
        or ground.has_any(patches[a]) == ground.has_any(patches[b])
    }
  }
}

pub spec fn is_in_one_region(patch: Ground, regions: Map<Piece, Size>) -> Bool {
  every a in patch {
    regions.has(a) and every b in patch { regions.get(a) == regions.get(b) }
  }
}

// Whether each patch is wholly in the ground, or wholly outside it.
pub spec fn cuts_none(ground: Ground, patches: [Ground]) -> Bool {
  every patch in patches { ground.has_all(patch) or not ground.has_any(patch) }
}

pub spec fn is_whole_regions(ground: Ground, regions: Map<Piece, Size>) -> Bool {
  every a, region in regions {
    every b, other in regions { region != other or ground.has(a) == ground.has(b) }
  }
}
