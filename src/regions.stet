// Finds the smallest regions of ground whose borders cut through no patch.

import graph
import ./entry { Entry }
import ./patches { Ground, Piece }

// Numbers each piece of the entries' ground by its region.
pub fn number(entries: [Entry]) -> Map<Piece, Size> {
  claim every entry in entries { is_in_one_region(entry, result) }

  // No region could be divided without cutting through a patch.
  claim every ground: Ground {
    if cuts_none(ground, entries) { is_whole_regions(ground, result) }
  }

  (links, first_holder) = link(entries)
  roots = links.labels(entries.size)
  var regions = Map<Piece, Size>()
  for piece, holder in first_holder {
    invariant every other: Piece {
      regions.get(other)
        == if first_holder.get(other) is some(at) and not _rest.has(other) {
          roots[at]
        } else {
          none
        }
    }

    regions[piece] = roots[holder]
  }

  regions
}

pub fn region_of(entry: Entry, numbers: Map<Piece, Size>) -> Size? {
  claim if is_in_one_region(entry, numbers) {
    every piece in entry.ground { numbers.get(piece) == result }
  }

  for piece in entry.ground { return numbers.get(piece) }
  none
}

// Joins each entry to the first that has any of its pieces.
fn link(entries: [Entry]) -> (graph.UnionFind, Map<Piece, Size>) {
  claim are_holders(result.1, entries)
  claim every at in 0..entries.size {
    every piece in entries[at].ground { is_linked(at, piece, result.0, result.1) }
  }

  claim every ground: Ground {
    if cuts_none(ground, entries) { keeps_sides(result.0, entries, ground) }
  }

  var links = graph.UnionFind.new(), first_holder = Map<Piece, Size>()
  for at, entry in entries {
    invariant are_holders(first_holder, entries)
    invariant every done in 0..at {
      every piece in entries[done].ground { is_linked(done, piece, links, first_holder) }
    }

    for piece in entry.ground {
      invariant are_holders(first_holder, entries)
      invariant every done in 0..at {
        every other in entries[done].ground { is_linked(done, other, links, first_holder) }
      }

      invariant every other in entry.ground {
        _rest.has(other) or is_linked(at, other, links, first_holder)
      }

      invariant every ground: Ground {
        if cuts_none(ground, entries) { keeps_sides(links, entries, ground) }
      }

      _ = links.union(at, first_holder.get_or_insert(piece, at))
    }
  }

  (links, first_holder)
}

spec fn are_holders(holders: Map<Piece, Size>, entries: [Entry]) -> Bool {
  every piece, at in holders { at < entries.size and entries[at].ground.has(piece) }
}

spec fn is_linked(
  at: Int,
  piece: Piece,
  links: graph.UnionFind,
  holders: Map<Piece, Size>,
) -> Bool {
  holders.get(piece) is some(holder) and links.smallest_in_set(holder) == links.smallest_in_set(at)
}

// Whether the entries that are linked are all in the ground, or all outside it.
spec fn keeps_sides(links: graph.UnionFind, entries: [Entry], ground: Ground) -> Bool {
  every a in 0..entries.size {
    every b in 0..entries.size {
      links.smallest_in_set(a) != links.smallest_in_set(b)
        or ground.has_any(entries[a].ground) == ground.has_any(entries[b].ground)
    }
  }
}

pub spec fn is_in_one_region(entry: Entry, regions: Map<Piece, Size>) -> Bool {
  every a in entry.ground {
    regions.has(a) and every b in entry.ground { regions.get(a) == regions.get(b) }
  }
}

// Whether each entry is wholly in the ground, or wholly outside it.
pub spec fn cuts_none(ground: Ground, entries: [Entry]) -> Bool {
  every entry in entries {
    ground.has_all(entry.ground) or not ground.has_any(entry.ground)
  }
}

pub spec fn is_whole_regions(ground: Ground, regions: Map<Piece, Size>) -> Bool {
  every a, region in regions {
    every b, other in regions { region != other or ground.has(a) == ground.has(b) }
  }
}
