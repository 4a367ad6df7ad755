// Lines up two seasons' counts on the same ground, however the boundaries changed between them.

import ./entry { Entry, ground_of, holds, is_among, pairs_in }
import ./estimate { Estimate }
import ./patches { Ground, Piece }
import ./regions { is_in_one_region, is_whole_regions, region_of }
import ./tally { Tally }

// Patches from two seasons that are linked by the ground that they share. Either side may be empty.
pub type Block {
  pub readonly ours: List<Entry>,
  pub readonly theirs: List<Entry>,
  is_counted_in_both: Bool,
}
  claim are_counted(@ours) and are_counted(@theirs)
  claim if @is_counted_in_both { is_same_ground(@ours, @theirs) }

spec fn is_same_ground(ours: [Entry], theirs: [Entry]) -> Bool {
  every piece: Piece { holds(ours, piece) == holds(theirs, piece) }
}

// Whether these were really counted and scaled to the peak, with no ground in two of them.
spec fn are_counted(entries: [Entry]) -> Bool {
  (every entry in entries { entry.basis is :adjusted(_) })
    and every piece: Piece { entries.count(entry => entry.ground.has(piece)) <= 1 }
}

pub spec fn are_from(entries: [Entry], tally: Tally) -> Bool {
  every entry in entries { is_among(entry, tally.entries) }
}

// Whether both seasons' adjusted counts cover this ground exactly.
pub spec fn is_comparable(ground: Ground, ours: Tally, theirs: Tally) -> Bool {
  is_tiled(ground, ours.adjusted()) and is_tiled(ground, theirs.adjusted())
}

spec fn is_tiled(ground: Ground, entries: [Entry]) -> Bool {
  (every entry in entries {
    ground.has_all(entry.ground) or not ground.has_any(entry.ground)
  }) and every piece in ground { holds(entries, piece) }
}

// Sorts two seasons' adjusted counts into the smallest blocks that don't cut through a patch.
pub fn blocks(ours: Tally, theirs: Tally) -> List<Block> {
  claim every block in result {
    are_from(block.ours, ours) and are_from(block.theirs, theirs)
  }

  claim every piece: Piece { result.count(block => holds(block.ours, piece)) <= 1 }
  claim every ground: Ground {
    if is_comparable(ground, ours, theirs) {
      every piece in ground {
        any block in result { block.is_counted_in_both and holds(block.ours, piece) }
      }
    }
  }

  (our_side, their_side) = (ours.adjusted(), theirs.adjusted())
  prove are_counted(our_side) and are_counted(their_side)
  prove are_from(our_side, ours) and are_from(their_side, theirs)
  numbers =
    regions.number(our_side.map(entry => entry.ground) + their_side.map(entry => entry.ground))
  found = Set.of(numbers.values()).keys()
  prove every _, region in numbers { found.has(region) }
  made = blocks_for(found, our_side, their_side, numbers)
  prove every block in made {
    are_from(block.ours, ours) and are_from(block.theirs, theirs)
  }

  prove every piece: Piece { made.count(block => holds(block.ours, piece)) <= 1 } by {
    is_held_once(piece, made, found, our_side, their_side, numbers)
  }

  prove every ground: Ground {
    if is_comparable(ground, ours, theirs) {
      every piece in ground {
        any block in made { block.is_counted_in_both and holds(block.ours, piece) }
      }
    }
  } by {
    prove every piece in ground {
      any block in made { block.is_counted_in_both and holds(block.ours, piece) }
    } by {
      if found.find(numbers[piece]) is some(at) {
        is_compared(piece, ground, made[at], found[at], our_side, their_side, numbers)
      }
    }
  }

  made
}

proof fn is_held_once(
  piece: Piece,
  made: [Block],
  found: [Size],
  ours: [Entry],
  theirs: [Entry],
  numbers: Map<Piece, Size>,
) {
  require found.all_distinct(region => region), made.size == found.size
  require every at in 0..found.size { is_block_of(made[at], found[at], ours, theirs, numbers) }
  claim made.count(block => holds(block.ours, piece)) <= 1

  prove every at in 0..found.size {
    not holds(made[at].ours, piece) or numbers.get(piece) == found[at]
  }
}

proof fn is_compared(
  piece: Piece,
  ground: Ground,
  block: Block,
  region: Size,
  ours: [Entry],
  theirs: [Entry],
  numbers: Map<Piece, Size>,
) {
  require ground.has(piece), numbers.get(piece) == region, is_whole_regions(ground, numbers)
  require is_tiled(ground, ours),
    is_tiled(ground, theirs),
    is_block_of(block, region, ours, theirs, numbers)
  claim block.is_counted_in_both and holds(block.ours, piece)
}

fn blocks_for(
  found: [Size],
  ours: [Entry],
  theirs: [Entry],
  numbers: Map<Piece, Size>,
) -> List<Block> {
  proved require are_counted(ours), every entry in ours { is_in_one_region(entry.ground, numbers) }
  proved require are_counted(theirs),
    every entry in theirs { is_in_one_region(entry.ground, numbers) }
  claim result.size == found.size
  claim every at in 0..found.size { is_block_of(result[at], found[at], ours, theirs, numbers) }

  (our_ground, their_ground) = (ground_of(ours), ground_of(theirs))
  (our_shares, their_shares) = (by_region(ours, numbers), by_region(theirs, numbers))
  var made = List<Block>()
  for at, region in found {
    invariant made.size == at

    (here, there) = (our_shares.get(region) else [], their_shares.get(region) else [])
    is_counted_in_both = is_within(here, their_ground) and is_within(there, our_ground)
    prove if is_counted_in_both { is_same_ground(here, there) }
    block = Block { ours: here, theirs: there, is_counted_in_both }
    prove is_block_of(block, region, ours, theirs, numbers)
    made.push(block)
  }

  made
}

fn is_within(entries: [Entry], ground: Ground) -> Bool {
  claim if result {
    every piece: Piece { not holds(entries, piece) or ground.has(piece) }
  }

  claim result or any piece: Piece { holds(entries, piece) and not ground.has(piece) }

  entries.all(entry => ground.has_all(entry.ground))
}

spec fn is_block_of(
  block: Block,
  region: Size,
  ours: [Entry],
  theirs: [Entry],
  numbers: Map<Piece, Size>,
) -> Bool {
  is_share(block.ours, region, ours, numbers)
    and is_share(block.theirs, region, theirs, numbers)
    and block.is_counted_in_both == every piece: Piece {
      numbers.get(piece) != region or holds(ours, piece) == holds(theirs, piece)
    }
}

// Whether `share` is the part of one season's `side` that's in a region.
spec fn is_share(share: [Entry], region: Size, side: [Entry], numbers: Map<Piece, Size>) -> Bool {
  are_counted(share) and (every entry in share { is_among(entry, side) }) and every piece: Piece {
    holds(share, piece) == (holds(side, piece) and numbers.get(piece) == region)
  }
}

fn by_region(side: [Entry], numbers: Map<Piece, Size>) -> Map<Size?, List<Entry>> {
  proved require are_counted(side), every entry in side { is_in_one_region(entry.ground, numbers) }
  claim every region: Size { is_share(result.get(region) else [], region, side, numbers) }

  side.group_by(entry => region_of(entry.ground, numbers))
}

// Equivalent ground in two seasons.
pub type Match { pub readonly ours: List<Entry>, pub readonly theirs: List<Entry> }
  // The two sides cover the very same ground.
  claim is_same_ground(@ours, @theirs)
  // Both sides were really counted, and scaled to their peaks.
  claim are_counted(@ours) and are_counted(@theirs)

pub fn matches(blocks: [Block]) -> List<Match> {
  claim every one in result {
    any block in blocks { one.is_from(block) }
  }

  claim every block in blocks {
    not block.is_counted_in_both or any one in result { one.is_from(block) }
  }

  claim every piece: Piece {
    result.count(one => holds(one.ours, piece)) <= blocks.count(block => holds(block.ours, piece))
  }

  var matched = List<Match>()
  for at, block in blocks {
    invariant every piece: Piece {
      matched.count(one => holds(one.ours, piece))
        <= blocks[..at].count(done => holds(done.ours, piece))
    }

    if block.is_counted_in_both {
      matched.push(Match { ours: block.ours, theirs: block.theirs })
    }
  }

  matched
}

spec fn Match.is_from(self, block: Block) -> Bool {
  identical(@ours, block.ours) and identical(@theirs, block.theirs)
}

// Whether these matches have no ground twice, and have all the ground on which the two tallies can
// be compared.
pub spec fn line_up(matched: [Match], ours: Tally, theirs: Tally) -> Bool {
  (every piece: Piece { matched.count(one => holds(one.ours, piece)) <= 1 })
    and every ground: Ground {
      not is_comparable(ground, ours, theirs) or every piece in ground {
        any one in matched { holds(one.ours, piece) }
      }
    }
}

pub fn equivalent_ground(ours: Tally, theirs: Tally) -> List<Match> {
  claim line_up(result, ours, theirs)
  claim every one in result { are_from(one.ours, ours) and are_from(one.theirs, theirs) }

  matches(blocks(ours, theirs))
}

// Matches up entries that may overlap, of which each season's are in order of preference. One that
// reaches beyond the other season's can't be matched, so it makes way for the patches inside it.
pub fn match_overlapping(ours: [Entry], theirs: [Entry]) -> List<Match> {
  claim every one in result { are_among(one.ours, ours) and are_among(one.theirs, theirs) }
  claim every piece: Piece { result.count(one => holds(one.ours, piece)) <= 1 }

  var here = copy ours, there = copy theirs
  loop {
    invariant are_among(here, ours) and are_among(there, theirs)

    shared = ground_of(here).intersection(ground_of(there))
    if is_within(here, shared) and is_within(there, shared) {
      return equivalent_ground(Tally.of(shared, here), Tally.of(shared, there))
    }

    here.retain(entry => shared.has_all(entry.ground))
    there.retain(entry => shared.has_all(entry.ground))
  }
}

spec fn are_among(entries: [Entry], offered: [Entry]) -> Bool {
  every entry in entries { is_among(entry, offered) }
}

// The pairs on all of the matched ground, in our season and in theirs.
pub fn totals(matched: [Match]) -> (Estimate, Estimate) {
  claim result.0.pairs == matched.flat_map(one => one.ours).sum(entry => entry.estimate.pairs)
  claim result.1.pairs == matched.flat_map(one => one.theirs).sum(entry => entry.estimate.pairs)

  (pairs_in(matched.flat_map(one => one.ours)), pairs_in(matched.flat_map(one => one.theirs)))
}

// A later figure as a multiple of an earlier one, with its 95% range.
pub data Change { ratio: F64, range: (F64, F64)? }

// There's no ratio to ground that was empty, and no range for ground that has become so.
pub fn change(before: Estimate, after: Estimate) -> Change? {
  if before.pairs <= 0 { return none }
  if after.pairs <= 0 { return Change { ratio: 0.0, range: none } }
  ratio = F64(after.pairs) / F64(before.pairs)
  factor = estimate.range_factor(before.relative_variance() + after.relative_variance())
  Change { ratio, range: (ratio / factor, ratio * factor) }
}
