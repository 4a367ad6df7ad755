// Lines up two seasons' counts on the same ground, however the boundaries changed between them.

import ./estimate { Estimate }
import ./patches { Ground, Piece }
import ./regions
import ./tally { Entry, Tally }

// Patches from two seasons that are linked by the ground that they share. Either side may be empty.
pub data Block { ours: List<Entry> = [], theirs: List<Entry> = [] }

// Sorts two seasons' adjusted counts into the smallest blocks that don't cut through a patch.
pub fn blocks(ours: Tally, theirs: Tally) -> List<Block> {
  our_entries = ours.adjusted()
  entries = our_entries + theirs.adjusted()
  numbers = regions.number(entries)
  var by_root = Map<Int, Block>()
  for at, entry in entries {
    edit block = by_root.get_or_insert(numbers[entry.ground.keys()[0]], Block {})
    if at < our_entries.size { block.ours.push(entry) } else { block.theirs.push(entry) }
  }

  by_root.values()
}

pub fn ground_of(entries: [Entry]) -> Ground {
  claim every piece: Piece {
    result.has(piece) == entries.any(entry => entry.ground.has(piece))
  }

  var ground = Set<Piece>()
  for entry in entries { ground.add_all(entry.ground) }
  ground
}

pub fn pairs_in(entries: [Entry]) -> Estimate { estimate.sum(entries.map(entry => entry.estimate)) }

// Equivalent ground in two seasons.
pub type Match { pub readonly ours: List<Entry>, pub readonly theirs: List<Entry> }
  // The two sides cover the very same ground.
  claim every piece: Piece {
    @ours.any(entry => entry.ground.has(piece)) == @theirs.any(entry => entry.ground.has(piece))
  }
  // Both sides were really counted, and scaled to their peaks.
  claim every entry in @ours { entry.basis is :adjusted }
  claim every entry in @theirs { entry.basis is :adjusted }

fn Block.as_match(self) -> Match? {
  if not (@ours + @theirs).all(entry => entry.basis is :adjusted) { return none }
  if ground_of(@ours) != ground_of(@theirs) { return none }
  Match { ours: @ours, theirs: @theirs }
}

pub fn matches(blocks: [Block]) -> List<Match> { blocks.filter_map(block => block.as_match()) }

// The pairs on all of the matched ground, in our season and in theirs.
pub fn totals(matched: [Match]) -> (Estimate, Estimate) {
  (pairs_in(matched.flat_map(one => one.ours)), pairs_in(matched.flat_map(one => one.theirs)))
}

// A later figure as a multiple of an earlier one, with its 95% range.
pub data Change { ratio: F64, range: (F64, F64)? }

// There's no ratio to ground that was empty, and no range for ground that has become so.
pub fn change(before: Estimate, after: Estimate) -> Change? {
  if before.pairs <= 0 { return none }
  if after.pairs <= 0 { return Change { ratio: 0.0, range: none } }
  ratio = F64(after.pairs) / F64(before.pairs)
  factor = estimate.range_factor(before.relative_variance() + after.relative_variance())
  Change { ratio, range: (ratio / factor, ratio * factor) }
}
