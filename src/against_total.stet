// Checks counts against their season's total, which may have left them out. Every `tally` here is
// that total, with its gaps filled in.

import ./entry { Entry, pairs_in }
import ./figures { Figure, conflict, too_far }
import ./patches { Ground }
import ./survey { Percent, Survey }
import ./tally { Tally, can_all_be_taken }

// Some counts show at least `least` pairs, but the total has fewer on the ground that holds them.
pub data Shortfall { least: Int, cover: Tally }

// A count that's left out of the total still shows how many pairs there were. The figures that
// stand in for it may cover more ground, so they can only be found too low.
pub fn shortfall(found: Survey, tally: Tally, tolerance: Percent) -> Shortfall? {
  claim (result is not none) == is_above_total(found, tally, tolerance)

  shortfall_on(found.patch.ground, try found.least_pairs(), tally, tolerance)
}

// Where the total has only counts, they've been compared as layouts, so this is only for estimates.
pub fn group_shortfall(group: Tally, tally: Tally, tolerance: Percent) -> Shortfall? {
  claim (result is not none) == is_group_above_total(group, tally, tolerance)

  if not tally.overlapping(group.ground).any(entry => entry.basis is :filled(_)) { return none }
  shortfall_on(group.ground, group.total().pairs, tally, tolerance)
}

fn shortfall_on(ground: Ground, least: Size, tally: Tally, tolerance: Percent) -> Shortfall? {
  claim (result is not none) == falls_short(tally, ground, least, tolerance)

  around = tally.overlapping(ground)
  prove can_all_be_taken(around)
  cover = Tally.of(ground, around)
  allowed = figures.sum_of(cover)
  if not conflict(Figure { pairs: least, is_minimum: true }, allowed, tolerance) { return none }
  Shortfall { least, cover }
}

// Whether the total has full figures for all of some ground, and they're too few for `least`.
spec fn falls_short(tally: Tally, ground: Ground, least: Int, tolerance: Percent) -> Bool {
  around = tally.entries.filter(entry => entry.ground.has_any(ground))
  pairs = around.sum(entry => entry.estimate.pairs)
  least > pairs
    and too_far(least, pairs, tolerance)
    and (every piece in ground { around.any(entry => entry.ground.has(piece)) })
    and every entry in around { entry.basis is not :unadjusted | :least_pairs }
}

pub spec fn is_above_total(found: Survey, tally: Tally, tolerance: Percent) -> Bool {
  found.least_pairs() is some(least) and falls_short(tally, found.patch.ground, least, tolerance)
}

pub spec fn is_group_above_total(group: Tally, tally: Tally, tolerance: Percent) -> Bool {
  around = tally.entries.filter(entry => entry.ground.has_any(group.ground))
  around.any(entry => entry.basis is :filled(_))
    and falls_short(
      tally,
      group.ground,
      group.entries.sum(entry => entry.estimate.pairs),
      tolerance,
    )
}

// A patch was counted at `pairs`, but the total has more on ground that's inside it.
pub data Surplus { pairs: Int, inside: List<Entry> }

// Counts inside the patch have been checked as its parts, so this is only for estimates.
pub fn surplus(found: Survey, tally: Tally, tolerance: Percent) -> Surplus? {
  claim (result is not none) == is_below_total(found, tally, tolerance)

  own = Figure { pairs: try found.at_peak?.estimate.pairs }
  inside = tally.inside(found.patch.ground)
  if not inside.any(entry => entry.basis is :filled(_)) { return none }
  sum = Figure { pairs: pairs_in(inside).pairs, is_minimum: true }
  if not conflict(own, sum, tolerance) { return none }
  Surplus { pairs: own.pairs, inside }
}

// Whether the total has far more pairs inside a patch, some of them estimated, than it was counted
// at.
pub spec fn is_below_total(found: Survey, tally: Tally, tolerance: Percent) -> Bool {
  around = tally.entries.filter(entry => entry.ground.has_any(found.patch.ground))
  inside = around.filter(entry => found.patch.ground.has_all(entry.ground))
  pairs = inside.sum(entry => entry.estimate.pairs)
  found.at_peak?.estimate is some(own)
    and own.pairs < pairs
    and too_far(own.pairs, pairs, tolerance)
    and inside.any(entry => entry.basis is :filled(_))
}

pub spec fn belies_total(found: Survey, tally: Tally, tolerance: Percent) -> Bool {
  is_above_total(found, tally, tolerance) or is_below_total(found, tally, tolerance)
}
