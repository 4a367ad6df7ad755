// Finds the counts of the same ground that disagree beyond the tolerance.

import time
import ./against_total {
  Shortfall, Surplus, belies_total, is_above_total, is_below_total, is_group_above_total,
}
import ./crossing { Layouts }
import ./figures { Figure, conflict, too_far }
import ./leftover
import ./merged { Breakdown }
import ./patches { Ground, Piece }
import ./survey { Percent, Reading, Survey }
import ./tally { Tally }

// What two repeat counts say. On the same day they're compared as they were recorded, which needs
// no plots. On different days they're compared at the peak, so that lost nests aren't a fault.
pub data Repeat { first: (time.Date, Figure), second: (time.Date, Figure) }

fn compared(a: Reading, b: Reading) -> Repeat? {
  is_same_day = a.count.date == b.count.date
  Repeat {
    first: (a.count.date, try figure_of(a, is_same_day)),
    second: (b.count.date, try figure_of(b, is_same_day)),
  }
}

fn figure_of(reading: Reading, as_recorded: Bool) -> Figure? {
  match reading.adjustment {
    :rejected(_) => none
    :adjusted(pairs, _) => Figure { pairs: if as_recorded { reading.count.nests } else { pairs } }
    :unadjusted(_) => Figure { pairs: reading.count.nests, is_minimum: not as_recorded }
  }
}

fn Repeat.gap(self) -> F64 { figures.gap(@first.1, @second.1) }

spec fn disagree(a: Reading, b: Reading, tolerance: Percent) -> Bool {
  if a.adjustment is :rejected(_) or b.adjustment is :rejected(_) { return false }
  if a.count.date == b.count.date { return too_far(a.count.nests, b.count.nests, tolerance) }
  is_too_low(a, b, tolerance) or is_too_low(b, a, tolerance)
}

// Whether a's pairs at the peak are too far below b's, or else below the nests that b saw.
spec fn is_too_low(a: Reading, b: Reading, tolerance: Percent) -> Bool {
  other = if b.adjustment is :adjusted(pairs, _) { pairs } else { b.count.nests }
  a.adjustment is :adjusted(own, _) and own < other and too_far(own, other, tolerance)
}

spec fn any_disagree(readings: [Reading], tolerance: Percent) -> Bool {
  any later in 0..readings.size {
    any earlier in 0..later { disagree(readings[earlier], readings[later], tolerance) }
  }
}

// The patches that have these pieces and no others.
spec fn names_for(pieces: [Piece], surveys: [Survey]) -> [Survey] {
  surveys.filter(found => found.pieces() == pieces)
}

// Whether any two of these patches' counts disagree, whichever names they're under.
spec fn any_disagree_in(names: [Survey], tolerance: Percent) -> Bool {
  any a in names {
    any b in names {
      any first in a.readings {
        any second in b.readings { disagree(first, second, tolerance) }
      }
    }
  }
}

// Returns the two of some counts that are furthest apart, if any two disagree.
fn worst_repeat(readings: [Reading], tolerance: Percent) -> Repeat? {
  claim (result is not none) == any_disagree(readings, tolerance)

  var worst: Repeat? = none
  for later in 0..readings.size {
    spec was_none = worst is none
    for earlier in 0..later {
      invariant (worst is none)
        == (was_none and every other in 0..earlier {
          not disagree(readings[other], readings[later], tolerance)
        })

      repeat = compared(readings[earlier], readings[later]) else continue
      if not conflict(repeat.first.1, repeat.second.1, tolerance) { continue }
      if worst is some(known) and known.gap() >= repeat.gap() { continue }
      worst = repeat
    }
  }

  worst
}

pub type Reason =
  | repeats(Repeat)
  | parts(Breakdown)  // A patch disagrees with the patches inside it.
  // It's the first of some patches that have far more than others on the same ground.
  | layouts(Layouts)
  | total(Shortfall)
  | estimates(Surplus)
  // It's the first of some left-out patches that together have far more than the total.
  | group(Tally, Shortfall)

pub data Recount { patch: Text, reason: Reason }

// Whether the list has every patch that should be counted again, and no other.
pub spec fn are_exact(
  recounts: [Recount],
  surveys: [Survey],
  tally: Tally,
  tolerance: Percent,
) -> Bool {
  (every recount in recounts {
    any found in surveys { is_due(recount, found, surveys, tally, tolerance) }
  })
    and (every found in surveys {
      not must_recount(found, surveys, tolerance) or is_listed(found, recounts)
    })
    and are_repeats_listed(surveys, recounts, tolerance)
    and every found in surveys {
      not belies_total(found, tally, tolerance)
        or is_all_listed(found.patch.ground, surveys, recounts)
    }
}

spec fn is_due(
  recount: Recount,
  found: Survey,
  surveys: [Survey],
  tally: Tally,
  tolerance: Percent,
) -> Bool {
  recount.patch == found.patch.name and match recount.reason {
    :repeats(_) => any_disagree_in(names_for(found.pieces(), surveys), tolerance)
    :parts(breakdown) => breakdown.is_justified(found, surveys, tolerance)
    :layouts(layouts) => layouts.is_justified(surveys, tolerance) and is_higher(found, layouts)
    :total(_) => is_above_total(found, tally, tolerance)
    :estimates(_) => is_below_total(found, tally, tolerance)
    :group(group, _) => {
      leftover.is_group(group, surveys)
        and is_group_above_total(group, tally, tolerance)
        and group.entries.any(entry => entry.name == found.patch.name)
    }
  }
}

spec fn is_higher(found: Survey, layouts: Layouts) -> Bool {
  any entry in layouts.higher.entries { entry.name == found.patch.name }
}

spec fn must_recount(found: Survey, surveys: [Survey], tolerance: Percent) -> Bool {
  any_disagree(found.readings, tolerance) or merged.is_contradicted(found, surveys, tolerance)
}

spec fn is_listed(found: Survey, recounts: [Recount]) -> Bool {
  recounts.any(recount => recount.patch == found.patch.name)
}

// Whether ground whose counts disagree is listed under one of its names.
spec fn are_repeats_listed(surveys: [Survey], recounts: [Recount], tolerance: Percent) -> Bool {
  every found in surveys {
    is_listed_if_disagreeing(names_for(found.pieces(), surveys), recounts, tolerance)
  }
}

spec fn is_listed_if_disagreeing(names: [Survey], recounts: [Recount], tolerance: Percent) -> Bool {
  not any_disagree_in(names, tolerance) or any found in names { is_listed(found, recounts) }
}

spec fn is_all_listed(ground: Ground, surveys: [Survey], recounts: [Recount]) -> Bool {
  every piece in ground {
    any found in surveys { found.patch.ground.has(piece) and is_listed(found, recounts) }
  }
}

// The harm that the list is there to prevent: a total that looks final, but is well below the
// nests that somebody saw on the colony's ground.
pub spec fn is_misleading(
  tally: Tally,
  surveys: [Survey],
  recounts: [Recount],
  tolerance: Percent,
) -> Bool {
  total = tally.entries.sum(entry => entry.estimate.pairs)
  tally.is_complete() and recounts.is_empty() and any found in surveys {
    not found.patch.ground.is_empty()
      and tally.ground.has_all(found.patch.ground)
      and any reading in found.readings { saw_more(reading, total, tolerance) }
  }
}

spec fn saw_more(reading: Reading, pairs: Int, tolerance: Percent) -> Bool {
  reading.count.reject_reason is none
    and reading.count.nests > pairs
    and too_far(reading.count.nests, pairs, tolerance)
}

pub proof fn never_misleads(
  tally: Tally,
  surveys: [Survey],
  recounts: [Recount],
  tolerance: Percent,
) {
  require are_exact(recounts, surveys, tally, tolerance)
  claim not is_misleading(tally, surveys, recounts, tolerance)

  total = tally.entries.sum(entry => entry.estimate.pairs)
  prove every found in surveys {
    every reading in found.readings {
      if tally.is_complete()
          and tally.ground.has_all(found.patch.ground)
          and saw_more(reading, total, tolerance) {
        is_above_total(found, tally, tolerance)
      }
    }
  } by {
    around = tally.entries.filter(entry => entry.ground.has_any(found.patch.ground))
    pairs = around.sum(entry => entry.estimate.pairs)
    prove 0 <= pairs <= total

    // The patch's least pairs are no fewer than the count's, and the figures around it are no more
    // than the total, so the gap only widens.
    if found.least_pairs() is some(least) {
      widens(least, reading.count.nests, total, pairs, tolerance)
    }
  }
}

proof fn widens(higher: Int, high: Int, low: Int, lower: Int, tolerance: Percent) {
  require higher >= high > low >= lower, too_far(high, low, tolerance)
  claim too_far(higher, lower, tolerance)
}

// `tally` is the season's total, with its gaps filled in.
pub fn find_recounts(surveys: [Survey], tally: Tally, tolerance: Percent) -> List<Recount> {
  claim are_exact(result, surveys, tally, tolerance)

  crossed = crossing.disagreements(surveys, tolerance)
  var recounts = List<Recount>()
  for at, found in surveys {
    invariant every recount in recounts {
      any other in surveys { is_due(recount, other, surveys, tally, tolerance) }
    }

    invariant every done in surveys[..at] {
      not must_recount(done, surveys, tolerance) or is_listed(done, recounts)
    }

    if worst_repeat(found.readings, tolerance) is some(repeat) {
      recounts.push(Recount { patch: found.patch.name, reason: :repeats(repeat) })
    }

    if merged.against_parts(found, surveys, tolerance) is some(breakdown) {
      recounts.push(Recount { patch: found.patch.name, reason: :parts(breakdown) })
    }

    if crossed.first_where(one => one.lead() == found.patch.name) is some(layouts) {
      recounts.push(Recount { patch: found.patch.name, reason: :layouts(layouts) })
    }
  }

  // A patch's repeats come before its other rows.
  recounts = repeats_across_names(surveys, recounts, tolerance) + recounts

  // Ground that will be recounted anyway isn't listed again for the total.
  flagged = flagged_ground(surveys, recounts)
  for at, found in surveys {
    invariant every recount in recounts {
      any other in surveys { is_due(recount, other, surveys, tally, tolerance) }
    }

    invariant every other in surveys {
      not must_recount(other, surveys, tolerance) or is_listed(other, recounts)
    }

    invariant are_repeats_listed(surveys, recounts, tolerance)
    invariant is_all_listed(flagged, surveys, recounts)
    invariant every done in surveys[..at] {
      not belies_total(done, tally, tolerance)
        or is_all_listed(done.patch.ground, surveys, recounts)
    }

    if flagged.has_all(found.patch.ground) { continue }
    if against_total.shortfall(found, tally, tolerance) is some(shortfall) {
      recounts.push(Recount { patch: found.patch.name, reason: :total(shortfall) })
    } else if against_total.surplus(found, tally, tolerance) is some(surplus) {
      recounts.push(Recount { patch: found.patch.name, reason: :estimates(surplus) })
    }
  }

  flagged_alone = flagged_ground(surveys, recounts)
  for group in leftover.groups(surveys, tally) {
    invariant are_exact(recounts, surveys, tally, tolerance)

    if flagged_alone.has_all(group.ground) { continue }
    shortfall = against_total.group_shortfall(group, tally, tolerance) else continue
    patch = leftover.lead(group) else panic("a group has two or more patches")
    recounts.push(Recount { patch, reason: :group(group, shortfall) })
  }

  spec unsorted = recounts
  in_order = recounts.sorted_by(recount => recount.patch[..])
  proof permutation_has_same_items(in_order, unsorted)
  prove every found in surveys { is_listed(found, in_order) == is_listed(found, unsorted) }
  in_order
}

// The counts of a renamed patch are repeats, whichever of its names they're under. Returns the rows
// to add to those that are `listed` for each name by itself.
fn repeats_across_names(surveys: [Survey], listed: [Recount], tolerance: Percent) -> List<Recount> {
  proved require are_own_repeats_listed(surveys, listed, tolerance)
  claim every recount in result { is_for_repeats(recount, surveys, tolerance) }
  claim are_repeats_listed(surveys, result + listed, tolerance)

  var recounts = List<Recount>()
  groups = surveys.group_by(found => found.pieces()).entry_list()
  prove every group in groups { identical(group.value, names_for(group.key, surveys)) }
  for at, group in groups {
    invariant every recount in recounts { is_for_repeats(recount, surveys, tolerance) }
    invariant every done in groups[..at] {
      is_listed_if_disagreeing(done.value, recounts + listed, tolerance)
    }

    recount = recount_of_names(group.value, listed, tolerance) else continue
    prove is_for_repeats(recount, surveys, tolerance)
    recounts.push(recount)
  }

  prove every found in surveys {
    any group in groups { group.key == found.pieces() }
  }

  recounts
}

spec fn are_own_repeats_listed(surveys: [Survey], listed: [Recount], tolerance: Percent) -> Bool {
  every found in surveys {
    not any_disagree(found.readings, tolerance) or is_listed(found, listed)
  }
}

spec fn is_for_repeats(recount: Recount, surveys: [Survey], tolerance: Percent) -> Bool {
  recount.reason is :repeats(_) and any found in surveys {
    recount.patch == found.patch.name
      and any_disagree_in(names_for(found.pieces(), surveys), tolerance)
  }
}

// `names` all have the same ground, which needs no more rows if it's listed for repeats or parts.
fn recount_of_names(names: [Survey], listed: [Recount], tolerance: Percent) -> Recount? {
  proved require are_own_repeats_listed(names, listed, tolerance)
  claim result is not none or is_listed_if_disagreeing(names, listed, tolerance)
  claim if result is some(recount) {
    recount.reason is :repeats(_)
      and any_disagree_in(names, tolerance)
      and any found in names { found.patch.name == recount.patch }
  }

  if names.size < 2 { return none }
  for recount in listed {
    if recount.reason is :layouts(_) { continue }
    if names.any(found => found.patch.name == recount.patch) { return none }
  }

  readings = names.flat_map(found => found.readings).sorted_by(reading => reading.count.date)
  repeat = try worst_repeat(readings, tolerance)

  // A total passes over a name whose counts were all rejected.
  preferred =
    names.min_by(found => (found.entry() is none, found.rank())) else panic("there are two")
  Recount { patch: preferred.patch.name, reason: :repeats(repeat) }
}

pub fn flagged_ground(surveys: [Survey], recounts: [Recount]) -> Ground {
  claim is_all_listed(result, surveys, recounts)

  var ground = Set<Piece>()
  for found in surveys {
    if recounts.any(recount => recount.patch == found.patch.name) {
      ground.add_all(found.patch.ground)
    }
  }

  ground
}
