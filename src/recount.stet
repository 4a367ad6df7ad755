// Lists the patches that should be counted again. Each kind of disagreement is found in a file of
// its own, and this decides which of them get a row.

import ./against_total {
  Shortfall, Surplus, belies_total, is_above_total, is_below_total, is_group_above_total,
}
import ./crossing { Layouts }
import ./figures { too_far }
import ./leftover
import ./merged { Breakdown }
import ./patches { Ground, Piece }
import ./repeats { Repeat, any_disagree, any_disagree_in, names_for }
import ./survey { Percent, Reading, Survey }
import ./tally { Tally }

pub type Reason =
  | repeats(Repeat)
  | parts(Breakdown)  // A patch disagrees with the patches inside it.
  // It's the first of some patches that have far more than others on the same ground.
  | layouts(Layouts)
  | total(Shortfall)
  | estimates(Surplus)
  // It's the first of some left-out patches that together have far more than the total.
  | group(Tally, Shortfall)

pub data Recount { patch: Text, reason: Reason }

// `tally` is the season's total, with its gaps filled in. Counts are checked against each other,
// then one by one against the total, and then in groups. A later stage passes over ground that's
// all flagged by the earlier ones, since it will be recounted anyway.
pub fn find_recounts(surveys: [Survey], tally: Tally, tolerance: Percent) -> List<Recount> {
  claim are_exact(result, surveys, tally, tolerance)

  among_counts = on_each_ground(surveys, tolerance) + for_layouts(surveys, tolerance)
  prove are_due(among_counts, surveys, tally, tolerance)
  flagged = flagged_ground(surveys, among_counts)
  one_by_one = among_counts + for_single_counts(flagged, surveys, tally, tolerance)
  prove are_due(one_by_one, surveys, tally, tolerance)
  prove is_all_listed(flagged, surveys, one_by_one)
  prove are_exact(one_by_one, surveys, tally, tolerance)
  recounts = one_by_one + for_groups(flagged_ground(surveys, one_by_one), surveys, tally, tolerance)
  prove are_due(recounts, surveys, tally, tolerance)
  prove are_exact(recounts, surveys, tally, tolerance)

  spec unsorted = recounts
  in_order = recounts.sorted_by(recount => (recount.patch[..], order_of(recount.reason)))
  proof order_is_ignored(unsorted, in_order, surveys, tally, tolerance)
  in_order
}

// The order of a patch's rows. It has at most one for each reason.
table order_of(reason: Reason) -> Int {
  :repeats(_)   => 0
  :parts(_)     => 1
  :layouts(_)   => 2
  :total(_)     => 3
  :estimates(_) => 4
  :group(_, _)  => 5
}

// The ground of the patches that are listed.
pub fn flagged_ground(surveys: [Survey], recounts: [Recount]) -> Ground {
  claim is_all_listed(result, surveys, recounts)

  var ground = Set<Piece>()
  for found in surveys {
    if recounts.any(recount => recount.patch == found.patch.name) {
      ground.add_all(found.patch.ground)
    }
  }

  ground
}

fn on_each_ground(surveys: [Survey], tolerance: Percent) -> List<Recount> {
  claim every recount in result { is_due_to_counts(recount, surveys, tolerance) }
  claim every found in surveys {
    not must_recount(found, surveys, tolerance) or is_listed(found, result)
  }

  claim are_repeats_listed(surveys, result, tolerance)

  var recounts = List<Recount>()
  groups = surveys.group_by(found => found.pieces()).entry_list()
  prove every group in groups { identical(group.value, names_for(group.key, surveys)) }
  for at, group in groups {
    invariant every recount in recounts { is_due_to_counts(recount, surveys, tolerance) }
    invariant every done in groups[..at] { has_its_rows(done.value, recounts, surveys, tolerance) }

    recounts.append(on_one_ground(group.value, surveys, tolerance))
  }

  prove every found in surveys {
    any group in groups { group.key == found.pieces() }
  }

  recounts
}

// The rows for repeats and for parts. `names` are all the patches that have some one ground.
fn on_one_ground(names: [Survey], surveys: [Survey], tolerance: Percent) -> List<Recount> {
  proved require every found in names { identical(names_for(found.pieces(), surveys), names) }
  claim every recount in result { is_due_to_counts(recount, surveys, tolerance) }
  claim has_its_rows(names, result, surveys, tolerance)

  prove every found in names {
    any other in surveys { identical(other, found) }
  }

  var recounts = List<Recount>()
  for at, found in names {
    invariant every recount in recounts { is_due_to_counts(recount, surveys, tolerance) }
    invariant every recount in recounts {
      any other in names { other.patch.name == recount.patch }
    }

    invariant every done in names[..at] {
      not must_recount(done, surveys, tolerance) or is_listed(done, recounts)
    }

    if repeats.under_one_name(found, tolerance) is some(repeat) {
      prove any_disagree_in(names, tolerance)
      prove do_counts_disagree(:repeats(repeat), found, surveys, tolerance)
      recounts.push(Recount { patch: found.patch.name, reason: :repeats(repeat) })
    }

    if merged.against_parts(found, surveys, tolerance) is some(breakdown) {
      recounts.push(Recount { patch: found.patch.name, reason: :parts(breakdown) })
    }
  }

  // Either of those rows already shows that this very ground's counts are in doubt. A row for
  // layouts doesn't, since it's about a sum of patches and is just filed under the first. So those
  // are found apart, and never stand in for this one.
  if not recounts.is_empty() {
    prove any found in names { found.patch.name == recounts[0].patch }
    return recounts
  }

  if names.size < 2 { return [] }
  repeat = repeats.across_names(names, tolerance) else return []

  // A total passes over a name whose counts were all rejected.
  preferred =
    names.min_by(found => (found.entry() is none, found.rank())) else panic("there are two")
  prove do_counts_disagree(:repeats(repeat), preferred, surveys, tolerance)
  [Recount { patch: preferred.patch.name, reason: :repeats(repeat) }]
}

fn for_layouts(surveys: [Survey], tolerance: Percent) -> List<Recount> {
  claim every recount in result { is_due_to_counts(recount, surveys, tolerance) }

  crossed = crossing.disagreements(surveys, tolerance)
  var recounts = List<Recount>()
  for found in surveys {
    layouts = crossed.first_where(one => one.lead() == found.patch.name) else continue
    recounts.push(Recount { patch: found.patch.name, reason: :layouts(layouts) })
  }

  recounts
}

fn for_single_counts(
  flagged: Ground,
  surveys: [Survey],
  tally: Tally,
  tolerance: Percent,
) -> List<Recount> {
  claim are_due(result, surveys, tally, tolerance)
  claim every found in surveys {
    not belies_total(found, tally, tolerance)
      or flagged.has_all(found.patch.ground)
      or is_listed(found, result)
  }

  var recounts = List<Recount>()
  for at, found in surveys {
    invariant every done in surveys[..at] {
      not belies_total(done, tally, tolerance)
        or flagged.has_all(done.patch.ground)
        or is_listed(done, recounts)
    }

    if flagged.has_all(found.patch.ground) { continue }
    if against_total.shortfall(found, tally, tolerance) is some(shortfall) {
      recounts.push(Recount { patch: found.patch.name, reason: :total(shortfall) })
    } else if against_total.surplus(found, tally, tolerance) is some(surplus) {
      recounts.push(Recount { patch: found.patch.name, reason: :estimates(surplus) })
    }
  }

  recounts
}

fn for_groups(
  flagged: Ground,
  surveys: [Survey],
  tally: Tally,
  tolerance: Percent,
) -> List<Recount> {
  claim are_due(result, surveys, tally, tolerance)

  var recounts = List<Recount>()
  for group in leftover.groups(surveys, tally) {
    invariant are_due(recounts, surveys, tally, tolerance)

    if flagged.has_all(group.ground) { continue }
    shortfall = against_total.group_shortfall(group, tally, tolerance) else continue
    patch = leftover.lead(group) else panic("a group has two or more patches")
    recounts.push(Recount { patch, reason: :group(group, shortfall) })
  }

  recounts
}

// ## What the list has to hold

// Whether the list has every patch that should be counted again, and no other.
pub spec fn are_exact(
  recounts: [Recount],
  surveys: [Survey],
  tally: Tally,
  tolerance: Percent,
) -> Bool {
  are_due(recounts, surveys, tally, tolerance)
    and (every found in surveys {
      not must_recount(found, surveys, tolerance) or is_listed(found, recounts)
    })
    and are_repeats_listed(surveys, recounts, tolerance)
    and every found in surveys {
      not belies_total(found, tally, tolerance)
        or is_all_listed(found.patch.ground, surveys, recounts)
    }
}

spec fn are_due(recounts: [Recount], surveys: [Survey], tally: Tally, tolerance: Percent) -> Bool {
  every recount in recounts {
    any found in surveys { is_due(recount, found, surveys, tally, tolerance) }
  }
}

spec fn is_due(
  recount: Recount,
  found: Survey,
  surveys: [Survey],
  tally: Tally,
  tolerance: Percent,
) -> Bool {
  recount.patch == found.patch.name and match recount.reason {
    :repeats(_) | :parts(_) | :layouts(_) =>
      do_counts_disagree(recount.reason, found, surveys, tolerance)
    :total(_) => is_above_total(found, tally, tolerance)
    :estimates(_) => is_below_total(found, tally, tolerance)
    :group(group, _) => {
      leftover.is_group(group, surveys)
        and is_group_above_total(group, tally, tolerance)
        and group.entries.any(entry => entry.name == found.patch.name)
    }
  }
}

// Whether a row is due whatever the total has.
spec fn is_due_to_counts(recount: Recount, surveys: [Survey], tolerance: Percent) -> Bool {
  any found in surveys {
    recount.patch == found.patch.name
      and do_counts_disagree(recount.reason, found, surveys, tolerance)
  }
}

spec fn do_counts_disagree(
  reason: Reason,
  found: Survey,
  surveys: [Survey],
  tolerance: Percent,
) -> Bool {
  match reason {
    :repeats(_) => any_disagree_in(names_for(found.pieces(), surveys), tolerance)
    :parts(breakdown) => breakdown.is_justified(found, surveys, tolerance)
    :layouts(layouts) => layouts.is_justified(surveys, tolerance) and is_higher(found, layouts)
    :total(_) | :estimates(_) | :group(_, _) => false
  }
}

spec fn is_higher(found: Survey, layouts: Layouts) -> Bool {
  any entry in layouts.higher.entries { entry.name == found.patch.name }
}

spec fn must_recount(found: Survey, surveys: [Survey], tolerance: Percent) -> Bool {
  any_disagree(found.readings, tolerance) or merged.is_contradicted(found, surveys, tolerance)
}

spec fn is_listed(found: Survey, recounts: [Recount]) -> Bool {
  recounts.any(recount => recount.patch == found.patch.name)
}

// Whether ground whose counts disagree is listed under one of its names.
spec fn are_repeats_listed(surveys: [Survey], recounts: [Recount], tolerance: Percent) -> Bool {
  every found in surveys {
    is_listed_if_disagreeing(names_for(found.pieces(), surveys), recounts, tolerance)
  }
}

// Whether the list has the rows that one ground's `names` need for their repeats and their parts.
spec fn has_its_rows(
  names: [Survey],
  recounts: [Recount],
  surveys: [Survey],
  tolerance: Percent,
) -> Bool {
  is_listed_if_disagreeing(names, recounts, tolerance) and every found in names {
    not must_recount(found, surveys, tolerance) or is_listed(found, recounts)
  }
}

spec fn is_listed_if_disagreeing(names: [Survey], recounts: [Recount], tolerance: Percent) -> Bool {
  not any_disagree_in(names, tolerance) or any found in names { is_listed(found, recounts) }
}

spec fn is_all_listed(ground: Ground, surveys: [Survey], recounts: [Recount]) -> Bool {
  every piece in ground {
    any found in surveys { found.patch.ground.has(piece) and is_listed(found, recounts) }
  }
}

proof fn order_is_ignored(
  a: [Recount],
  b: [Recount],
  surveys: [Survey],
  tally: Tally,
  tolerance: Percent,
) {
  require is_permutation(b, a), are_exact(a, surveys, tally, tolerance)
  claim are_exact(b, surveys, tally, tolerance)

  permutation_has_same_items(b, a)
  prove every found in surveys { is_listed(found, b) == is_listed(found, a) }
  prove are_due(b, surveys, tally, tolerance)
}

// The harm that the list is there to prevent: a total that looks final, but is well below the
// nests that somebody saw on the colony's ground.
pub spec fn is_misleading(
  tally: Tally,
  surveys: [Survey],
  recounts: [Recount],
  tolerance: Percent,
) -> Bool {
  total = tally.entries.sum(entry => entry.estimate.pairs)
  tally.is_complete() and recounts.is_empty() and any found in surveys {
    not found.patch.ground.is_empty()
      and tally.ground.has_all(found.patch.ground)
      and any reading in found.readings { saw_more(reading, total, tolerance) }
  }
}

spec fn saw_more(reading: Reading, pairs: Int, tolerance: Percent) -> Bool {
  reading.count.reject_reason is none
    and reading.count.nests > pairs
    and too_far(reading.count.nests, pairs, tolerance)
}

pub proof fn never_misleads(
  tally: Tally,
  surveys: [Survey],
  recounts: [Recount],
  tolerance: Percent,
) {
  require are_exact(recounts, surveys, tally, tolerance)
  claim not is_misleading(tally, surveys, recounts, tolerance)

  total = tally.entries.sum(entry => entry.estimate.pairs)
  prove every found in surveys {
    every reading in found.readings {
      if tally.is_complete()
          and tally.ground.has_all(found.patch.ground)
          and saw_more(reading, total, tolerance) {
        is_above_total(found, tally, tolerance)
      }
    }
  } by {
    around = tally.entries.filter(entry => entry.ground.has_any(found.patch.ground))
    pairs = around.sum(entry => entry.estimate.pairs)
    prove 0 <= pairs <= total

    // The patch's least pairs are no fewer than the count's, and the figures around it are no more
    // than the total, so the gap only widens.
    if found.least_pairs() is some(least) {
      widens(least, reading.count.nests, total, pairs, tolerance)
    }
  }
}

proof fn widens(higher: Int, high: Int, low: Int, lower: Int, tolerance: Percent) {
  require higher >= high > low >= lower, too_far(high, low, tolerance)
  claim too_far(higher, lower, tolerance)
}
