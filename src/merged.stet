// Checks a merged patch against its parts, since counting both is a repeat count too.

import time
import ./entry { Entry, is_among }
import ./figures { Figure, too_far }
import ./patches { Ground }
import ./survey { Percent, Survey }
import ./tally { Tally, can_all_be_taken }

// A merged patch, beside some of the patches inside it. With a `day`, these are that day's counts
// as they were recorded, which needs no plots. Without one, they're the estimates at the peak.
pub data Breakdown { day: time.Date?, whole: Entry, parts: Tally }

// The whole's figure, and the sum of the parts. If only some of the parts were counted, they can
// still show that the whole is too small.
pub fn Breakdown.sides(self) -> (Figure, Figure) {
  (Figure { pairs: @whole.estimate.pairs, is_minimum: @whole.is_minimum() }, figures.sum_of(@parts))
}

// Of two names for the same ground, the one that a total prefers is taken as the whole.
fn is_part(part: Survey, whole: Survey) -> Bool {
  claim if result {
    whole.patch.ground.has_all(part.patch.ground) and not identical(part, whole)
  }

  claim if whole.patch.ground.has_all(part.patch.ground)
      and part.patch.ground.size < whole.patch.ground.size {
    result
  }

  (size, whole_size) = (part.patch.ground.size, whole.patch.ground.size)
  size <= whole_size
    and whole.patch.ground.has_all(part.patch.ground)
    and (size < whole_size or whole.rank() < part.rank())
}

// So two names for the same ground are compared, and only once.
pub proof fn one_name_is_the_whole(a: Survey, b: Survey) {
  require a.patch.ground == b.patch.ground, a.patch.name != b.patch.name
  claim if is_part(a, b) returns is_inside and is_part(b, a) returns is_around {
    is_inside != is_around
  }
}

// Whether a whole is too far from the sum of some parts, by a figure that's more than a minimum.
spec fn disagree(whole: Entry, parts: [Entry], tolerance: Percent) -> Bool {
  sum = parts.sum(part => part.estimate.pairs)
  if not too_far(whole.estimate.pairs, sum, tolerance) { return false }
  if whole.estimate.pairs < sum { return whole.basis is not :unadjusted | :least_pairs }
  (every piece in whole.ground { parts.any(part => part.ground.has(piece)) })
    and every part in parts { part.basis is not :unadjusted | :least_pairs }
}

pub spec fn speaks_for(entry: Entry, found: Survey, day: time.Date?) -> Bool {
  if day is some(date) {
    survey.stands_for_day(entry, found, date)
  } else {
    survey.stands_for(entry, found)
  }
}

// Whether a breakdown is made of these patches' own figures, and they do disagree.
pub spec fn Breakdown.is_justified(
  self,
  whole: Survey,
  surveys: [Survey],
  tolerance: Percent,
) -> Bool {
  speaks_for(@whole, whole, @day)
    and disagree(@whole, @parts.entries, tolerance)
    and every entry in @parts.entries { is_of_part(entry, whole, surveys, @day) }
}

spec fn is_of_part(entry: Entry, whole: Survey, surveys: [Survey], day: time.Date?) -> Bool {
  any part in surveys { is_part(part, whole) and speaks_for(entry, part, day) }
}

// Whether a patch disagrees with all of its parts together, on one of its days or at the peak.
// This leaves out parts that overlap each other, since they have no one sum.
pub spec fn is_contradicted(whole: Survey, surveys: [Survey], tolerance: Percent) -> Bool {
  parts = surveys.filter(part => is_part(part, whole))
  (any reading in whole.readings { is_off(whole, parts, reading.count.date, tolerance) })
    or (is_off(whole, parts, none, tolerance) and not are_from_one_day(whole, parts))
}

spec fn is_off(whole: Survey, parts: [Survey], day: time.Date?, tolerance: Percent) -> Bool {
  entries = entries_of(parts, day)
  entry_of(whole, day) is some(entry)
    and not entries.is_empty()
    and can_all_be_taken(entries)
    and disagree(entry, entries, tolerance)
}

spec fn are_from_one_day(whole: Survey, parts: [Survey]) -> Bool {
  any first in whole.readings {
    whole.is_all_from(first.count.date)
      and every part in parts { part.is_all_from(first.count.date) }
  }
}

pub fn against_parts(whole: Survey, surveys: [Survey], tolerance: Percent) -> Breakdown? {
  claim if result is some(found) { found.is_justified(whole, surveys, tolerance) }
  claim if is_contradicted(whole, surveys, tolerance) { result is not none }

  var parts = surveys.filter(part => is_part(part, whole))
  if parts.is_empty() { return none }
  spec unsorted = parts
  parts.sort_by(part => (-part.patch.ground.size, part.rank()))
  prove is_permutation(parts, unsorted)
  prove every part in parts {
    is_part(part, whole) and any other in surveys { identical(other, part) }
  }

  prove every day: time.Date? {
    if is_off(whole, unsorted, day, tolerance) { is_off(whole, parts, day, tolerance) }
  } by {
    order_is_ignored(whole, unsorted, parts, day, tolerance)
  }

  prove are_from_one_day(whole, parts) == are_from_one_day(whole, unsorted)

  on_day = same_day_mismatch(whole, parts, tolerance)

  // Counts that are all from one day share a correction, so only its rounding could part them.
  if on_day is none and share_one_day(whole, parts) { return none }
  mismatch(whole, parts, none, tolerance) else on_day
}

proof fn order_is_ignored(
  whole: Survey,
  a: [Survey],
  b: [Survey],
  day: time.Date?,
  tolerance: Percent,
) {
  require is_permutation(b, a)
  claim if is_off(whole, a, day, tolerance) { is_off(whole, b, day, tolerance) }

  (first, second) = (entries_of(a, day), entries_of(b, day))
  prove every entry in first + second { first.count_of(entry) == second.count_of(entry) } by {
    // Each list has an entry as often as it has parts that give it, and the parts are the same.
    counts_entries(a, day, entry)
    counts_entries(b, day, entry)
  }

  prove is_permutation(first, second)
}

proof fn counts_entries(parts: [Survey], day: time.Date?, entry: Entry) {
  claim entries_of(parts, day).count_of(entry)
    == parts.count(part => entry_of(part, day) is some(own) and identical(own, entry))
}

spec fn entries_of(parts: [Survey], day: time.Date?) -> [Entry] {
  parts.filter_map(part => entry_of(part, day))
}

fn share_one_day(whole: Survey, parts: [Survey]) -> Bool {
  claim if result { are_from_one_day(whole, parts) }

  first = whole.readings.first_where(reading => reading.is_kept()) else return false
  whole.is_all_from(first.count.date) and parts.all(part => part.is_all_from(first.count.date))
}

fn same_day_mismatch(whole: Survey, parts: [Survey], tolerance: Percent) -> Breakdown? {
  claim if result is some(found) { shows(found, whole, parts, tolerance) }
  claim result is not none
    or every reading in whole.readings { not is_off(whole, parts, reading.count.date, tolerance) }

  for reading in whole.readings {
    if mismatch(whole, parts, reading.count.date, tolerance) is some(found) { return found }
  }

  none
}

fn mismatch(whole: Survey, parts: [Survey], day: time.Date?, tolerance: Percent) -> Breakdown? {
  claim if result is some(found) { shows(found, whole, parts, tolerance) }
  claim if is_off(whole, parts, day, tolerance) { result is not none }

  entry = try entry_of(whole, day)
  entries = parts.filter_map(part => entry_of(part, day))
  for way in ways_to_add_up(entry.ground, entries) {
    breakdown = Breakdown { day, whole: entry, parts: way }
    if breakdown.disagrees(tolerance) { return breakdown }
  }

  none
}

fn Breakdown.disagrees(self, tolerance: Percent) -> Bool {
  claim if identical(@parts.ground, @whole.ground) {
    result == disagree(@whole, @parts.entries, tolerance)
  }

  (figure, sum) = @sides()
  figures.conflict(figure, sum, tolerance)
}

spec fn shows(found: Breakdown, whole: Survey, parts: [Survey], tolerance: Percent) -> Bool {
  speaks_for(found.whole, whole, found.day)
    and disagree(found.whole, found.parts.entries, tolerance)
    and every entry in found.parts.entries {
      any part in parts { speaks_for(entry, part, found.day) }
    }
}

// Parts that overlap can't be added together. So each part that no sum has yet starts another.
fn ways_to_add_up(ground: Ground, parts: [Entry]) -> List<Tally> {
  claim every way in result { is_drawn_from(way, ground, parts) }
  claim if can_all_be_taken(parts) and parts.size > 0 {
    result.size > 0 and identical(result[0].entries, parts)
  }

  var ways = List<Tally>(), used = Set<Text>()
  for at, part in parts {
    invariant at > 0 or (used.is_empty() and ways.is_empty())
    invariant if can_all_be_taken(parts) and at > 0 {
      ways.size > 0 and identical(ways[0].entries, parts)
    }

    if used.has(part.name) { continue }
    way = Tally.of(ground, parts[at..] + parts[..at])
    for entry in way.entries { used.add(entry.name) }
    ways.push(way)
  }

  ways
}

spec fn is_drawn_from(way: Tally, ground: Ground, parts: [Entry]) -> Bool {
  identical(way.ground, ground) and every entry in way.entries { is_among(entry, parts) }
}

pub fn entry_of(found: Survey, day: time.Date?) -> Entry? {
  claim (result is none)
    == if day is some(date) { found.entry_on(date) is none } else { not survey.is_usable(found) }
  claim if result is some(entry) { speaks_for(entry, found, day) }

  if day is some(date) { found.entry_on(date) } else { found.entry() }
}
