// Checks a merged patch against its parts, since counting both is a repeat count too.

import time
import ./figures { Figure }
import ./patches { Ground }
import ./survey { Percent, Survey }
import ./tally { Entry, Tally }

// A merged patch, beside some of the patches inside it. With a `day`, these are that day's counts
// as they were recorded, which needs no plots. Without one, they're the estimates at the peak.
pub data Breakdown { day: time.Date?, whole: Entry, parts: Tally }

// The whole's figure, and the sum of the parts. If only some of the parts were counted, they can
// still show that the whole is too small.
pub fn Breakdown.sides(self) -> (Figure, Figure) {
  is_at_peak = @day is none
  is_short = if is_at_peak { not @parts.is_complete() } else { not @parts.unknown().is_empty() }
  (
    Figure { pairs: @whole.estimate.pairs, is_minimum: is_at_peak and @whole.basis is :unadjusted },
    Figure { pairs: @parts.total().pairs, is_minimum: is_short },
  )
}

// Of two names for the same ground, the one that a total prefers is taken as the whole.
fn is_part(part: Survey, whole: Survey) -> Bool {
  (size, whole_size) = (part.patch.ground.size, whole.patch.ground.size)
  (size < whole_size or (size == whole_size and whole.rank() < part.rank()))
    and whole.patch.ground.has_all(part.patch.ground)
}

pub fn against_parts(whole: Survey, surveys: [Survey], tolerance: Percent) -> Breakdown? {
  var parts = surveys.filter(part => is_part(part, whole))
  if parts.is_empty() { return none }
  parts.sort_by(part => (-part.patch.ground.size, part.rank()))

  on_day = same_day_mismatch(whole, parts, tolerance)

  // Counts that are all from one day share a correction, so only its rounding could part them.
  if on_day is none and share_one_day(whole, parts) { return none }
  mismatch(whole, parts, none, tolerance) else on_day
}

fn share_one_day(whole: Survey, parts: [Survey]) -> Bool {
  first = whole.readings.first_where(reading => reading.is_kept()) else return false
  whole.is_all_from(first.count.date) and parts.all(part => part.is_all_from(first.count.date))
}

fn same_day_mismatch(whole: Survey, parts: [Survey], tolerance: Percent) -> Breakdown? {
  for reading in whole.readings {
    if mismatch(whole, parts, reading.count.date, tolerance) is some(found) { return found }
  }

  none
}

fn mismatch(whole: Survey, parts: [Survey], day: time.Date?, tolerance: Percent) -> Breakdown? {
  entry = try entry_of(whole, day)
  for way in ways_to_add_up(entry.ground, parts.filter_map(part => entry_of(part, day))) {
    breakdown = Breakdown { day, whole: entry, parts: way }
    (figure, sum) = breakdown.sides()
    if figures.conflict(figure, sum, tolerance) { return breakdown }
  }

  none
}

// Parts that overlap can't be added together. So each part that no sum has yet starts another.
fn ways_to_add_up(ground: Ground, parts: [Entry]) -> List<Tally> {
  var ways = List<Tally>(), used = Set<Text>()
  for at, part in parts {
    if used.has(part.name) { continue }
    way = Tally.of(ground, parts[at..] + parts[..at])
    for entry in way.entries { used.add(entry.name) }
    ways.push(way)
  }

  ways
}

fn entry_of(found: Survey, day: time.Date?) -> Entry? {
  if day is some(date) { found.entry_on(date) } else { found.entry() }
}
