// Checks patches whose boundaries cross, since the same ground in two layouts is a repeat count
// too.

import time
import ./entry { Entry, ground_of, holds }
import ./figures { Figure, too_far }
import ./merged { entry_of, speaks_for }
import ./patches { Ground, Piece }
import ./survey { Percent, Survey }
import ./tally { Tally }

// Two sets of patches that disagree. Each tally is meant to cover the other's ground, so it's only
// a minimum if it doesn't cover that. With a `day`, these are that day's counts as they were
// recorded. Without one, they're the estimates at the peak.
pub data Layouts { day: time.Date?, higher: Tally, lower: Tally }

pub fn Layouts.sides(self) -> (Figure, Figure) { (figures.sum_of(@higher), figures.sum_of(@lower)) }

// The patch that a disagreement is listed under. To list it under each would take the square of
// their number.
pub fn Layouts.lead(self) -> Text? { @higher.entries.first()?.name }

// Whether these are patches' own figures, and the lower have far too few for the higher's ground.
pub spec fn Layouts.is_justified(self, surveys: [Survey], tolerance: Percent) -> Bool {
  high = @higher.entries.sum(entry => entry.estimate.pairs)
  low = @lower.entries.sum(entry => entry.estimate.pairs)
  are_own(@higher.entries, surveys, @day)
    and are_own(@lower.entries, surveys, @day)
    and high > low
    and too_far(high, low, tolerance)
    and (every piece: Piece {
      not holds(@higher.entries, piece) or holds(@lower.entries, piece)
    })
    and every entry in @lower.entries { entry.basis is not :unadjusted | :least_pairs }
}

spec fn are_own(entries: [Entry], surveys: [Survey], day: time.Date?) -> Bool {
  every entry in entries {
    any found in surveys { speaks_for(entry, found, day) }
  }
}

// Those at the peak come first.
pub fn disagreements(surveys: [Survey], tolerance: Percent) -> List<Layouts> {
  claim every layouts in result { layouts.is_justified(surveys, tolerance) }

  var found = List<Layouts>()
  for (day, inner, outer) in pairs_of_layouts(surveys) {
    if excess(inner, outer, surveys, day, tolerance) is some(layouts) { found.push(layouts) }
  }

  found
}

// Positions in a season's surveys, of patches that don't overlap.
type Layout = List<Size>

// The positions of the patches that have each piece.
type Holders = Map<Piece, List<Size>>

fn excess(
  inner: Layout,
  outer: Layout,
  surveys: [Survey],
  day: time.Date?,
  tolerance: Percent,
) -> Layouts? {
  claim if result is some(layouts) { layouts.is_justified(surveys, tolerance) }

  (high, low) = (entries_of(inner, surveys, day), entries_of(outer, surveys, day))
  (higher, lower) = (Tally.of(ground_of(low), high), Tally.of(ground_of(high), low))
  (above, below) = (figures.sum_of(higher), figures.sum_of(lower))
  if above.pairs <= below.pairs or not figures.conflict(above, below, tolerance) { return none }
  Layouts { day, higher, lower }
}

fn entries_of(layout: Layout, surveys: [Survey], day: time.Date?) -> List<Entry> {
  claim are_own(result, surveys, day)

  layout.filter_map(at => entry_of(surveys[at], day))
}

// Starts from each two patches that cross, unless an earlier pair of layouts has them both. In each
// pair that's returned, the second layout covers the first.
fn pairs_of_layouts(surveys: [Survey]) -> List<(time.Date?, Layout, Layout)> {
  var holders: Holders = Map()
  for at, found in surveys {
    for piece in found.patch.ground { holders.get_or_insert(piece, []).push(at) }
  }

  seeds = crossings(surveys, holders)
  var days: List<time.Date?> = [none]
  for date in days_of(seeds.map(seed => seed.0), surveys) { days.push(date) }

  var pairs = List<(time.Date?, Layout, Layout)>()
  for day in days {
    var compared = List<Set<Size>>()
    for (a, b) in seeds {
      if compared.any(both => both.has(a) and both.has(b)) { continue }
      if entry_of(surveys[a], day) is none or entry_of(surveys[b], day) is none { continue }
      (ours, theirs) = grow(a, b, surveys, holders, day)
      compared.push(Set.of(ours + theirs))
      for (inner, outer) in [nest(ours, theirs, surveys), nest(theirs, ours, surveys)] {
        // Counts that are all from one day share a correction, so only rounding could part them.
        if day is none and days_of(inner + outer, surveys).size == 1 { continue }
        pairs.push((day, inner, outer))
      }
    }
  }

  pairs
}

// Keeps the patches of `inner` that `outer` covers, and the patches of `outer` that cover them.
fn nest(inner: Layout, outer: Layout, surveys: [Survey]) -> (Layout, Layout) {
  cover = ground_in(outer, surveys)
  covered = inner.filter(at => cover.has_all(surveys[at].patch.ground)).sorted()
  ground = ground_in(covered, surveys)
  (covered, outer.filter(at => surveys[at].patch.ground.any(piece => ground.has(piece))))
}

fn ground_in(layout: Layout, surveys: [Survey]) -> Ground {
  Set.of(layout.flat_map(at => surveys[at].patch.ground.keys()))
}

// The pairs of patches that overlap, with neither inside the other.
fn crossings(surveys: [Survey], holders: Holders) -> List<(Size, Size)> {
  var pairs = Set<(Size, Size)>()
  for _, sharing in holders {
    for at, a in sharing {
      for b in sharing[at + 1..] { _ = pairs.add((a, b)) }
    }
  }

  pairs.keys()
    .filter(((a, b)) => {
      not surveys[a].patch.ground.has_all(surveys[b].patch.ground)
        and not surveys[b].patch.ground.has_all(surveys[a].patch.ground)
    })
    .sorted()
}

fn days_of(positions: [Size], surveys: [Survey]) -> List<time.Date> {
  var days = Set<time.Date>()
  for at in positions {
    for reading in surveys[at].readings {
      if reading.is_kept() { _ = days.add(reading.count.date) }
    }
  }

  days.keys().sorted()
}

// Adds patches to each side until it has the other's ground, or no more fit. Where there's a
// choice, it takes an adjusted count, and then one that adds no ground for the other side to find.
fn grow(
  a: Size,
  b: Size,
  surveys: [Survey],
  holders: Holders,
  day: time.Date?,
) -> (Layout, Layout) {
  var layouts: [Layout; 2] = [[a], [b]]
  var grounds = [copy surveys[a].patch.ground, copy surveys[b].patch.ground]
  var unmatched: List<(Size, Size)> = [(0, a), (1, b)]
  while unmatched.pop() is some((side, added)) {
    other = 1 - side
    for piece in surveys[added].patch.ground {
      next = holders[piece]
          .filter(at => not surveys[at].patch.ground.any(own => grounds[other].has(own)))
          .filter(at => entry_of(surveys[at], day) is not none)
          .min_by(
            at => (surveys[at].at_peak is none, not grounds[side].has_all(surveys[at].patch.ground))
          )
        else continue
      layouts[other].push(next)
      grounds[other].add_all(surveys[next].patch.ground)
      unmatched.push((other, next))
    }
  }

  (layouts[0], layouts[1])
}
