// Checks the counts of the very same ground against each other.

import time
import ./figures { Figure, conflict, too_far }
import ./patches { Piece }
import ./survey { Percent, Reading, Survey }

// What two repeat counts say. On the same day they're compared as they were recorded, which needs
// no plots. On different days they're compared at the peak, so that lost nests aren't a fault.
pub data Repeat { first: (time.Date, Figure), second: (time.Date, Figure) }

fn compared(a: Reading, b: Reading) -> Repeat? {
  is_same_day = a.count.date == b.count.date
  Repeat {
    first: (a.count.date, try figure_of(a, is_same_day)),
    second: (b.count.date, try figure_of(b, is_same_day)),
  }
}

fn figure_of(reading: Reading, as_recorded: Bool) -> Figure? {
  match reading.adjustment {
    :rejected(_) => none
    :adjusted(pairs, _) => Figure { pairs: if as_recorded { reading.count.nests } else { pairs } }
    :unadjusted(_) => Figure { pairs: reading.count.nests, is_minimum: not as_recorded }
  }
}

pub fn Repeat.gap(self) -> F64 { figures.gap(@first.1, @second.1) }

spec fn disagree(a: Reading, b: Reading, tolerance: Percent) -> Bool {
  if a.adjustment is :rejected(_) or b.adjustment is :rejected(_) { return false }
  if a.count.date == b.count.date { return too_far(a.count.nests, b.count.nests, tolerance) }
  is_too_low(a, b, tolerance) or is_too_low(b, a, tolerance)
}

// Whether a's pairs at the peak are too far below b's, or else below the nests that b saw.
spec fn is_too_low(a: Reading, b: Reading, tolerance: Percent) -> Bool {
  other = if b.adjustment is :adjusted(pairs, _) { pairs } else { b.count.nests }
  a.adjustment is :adjusted(own, _) and own < other and too_far(own, other, tolerance)
}

pub spec fn any_disagree(readings: [Reading], tolerance: Percent) -> Bool {
  any later in 0..readings.size {
    any earlier in 0..later { disagree(readings[earlier], readings[later], tolerance) }
  }
}

// The patches that have these pieces and no others.
pub spec fn names_for(pieces: [Piece], surveys: [Survey]) -> [Survey] {
  surveys.filter(found => found.pieces() == pieces)
}

// Whether any two of these patches' counts disagree, whichever names they're under.
pub spec fn any_disagree_in(names: [Survey], tolerance: Percent) -> Bool {
  any a in names {
    any b in names {
      any first in a.readings {
        any second in b.readings { disagree(first, second, tolerance) }
      }
    }
  }
}

pub fn under_one_name(found: Survey, tolerance: Percent) -> Repeat? {
  claim (result is not none) == any_disagree(found.readings, tolerance)

  worst_repeat(found.readings, tolerance)
}

// The counts of a renamed patch are repeats, whichever of its `names` they're under.
pub fn across_names(names: [Survey], tolerance: Percent) -> Repeat? {
  claim (result is not none) == any_disagree_in(names, tolerance)

  readings = names.flat_map(found => found.readings).sorted_by(reading => reading.count.date)
  worst_repeat(readings, tolerance)
}

// Returns the two of some counts that are furthest apart, if any two disagree.
fn worst_repeat(readings: [Reading], tolerance: Percent) -> Repeat? {
  claim (result is not none) == any_disagree(readings, tolerance)

  var worst: Repeat? = none
  for later in 0..readings.size {
    spec was_none = worst is none
    for earlier in 0..later {
      invariant (worst is none)
        == (was_none and every other in 0..earlier {
          not disagree(readings[other], readings[later], tolerance)
        })

      repeat = compared(readings[earlier], readings[later]) else continue
      if not conflict(repeat.first.1, repeat.second.1, tolerance) { continue }
      if worst is some(known) and known.gap() >= repeat.gap() { continue }
      worst = repeat
    }
  }

  worst
}
