// Finds the counts of the same ground that disagree beyond the tolerance.

import time
import ./survey { Percent, Reading, Survey }
import ./tally { Entry }

// Two figures are too far apart if the gap is more than the tolerance's share of their mean.
fn is_beyond(a: Int, b: Int, tolerance: Percent) -> Bool {
  claim result == (20_000 * max(a - b, b - a) > tolerance.units * (a + b))

  20_000 * i128((a - b).abs()) > i128(tolerance.units) * (a + b)
}

// A count that couldn't be adjusted only gives a minimum for the peak.
pub data Figure { pairs: Int, is_minimum: Bool = false }

// A minimum can show that another figure is too low, but never that it's too high.
fn conflict(a: Figure, b: Figure, tolerance: Percent) -> Bool {
  lower = if a.pairs < b.pairs { a } else { b }
  not lower.is_minimum and is_beyond(a.pairs, b.pairs, tolerance)
}

pub fn gap(a: Figure, b: Figure) -> F64 {
  2.0 * F64((a.pairs - b.pairs).abs()) / F64(a.pairs + b.pairs)
}

// What two repeat counts say. On the same day they're compared as they were recorded, which needs
// no plots. On different days they're compared at the peak, so that lost nests aren't a fault.
pub data Repeat { first: (time.Date, Figure), second: (time.Date, Figure) }

fn compared(a: Reading, b: Reading) -> Repeat? {
  is_same_day = a.count.date == b.count.date
  Repeat {
    first: (a.count.date, try figure_of(a, is_same_day)),
    second: (b.count.date, try figure_of(b, is_same_day)),
  }
}

fn figure_of(reading: Reading, as_recorded: Bool) -> Figure? {
  match reading.adjustment {
    :rejected(_) => none
    :adjusted(pairs, _) => Figure { pairs: if as_recorded { reading.count.nests } else { pairs } }
    :unadjusted(_) => Figure { pairs: reading.count.nests, is_minimum: not as_recorded }
  }
}

fn Repeat.gap(self) -> F64 { gap(@first.1, @second.1) }

spec fn disagree(a: Reading, b: Reading, tolerance: Percent) -> Bool {
  if a.adjustment is :rejected(_) or b.adjustment is :rejected(_) { return false }
  if a.count.date == b.count.date { return too_far(a.count.nests, b.count.nests, tolerance) }
  is_too_low(a, b, tolerance) or is_too_low(b, a, tolerance)
}

// Whether a's pairs at the peak are too far below b's, or else below the nests that b saw.
spec fn is_too_low(a: Reading, b: Reading, tolerance: Percent) -> Bool {
  other = if b.adjustment is :adjusted(pairs, _) { pairs } else { b.count.nests }
  a.adjustment is :adjusted(own, _) and own < other and too_far(own, other, tolerance)
}

// A tolerance's units are hundredths of a percent.
spec fn too_far(a: Int, b: Int, tolerance: Percent) -> Bool {
  2 * 10_000 * max(a - b, b - a) > tolerance.units * (a + b)
}

// Returns the two of a patch's counts that are furthest apart, if any two disagree.
fn worst_repeat(readings: [Reading], tolerance: Percent) -> Repeat? {
  claim (result is none) == every later in 0..readings.size {
    every earlier in 0..later { not disagree(readings[earlier], readings[later], tolerance) }
  }

  var worst: Repeat? = none
  for later in 0..readings.size {
    for earlier in 0..later {
      repeat = compared(readings[earlier], readings[later]) else continue
      if not conflict(repeat.first.1, repeat.second.1, tolerance) { continue }
      if worst is some(known) and known.gap() >= repeat.gap() { continue }
      worst = repeat
    }
  }

  worst
}

pub type Reason =
  | repeats(Repeat)
  // A patch disagrees with the patches inside it.
  | parts(whole: Figure, names: List<Text>, sum: Figure)

pub data Recount { patch: Text, reason: Reason }

pub fn find_recounts(surveys: [Survey], tolerance: Percent) -> List<Recount> {
  var recounts = List<Recount>()
  for found in surveys {
    if worst_repeat(found.readings, tolerance) is some(repeat) {
      recounts.push(Recount { patch: found.patch.name, reason: :repeats(repeat) })
    }
  }

  largest_first = survey.by_preference(surveys)
    .filter_map(found => found.entry())
    .sorted_by(entry => -entry.ground.size)
  for at, whole in largest_first {
    if against_parts(whole, largest_first[at + 1..], tolerance) is some(reason) {
      recounts.push(Recount { patch: whole.name, reason })
    }
  }

  recounts.sorted_by(recount => recount.patch[..])
}

// Counting a merged patch and also its parts is a repeat count too. If only some of the parts were
// counted, they can still show that the whole is too small.
fn against_parts(whole: Entry, smaller: [Entry], tolerance: Percent) -> Reason? {
  var parts = tally.Tally.new(whole.ground)
  for entry in smaller {
    if whole.ground.has_all(entry.ground) { _ = parts.add(entry) }
  }

  figure = Figure { pairs: whole.estimate.pairs, is_minimum: whole.basis is :unadjusted }
  sum = Figure { pairs: parts.total().pairs, is_minimum: not parts.is_complete() }
  if not conflict(figure, sum, tolerance) { return none }
  :parts(figure, parts.entries.map(entry => entry.name), sum)
}
