// Finds the counts of the same ground that disagree beyond the tolerance.

import time
import ./survey { Percent, Reading, Survey }
import ./tally { Entry }

// Two figures are too far apart if the gap is more than the tolerance's share of their mean.
pub fn is_beyond(a: Int, b: Int, tolerance: Percent) -> Bool {
  claim result == (20_000 * max(a - b, b - a) > tolerance.units * (a + b))

  20_000 * i128((a - b).abs()) > i128(tolerance.units) * (a + b)
}

// What two repeat counts say. On the same day they're compared as they were recorded, which needs
// no plots. On different days they're compared at the peak, so that lost nests aren't a fault.
pub data Repeat { first: (time.Date, Int), second: (time.Date, Int) }

fn compared(a: Reading, b: Reading) -> Repeat? {
  if a.adjustment is :rejected(_) or b.adjustment is :rejected(_) { return none }
  if a.count.date == b.count.date {
    return Repeat { first: (a.count.date, a.count.nests), second: (b.count.date, b.count.nests) }
  }

  :adjusted(first, _) = a.adjustment else return none
  :adjusted(second, _) = b.adjustment else return none
  Repeat { first: (a.count.date, first), second: (b.count.date, second) }
}

pub fn gap(a: Int, b: Int) -> F64 { 2.0 * F64((a - b).abs()) / F64(a + b) }

fn Repeat.gap(self) -> F64 { gap(@first.1, @second.1) }

spec fn disagree(a: Reading, b: Reading, tolerance: Percent) -> Bool {
  if a.adjustment is :rejected(_) or b.adjustment is :rejected(_) { return false }
  if a.count.date == b.count.date { return too_far(a.count.nests, b.count.nests, tolerance) }
  a.adjustment is :adjusted(x, _) and b.adjustment is :adjusted(y, _) and too_far(x, y, tolerance)
}

// A tolerance's units are hundredths of a percent.
spec fn too_far(a: Int, b: Int, tolerance: Percent) -> Bool {
  2 * 10_000 * max(a - b, b - a) > tolerance.units * (a + b)
}

// Returns the two of a patch's counts that are furthest apart, if any two disagree.
fn worst_repeat(readings: [Reading], tolerance: Percent) -> Repeat? {
  claim (result is none) == every later in 0..readings.size {
    every earlier in 0..later { not disagree(readings[earlier], readings[later], tolerance) }
  }

  var worst: Repeat? = none
  for later in 0..readings.size {
    for earlier in 0..later {
      repeat = compared(readings[earlier], readings[later]) else continue
      if not is_beyond(repeat.first.1, repeat.second.1, tolerance) { continue }
      if worst is some(known) and known.gap() >= repeat.gap() { continue }
      worst = repeat
    }
  }

  worst
}

pub type Reason =
  | repeats(Repeat)
  | parts(whole: Int, names: List<Text>, sum: Int)  // A patch disagrees with the patches inside it.

pub data Recount { patch: Text, reason: Reason }

pub fn find_recounts(surveys: [Survey], tolerance: Percent) -> List<Recount> {
  var recounts = List<Recount>()
  for found in surveys {
    if worst_repeat(found.readings, tolerance) is some(repeat) {
      recounts.push(Recount { patch: found.patch.name, reason: :repeats(repeat) })
    }
  }

  adjusted = survey.by_preference(surveys)
    .filter_map(found => found.entry())
    .filter(entry => entry.basis is :adjusted)
  for at, whole in adjusted {
    if against_parts(whole, adjusted[at + 1..], tolerance) is some(reason) {
      recounts.push(Recount { patch: whole.name, reason })
    }
  }

  recounts.sorted_by(recount => recount.patch[..])
}

// Counting a merged patch and also its parts is a repeat count too. If only some of the parts were
// counted, they can still show that the whole is too small.
fn against_parts(whole: Entry, smaller: [Entry], tolerance: Percent) -> Reason? {
  var parts = tally.Tally.new(whole.ground)
  for entry in smaller {
    if whole.ground.has_all(entry.ground) { _ = parts.add(entry) }
  }

  (pairs, sum) = (whole.estimate.pairs, parts.total().pairs)
  if not (parts.is_complete() or sum > pairs) or not is_beyond(pairs, sum, tolerance) {
    return none
  }

  :parts(pairs, parts.entries.map(entry => entry.name), sum)
}
