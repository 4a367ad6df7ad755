// Finds the counts of the same ground that disagree beyond the tolerance.

import time
import ./figures { Figure, conflict, too_far }
import ./merged { Breakdown }
import ./patches { Piece }
import ./survey { Percent, Reading, Survey }
import ./tally { Tally }

// What two repeat counts say. On the same day they're compared as they were recorded, which needs
// no plots. On different days they're compared at the peak, so that lost nests aren't a fault.
pub data Repeat { first: (time.Date, Figure), second: (time.Date, Figure) }

fn compared(a: Reading, b: Reading) -> Repeat? {
  is_same_day = a.count.date == b.count.date
  Repeat {
    first: (a.count.date, try figure_of(a, is_same_day)),
    second: (b.count.date, try figure_of(b, is_same_day)),
  }
}

fn figure_of(reading: Reading, as_recorded: Bool) -> Figure? {
  match reading.adjustment {
    :rejected(_) => none
    :adjusted(pairs, _) => Figure { pairs: if as_recorded { reading.count.nests } else { pairs } }
    :unadjusted(_) => Figure { pairs: reading.count.nests, is_minimum: not as_recorded }
  }
}

fn Repeat.gap(self) -> F64 { figures.gap(@first.1, @second.1) }

spec fn disagree(a: Reading, b: Reading, tolerance: Percent) -> Bool {
  if a.adjustment is :rejected(_) or b.adjustment is :rejected(_) { return false }
  if a.count.date == b.count.date { return too_far(a.count.nests, b.count.nests, tolerance) }
  is_too_low(a, b, tolerance) or is_too_low(b, a, tolerance)
}

// Whether a's pairs at the peak are too far below b's, or else below the nests that b saw.
spec fn is_too_low(a: Reading, b: Reading, tolerance: Percent) -> Bool {
  other = if b.adjustment is :adjusted(pairs, _) { pairs } else { b.count.nests }
  a.adjustment is :adjusted(own, _) and own < other and too_far(own, other, tolerance)
}

// Returns the two of a patch's counts that are furthest apart, if any two disagree.
fn worst_repeat(readings: [Reading], tolerance: Percent) -> Repeat? {
  claim (result is none) == every later in 0..readings.size {
    every earlier in 0..later { not disagree(readings[earlier], readings[later], tolerance) }
  }

  var worst: Repeat? = none
  for later in 0..readings.size {
    for earlier in 0..later {
      repeat = compared(readings[earlier], readings[later]) else continue
      if not conflict(repeat.first.1, repeat.second.1, tolerance) { continue }
      if worst is some(known) and known.gap() >= repeat.gap() { continue }
      worst = repeat
    }
  }

  worst
}

// A patch's counts show at least `least` pairs, but the total has fewer on the ground that holds
// it.
pub data Shortfall { least: Int, cover: Tally }

// A count that's left out of the total still shows how many pairs there were. The figures that
// stand in for it may cover more ground, so they can only be found too low.
fn against_total(found: Survey, tally: Tally, tolerance: Percent) -> Shortfall? {
  least = try found.least_pairs()
  ground = found.patch.ground
  cover = Tally.of(ground, tally.overlapping(ground))
  allowed = Figure { pairs: cover.total().pairs, is_minimum: not cover.is_complete() }
  if not conflict(Figure { pairs: least, is_minimum: true }, allowed, tolerance) { return none }
  Shortfall { least, cover }
}

pub type Reason =
  | repeats(Repeat)
  | parts(Breakdown)  // A patch disagrees with the patches inside it.
  | total(Shortfall)

pub data Recount { patch: Text, reason: Reason }

// `tally` is the season's total, with its gaps filled in.
pub fn find_recounts(surveys: [Survey], tally: Tally, tolerance: Percent) -> List<Recount> {
  var recounts = surveys.flat_map(found => disagreements(found, surveys, tolerance))

  // Ground that will be recounted anyway isn't listed again for the total.
  var flagged = Set<Piece>()
  for found in surveys {
    if recounts.any(recount => recount.patch == found.patch.name) {
      flagged.add_all(found.patch.ground)
    }
  }

  for found in surveys {
    if flagged.has_all(found.patch.ground) { continue }
    if against_total(found, tally, tolerance) is some(shortfall) {
      recounts.push(Recount { patch: found.patch.name, reason: :total(shortfall) })
    }
  }

  recounts.sorted_by(recount => recount.patch[..])
}

fn disagreements(found: Survey, surveys: [Survey], tolerance: Percent) -> List<Recount> {
  var recounts = List<Recount>()
  if worst_repeat(found.readings, tolerance) is some(repeat) {
    recounts.push(Recount { patch: found.patch.name, reason: :repeats(repeat) })
  }

  if merged.against_parts(found, surveys, tolerance) is some(breakdown) {
    recounts.push(Recount { patch: found.patch.name, reason: :parts(breakdown) })
  }

  recounts
}
