// When two figures for the same ground disagree.

import ./survey { Percent }
import ./tally { Tally }

// Two figures are too far apart if the gap is more than the tolerance's share of their mean.
fn is_beyond(a: Int, b: Int, tolerance: Percent) -> Bool {
  claim result == (20_000 * max(a - b, b - a) > tolerance.units * (a + b))

  20_000 * i128((a - b).abs()) > i128(tolerance.units) * (a + b)
}

// A count that couldn't be adjusted only gives a minimum for the peak.
pub data Figure { pairs: Int, is_minimum: Bool = false }

// A tally that lacks some of its ground is only a minimum too.
pub fn sum_of(tally: Tally) -> Figure {
  Figure { pairs: tally.total().pairs, is_minimum: not tally.is_complete() }
}

// A minimum can show that another figure is too low, but never that it's too high.
pub fn conflict(a: Figure, b: Figure, tolerance: Percent) -> Bool {
  lower = if a.pairs < b.pairs { a } else { b }
  not lower.is_minimum and is_beyond(a.pairs, b.pairs, tolerance)
}

pub fn gap(a: Figure, b: Figure) -> F64 {
  2.0 * F64((a.pairs - b.pairs).abs()) / F64(a.pairs + b.pairs)
}

// A tolerance's units are hundredths of a percent.
pub spec fn too_far(a: Int, b: Int, tolerance: Percent) -> Bool {
  2 * 10_000 * max(a - b, b - a) > tolerance.units * (a + b)
}
