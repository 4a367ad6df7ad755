// Checks a merged patch against its parts, since counting both is a repeat count too.

import ./figures { Figure }
import ./survey { Percent, Survey }
import ./tally { Entry, Tally }

// A merged patch, beside some of the patches inside it.
pub data Breakdown { whole: Entry, parts: Tally }

// The whole's figure, and the sum of the parts. If only some of the parts were counted, they can
// still show that the whole is too small.
pub fn Breakdown.sides(self) -> (Figure, Figure) {
  (
    Figure { pairs: @whole.estimate.pairs, is_minimum: @whole.basis is :unadjusted },
    Figure { pairs: @parts.total().pairs, is_minimum: not @parts.is_complete() },
  )
}

// Of two names for the same ground, the one that a total prefers is taken as the whole.
fn is_part(part: Survey, whole: Survey) -> Bool {
  (size, whole_size) = (part.patch.ground.size, whole.patch.ground.size)
  (size < whole_size or (size == whole_size and whole.rank() < part.rank()))
    and whole.patch.ground.has_all(part.patch.ground)
}

pub fn against_parts(whole: Survey, surveys: [Survey], tolerance: Percent) -> Breakdown? {
  var parts = surveys.filter(part => is_part(part, whole))
  parts.sort_by(part => (-part.patch.ground.size, part.rank()))
  entries = parts.filter_map(part => part.entry())
  breakdown = Breakdown { whole: try whole.entry(), parts: Tally.of(whole.patch.ground, entries) }
  (figure, sum) = breakdown.sides()
  if figures.conflict(figure, sum, tolerance) { breakdown } else { none }
}
