// Finds the ground whose counts are in doubt until the recounts are done.

import ./entry { Entry, ground_of }
import ./patches { Ground }
import ./recount { Reason, Recount, flagged_ground }
import ./survey { Survey }

// The ground of everything that the recounts name. A count that has any of it is disputed.
pub fn disputed_ground(surveys: [Survey], recounts: [Recount]) -> Ground {
  var ground = flagged_ground(surveys, recounts)
  for recount in recounts { ground.add_all(ground_of(others_named(recount.reason))) }

  ground
}

fn others_named(reason: Reason) -> List<Entry> {
  match reason {
    :repeats(_) => []
    :parts(breakdown) => breakdown.parts.entries
    :layouts(layouts) => layouts.higher.entries + layouts.lower.entries
    :total(shortfall) => shortfall.cover.entries
    :estimates(surplus) => surplus.inside
    :group(group, shortfall) => group.entries + shortfall.cover.entries
  }
}
