// Estimates the ground that nobody counted. trend.stet and density.stet each make one kind of
// estimate, and this has what they share.

import ./density
import ./mappings { Mapping }
import ./patches { Ground, Patch }
import ./season { Season }
import ./tally { Tally }
import ./trend

// A season that has counts, as the estimates for any season see it. Each season sorts them all, so
// the large fields are shared and not copied.
pub data Source {
  season: Season,
  tally: Frozen<Tally>,   // its total, before any gap is filled
  empty: Frozen<Ground>,  // the ground that it found empty, even by a count that's left out
}

// Estimates try the nearest season first, and the earlier of two that are equally near.
pub fn nearest_first(other: Season, season: Season) -> (Int, Season) {
  ((other - season).abs(), other)
}

// Areas only fill what the other seasons' counts can't. `sources` are all the seasons that have
// counts, including this one, and `named` are this season's patches.
pub fn fill_gaps(
  edit tally: Tally,
  season: Season,
  sources: [Source],
  mappings: [Mapping],
  named: [Patch],
) {
  claim only_appends(old tally, tally)
  claim every at in (old tally).entries.size..tally.entries.size {
    tally.entries[at].basis is :filled(_)
  }

  trend.fill_from_counts(edit tally, season, sources, named)
  density.fill_from_area(edit tally, season, mappings, sources, named)
}

// Whether every figure that the total had is left as it was.
pub spec fn only_appends(before: Tally, after: Tally) -> Bool {
  identical(after.ground, before.ground)
    and before.entries.size <= after.entries.size
    and every at in 0..before.entries.size { identical(after.entries[at], before.entries[at]) }
}

pub fn name_of(ground: Ground, named: [Patch]) -> Text {
  patches.name_areas(ground, named).map(area => area.name).sorted().join(" + ")
}
