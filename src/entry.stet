// A figure for some ground, and what several of them come to.

import ./density { Density }
import ./estimate { Estimate }
import ./mappings { SquareMetres }
import ./patches { Ground, Piece }
import ./season { Season }

pub type Basis =
  // It was counted, and scaled to the peak. `unscaled` is what those counts would give if they had
  // been made, as recorded, on the peak day.
  | adjusted(unscaled: Estimate)
  | unadjusted      // It was counted, but only the most nests that were seen are known.
  | filled(Method)  // It wasn't counted, but estimated.
  // These two are only for comparing counts, and never go into a total.
  | on_day          // It's the mean of one day's counts, as they were recorded.
  | least_pairs     // It's the fewest pairs that the patch's counts allow, adjusted or not.

pub type Method = from_counts(Projection) | from_area(Measurement)

// An estimate is that season's counts on the `scaled` ground, carried over by the trend, less this
// season's counts on the `subtracted` ground.
pub data Projection { season: Season, scaled: Ground, subtracted: Ground }

// An estimate is the area that the mapping of `season` gives, at the density that it gives.
pub data Measurement { season: Season, area: SquareMetres, density: Frozen<Density> }

pub data Entry { name: Text, ground: Ground, estimate: Estimate, basis: Basis }

pub fn Entry.is_minimum(self) -> Bool { @basis is :unadjusted | :least_pairs }

pub spec fn is_among(entry: Entry, entries: [Entry]) -> Bool {
  any other in entries { identical(other, entry) }
}

pub spec fn holds(entries: [Entry], piece: Piece) -> Bool {
  entries.any(entry => entry.ground.has(piece))
}

pub fn ground_of(entries: [Entry]) -> Ground {
  claim every piece: Piece {
    result.has(piece) == entries.any(entry => entry.ground.has(piece))
  }

  var ground = Set<Piece>()
  for entry in entries { ground.add_all(entry.ground) }
  ground
}

pub fn pairs_in(entries: [Entry]) -> Estimate {
  claim result.pairs == entries.sum(entry => entry.estimate.pairs)

  estimate.sum(entries.map(entry => entry.estimate))
}

// The 95% range of some figures' sum. Nests that were seen are there whatever else is in doubt, so
// neither an estimate nor an uncertain scaling may drag the low end down.
pub fn range_of(entries: [Entry]) -> (Int, Int) {
  claim result.0 <= entries.sum(entry => entry.estimate.pairs)

  (low, high) = pairs_in(entries).range()
  counts = entries.filter(entry => entry.basis is not :filled(_))
  counted = max(pairs_in(counts).range().0, unscaled_range(counts).0)

  // Repeats of a nest or so can round up as they were recorded, and down once they're weighted.
  (min(max(low, counted), entries.sum(entry => entry.estimate.pairs)), high)
}

fn unscaled_range(counts: [Entry]) -> (Int, Int) {
  as_recorded =
    counts.map(entry => if entry.basis is :adjusted(unscaled) { unscaled } else { entry.estimate })
  estimate.sum(as_recorded).range()
}

// Estimates never put a low end below that of the counts alone.
pub proof fn estimates_never_lower(entries: [Entry], counts: [Entry]) {
  require identical(counts, entries.filter(entry => entry.basis is not :filled(_)))
  claim if range_of(entries) returns all and range_of(counts) returns alone { all.0 >= alone.0 }

  prove counts.sum(entry => entry.estimate.pairs) <= entries.sum(entry => entry.estimate.pairs)
}
