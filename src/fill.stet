// Estimates the ground that nobody counted, from a season in which somebody did, or from its area.

import ./compare { Block, Match }
import ./density
import ./entry { Entry, Measurement, Projection, ground_of, pairs_in }
import ./estimate { Estimate }
import ./mappings { Mapping }
import ./patches { Ground, Patch, Piece }
import ./season { Season }
import ./sheet
import ./tally { Tally }

// A patch is taken to stray from the colony's trend by at least this share in a year.
const least_yearly_drift = 0.1

// A season that has counts, as the estimates for any season see it. Each season sorts them all, so
// the large fields are shared and not copied.
pub data Source {
  season: Season,
  tally: Frozen<Tally>,   // its total, before any gap is filled
  empty: Frozen<Ground>,  // the ground that it found empty, even by a count that's left out
}

// Estimates try the nearest season first, and the earlier of two that are equally near.
fn nearest_first(other: Season, season: Season) -> (Int, Season) { ((other - season).abs(), other) }

// Each gap takes the nearest other season that can fill it. `named` are this season's patches.
pub fn fill_gaps(edit tally: Tally, season: Season, sources: [Source], named: [Patch]) {
  claim only_fills(old tally, tally, sources)

  // Ground that was empty in a nearer season can't be judged by the pairs that it held in a
  // farther.
  var last_seen_empty = Set<Piece>()
  for source in sources.sorted_by(other => nearest_first(other.season, season)) {
    invariant only_fills(old tally, tally, sources)

    if source.season == season { continue }
    prove any other in sources { identical(other, source) }
    unknown = tally.unknown().difference(last_seen_empty)
    if unknown.is_empty() { return }
    last_seen_empty.add_all(source.empty.value)
    blocks = compare.blocks(tally, source.tally.value)
    trend = find_trend(compare.matches(blocks), (source.season - season).abs())
    for block in blocks {
      ground = gap_in(block) else continue
      if not unknown.has_all(ground) or source.empty.value.has_all(ground) { continue }
      estimate = project(block, trend else continue) else continue
      name = name_of(ground, named)
      from = Projection {
        season: source.season,
        scaled: ground_of(block.theirs),
        subtracted: ground_of(block.ours),
      }

      entry = Entry { name, ground, estimate, basis: :filled(:from_counts(from)) }
      prove tally.ground.has_all(entry.ground)
      prove rests_on(entry, source)
      _ = tally.add(entry)
    }
  }
}

fn name_of(ground: Ground, named: [Patch]) -> Text {
  patches.name_areas(ground, named).map(area => area.name).sorted().join(" + ")
}

// Whether the counts are left as they were, and all that's added is marked as an estimate, for the
// colony's own ground, from a season that counted that ground.
pub spec fn only_fills(before: Tally, after: Tally, sources: [Source]) -> Bool {
  only_appends(before, after) and every at in before.entries.size..after.entries.size {
    is_fill(after.entries[at], before.ground, sources)
  }
}

pub spec fn is_fill(entry: Entry, colony: Ground, sources: [Source]) -> Bool {
  colony.has_all(entry.ground) and any source in sources { rests_on(entry, source) }
}

spec fn rests_on(entry: Entry, source: Source) -> Bool {
  entry.basis is :filled(:from_counts(from))
    and from.season == source.season
    and every piece in entry.ground {
      source.tally.entries.any(
        counted => counted.basis is :adjusted(_) and counted.ground.has(piece)
      )
    }
}

// The part of a block that only the other season counted, if that season counted all of the block.
fn gap_in(block: Block) -> Ground? {
  (ours, theirs) = (ground_of(block.ours), ground_of(block.theirs))
  if theirs.size > ours.size and theirs.has_all(ours) { theirs.difference(ours) } else { none }
}

// Both variances are relative. `drift_variance` is for how far one patch strays from the ratio.
type Trend { ratio: F64, variance: F64, drift_variance: F64 }

fn find_trend(matches: [Match], years_apart: Int) -> Trend? {
  (ours, theirs) = compare.totals(matches)
  if ours.pairs == 0 or theirs.pairs == 0 { return none }
  ratio = F64(ours.pairs) / F64(theirs.pairs)

  var scatter = 0.0, averaging = 0.0, occupied = List<(F64, F64)>()
  for one in matches {
    (now, then) = (pairs_in(one.ours).pairs, pairs_in(one.theirs).pairs)
    if then > 0 or now > 0 { occupied.push((F64(then), F64(now))) }
    if then == 0 { continue }
    weight = F64(then) / F64(theirs.pairs)
    scatter += weight * (F64(now) / F64(then) / ratio - 1.0).powi(2)
    averaging += weight.powi(2)
  }

  seen_drift = if averaging < 1.0 { scatter / (1.0 - averaging) } else { 0.0 }
  drift_variance = max(seen_drift, least_yearly_drift.powi(2) * F64(years_apart))

  // Ground that was empty has no drift to measure, but it moves the ratio all the same.
  between_patches = estimate.ratio_variance(occupied) / ratio.powi(2)

  // The last term keeps a trend that rests on a handful of pairs from looking certain.
  variance = ours.relative_variance()
    + theirs.relative_variance()
    + max(drift_variance * averaging, between_patches)
    + 1.0 / F64(min(ours.pairs, theirs.pairs))
  Trend { ratio, variance, drift_variance }
}

// Carries the whole block over by the trend, and takes away the part that was counted this season.
fn project(block: Block, trend: Trend) -> Estimate? {
  (counted, source) = (pairs_in(block.ours), pairs_in(block.theirs))
  expected = F64(source.pairs) * trend.ratio
  pairs = try (expected - F64(counted.pairs)).round().to_int(low: 1, high: sheet.max_nests)
  drift = trend.drift_variance * expected.powi(2) + expected
  Estimate {
    pairs,
    own_variance: source.own_variance * trend.ratio.powi(2) + drift + counted.own_variance,
    shared_error: expected * trend.variance.sqrt(),
  }
}

// Each mapped patch that's wholly unknown takes the nearest mapping that can fill it. `named` are
// this season's patches.
pub fn fill_from_area(
  edit tally: Tally,
  season: Season,
  mappings: [Mapping],
  sources: [Source],
  named: [Patch],
) {
  claim only_appends(old tally, tally)
  claim every at in (old tally).entries.size..tally.entries.size {
    is_mapped(tally.entries[at], tally.ground, mappings)
      and was_not_empty(tally.entries[at], season, sources)
  }

  for mapping in mappings.sorted_by(one => nearest_first(one.season, season)) {
    invariant only_appends(old tally, tally)
    invariant every at in (old tally).entries.size..tally.entries.size {
      is_mapped(tally.entries[at], tally.ground, mappings)
        and was_not_empty(tally.entries[at], season, sources)
    }

    prove any other in mappings { identical(other, mapping) }
    open =
      tally.unknown().difference(empty_within((mapping.season - season).abs(), season, sources))
    gaps = mapping.patches.values().filter(patch => open.has_all(patch.ground))
    if gaps.is_empty() { continue }
    found = Frozen.of(density.find_density(tally, mapping) else continue)
    for gap in gaps {
      invariant only_appends(old tally, tally)
      invariant every at in (old tally).entries.size..tally.entries.size {
        is_mapped(tally.entries[at], tally.ground, mappings)
          and was_not_empty(tally.entries[at], season, sources)
      }

      estimate = found.value.estimate(gap.area) else continue
      from = Measurement { season: mapping.season, area: gap.area, density: found }
      name = name_of(gap.ground, named)
      entry = Entry { name, ground: gap.ground, estimate, basis: :filled(:from_area(from)) }
      prove is_mapped(entry, tally.ground, mappings)
      prove was_not_empty(entry, season, sources)
      _ = tally.add(entry)
    }
  }
}

// Whether every figure that the total had is left as it was.
pub spec fn only_appends(before: Tally, after: Tally) -> Bool {
  identical(after.ground, before.ground)
    and before.entries.size <= after.entries.size
    and every at in 0..before.entries.size { identical(after.entries[at], before.entries[at]) }
}

// Whether an entry is marked as from area, and is for a patch on the colony's ground, with the area
// that the mapping gives it, at the density that it states.
pub spec fn is_mapped(entry: Entry, colony: Ground, mappings: [Mapping]) -> Bool {
  entry.basis is :filled(:from_area(from))
    and colony.has_all(entry.ground)
    and from.density.value.gives(from.area, entry.estimate.pairs)
    and any mapping in mappings {
      mapping.season == from.season and any _, patch in mapping.patches {
        identical(patch.ground, entry.ground) and patch.area == from.area
      }
    }
}

// The harm of an old map: pairs on ground that the team has since found empty.
pub spec fn was_not_empty(entry: Entry, season: Season, sources: [Source]) -> Bool {
  entry.basis is :filled(:from_area(from)) and every source in sources {
    apart(source.season, season) > apart(from.season, season)
      or not source.empty.value.has_any(entry.ground)
  }
}

spec fn apart(a: Season, b: Season) -> Int { max(a - b, b - a) }

// The ground that was counted as empty at most this many years before or after `season`.
fn empty_within(years: Int, season: Season, sources: [Source]) -> Ground {
  claim every source in sources {
    apart(source.season, season) > years or result.has_all(source.empty.value)
  }

  var empty = Set<Piece>()
  for source in sources {
    if (source.season - season).abs() <= years { empty.add_all(source.empty.value) }
  }

  empty
}
