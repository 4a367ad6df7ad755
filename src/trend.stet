// Estimates uncounted ground from a season that did count it, by the trend between the two.

import ./compare { Block, Match }
import ./entry { Entry, Projection, ground_of, pairs_in }
import ./estimate { Estimate }
import ./fill { Source, name_of, nearest_first, only_appends }
import ./patches { Ground, Patch, Piece }
import ./season { Season }
import ./sheet
import ./tally { Tally }

// A patch is taken to stray from the colony's trend by at least this share in a year.
const least_yearly_drift = 0.1

// Each gap takes the nearest other season that can fill it. `named` are this season's patches.
pub fn fill_from_counts(edit tally: Tally, season: Season, sources: [Source], named: [Patch]) {
  claim only_fills(old tally, tally, sources)

  // Ground that was empty in a nearer season can't be judged by the pairs that it held in a
  // farther.
  var last_seen_empty = Set<Piece>()
  for source in sources.sorted_by(other => nearest_first(other.season, season)) {
    invariant only_fills(old tally, tally, sources)

    if source.season == season { continue }
    prove any other in sources { identical(other, source) }
    unknown = tally.unknown().difference(last_seen_empty)
    if unknown.is_empty() { return }
    last_seen_empty.add_all(source.empty.value)
    blocks = compare.blocks(tally, source.tally.value)
    trend = find_trend(compare.matches(blocks), (source.season - season).abs())
    for block in blocks {
      ground = gap_in(block) else continue
      if not unknown.has_all(ground) or source.empty.value.has_all(ground) { continue }
      estimate = project(block, trend else continue) else continue
      name = name_of(ground, named)
      from = Projection {
        season: source.season,
        scaled: ground_of(block.theirs),
        subtracted: ground_of(block.ours),
      }

      entry = Entry { name, ground, estimate, basis: :filled(:from_counts(from)) }
      prove tally.ground.has_all(entry.ground)
      prove rests_on(entry, source)
      _ = tally.add(entry)
    }
  }
}

// Whether the counts are left as they were, and all that's added is marked as an estimate, for the
// colony's own ground, from a season that counted that ground.
pub spec fn only_fills(before: Tally, after: Tally, sources: [Source]) -> Bool {
  only_appends(before, after) and every at in before.entries.size..after.entries.size {
    is_fill(after.entries[at], before.ground, sources)
  }
}

pub spec fn is_fill(entry: Entry, colony: Ground, sources: [Source]) -> Bool {
  colony.has_all(entry.ground) and any source in sources { rests_on(entry, source) }
}

spec fn rests_on(entry: Entry, source: Source) -> Bool {
  entry.basis is :filled(:from_counts(from))
    and from.season == source.season
    and every piece in entry.ground {
      source.tally.entries.any(
        counted => counted.basis is :adjusted(_) and counted.ground.has(piece)
      )
    }
}

// The part of a block that only the other season counted, if that season counted all of the block.
fn gap_in(block: Block) -> Ground? {
  (ours, theirs) = (ground_of(block.ours), ground_of(block.theirs))
  if theirs.size > ours.size and theirs.has_all(ours) { theirs.difference(ours) } else { none }
}

// Both variances are relative. `drift_variance` is for how far one patch strays from the ratio.
type Trend { ratio: F64, variance: F64, drift_variance: F64 }

fn find_trend(matches: [Match], years_apart: Int) -> Trend? {
  (ours, theirs) = compare.totals(matches)
  if ours.pairs == 0 or theirs.pairs == 0 { return none }
  ratio = F64(ours.pairs) / F64(theirs.pairs)

  var scatter = 0.0, averaging = 0.0, occupied = List<(F64, F64)>()
  for one in matches {
    (now, then) = (pairs_in(one.ours).pairs, pairs_in(one.theirs).pairs)
    if then > 0 or now > 0 { occupied.push((F64(then), F64(now))) }
    if then == 0 { continue }
    weight = F64(then) / F64(theirs.pairs)
    scatter += weight * (F64(now) / F64(then) / ratio - 1.0).powi(2)
    averaging += weight.powi(2)
  }

  seen_drift = if averaging < 1.0 { scatter / (1.0 - averaging) } else { 0.0 }
  drift_variance = max(seen_drift, least_yearly_drift.powi(2) * F64(years_apart))

  // Ground that was empty has no drift to measure, but it moves the ratio all the same.
  between_patches = estimate.ratio_variance(occupied) / ratio.powi(2)

  // The last term keeps a trend that rests on a handful of pairs from looking certain.
  variance = ours.relative_variance()
    + theirs.relative_variance()
    + max(drift_variance * averaging, between_patches)
    + 1.0 / F64(min(ours.pairs, theirs.pairs))
  Trend { ratio, variance, drift_variance }
}

// Carries the whole block over by the trend, and takes away the part that was counted this season.
fn project(block: Block, trend: Trend) -> Estimate? {
  (counted, source) = (pairs_in(block.ours), pairs_in(block.theirs))
  expected = F64(source.pairs) * trend.ratio
  pairs = try (expected - F64(counted.pairs)).round().to_int(low: 1, high: sheet.max_nests)
  drift = trend.drift_variance * expected.powi(2) + expected
  Estimate {
    pairs,
    own_variance: source.own_variance * trend.ratio.powi(2) + drift + counted.own_variance,
    shared_error: expected * trend.variance.sqrt(),
  }
}
