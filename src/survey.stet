// Brings one patch's counts in one season together into an estimate.

import time
import ./counts { Count }
import ./entry { Entry }
import ./estimate { Estimate }
import ./patches { Ground, Patch, Piece }
import ./plots { Correction, Obstacle, Timing }
import ./sheet { Nests }
import ./tally { Tally }

pub type Percent = Decimal(2) where 0 <= it <= 100, "must be a percentage from 0 to 100"

pub type Adjustment = adjusted(Nests, Correction) | unadjusted(Obstacle) | rejected(Text)

pub type Reading { pub readonly count: Count, pub readonly adjustment: Adjustment }
  // Only the team can reject a count.
  claim (@adjustment is :rejected(_)) == (@count.reject_reason is not none)
  // No count is scaled to fewer pairs than the nests that were seen.
  claim if @adjustment is :adjusted(pairs, _) { pairs >= @count.nests }

pub fn Reading.is_kept(self) -> Bool {
  claim result == (@count.reject_reason is none)

  @adjustment is not :rejected(_)
}

// What a patch's adjusted counts come to.
pub data AtPeak {
  estimate: Estimate,
  unscaled: Estimate,  // the estimate if those counts had been made, as recorded, on the peak day
}

pub data Survey {
  patch: Patch,
  readings: List<Reading>,
  at_peak: AtPeak?,  // This is none if no count could be adjusted to the peak.
}

// `counts` are all of `patch`'s counts in one season.
pub fn survey_patch(
  patch: Patch,
  counts: [Count],
  timing: Timing?,
  count_error: Percent,
) -> Survey {
  // No count is dropped or changed, whatever becomes of it.
  claim result.readings.size == counts.size
  claim every at, count in counts { identical(result.readings[at].count, count) }
  claim identical(result.patch, patch)
  claim every reading in result.readings { is_scaled(reading.count, reading.adjustment, timing) }
  claim (result.at_peak is not none)
    == result.readings.any(reading => reading.adjustment is :adjusted(_, _))

  readings = counts.map(count => Reading { count, adjustment: adjust(count, timing) })
  Survey { patch, readings, at_peak: find_at_peak(readings, F64(count_error.units) / 10_000.0) }
}

fn find_at_peak(readings: [Reading], count_error: F64) -> AtPeak? {
  AtPeak {
    estimate: try average(readings.filter_map(reading => reading.sample()), count_error),
    unscaled: try average(readings.filter_map(reading => reading.unscaled_sample()), count_error),
  }
}

// Whether a count that's kept is scaled by its own day's correction, whenever the plots give one.
pub spec fn is_scaled(count: Count, adjustment: Adjustment, timing: Timing?) -> Bool {
  if count.reject_reason is not none { return adjustment is :rejected(_) }
  if timing is some(plots)
      and plots.correction(count.date) returns correction
      and correction.adjust(count.nests) returns pairs {
    return adjustment is :adjusted(scaled, used) and scaled == pairs and identical(used, correction)
  }

  adjustment is :unadjusted(_)
}

fn adjust(count: Count, timing: Timing?) -> Adjustment {
  claim is_scaled(count, result, timing)

  if count.reject_reason is some(reason) { return :rejected(reason) }
  plots = timing else return :unadjusted(:no_plots)
  correction = plots.correction(count.date) catch obstacle { return :unadjusted(obstacle) }
  pairs = correction.adjust(count.nests) catch obstacle { return :unadjusted(obstacle) }
  :adjusted(pairs, correction)
}

// `share` is the share of the peak's nests that the plots still held.
type Sample { pairs: F64, share: F64, timing_error: F64 }

fn Reading.sample(self) -> Sample? {
  :adjusted(pairs, correction) = @adjustment else return none
  share = min(F64(correction.on_day) / F64(correction.at_peak), 1.0)
  Sample { pairs: F64(pairs), share, timing_error: correction.relative_error }
}

fn Reading.unscaled_sample(self) -> Sample? {
  if @adjustment is not :adjusted(_, _) { return none }
  Sample { pairs: F64(@count.nests), share: 1.0, timing_error: 0.0 }
}

// A patch that was found empty may have lost its last nests by chance. By the statisticians' rule
// of three, it's as uncertain as a count of that many.
const nests_behind_zero = 3.0

// Each count is weighted by the share of nests that were there to be seen, so a late count with a
// large correction can't outweigh one from the peak.
fn average(samples: [Sample], count_error: F64) -> Estimate? {
  if samples.is_empty() { return none }
  mean = weighted_mean(samples, sample => sample.pairs)

  // This is 1/n for n counts of equal weight.
  averaging =
    samples.sum(sample => sample.share.powi(2)) / samples.sum(sample => sample.share).powi(2)
  scatter = if samples.size < 2 {
    0.0
  } else {
    weighted_mean(samples, sample => (sample.pairs - mean).powi(2)) / (1.0 - averaging)
  }

  // A patch loses a few more or fewer nests than the plots by chance. Recounting doesn't help here.
  share = weighted_mean(samples, sample => sample.share)
  at_risk = if mean > 0.0 { mean } else { nests_behind_zero / share }
  chance_losses = at_risk * (1.0 - share) / share

  Estimate {
    pairs: estimate.whole(mean),
    own_variance: max(scatter, (count_error * mean).powi(2)) * averaging + chance_losses,
    shared_error: mean * weighted_mean(samples, sample => sample.timing_error),
  }
}

fn weighted_mean(samples: [Sample], value: fn(Sample) -> F64) -> F64 {
  samples.sum(sample => sample.share * value(sample)) / samples.sum(sample => sample.share)
}

// Where counts overlap, the lower rank is used: an adjusted count before a raw one, then the larger
// patch, since it leaves less ground to be guessed, and then the newer boundary.
pub fn Survey.rank(self) -> (Bool, Int, Int, Str) {
  (@at_peak is none, -@patch.ground.size, -@patch.since, @patch.name[..])
}

pub fn tally_surveys(colony: Ground, surveys: [Survey]) -> Tally {
  claim identical(result.ground, colony)
  claim every entry in result.entries {
    any found in surveys { stands_for(entry, found) }
  }

  claim every found in surveys { is_accounted_for(found, result.entries) }

  Tally.of(colony, entries_by_rank(surveys))
}

pub fn entries_by_rank(surveys: [Survey]) -> List<Entry> {
  claim every entry in result {
    any found in surveys { stands_for(entry, found) }
  }

  claim every found in surveys {
    not is_usable(found) or any entry in result { stands_for(entry, found) }
  }

  claim every later in 0..result.size {
    every earlier in 0..later { outranks(result[earlier], result[later]) }
  }

  ranked = surveys.sorted_by(found => found.rank())
  var entries = List<Entry>()
  for at, found in ranked {
    invariant every entry in entries {
      any done in ranked[..at] { stands_for(entry, done) }
    }

    invariant every done in ranked[..at] {
      not is_usable(done) or any entry in entries { stands_for(entry, done) }
    }

    if found.entry() is some(entry) { entries.push(entry) }
  }

  entries
}

pub fn Survey.pieces(self) -> List<Piece> { @patch.ground.keys().sorted() }

// So patches are names for the very same ground just if they have equal lists of pieces.
pub proof fn pieces_are_ground(a: Survey, b: Survey) {
  claim (a.pieces() == b.pieces()) == (a.patch.ground == b.patch.ground)

  if a.patch.ground == b.patch.ground {
    same_members_sorted(a.pieces(), b.pieces(), (first, second) => first < second)
  }
}

// The ground of the patches whose adjusted counts come to 0.
pub fn empty_ground(surveys: [Survey]) -> Ground {
  var ground = Set<Piece>()
  for found in surveys {
    if found.at_peak?.estimate.pairs == 0 { ground.add_all(found.patch.ground) }
  }

  ground
}

spec fn outranks(a: Entry, b: Entry) -> Bool {
  match (a.basis, b.basis) {
    (:adjusted(_), :unadjusted) => true
    (:adjusted(_), :adjusted(_)) | (:unadjusted, :unadjusted) => a.ground.size >= b.ground.size
    else => false
  }
}

pub spec fn is_usable(found: Survey) -> Bool {
  found.at_peak is not none or found.readings.any(reading => reading.is_kept())
}

// Whether an entry is this patch's own figure, on this patch's own ground.
pub spec fn stands_for(entry: Entry, found: Survey) -> Bool {
  if entry.name != found.patch.name or not identical(entry.ground, found.patch.ground) {
    return false
  }

  if found.at_peak is some(own) {
    return entry.basis is :adjusted(_) and identical(entry.estimate, own.estimate)
  }

  entry.basis is :unadjusted and is_most_seen(entry.estimate.pairs, found)
}

spec fn is_most_seen(nests: Int, found: Survey) -> Bool {
  (any reading in found.readings { reading.is_kept() and reading.count.nests == nests })
    and every reading in found.readings { not reading.is_kept() or reading.count.nests <= nests }
}

// A patch with a usable count is in the total, or gave way to a count that overlaps it. An adjusted
// count only gives way to another, of a patch that's at least as large.
pub spec fn is_accounted_for(found: Survey, entries: [Entry]) -> Bool {
  if not is_usable(found) { return true }
  any entry in entries { stands_for(entry, found) or displaces(entry, found) }
}

spec fn displaces(entry: Entry, found: Survey) -> Bool {
  is_as_large = entry.ground.size >= found.patch.ground.size
  entry.ground.has_any(found.patch.ground) and match entry.basis {
    :adjusted(_) => is_as_large or found.at_peak is none
    :unadjusted => is_as_large and found.at_peak is none
    :filled(_) | :on_day | :least_pairs => false
  }
}

// This is none if every count was rejected.
pub fn Survey.entry(self) -> Entry? {
  claim (result is not none) == is_usable(self)
  claim if result is some(entry) { stands_for(entry, self) }

  (name, ground) = (@patch.name, @patch.ground)
  if @at_peak is some(own) {
    return Entry { name, ground, estimate: own.estimate, basis: :adjusted(own.unscaled) }
  }

  Entry { name, ground, estimate: Estimate { pairs: try @most_seen() }, basis: :unadjusted }
}

fn Survey.most_seen(self) -> Nests? {
  @readings.filter(reading => reading.is_kept()).map(reading => reading.count.nests).max()
}

// The patch held at least its estimate at the peak, and at least the nests that any count saw.
pub fn Survey.least_pairs(self) -> Size? {
  claim (result is not none) == @readings.any(reading => reading.is_kept())
  claim if result is some(least) {
    (every reading in @readings { not reading.is_kept() or reading.count.nests <= least })
      and (@at_peak?.estimate.pairs else 0) <= least
      and (least == @at_peak?.estimate.pairs or is_most_seen(least, self))
  }

  max(try @most_seen(), @at_peak?.estimate.pairs else 0)
}

// The nests that were seen on one day. That's the mean, to the nearest nest, of its counts.
pub fn Survey.entry_on(self, date: time.Date) -> Entry? {
  claim (result is none) == seen_on(self, date).is_empty()
  claim if result is some(entry) { stands_for_day(entry, self, date) }

  seen = @readings
    .filter(reading => reading.is_kept() and reading.count.date == date)
    .map(reading => Int(reading.count.nests))
  if seen.is_empty() { return none }
  estimate = Estimate { pairs: (seen.sum() + seen.size / 2) / seen.size }
  Entry { name: @patch.name, ground: @patch.ground, estimate, basis: :on_day }
}

spec fn seen_on(found: Survey, date: time.Date) -> [Int] {
  found.readings
    .filter(reading => reading.is_kept() and reading.count.date == date)
    .map(reading => Int(reading.count.nests))
}

pub spec fn stands_for_day(entry: Entry, found: Survey, date: time.Date) -> Bool {
  seen = seen_on(found, date)
  entry.name == found.patch.name
    and identical(entry.ground, found.patch.ground)
    and entry.basis is :on_day
    and seen.size > 0
    and -seen.size <= 2 * (entry.estimate.pairs * seen.size - seen.sum()) <= seen.size
}

pub fn Survey.is_all_from(self, date: time.Date) -> Bool {
  claim result == not any reading in @readings { reading.is_kept() and reading.count.date != date }

  @readings.all(reading => reading.count.date == date or not reading.is_kept())
}
