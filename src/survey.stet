// Brings one patch's counts in one season together into an estimate.

import time
import ./counts { Count }
import ./estimate { Estimate }
import ./patches { Ground, Patch }
import ./plots { Correction, Obstacle, Timing }
import ./sheet { Nests }
import ./tally { Entry, Tally }

pub type Percent = Decimal(2) where 0 <= it <= 100, "must be a percentage from 0 to 100"

pub type Adjustment = adjusted(Nests, Correction) | unadjusted(Obstacle) | rejected(Text)

pub data Reading { count: Count, adjustment: Adjustment }

pub fn Reading.is_kept(self) -> Bool { @adjustment is not :rejected(_) }

pub data Survey {
  patch: Patch,
  readings: List<Reading>,
  estimate: Estimate?,  // This is none if no count could be adjusted to the peak.
}

// `counts` are all of `patch`'s counts in one season.
pub fn survey_patch(
  patch: Patch,
  counts: [Count],
  timing: Timing?,
  count_error: Percent,
) -> Survey {
  // No count is dropped or changed, whatever becomes of it.
  claim result.readings.size == counts.size
  claim every at, count in counts { identical(result.readings[at].count, count) }

  readings = counts.map(count => Reading { count, adjustment: adjust(count, timing) })
  estimate = average(readings, F64(count_error.units) / 10_000.0)
  Survey { patch, readings, estimate }
}

fn adjust(count: Count, timing: Timing?) -> Adjustment {
  if count.reject_reason is some(reason) { return :rejected(reason) }
  plots = timing else return :unadjusted(:no_plots)
  correction = plots.correction(count.date) catch obstacle { return :unadjusted(obstacle) }
  pairs = correction.adjust(count.nests) catch obstacle { return :unadjusted(obstacle) }
  :adjusted(pairs, correction)
}

// `share` is the share of the peak's nests that the plots still held.
type Sample { pairs: F64, share: F64, timing_error: F64 }

fn Reading.sample(self) -> Sample? {
  :adjusted(pairs, correction) = @adjustment else return none
  share = min(F64(correction.on_day) / F64(correction.at_peak), 1.0)
  Sample { pairs: F64(pairs), share, timing_error: correction.relative_error }
}

// Each count is weighted by the share of nests that were there to be seen, so a late count with a
// large correction can't outweigh one from the peak.
fn average(readings: [Reading], count_error: F64) -> Estimate? {
  samples = readings.filter_map(reading => reading.sample())
  if samples.is_empty() { return none }
  mean = weighted_mean(samples, sample => sample.pairs)

  // This is 1/n for n counts of equal weight.
  averaging =
    samples.sum(sample => sample.share.powi(2)) / samples.sum(sample => sample.share).powi(2)
  scatter = if samples.size < 2 {
    0.0
  } else {
    weighted_mean(samples, sample => (sample.pairs - mean).powi(2)) / (1.0 - averaging)
  }

  // A patch loses a few more or fewer nests than the plots by chance. Recounting doesn't help here.
  share = weighted_mean(samples, sample => sample.share)
  chance_losses = mean * (1.0 - share) / share

  Estimate {
    pairs: estimate.whole(mean),
    own_variance: max(scatter, (count_error * mean).powi(2)) * averaging + chance_losses,
    shared_error: mean * weighted_mean(samples, sample => sample.timing_error),
  }
}

fn weighted_mean(samples: [Sample], value: fn(Sample) -> F64) -> F64 {
  samples.sum(sample => sample.share * value(sample)) / samples.sum(sample => sample.share)
}

// Where counts overlap, the lower rank is used: an adjusted count before a raw one, then the larger
// patch, since it leaves less ground to be guessed, and then the newer boundary.
pub fn Survey.rank(self) -> (Bool, Int, Int, Str) {
  (@estimate is none, -@patch.ground.size, -@patch.since, @patch.name[..])
}

pub fn tally_surveys(colony: Ground, surveys: [Survey]) -> Tally {
  Tally.of(colony, surveys.sorted_by(found => found.rank()).filter_map(found => found.entry()))
}

// This is none if every count was rejected.
pub fn Survey.entry(self) -> Entry? {
  (name, ground) = (@patch.name, @patch.ground)
  if @estimate is some(estimate) { return Entry { name, ground, estimate, basis: :adjusted } }
  Entry { name, ground, estimate: Estimate { pairs: try @most_seen() }, basis: :unadjusted }
}

fn Survey.most_seen(self) -> Nests? {
  @readings.filter(reading => reading.is_kept()).map(reading => reading.count.nests).max()
}

// The patch held at least its estimate at the peak, and at least the nests that any count saw.
pub fn Survey.least_pairs(self) -> Int? { max(Int(try @most_seen()), @estimate?.pairs else 0) }

// The nests that were seen on one day. That's the mean, to the nearest nest, of its counts.
pub fn Survey.entry_on(self, date: time.Date) -> Entry? {
  seen = @readings.filter_map(reading => {
    if reading.is_kept() and reading.count.date == date { Int(reading.count.nests) } else { none }
  })

  if seen.is_empty() { return none }
  estimate = Estimate { pairs: (seen.sum() + seen.size / 2) / seen.size }
  Entry { name: @patch.name, ground: @patch.ground, estimate, basis: :unadjusted }
}

pub fn Survey.is_all_from(self, date: time.Date) -> Bool {
  @readings.all(reading => reading.count.date == date or not reading.is_kept())
}
