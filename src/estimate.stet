// A number of breeding pairs, with its uncertainty.

// The two errors are in pairs. They're kept apart because they add up differently: slips in
// counting different patches tend to cancel, but every patch is scaled by the same few plots.
pub data Estimate { pairs: Size = 0, own_variance: F64 = 0.0, shared_error: F64 = 0.0 }

pub fn sum(parts: [Estimate]) -> Estimate {
  claim result.pairs == parts.sum(part => part.pairs)

  Estimate {
    pairs: parts.sum(part => part.pairs),
    own_variance: parts.sum(part => part.own_variance),
    shared_error: parts.sum(part => part.shared_error),
  }
}

pub fn Estimate.variance(self) -> F64 { @own_variance + @shared_error.powi(2) }

// The square of the error as a share of the estimate.
pub fn Estimate.relative_variance(self) -> F64 {
  require @pairs > 0

  @variance() / F64(@pairs).powi(2)
}

// Each sample has a figure before and one after. Returns the variance of the ratio of their sums,
// after over before, going by how much the samples differ.
pub fn ratio_variance(samples: [(F64, F64)]) -> F64 {
  if samples.size < 2 { return 0.0 }
  before = samples.sum(sample => sample.0)
  ratio = samples.sum(sample => sample.1) / before
  scatter = samples.sum(sample => (sample.1 - ratio * sample.0).powi(2))
  scatter * F64(samples.size) / F64(samples.size - 1) / before.powi(2)
}

const errors_in_95_percent = 1.96

// A 95% range runs from a value divided by this to the value times this. Such a log-normal range
// is usual for wildlife counts, since it never goes below zero.
pub fn range_factor(relative_variance: F64) -> F64 {
  (errors_in_95_percent * (1.0 + relative_variance).ln().sqrt()).exp()
}

// The 95% range, rounded outward.
pub fn Estimate.range(self) -> (Int, Int) {
  if @pairs <= 0 {
    return (0, whole((errors_in_95_percent * @variance().sqrt()).ceil()))
  }

  factor = range_factor(@relative_variance())
  (max(whole((F64(@pairs) / factor).floor()), 1), whole((F64(@pairs) * factor).ceil()))
}

pub fn whole(pairs: F64) -> Int {
  pairs.round().to_int() else panic("every count is limited to max_nests")
}
