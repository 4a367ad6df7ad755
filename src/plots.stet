// Finds a season's peak from the reference plots, and how far below it they were on any day.

import time
import ./checks { Check, by_plot }
import ./estimate
import ./season { Season }
import ./sheet { Nests }

// Every correction copies these, so they leave out a check's text.
type Point { date: time.Date, nests: Nests }

// One plot's checks in one season, in order of date, with at most one for a day.
type Plot { checks: List<Point> } where not checks.is_empty()

// The day on which the plots held the most nests.
pub data Peak {
  date: time.Date,
  nests: Int,
  plots_used: Int,  // A plot whose checks don't span the peak can't be compared with it.
  plots_checked: Int,
  lacks_rise_or_fall: Bool = false,  // The checks show no rise before it, or no fall after it.
  long_gaps: List<Gap> = [],         // These are next to it, and the earlier is first.
}

// Two days on which the plots were checked, with no check between them.
pub data Gap { from: time.Date, to: time.Date }

const longest_safe_gap_days = 7

pub fn Peak.may_be_missed(self) -> Bool { @lacks_rise_or_fall or not @long_gaps.is_empty() }

pub type Timing { pub readonly peak: Peak, plots: List<Plot> }

pub type Occupied = Int where it >= 1

// The nests that the same plots held at the peak and on the day of a count.
pub data Correction {
  at_peak: Occupied,
  on_day: Occupied,
  is_interpolated: Bool = false,
  relative_error: F64 = 0.0,
}

pub table Obstacle | message: Str {
  no_plots         | "no plot was checked this season"
  outside_checks   | "the plot checks don't span this day and the peak"
  empty_plots      | "the plots were empty"
  too_large        | "it would be more than all the world's penguins"
}

pub fn find_timings(checks: [Check]) -> Map<Season, Timing> {
  var by_season = Map<Season, List<Plot>>()
  for own in by_plot(checks) {
    points = own.map(check => Point { date: check.date, nests: check.nests })
    by_season.get_or_insert(own[0].season, []).push(Plot { checks: points })
  }

  Map.of_pairs(by_season.map((season, plots) => (season, timing_of(plots))))
}

fn timing_of(plots: [Plot]) -> Timing {
  dates = days_checked(plots)
  date = dates.min_by(day => (-nests_in(plots, day), -plots.count(plot => plot.spans(day))))
    else panic("a season is only listed for a check")
  used = plots.filter(plot => plot.spans(date))
  ends = [dates[0], dates[dates.size - 1]]
  peak = Peak {
    date,
    nests: nests_in(used, date),
    plots_used: used.size,
    plots_checked: plots.size,
    lacks_rise_or_fall: ends.any(end => {
      nests_in(plots, end) == nests_in(plots, date) or nests_in(used, end) >= nests_in(used, date)
    }),
    long_gaps: long_gaps_beside(date, days_checked(used)),
  }

  Timing { peak, plots: used }
}

fn days_checked(plots: [Plot]) -> List<time.Date> {
  Set.of(plots.flat_map(plot => plot.checks.map(check => check.date))).keys().sorted()
}

fn long_gaps_beside(peak: time.Date, days: [time.Date]) -> List<Gap> {
  var gaps = List<Gap>()
  if days.last_where(day => day < peak) is some(from) { gaps.push(Gap { from, to: peak }) }
  if days.first_where(day => day > peak) is some(to) { gaps.push(Gap { from: peak, to }) }
  gaps.filter(gap => time.days_between(gap.from, gap.to) > longest_safe_gap_days)
}

fn nests_in(plots: [Plot], date: time.Date) -> Int { plots.sum(plot => plot.nests_on(date)) }

fn Plot.spans(self, date: time.Date) -> Bool {
  @checks[0].date <= date <= @checks[@checks.size - 1].date
}

fn Plot.was_checked(self, date: time.Date) -> Bool { @checks.any(check => check.date == date) }

// A missed day lies on the line between the checks around it, to the nearest nest. Outside its
// checks a plot is held level, so that one that starts late or stops early can't pose as a peak.
fn Plot.nests_on(self, date: time.Date) -> Int {
  next = @checks.partition_point(check => check.date < date)
  after = @checks.get(next) else return @checks[next - 1].nests
  before = @checks.get(next - 1) else return after.nests
  gone = time.days_between(before.date, date)
  span = time.days_between(before.date, after.date)
  (before.nests * (span - gone) + after.nests * gone + span / 2) / span
}

// A small plot can keep every nest by luck, so off the peak it's taken to be out by at least this
// many.
const least_error_in_nests = 2.0

pub fn Timing.correction(self, date: time.Date) -> Correction {
  plots = @plots.filter(plot => plot.spans(date))
  if plots.is_empty() { fail Obstacle.outside_checks }

  nests = plots.map(plot => (plot.nests_on(@peak.date), plot.nests_on(date)))
  at_peak = Occupied.of(nests.sum(plot => plot.0)) else fail Obstacle.empty_plots
  least_error = if date == @peak.date { 0.0 } else { least_error_in_nests / F64(at_peak) }
  Correction {
    at_peak,
    on_day: Occupied.of(nests.sum(plot => plot.1)) else fail Obstacle.empty_plots,
    is_interpolated: plots.any(plot => not plot.was_checked(date)),
    relative_error: max(share_error(nests.map(plot => (F64(plot.0), F64(plot.1)))), least_error),
  }
}

// The relative standard error of the share of nests that were left, from each plot's nests at the
// peak and on the day. A few plots can agree by luck, so it's never less than the chance variation
// in a sample of that many nests.
fn share_error(plots: [(F64, F64)]) -> F64 {
  at_peak = plots.sum(plot => plot.0)
  share = plots.sum(plot => plot.1) / at_peak
  by_chance = share * max(1.0 - share, 0.0) / at_peak
  max(by_chance, estimate.ratio_variance(plots)).sqrt() / share
}

// Scales a count to the peak. When only some plots span the day, they may have held more nests
// then than at the colony's peak. The nests that were seen are real, so the count then stands.
pub fn Correction.adjust(self, nests: Nests) -> Nests {
  claim if succeeds { result >= nests }
  claim if succeeds and nests == 0 { result == 0 }
  claim if @on_day >= @at_peak { succeeds and result == nests }
  claim if succeeds and @on_day < @at_peak {
    -@on_day <= 2 * (result * @on_day - nests * @at_peak) <= @on_day
  }

  claim if fails { nests * @at_peak > sheet.max_nests * @on_day }

  if @on_day >= @at_peak { return nests }
  pairs = nests.mul_div(@at_peak, @on_day, :half_up) else fail Obstacle.too_large
  Nests.of(pairs) else fail Obstacle.too_large
}
