import ./fixtures { timings_of }
import ./sheet { Mistake }

fn december(day: Int) -> time.Date { time.Date.of(2024, 12, day) else panic("not a date") }

// Each plot is written as its nests on each day from 1 December, with a dash for a missed day.
fn timing(plots: [Str]) -> Timing {
  var text = "date,plot,nests\n"
  for plot, days in plots {
    for at, nests in reverse days.words().list() {
      if nests != "-" { text.add("{december(at + 1)},P{plot},{nests}\n") }
    }
  }

  timings_of(text).get(2024) else panic("no checks")
}

fn shares(plots: [Str], day: Int) -> (Int, Int) {
  correction = timing(plots).correction(december(day))
  (correction.on_day, correction.at_peak)
}

test "the peak is the first day on which the plots together held the most" {
  expect timing(["10 30 28 28 20", "10 15 22 22 20"]).peak
    == Peak { date: december(3), nests: 50, plots_used: 2, plots_checked: 2 }
}

test "a count is scaled by the plots, before the peak and after it" {
  plots = ["10 30 20", "15 20 20"]
  expect [1, 2, 3].map(day => timing(plots).correction(december(day)).adjust(200))
    == [400, 200, 250]
}

test "a missed check is interpolated, and isn't read as an empty plot" {
  plots = ["10 30 - - 20", "10 20 20 20 20"]
  expect shares(plots, 3) == (47, 50)
  expect timing(plots).correction(december(3)).is_interpolated
  expect not timing(plots).correction(december(5)).is_interpolated
}

test "a plot that starts late moves neither the peak nor a correction" {
  plots = ["10 30 25 20 15", "- - - 90 80"]
  expect timing(plots).peak
    == Peak { date: december(2), nests: 30, plots_used: 1, plots_checked: 2 }
  expect shares(plots, 5) == (15, 30)
}

test "a plot that stops early is left out of both sides of the share" {
  expect shares(["10 30 25 20", "10 40 35 -"], 4) == (20, 30)
}

test "nothing is guessed outside the checks, or from empty plots" {
  expect shares(["- 10 30 20"], each(1, 5)) fails :outside_checks
  expect shares(["0 30 0"], each(1, 3)) fails :empty_plots
}

test "checks that show no rise or no fall may have missed the peak" {
  expect timing([each("30 20 10", "10 20 30", "10 30 30", "30")]).peak.may_be_missed()
}

test "a plot that's left out can't vouch for the peak" {
  expect timing(["5 6 - - -", "- - - 100 90", "- - - 100 90"]).peak.may_be_missed()
  expect timing(["- - - 6 5", "90 100 - - -", "90 100 - - -"]).peak.may_be_missed()
}

test "plots that disagree give a less certain correction" {
  agreeing = timing(["0 50 40", "0 50 40"]).correction(december(3))
  differing = timing(["0 50 30", "0 50 50"]).correction(december(3))
  expect agreeing.relative_error.to_fixed(4) == "0.0500"
  expect differing.relative_error.to_fixed(4) == "0.2500"
}

test "an absurd result is refused" {
  expect Correction { at_peak: 1000, on_day: 1 }.adjust(100_001) fails :too_large
}

test "a plot can't have two checks on one day" {
  expect timings_of("date,plot,nests\n2024-12-01,P,3\n2024-12-01,p,4\n") fails Mistake {
    line: 3,
    ..,
  }
}

test "a plot that was empty at the peak gives no correction" {
  expect shares(["10 30 20 -", "0 0 0 5"], 4) fails :empty_plots
}

// ## Against a plain version

// A plot's nests on each of five days, or none for a day that was missed.
type Few = Int where 0 <= it <= 9
type Days = [Few?; 5]

// What a plot shows on a day, if it was checked on that day or on both sides of it.
fn shown(days: Days, day: Int) -> Int? {
  before = try days[..day + 1].find_last_where(nests => nests is not none)
  after = day + (try days[day..].find_where(nests => nests is not none))
  (first, last) = (F64(try days[before]), F64(try days[after]))
  along = if after == before { 0.0 } else { F64(day - before) / F64(after - before) }
  (first + (last - first) * along).round().to_int()
}

// Outside its checks, a plot keeps the nests of the nearest one.
fn held(days: Days, day: Int) -> Int {
  nearest = [0, 1, 2, 3, 4].filter(at => days[at] is not none).min_by(at => (at - day).abs())
  shown(days, day) else days[nearest else panic("it has a check")] else panic("it's a check")
}

fn written(days: Days) -> Text { days.map(nests => nests.map(n => "{n}") else "-").join(" ") }

test "the peak and each day's share are those of a plain version" (drawn: [Days; 3]) {
  plots = drawn.filter(days => days.any(nests => nests is not none))
  if plots.is_empty() { return }
  lines = plots.map(days => written(days))
  texts = lines.map(text => text[..])

  var peak = -1, best = (-1, -1)
  for day in 0..5 {
    score = (plots.sum(days => held(days, day)), plots.count(days => shown(days, day) is not none))
    if plots.any(days => days[day] is not none) and score > best { (peak, best) = (day, score) }
  }

  expect timing(texts).peak.date == december(peak + 1)
  for day in 0..5 {
    usable = plots.filter(days => shown(days, day) is not none and shown(days, peak) is not none)
    (on_day, at_peak) = (usable.sum(days => held(days, day)), usable.sum(days => held(days, peak)))
    if usable.is_empty() {
      expect shares(texts, day + 1) fails :outside_checks
    } else if on_day == 0 or at_peak == 0 {
      expect shares(texts, day + 1) fails :empty_plots
    } else {
      expect shares(texts, day + 1) == (on_day, at_peak)
    }
  }
}

test "a peak goes without a warning only if its own plots were seen to rise and fall" (
  drawn: [Days; 3],
) {
  plots = drawn.filter(days => days.any(nests => nests is not none))
  if plots.is_empty() { return }
  lines = plots.map(days => written(days))
  peak = timing(lines.map(text => text[..])).peak
  day = time.days_between(december(1), peak.date)
  used = plots.filter(days => shown(days, day) is not none)
  for side in [0, 4] {
    expect peak.may_be_missed() or used.sum(days => held(days, side)) < peak.nests
  }
}

test "off the peak, a scaling is never surer than 2 nests of the plots that it rests on" (
  drawn: [Days; 3],
) {
  plots = drawn.filter(days => days.any(nests => nests is not none))
  if plots.is_empty() { return }
  lines = plots.map(days => written(days))
  found = timing(lines.map(text => text[..]))
  for day in 1..=5 {
    correction = found.correction(december(day)) catch _ { continue }
    if december(day) == found.peak.date {
      expect correction.relative_error == 0.0
    } else {
      expect correction.relative_error >= 2.0 / F64(correction.at_peak)
    }
  }
}
