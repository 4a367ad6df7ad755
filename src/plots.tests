import ./sheet { Mistake }

fn december(day: Int) -> time.Date { time.Date.of(2024, 12, day) else panic("not a date") }

// Each plot is written as its nests on each day from 1 December, with a dash for a missed day.
fn timing(plots: [Str]) -> Timing {
  var text = "date,plot,nests\n"
  for plot, days in plots {
    for at, nests in reverse days.words().list() {
      if nests != "-" { text.add("{december(at + 1)},P{plot},{nests}\n") }
    }
  }

  read_timings(text, Calendar {}).get(2024) else panic("no checks")
}

fn shares(plots: [Str], day: Int) -> (Int, Int) {
  correction = timing(plots).correction(december(day))
  (correction.on_day, correction.at_peak)
}

test "the peak is the first day on which the plots together held the most" {
  expect timing(["10 30 28 28 20", "10 15 22 22 20"]).peak
    == Peak { date: december(3), nests: 50, plots_used: 2, plots_checked: 2, may_be_missed: false }
}

test "a count is scaled by the plots, before the peak and after it" {
  plots = ["10 30 20", "15 20 20"]
  expect [1, 2, 3].map(day => timing(plots).correction(december(day)).adjust(200))
    == [400, 200, 250]
}

test "a missed check is interpolated, and isn't read as an empty plot" {
  plots = ["10 30 - - 20", "10 20 20 20 20"]
  expect shares(plots, 3) == (47, 50)
  expect timing(plots).correction(december(3)).is_interpolated
  expect not timing(plots).correction(december(5)).is_interpolated
}

test "a plot that starts late moves neither the peak nor a correction" {
  plots = ["10 30 25 20 15", "- - - 90 80"]
  expect timing(plots).peak
    == Peak { date: december(2), nests: 30, plots_used: 1, plots_checked: 2, may_be_missed: false }
  expect shares(plots, 5) == (15, 30)
}

test "a plot that stops early is left out of both sides of the share" {
  expect shares(["10 30 25 20", "10 40 35 -"], 4) == (20, 30)
}

test "nothing is guessed outside the checks, or from empty plots" {
  expect shares(["- 10 30 20"], each(1, 5)) fails :outside_checks
  expect shares(["0 30 0"], each(1, 3)) fails :empty_plots
}

test "checks that show no rise or no fall may have missed the peak" {
  expect timing([each("30 20 10", "10 20 30", "10 30 30", "30")]).peak.may_be_missed
}

test "plots that disagree give a less certain correction" {
  agreeing = timing(["0 50 40", "0 50 40"]).correction(december(3))
  differing = timing(["0 50 30", "0 50 50"]).correction(december(3))
  expect agreeing.relative_error.to_fixed(4) == "0.0500"
  expect differing.relative_error.to_fixed(4) == "0.2500"
}

test "an absurd result is refused" {
  expect Correction { at_peak: 1000, on_day: 1 }.adjust(100_001) fails :too_large
}

test "a plot can't have two checks on one day" {
  expect read_timings(
    "date,plot,nests\n2024-12-01,P,3\n2024-12-01,p,4\n",
    Calendar {},
  ) fails Mistake { line: 3, .. }
}
