import ./fixtures { count, patch, survey_of, timings_of }

fn estimate_of(counts: [Count]) -> Estimate {
  survey_of(counts).at_peak?.estimate else panic("no estimate")
}

test "one count at the peak has only the error of counting" {
  expect estimate_of([count("a", 2, 1000)]) == Estimate { pairs: 1000, own_variance: 2500.0 }
}

test "a late count is scaled up, and is less certain" {
  late = estimate_of([count("a", 4, 500)])
  expect late == Estimate { pairs: 1000, own_variance: 3500.0, shared_error: 100.0 }
}

test "a count from the peak outweighs a late one" {
  expect estimate_of([count("a", 2, 900), count("a", 4, 600)]).pairs == 1000
}

test "repeats that agree narrow the range, and ones that disagree widen it" {
  expect estimate_of([count("a", 2, 1000), count("a", 2, 1000)]).variance() == 1250.0
  expect estimate_of([count("a", 2, 800), count("a", 2, 1200)]).variance() == 40_000.0
}

test "a count that's rejected or can't be adjusted is kept, but isn't averaged in" {
  rejected = Count { ..count("a", 2, 5), reject_reason: "fog" }
  found = survey_of([rejected, count("a", 2, 1000), count("a", 9, 7)])
  expect found.at_peak?.estimate.pairs == 1000
  expect found.readings[0].adjustment == :rejected("fog")
  expect found.readings[2].adjustment == :unadjusted(:outside_checks)
}

test "a season without plots has no estimate" {
  found = survey_patch(patch("a"), [count("a", 2, 10)], none, 5)
  expect found.at_peak is none
  expect found.readings[0].adjustment == :unadjusted(:no_plots)
}

test "a patch that was visited and found empty is estimated at 0" {
  expect estimate_of([count("a", 2, 0)]) == Estimate {}
  expect estimate_of([count("a", 3, 0)]).pairs == 0
}

test "a patch that was found empty after nests were lost may have held some at the peak" {
  expect estimate_of([count("a", 4, 0)]).range().1 >= 4
}

// The chance of each number of nests being left, if each is still there with the chance `share`.
fn chances_left(pairs: Int, share: F64) -> List<F64> {
  var chances: List<F64> = [1.0]
  for _ in 0..pairs {
    chances = List.filled_by(chances.size + 1, left => {
      (chances.get(left) else 0.0) * (1.0 - share) + (chances.get(left - 1) else 0.0) * share
    })
  }

  chances
}

test "however few pairs a patch had, and however late it's counted, they're seldom above the range" {
  percent = each(5, 10, 25, 50, 80, 95)
  checks = "date,plot,nests\n2024-12-01,P,100\n2024-12-02,P,{percent}\n"
  timing = timings_of(checks).get(2024)
  for pairs in 1..=60 {
    var missed = 0.0
    for left, chance in chances_left(pairs, F64(percent) / 100.0) {
      found = survey_patch(patch("a"), [count("a", 2, left)], timing, 5)
      if (found.at_peak?.estimate else panic("no estimate")).range().1 < pairs { missed += chance }
    }

    expect missed < 0.05
  }
}

test "however small the plot, a large patch's pairs are seldom above the range" {
  size = each(2, 3, 5, 10, 30, 60)
  percent = each(50, 60, 70, 80, 90, 95, 97)
  var missed = 0.0
  for left, chance in chances_left(size, F64(percent) / 100.0) {
    timing = timings_of("date,plot,nests\n2024-12-01,P,{size}\n2024-12-02,P,{left}\n").get(2024)
    found = survey_patch(patch("a"), [count("a", 2, 100 * percent)], timing, 5)
    if found.at_peak?.estimate is some(estimate) and estimate.range().1 < 10_000 {
      missed += chance
    }
  }

  expect missed < 0.06
}

// The colony is a, b and c, and each count is of a different patch.
fn tally_of(counts: [Count]) -> Tally {
  tally_surveys(patch("abc").ground, counts.map(one => survey_of([one])))
}

test "a merged patch is used in place of its parts, whichever was recorded first" {
  var counts = [count("a", 2, 40), count("b", 2, 50), count("ab", 2, 100), count("c", 2, 7)]
  if each(false, true) { counts.reverse() }
  expect tally_of(counts).entries.map(entry => entry.name) == ["ab", "c"]
  expect tally_of(counts).total().pairs == 107
  expect tally_of(counts).is_complete()
}

test "of two patches that cross, the newer is used" {
  older = Count { ..count("ab", 2, 10), patch: Patch { ..patch("ab"), since: 2020 } }
  found = tally_of([older, count("bc", 2, 20), count("a", 2, 3)])
  expect found.entries.map(entry => entry.name) == ["bc", "a"]
}

test "an unvisited patch leaves the total incomplete, and an empty one doesn't" {
  expect tally_of([count("ab", 2, 100)]).unknown().keys() == ["c"]
  expect not tally_of([count("ab", 2, 100)]).is_complete()
  expect tally_of([count("ab", 2, 100), count("c", 2, 0)]).is_complete()
}

test "a count that can't be adjusted adds its nests, and leaves the total incomplete" {
  found = tally_of([count("ab", 2, 100), count("c", 9, 7), count("abc", 9, 60)])
  expect found.total().pairs == 107
  expect not found.is_complete()
}

test "a patch whose counts were all rejected is unknown" {
  found = tally_of([Count { ..count("abc", 2, 100), reject_reason: "fog" }])
  expect found.entries.is_empty() and found.unknown().size == 3
}

type Day = Int where 1 <= it <= 4

test "an estimate lies among its counts at the peak" (first: (Day, u16), rest: List<(Day, u16)>) {
  found = survey_of(([first] + rest).map(((day, nests)) => count("a", day, nests)))
  at_peak = found.readings.filter_map(reading => {
    if reading.adjustment is :adjusted(pairs, _) { pairs } else { none }
  })

  expect found.at_peak?.estimate is some(estimate)
    and at_peak.any(pairs => pairs <= estimate.pairs)
    and at_peak.any(pairs => pairs >= estimate.pairs)
}

test "a count that would scale beyond all belief stays as it was seen" {
  found = survey_of([count("a", 4, 60_000_000)])
  expect found.readings[0].adjustment == :unadjusted(:too_large)
  expect found.entry()?.estimate == Estimate { pairs: 60_000_000 }
}
