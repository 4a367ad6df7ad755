import ./fixtures { count, patch, survey_of }

fn estimate_of(counts: [Count]) -> Estimate { survey_of(counts).estimate else panic("no estimate") }

test "one count at the peak has only the error of counting" {
  expect estimate_of([count("a", 2, 1000)]) == Estimate { pairs: 1000, own_variance: 2500.0 }
}

test "a late count is scaled up, and is less certain" {
  late = estimate_of([count("a", 4, 500)])
  expect late == Estimate { pairs: 1000, own_variance: 3500.0, shared_error: 100.0 }
}

test "a count from the peak outweighs a late one" {
  expect estimate_of([count("a", 2, 900), count("a", 4, 600)]).pairs == 1000
}

test "repeats that agree narrow the range, and ones that disagree widen it" {
  expect estimate_of([count("a", 2, 1000), count("a", 2, 1000)]).variance() == 1250.0
  expect estimate_of([count("a", 2, 800), count("a", 2, 1200)]).variance() == 40_000.0
}

test "a count that's rejected or can't be adjusted is kept, but isn't averaged in" {
  rejected = Count { ..count("a", 2, 5), reject_reason: "fog" }
  found = survey_of([rejected, count("a", 2, 1000), count("a", 9, 7)])
  expect found.estimate?.pairs == 1000
  expect found.readings[0].adjustment == :rejected("fog")
  expect found.readings[2].adjustment == :unadjusted(:outside_checks)
}

test "a season without plots has no estimate" {
  found = survey_patch(patch("a"), [count("a", 2, 10)], none, 5)
  expect found.estimate is none
  expect found.readings[0].adjustment == :unadjusted(:no_plots)
}

test "a patch that was visited and found empty is estimated at 0" {
  expect estimate_of([count("a", 3, 0)]) == Estimate {}
}
