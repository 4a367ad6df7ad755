// Comparing equivalent ground across seasons.
import random
import server/scenarios
import ../compare
import ../main { Files, refusal, report_lines, run_census, three_seasons, with_counts }
import ./colonies { Visit, growth, perfect_census, true_pairs }

test "each season is compared with the one before, across a merge" with scenarios {
  lines = report_lines(with_counts(three_seasons))
  expect lines.filter(line => line.starts_with("Equivalent"))
    == ["Equivalent ground, 2023/24 to 2024/25", "Equivalent ground, 2024/25 to 2025/26"]
  expect lines.has("Beach + Gully -> Shore | 1,000 | 800 | -20.0% | -31.9% to -6.0%")
  expect lines.has("No ground has adjusted counts in both.")
}

test "a patch that's counted in both seasons is compared, even if a total leaves it out"
    with scenarios {
  lines =
    report_lines(with_counts("2023-12-02,Beach,500,\n2024-12-02,Shore,700,\n2024-12-02,Beach,400,"))
  expect lines.has("Beach | 500 | 400 | -20.0% | -30.3% to -8.1%")
  expect lines.has("Left out, for lack of matching counts in both: Gully")
}

test "--baseline compares every season with one" with scenarios {
  lines = report_lines(with_counts(three_seasons), "--baseline 2023/24")
  expect lines.has("Equivalent ground, 2023/24 to 2025/26")
  expect lines.has("All of this ground | 300 | 330 | +10.0% | -4.2% to +26.3%")
  expect lines.has("Left out, for lack of matching counts in both: Gully")
  expect report_lines(with_counts(three_seasons), "--baseline 2025")
      .filter(line => line.starts_with("Equivalent"))
    == ["Equivalent ground, 2023/24 to 2025/26", "Equivalent ground, 2024/25 to 2025/26"]
  expect run_census(with_counts(three_seasons), "--baseline 2020")
    == refusal(2, "--baseline must be a season that has counts, not 2020")
}

test "ground that the colony spread to is named as left out of a comparison" with scenarios {
  files = Files { patches: "season,patch,ground,new_ground\n2023,Beach,,\n2024,Scree,,Scree\n" }
  lines = report_lines(
    with_counts("2023-12-02,Beach,100,\n2024-12-02,Beach,100,\n2024-12-02,Scree,50,", files)
  )
  expect lines.has("2023/24 | 100 | 90 to 111")
  expect lines.any(line => line.starts_with("All of this ground | 100 | 100 | 0.0%"))
  expect lines.has("Left out, for lack of matching counts in both: Scree")
}

test "a change from empty ground has no percentage" with scenarios {
  lines = report_lines(
    with_counts(
      "2023-12-02,Beach,0,\n2023-12-02,Gully,8,\n2024-12-02,Beach,5,\n2024-12-02,Gully,0,"
    )
  )
  expect lines.has("Beach | 0 | 5 | was empty")
  expect lines.has("Gully | 8 | 0 | -100.0%")
  expect report_lines(with_counts("2023-12-02,Beach,0,\n2024-12-02,Beach,0,"))
    .has("Beach | 0 | 0 | still empty")
}

// ## Made-up colonies

test "perfect counts show the true change on any ground that's compared" (
  first: Visit,
  rest: List<Visit>,
) {
  for comparison in perfect_census([first] + rest).comparisons {
    for one in comparison.matches {
      (before, after) = (compare.pairs_in(one.ours).pairs, compare.pairs_in(one.theirs).pairs)
      expect before * growth(comparison.later) == after * growth(comparison.earlier)
    }
  }
}

// Whether some of these patches cover the ground exactly, without overlapping.
fn can_tile(ground: Int, masks: [Int]) -> Bool {
  ground == 0 or masks.any(mask => (mask | ground) == ground and can_tile(ground - mask, masks))
}

test "any ground that both seasons counted is compared, whatever else they counted" (seed: u32) {
  set_time_limit(120s)

  // The boundaries move between the seasons, but those of one season don't cross.
  var rng = random.new(seed)
  before = [1, 2, 4, 8, 3, 12, 15].filter(mask => rng.below(2) == 0)
  after = [1, 2, 4, 8, 6, 7, 15].filter(mask => rng.below(2) == 0)
  if before.is_empty() or after.is_empty() { return }
  visits = before.map(mask => Visit { season: 2021, mask, day: 2, is_rejected: false })
    + after.map(mask => Visit { season: 2022, mask, day: 2, is_rejected: false })
  compared = perfect_census(visits).comparisons[0].matches.flat_map(one => one.ours)
  var comparable = 0
  for ground in 1..=15 {
    if can_tile(ground, before) and can_tile(ground, after) { comparable |= ground }
  }

  expect compare.pairs_in(compared).pairs == true_pairs(comparable, 2021)
}
