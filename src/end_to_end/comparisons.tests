// Comparing equivalent ground across seasons.
import random
import server/scenarios
import ../entry { pairs_in }
import ../main {
  Files, expect_report, refusal, report_lines, run_census, three_seasons, with_counts,
}
import ./colonies { Visit, growth, perfect_census, true_pairs }

test "each season is compared with the one before, across a merge" with scenarios {
  lines = report_lines(with_counts(three_seasons))
  expect lines.filter(line => line.starts_with("Equivalent"))
    == ["Equivalent ground, 2023/24 to 2024/25", "Equivalent ground, 2024/25 to 2025/26"]
  expect lines.has("Beach + Gully -> Shore | 1,000 | 800 | -20.0% | -31.9% to -6.0%")
  expect lines.has("No ground has adjusted counts in both.")
}

test "a patch that's counted in both seasons is compared, even if a total leaves it out"
    with scenarios {
  lines =
    report_lines(with_counts("2023-12-02,Beach,500,\n2024-12-02,Shore,700,\n2024-12-02,Beach,400,"))
  expect lines.has("Beach | 500 | 400 | -20.0% | -30.3% to -8.1%")
  expect lines.has("Left out, for lack of matching counts in both: Gully")
}

test "--baseline compares every season with one" with scenarios {
  lines = report_lines(with_counts(three_seasons), "--baseline 2023/24")
  expect lines.has("Equivalent ground, 2023/24 to 2025/26")
  expect lines.has("All of this ground | 300 | 330 | +10.0% | -4.2% to +26.3%")
  expect lines.has("Left out, for lack of matching counts in both: Gully")
  expect report_lines(with_counts(three_seasons), "--baseline 2025")
      .filter(line => line.starts_with("Equivalent"))
    == ["Equivalent ground, 2023/24 to 2025/26", "Equivalent ground, 2024/25 to 2025/26"]
  expect run_census(with_counts(three_seasons), "--baseline 2020")
    == refusal(2, "--baseline must be a season that has counts, not 2020")
}

test "ground that the colony spread to is named as left out of a comparison" with scenarios {
  files = Files { patches: "season,patch,ground,new_ground\n2023,Beach,,\n2024,Scree,,Scree\n" }
  lines = report_lines(
    with_counts("2023-12-02,Beach,100,\n2024-12-02,Beach,100,\n2024-12-02,Scree,50,", files)
  )
  expect lines.has("2023/24 | 100 | 90 to 111")
  expect lines.any(line => line.starts_with("All of this ground | 100 | 100 | 0.0%"))
  expect lines.has("Left out, for lack of matching counts in both: Scree")
}

test "a change from empty ground has no percentage" with scenarios {
  lines = report_lines(
    with_counts(
      "2023-12-02,Beach,0,\n2023-12-02,Gully,8,\n2024-12-02,Beach,5,\n2024-12-02,Gully,0,"
    )
  )
  expect lines.has("Beach | 0 | 5 | was empty")
  expect lines.has("Gully | 8 | 0 | -100.0%")
  expect report_lines(with_counts("2023-12-02,Beach,0,\n2024-12-02,Beach,0,"))
    .has("Beach | 0 | 0 | still empty")
}

test "a baseline in the middle is compared both ways, on empty ground too" with scenarios {
  counts = """
    date,patch,nests
    2022-12-01,Beach,400
    2022-12-01,Gully,0
    2022-12-01,Stack,0
    2023-12-01,Beach,500
    2023-12-01,Gully,20
    2023-12-01,Stack,0
    2024-12-01,Beach,450
    2024-12-01,Gully,0
    2024-12-01,Stack,0
    """
  patches = "season,patch,ground\n2022,Beach,\n2022,Gully,\n2022,Stack,\n"
  plots = """
    date,plot,nests
    2022-11-28,P,90
    2022-12-01,P,100
    2022-12-05,P,90
    2023-11-28,P,90
    2023-12-01,P,100
    2023-12-05,P,90
    2024-11-28,P,90
    2024-12-01,P,100
    2024-12-05,P,90
    """
  expected = """
    Colony totals
    =============
    Season   Breeding pairs   95% range  Notes
    2022/23             400  362 to 442
    2023/24             520  473 to 572
    2024/25             450  408 to 497

    Recounts (tolerance 10%)
    ========================
    No repeat counts disagree.

    Equivalent ground, 2022/23 to 2023/24
    =====================================
    Ground              2022/23  2023/24       Change         95% range
    Beach                   400      500       +25.0%   +8.8% to +43.6%
    Gully                     0       20    was empty
    Stack                     0        0  still empty
    All of this ground      400      520       +30.0%  +13.5% to +48.9%

    Equivalent ground, 2023/24 to 2024/25
    =====================================
    Ground              2023/24  2024/25       Change        95% range
    Beach                   500      450       -10.0%  -21.6% to +3.4%
    Gully                    20        0      -100.0%
    Stack                     0        0  still empty
    All of this ground      520      450       -13.5%  -24.5% to -0.9%

    Season 2022/23
    ==============
    The peak was on 2022-12-01, with 100 nests in 1 reference plot.

    Patch  Date        Raw count    Plots  At peak  Pairs   95% range  Notes
    Beach  2022-12-01        400  100/100      400    400  362 to 442
    Gully  2022-12-01          0  100/100        0      0      0 to 0
    Stack  2022-12-01          0  100/100        0      0      0 to 0
    Total                                             400  362 to 442

    Season 2023/24
    ==============
    The peak was on 2023-12-01, with 100 nests in 1 reference plot.

    Patch  Date        Raw count    Plots  At peak  Pairs   95% range  Notes
    Beach  2023-12-01        500  100/100      500    500  453 to 552
    Gully  2023-12-01         20  100/100       20     20    18 to 23
    Stack  2023-12-01          0  100/100        0      0      0 to 0
    Total                                             520  473 to 572

    Season 2024/25
    ==============
    The peak was on 2024-12-01, with 100 nests in 1 reference plot.

    Patch  Date        Raw count    Plots  At peak  Pairs   95% range  Notes
    Beach  2024-12-01        450  100/100      450    450  408 to 497
    Gully  2024-12-01          0  100/100        0      0      0 to 0
    Stack  2024-12-01          0  100/100        0      0      0 to 0
    Total                                             450  408 to 497
    """
  expect_report(Files { counts, patches, plots }, expected, "--baseline 2023/24")
}

// ## Made-up colonies

test "perfect counts show the true change on any ground that's compared" (
  first: Visit,
  rest: List<Visit>,
) {
  for comparison in perfect_census([first] + rest).comparisons {
    for one in comparison.matches {
      (before, after) = (pairs_in(one.ours).pairs, pairs_in(one.theirs).pairs)
      expect before * growth(comparison.later) == after * growth(comparison.earlier)
    }
  }
}

// Whether some of these patches cover the ground exactly, without overlapping.
fn can_tile(ground: Int, masks: [Int]) -> Bool {
  ground == 0 or masks.any(mask => (mask | ground) == ground and can_tile(ground - mask, masks))
}

test "any ground that both seasons counted is compared, whatever else they counted" (seed: u32) {
  set_time_limit(120s)

  // The boundaries move between the seasons, but those of one season don't cross.
  var rng = random.new(seed)
  before = [1, 2, 4, 8, 3, 12, 15].filter(mask => rng.below(2) == 0)
  after = [1, 2, 4, 8, 6, 7, 15].filter(mask => rng.below(2) == 0)
  if before.is_empty() or after.is_empty() { return }
  visits = before.map(mask => Visit { season: 2021, mask, day: 2, is_rejected: false })
    + after.map(mask => Visit { season: 2022, mask, day: 2, is_rejected: false })
  compared = perfect_census(visits).comparisons[0].matches.flat_map(one => one.ours)
  var comparable = 0
  for ground in 1..=15 {
    if can_tile(ground, before) and can_tile(ground, after) { comparable |= ground }
  }

  expect pairs_in(compared).pairs == true_pairs(comparable, 2021)
}
