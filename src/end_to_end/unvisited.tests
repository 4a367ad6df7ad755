// Ground that wasn't counted, and its estimates from other seasons.
import random
import server/scenarios
import ../main {
  Files, early_checks, expect_report, patches_file, plots_file, report_lines, three_seasons,
  with_counts,
}
import ../season { Season }
import ./colonies { DrawnCount, Visit, known_colony, mask_in, union_of, with_trend }

test "an unvisited patch is unknown, and so is the total" with scenarios {
  lines = report_lines(with_counts("2023-12-02,Beach,100,"))
  expect lines.has("2023/24 | 100 + unknown | 90 or more | INCOMPLETE")
  expect lines.has("Gully | not visited | unknown")
  expect report_lines(with_counts("2023-12-02,Beach,100,fog")).has("2023/24 | unknown | INCOMPLETE")
}

test "an unvisited patch is estimated from another season, but never compared" with scenarios {
  lines = report_lines(with_counts(three_seasons))
  expect lines.has("Gully | not visited | 770 | 494 to 1,198 | estimated from 2023/24")
  expect lines.has("2025/26 | 1,100 | 804 to 1,504 | includes 770 on uncounted ground")
  expect lines.has("No ground has adjusted counts in both.")
}

test "a patch whose only count was rejected is estimated once" with scenarios {
  lines = report_lines(with_counts("{three_seasons}\n2025-12-02,Gully,9,fog"))
  expect lines.has("Gully | 2025-12-02 | 9 | rejected: fog")
  expect lines.has("Gully | no usable count | 770 | 494 to 1,198 | estimated from 2023/24")
}

// ## Ground that was empty

test "ground that was counted as empty gets no estimate, even if its total left that out"
    with scenarios {
  counts = """
    date,patch,nests
    2023-12-01,Beach,400
    2023-12-01,Gully,0
    2023-12-01,Shore,400
    2023-12-01,Stack,100
    2024-12-01,Beach,300
    2024-12-01,Stack,100
    """
  patches = """
    season,patch,ground
    2023,Beach,
    2023,Gully,
    2023,Stack,
    2023,Shore,Beach + Gully
    """
  expect_report(Files { counts, patches, plots: plots_file(early_checks) }, """
    Colony totals
    =============
    Season   Breeding pairs    95% range  Notes
    2023/24             500   461 to 543
    2024/25   400 + unknown  370 or more  INCOMPLETE

    Recounts (tolerance 10%)
    ========================
    No repeat counts disagree.

    Equivalent ground, 2023/24 to 2024/25
    =====================================
    Ground              2023/24  2024/25  Change         95% range
    Beach                   400      300  -25.0%  -34.7% to -13.9%
    Stack                   100      100    0.0%  -12.9% to +14.8%
    All of this ground      500      400  -20.0%  -28.5% to -10.5%
    Left out, for lack of matching counts in both: Gully

    Season 2023/24
    ==============
    The peak was on 2023-12-01, with 100 nests in 1 reference plot.

    Patch  Date        Raw count    Plots  At peak  Pairs   95% range  Notes
    Beach  2023-12-01        400  100/100      400                     left out: overlaps Shore
    Gully  2023-12-01          0  100/100        0                     left out: overlaps Shore
    Shore  2023-12-01        400  100/100      400    400  362 to 442
    Stack  2023-12-01        100  100/100      100    100   90 to 111
    Total                                             500  461 to 543

    Season 2024/25
    ==============
    The peak was on 2024-12-01, with 100 nests in 1 reference plot.

    Patch  Date         Raw count    Plots  At peak          Pairs    95% range  Notes
    Beach  2024-12-01         300  100/100      300            300   272 to 331
    Stack  2024-12-01         100  100/100      100            100    90 to 111
    Gully  not visited                                     unknown
    Total                                            400 + unknown  370 or more
    """)
}

test "only a patch whose adjusted counts come to 0 shows that its ground was empty" with scenarios {
  files = Files { patches: "{patches_file}\n2023,Stack,\n" }
  rows = """
    2023-12-02,Gully,50,
    2023-12-02,Stack,100,
    2024-12-02,Shore,400,
    2024-12-02,Stack,100,
    2025-12-02,Beach,300,
    2025-12-02,Stack,100,
    """
  expect report_lines(with_counts("{rows}\n2024-12-04,Gully,0,", files))
    .has("Gully | not visited | unknown")
  other = each(
    "2024-12-05,Gully,0,",
    "2024-12-02,Gully,0,fog",
    "2024-12-02,Gully,0,\n2024-12-02,Gully,8,",
  )
  expect report_lines(with_counts("{rows}\n{other}", files))
    .any(line => line.starts_with("Gully | not visited | 100 |"))
}

// Each season counts some patches of the first three pieces, and finds a third of them empty.
fn counts_with_zeros(edit rng: random.Rng) -> List<DrawnCount> {
  var seen = List<DrawnCount>()
  for season in 2021..=2023 {
    for mask in 1..=7 {
      if rng.below(3) > 0 { continue }
      count = Visit { season, mask, day: 1 + rng.below(3), is_rejected: false }.perfect_count()
      seen.push(if rng.below(3) == 0 { DrawnCount { ..count, nests: 0 } } else { count })
    }
  }

  with_trend(seen)
}

fn empty_mask(seen: [DrawnCount], season: Season) -> Int {
  union_of(
    seen.filter(count => count.season == season and count.nests == 0).map(count => count.mask)
  )
}

test "however counts overlap, ground that was last counted as empty gets no estimate" (seed: u32) {
  set_time_limit(120s)
  var rng = random.new(seed)
  for _ in 0..8 {
    seen = counts_with_zeros(edit rng)
    for year in known_colony(seen).census().years {
      for entry in year.tally.entries {
        :filled(:from_counts(from)) = entry.basis else continue
        (ground, source) = (mask_in(entry.name), from.season)
        expect (ground & ~empty_mask(seen, source)) != 0
        for nearer in [-1, 1, -2, 2].map(offset => year.season + offset) {
          if nearer == source { break }
          expect (ground & empty_mask(seen, nearer)) == 0
        }
      }
    }
  }
}
