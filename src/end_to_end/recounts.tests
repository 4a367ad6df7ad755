// Counts that disagree with other counts of the same ground.
import server/scenarios
import ../main { Files, early_checks, expect_report, plots_file, report_lines, with_counts }
import ../report
import ./colonies { for_wrong_counts, is_far_above, known_colony }
import ./printed { first_words, label, section }

test "counts that disagree are listed for recounting, and stay in the total" with scenarios {
  rows = """
    2023-12-02,Beach,100,
    2023-12-04,Beach,100,
    2023-12-02,Gully,40,
    2023-12-02,Gully,60,
    2024-12-02,Shore,100,
    2024-12-02,Beach,150,
    """
  lines = report_lines(with_counts(rows))
  expect lines.has("2023/24 | Beach | 22.2% | at peak, 100 from 2023-12-02 and 125 from 2023-12-04")
  expect lines.has("2023/24 | Gully | 40.0% | 40 and 60 nests, both on 2023-12-02")
  expect lines.has("2024/25 | Shore | 40.0% | at peak, 100 as a whole and 150 or more in Beach")
  expect lines.has("2024/25 | 100 | 90 to 111 | recount needed")
  expect lines.has("Shore | 2024-12-02 | 100 | 100/100 | 100 | 100 | 90 to 111 | RECOUNT")
  expect report_lines(with_counts(rows), "--tolerance 40").has("No repeat counts disagree.")
}

test "repeats that disagree are flagged, though the patch was renamed between them" with scenarios {
  counts = """
    date,patch,nests
    2024-12-01,Beach,1000
    2024-12-01,Beach,1100
    2024-12-01,Cove,1150
    2025-12-01,Beach,1000
    2025-12-05,Beach,990
    2025-12-05,Cove,1035
    """
  patches = "season,patch,ground\n2023,Beach,\n2024,Cove,Beach\n"
  expect_report(Files { counts, patches, plots: plots_file(early_checks) }, """
    Colony totals
    =============
    Season   Breeding pairs       95% range  Notes
    2024/25           1,150  1,042 to 1,269  recount needed
    2025/26           1,150  1,020 to 1,296  recount needed

    Recounts (tolerance 10%)
    ========================
    Season   Patch    Gap  Counts
    2024/25  Cove   14.0%  1000 and 1150 nests, both on 2024-12-01
    2025/26  Cove   14.0%  at peak, 1,000 from 2025-12-01 and 1,150 from 2025-12-05

    Equivalent ground, 2024/25 to 2025/26
    =====================================
    Ground              2024/25  2025/26  Change         95% range
    Cove                  1,150    1,150    0.0%  -14.3% to +16.7%
    All of this ground    1,150    1,150    0.0%  -14.3% to +16.7%
    Uses disputed counts: Cove

    Season 2024/25
    ==============
    The peak was on 2024-12-01, with 100 nests in 1 reference plot.

    Patch  Date        Raw count    Plots  At peak  Pairs       95% range  Notes
    Beach  2024-12-01       1000  100/100    1,000                         left out: overlaps Cove
    Beach  2024-12-01       1100  100/100    1,100
    Cove   2024-12-01       1150  100/100    1,150  1,150  1,042 to 1,269  RECOUNT
    Total                                           1,150  1,042 to 1,269

    Season 2025/26
    ==============
    The peak was on 2025-12-01, with 100 nests in 1 reference plot.

    Patch  Date        Raw count    Plots  At peak  Pairs       95% range  Notes
    Beach  2025-12-01       1000  100/100    1,000                         left out: overlaps Cove
    Beach  2025-12-05        990   90/100    1,100
    Cove   2025-12-05       1035   90/100    1,150  1,150  1,020 to 1,296  RECOUNT
    Total                                           1,150  1,020 to 1,296
    """)
}

test "a merged patch is checked against its parts on a day without plot checks" with scenarios {
  lines =
    report_lines(with_counts("2024-12-05,Shore,900,\n2024-12-05,Beach,400,\n2024-12-05,Gully,100,"))
  expect lines.has(
    "2024/25 | Shore | 57.1% | on 2024-12-05, 900 as a whole and 500 in Beach + Gully"
  )
  expect lines.has("2024/25 | 900 + unknown | 900 or more | INCOMPLETE; recount needed")
}

test "the same ground in two layouts is a repeat count" with scenarios {
  files = Files { patches: "season,patch,ground\n2024,N,a+b\n2024,S,c+d\n2024,W,a+c\n2024,E,b+d\n" }
  rows = "2024-12-02,N,900,\n2024-12-02,S,900,\n2024-12-02,W,500,\n2024-12-02,E,500,"
  lines = report_lines(with_counts(rows, files))
  expect lines.has("2024/25 | 1,000 | 933 to 1,072 | recount needed")
  expect lines.filter(line => line.contains("57.1%"))
    == ["2024/25 | N | 57.1% | on 2024-12-02, 1,800 in N + S and 1,000 in E + W"]
  expect report_lines(with_counts(rows.replace("12-02,E,500", "12-04,E,400"), files))
    .has("2024/25 | N | 57.1% | at peak, 1,800 in N + S and 1,000 in E + W")
  expect report_lines(with_counts(rows.replace("12-02", "12-05"), files))
    .has("2024/25 | N | 57.1% | on 2024-12-05, 1,800 in N + S and 1,000 in E + W")
}

test "recounts are listed by patch, and a patch's repeats come before its parts" with scenarios {
  counts = """
    date,patch,nests
    2024-12-01,Shore,500
    2024-12-01,Shore,700
    2024-12-01,Beach,250
    2024-12-01,Gully,150
    2024-12-01,North,900
    2024-12-01,South,900
    2024-12-01,West,500
    2024-12-01,East,500
    2024-12-01,Cove,100
    2024-12-05,Bay,135
    """
  patches = """
    season,patch,ground
    2023,Beach,
    2023,Gully,
    2023,North,A + B
    2023,South,C + D
    2023,Cove,
    2024,Shore,Beach + Gully
    2024,West,A + C
    2024,East,B + D
    2024,Bay,Cove
    """
  expect_report(Files { counts, patches, plots: plots_file(early_checks) }, """
    Colony totals
    =============
    Season   Breeding pairs       95% range  Notes
    2024/25           1,750  1,553 to 1,972  recount needed

    Recounts (tolerance 10%)
    ========================
    Season   Patch    Gap  Counts
    2024/25  Bay    40.0%  at peak, 150 as a whole and 100 in Cove
    2024/25  North  57.1%  on 2024-12-01, 1,800 in North + South and 1,000 in East + West
    2024/25  Shore  33.3%  500 and 700 nests, both on 2024-12-01
    2024/25  Shore  40.0%  at peak, 600 as a whole and 400 in Beach + Gully

    Season 2024/25
    ==============
    The peak was on 2024-12-01, with 100 nests in 1 reference plot.

    Patch  Date        Raw count    Plots  At peak  Pairs       95% range  Notes
    Bay    2024-12-05        135   90/100      150    150      131 to 171  RECOUNT
    Beach  2024-12-01        250  100/100      250                         left out: overlaps Shore
    Cove   2024-12-01        100  100/100      100                         left out: overlaps Bay
    East   2024-12-01        500  100/100      500    500      453 to 552
    Gully  2024-12-01        150  100/100      150                         left out: overlaps Shore
    North  2024-12-01        900  100/100      900                         RECOUNT; left out: overlaps East, West
    Shore  2024-12-01        500  100/100      500    600      433 to 830  RECOUNT
    Shore  2024-12-01        700  100/100      700
    South  2024-12-01        900  100/100      900                         left out: overlaps East, West
    West   2024-12-01        500  100/100      500    500      453 to 552
    Total                                           1,750  1,553 to 1,972
    """)
}

// ## Made-up colonies

test "a patch is flagged if any patch inside it had far more nests on the same day" (seed: u32) {
  set_time_limit(120s)
  for_wrong_counts(seed, seen => {
    listed = section(report.render(known_colony(seen).census(), []), "Recounts (tolerance 10%)")
      .map(line => first_words(line, 2))
    kept = seen.filter(count => not count.is_rejected)
    for whole in kept {
      inside =
        kept.filter(part => part.date() == whole.date() and (part.mask | whole.mask) == whole.mask)

      // A part's repeats are averaged, so all of them have to be too high.
      is_belied = inside.any(part => {
        inside.all(other => other.mask != part.mask or is_far_above(other.nests, whole.nests))
      })

      expect not is_belied or listed.has("{label(whole.season)} M{whole.mask}")
    }
  })
}
