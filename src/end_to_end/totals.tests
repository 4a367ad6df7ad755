// What a season's table and its total show.
import server/scenarios
import ../main { Files, expect_report, plots_file, report_lines, total_row, with_counts }
import ../report
import ./colonies { Visit, for_wrong_counts, known_colony, perfect_census, true_pairs }
import ./printed { first_words, label, section, total_line }

test "raw counts are shown beside the estimates, whatever became of them" with scenarios {
  lines = report_lines(with_counts("""
    2024-01-05,beach,321,
    2023-12-04,Beach,5,fog
    2023-12-03,Beach,1800,
    2023-12-02,Gully,0,
    """))
  expect lines.has("2023/24 | 2,000 | 1,776 to 2,252")
  expect lines.has("Beach | 2023-12-03 | 1800 | ~90/100 | 2,000 | 2,000 | 1,776 to 2,252")
  expect lines.has("Beach | 2023-12-04 | 5 | rejected: fog")
  expect lines.has(
    "Beach | 2024-01-05 | 321 | not adjusted: the plot checks don't span this day and the peak"
  )
  expect lines.has("Gully | 2023-12-02 | 0 | 100/100 | 0 | 0 | 0 to 0")
}

test "an estimate never stands beside a rejected count" with scenarios {
  lines = report_lines(with_counts("2024-12-01,Shore,5,fog\n2024-12-02,Shore,100,"))
  expect lines.has("Shore | 2024-12-01 | 5 | rejected: fog")
  expect lines.has("Shore | 2024-12-02 | 100 | 100/100 | 100 | 100 | 90 to 111")
}

test "a part of a merged patch is shown, but isn't added to it" with scenarios {
  lines = report_lines(with_counts("2024-12-02,Beach,60,\n2024-12-02,Shore,100,"))
  expect lines.has("2024/25 | 100 | 90 to 111")
  expect lines.has("Beach | 2024-12-02 | 60 | 100/100 | 60 | left out: overlaps Shore")
}

test "a season without plots gives only the nests that were seen" with scenarios {
  lines = report_lines(with_counts("2026-12-02,Shore,100,"))
  expect lines.has("2026/27 | 100 + unknown | 100 or more | INCOMPLETE")
  expect lines.has(
    "Shore | 2026-12-02 | 100 | 100 or more | not adjusted: no plot was checked this season"
  )
  expect lines.has("No reference plot was checked, so no count could be adjusted.")
}

test "counts without plots, or with empty ones, give only a minimum" with scenarios {
  counts = """
    date,patch,nests
    2023-12-01,Beach,400
    2024-12-01,Beach,380
    2024-12-07,East,60
    """
  patches = "season,patch,ground\n2023,Beach,\n2023,Ridge,East + West\n2024,East,\n"
  plots = """
    date,plot,nests
    2024-11-28,P,90
    2024-12-01,P,100
    2024-12-04,P,40
    2024-12-07,P,0
    2024-12-04,Q,30
    2024-12-07,Q,25
    """
  expect_report(Files { counts, patches, plots }, """
    Colony totals
    =============
    Season   Breeding pairs    95% range  Notes
    2023/24   400 + unknown  400 or more  INCOMPLETE
    2024/25   440 + unknown  404 or more  INCOMPLETE

    Recounts (tolerance 10%)
    ========================
    No repeat counts disagree.

    Equivalent ground, 2023/24 to 2024/25
    =====================================
    No ground has adjusted counts in both.

    Season 2023/24
    ==============
    No reference plot was checked, so no count could be adjusted.

    Patch  Date         Raw count  Plots  At peak          Pairs    95% range  Notes
    Beach  2023-12-01         400                    400 or more               not adjusted: no plot was checked this season
    Ridge  not visited                                   unknown
    Total                                          400 + unknown  400 or more

    Season 2024/25
    ==============
    The peak was on 2024-12-01, with 100 nests in 1 reference plot.
    Plots left out, since their checks don't span that day: 1.

    Patch        Date         Raw count    Plots  At peak          Pairs    95% range  Notes
    Beach        2024-12-01         380  100/100      380            380   344 to 420
    East         2024-12-07          60                       60 or more               not adjusted: the plots were empty
    ground West  not visited                                     unknown
    Total                                                  440 + unknown  404 or more
    """)
}

test "a total's notes come in a fixed order" with scenarios {
  files = Files { plots: "{plots_file()}2024-12-03,P,990\n".replace("2024-12-04", "2024-12-14") }
  rows = """
    2023-12-02,Beach,400,
    2023-12-02,Gully,200,
    2023-12-02,Gully,2000,
    2024-12-03,Beach,300,
    2024-12-03,Beach,500,
    """
  expect total_row(report_lines(with_counts(rows, files)), 2024).ends_with(
    "includes 1,100 on uncounted ground; recount needed; peak may be missed; "
      + "doubtful plot check; estimate uses a disputed count"
  )
}

// ## Made-up colonies

test "however perfect counts overlap, a total is the truth or says that it's short" (
  first: Visit,
  rest: List<Visit>,
) {
  for year in perfect_census([first] + rest).years {
    truth = true_pairs(15, year.season)
    total = year.tally.total().pairs
    expect if year.tally.is_complete() { total == truth } else { total < truth }
    expect year.recounts.is_empty()
  }
}

test "the report has a line for every raw count, and no other" (first: Visit, rest: List<Visit>) {
  visits = [first] + rest
  shown = report.render(perfect_census(visits), []).lines().filter_map(line => {
    [patch, date, raw, ..] = line.words().list() else return none
    if patch.starts_with("M") and date.contains("-12-") { "{patch} {date} {raw}" } else { none }
  })

  recorded = visits.map(visit => visit.perfect_count().line())
  expect shown.sorted() == recorded.sorted()
}

test "each season's counts, flags and gaps are printed under that season" (seed: u32) {
  set_time_limit(120s)
  for_wrong_counts(seed, seen => {
    census = known_colony(seen).census()
    text = report.render(census, [])
    for year in census.years {
      lines = section(text, "Season {label(year.season)}")
        .filter(line => not line.starts_with("The peak"))
      expect lines.filter(line => line.contains("-12-")).map(line => first_words(line, 3)).sorted()
        == seen.filter(count => count.season == year.season).map(count => count.line()).sorted()

      flagged = year.recounts.map(flag => flag.patch)
      expect section(text, "Recounts (tolerance 10%)")
          .filter(line => line.starts_with(label(year.season)))
          .map(line => first_words(line, 2))
        == flagged.map(name => "{label(year.season)} {name}")
      expect Set.of(
        lines.filter(line => line.contains("RECOUNT")).map(line => first_words(line, 1))
      ) == Set.of(flagged)
      expect total_line(text, year.season).contains("recount needed") == not flagged.is_empty()

      expect total_line(text, year.season).contains("unknown") == not year.tally.is_complete()
      expect lines
          .filter(line => line.ends_with("unknown") and not line.starts_with("Total"))
          .map(line => first_words(line, 1))
        == year.unknown.map(area => area.name)
      expect lines.count(line => line.contains("estimated from"))
        == year.tally.entries.count(entry => entry.basis is :filled(_))
    }
  })
}

test "the order of the rows changes no total, flag or comparison" (seed: u32) {
  set_time_limit(120s)
  for_wrong_counts(seed, seen => {
    [ours, theirs] = [known_colony(seen).census(), known_colony(seen.reversed()).census()].map(
      census => {
        (
          census.years.map(
            year => (year.tally.total().pairs, year.recounts.map(flag => flag.patch))
          ),
          census.comparisons.map(
            one => (one.matches.size, one.left_out.map(area => area.name).sorted())
          ),
        )
      }
    ) else panic("there are two")

    expect ours == theirs
  })
}
