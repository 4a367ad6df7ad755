// The marks on estimates and comparisons that are taken from a disputed count.
import server/scenarios
import ../entry { Entry }
import ../main {
  Files, early_checks, expect_report, patches_file, plots_file, report_lines, total_row,
  with_counts,
}
import ../report
import ./colonies { for_wrong_counts, known_colony, mask_in, with_trend }
import ./printed { disputed_mask, label, section, total_line }

test "an estimate that's scaled from a disputed count says so" with scenarios {
  counts = """
    date,patch,nests
    2023-12-01,Beach,400
    2023-12-01,Gully,200
    2023-12-01,Gully,2000
    2024-12-01,Beach,400
    """
  patches = """
    season,patch,ground
    2023,Beach,
    2023,Gully,
    """
  expect_report(Files { counts, patches, plots: plots_file(early_checks) }, """
    Colony totals
    =============
    Season   Breeding pairs     95% range  Notes
    2023/24           1,500  505 to 4,449  recount needed
    2024/25           1,500  496 to 4,537  includes 1,100 on uncounted ground; estimate uses a disputed count

    Recounts (tolerance 10%)
    ========================
    Season   Patch     Gap  Counts
    2023/24  Gully  163.6%  200 and 2000 nests, both on 2023-12-01

    Equivalent ground, 2023/24 to 2024/25
    =====================================
    Ground              2023/24  2024/25  Change         95% range
    Beach                   400      400    0.0%  -12.9% to +14.8%
    All of this ground      400      400    0.0%  -12.9% to +14.8%
    Left out, for lack of matching counts in both: Gully

    Season 2023/24
    ==============
    The peak was on 2023-12-01, with 100 nests in 1 reference plot.

    Patch  Date        Raw count    Plots  At peak  Pairs     95% range  Notes
    Beach  2023-12-01        400  100/100      400    400    362 to 442
    Gully  2023-12-01        200  100/100      200  1,100  270 to 4,475  RECOUNT
    Gully  2023-12-01       2000  100/100    2,000
    Total                                           1,500  505 to 4,449

    Season 2024/25
    ==============
    The peak was on 2024-12-01, with 100 nests in 1 reference plot.

    Patch  Date         Raw count    Plots  At peak  Pairs     95% range  Notes
    Beach  2024-12-01         400  100/100      400    400    362 to 442
    Gully  not visited                               1,100  264 to 4,579  estimated from 2023/24 (disputed)
    Total                                            1,500  496 to 4,537
    """)
}

test "a comparison lists its rows that use a disputed count, on either side" with scenarios {
  counts = """
    date,patch,nests
    2023-12-01,Beach,400
    2023-12-01,Gully,200
    2023-12-01,Ridge,300
    2023-12-01,Ridge,200
    2023-12-01,Scree,80
    2023-12-01,Stack,100
    2024-12-01,Shore,600
    2024-12-01,Beach,400
    2024-12-01,Beach,300
    2024-12-01,Ridge,250
    2024-12-01,Stack,100
    """
  patches = """
    season,patch,ground
    2023,Beach,
    2023,Gully,
    2023,Ridge,
    2023,Scree,
    2023,Stack,
    2024,Shore,Beach + Gully
    """
  expect_report(Files { counts, patches, plots: plots_file(early_checks) }, """
    Colony totals
    =============
    Season   Breeding pairs     95% range  Notes
    2023/24           1,030  927 to 1,144  recount needed
    2024/25           1,030  961 to 1,104  includes 80 on uncounted ground; recount needed

    Recounts (tolerance 10%)
    ========================
    Season   Patch    Gap  Counts
    2023/24  Ridge  40.0%  300 and 200 nests, both on 2023-12-01
    2024/25  Beach  28.6%  400 and 300 nests, both on 2024-12-01

    Equivalent ground, 2023/24 to 2024/25
    =====================================
    Ground                  2023/24  2024/25  Change         95% range
    Beach + Gully -> Shore      600      600    0.0%  -11.5% to +13.0%
    Ridge                       250      250    0.0%  -33.0% to +49.2%
    Stack                       100      100    0.0%  -12.9% to +14.8%
    All of this ground          950      950    0.0%  -12.4% to +14.1%
    Uses disputed counts: Beach + Gully -> Shore, Ridge
    Left out, for lack of matching counts in both: Scree

    Season 2023/24
    ==============
    The peak was on 2023-12-01, with 100 nests in 1 reference plot.

    Patch  Date        Raw count    Plots  At peak  Pairs     95% range  Notes
    Beach  2023-12-01        400  100/100      400    400    362 to 442
    Gully  2023-12-01        200  100/100      200    200    181 to 221
    Ridge  2023-12-01        300  100/100      300    250    169 to 369  RECOUNT
    Ridge  2023-12-01        200  100/100      200
    Scree  2023-12-01         80  100/100       80     80      72 to 89
    Stack  2023-12-01        100  100/100      100    100     90 to 111
    Total                                           1,030  927 to 1,144

    Season 2024/25
    ==============
    The peak was on 2024-12-01, with 100 nests in 1 reference plot.

    Patch  Date         Raw count    Plots  At peak  Pairs     95% range  Notes
    Beach  2024-12-01         400  100/100      400                       RECOUNT; left out: overlaps Shore
    Beach  2024-12-01         300  100/100      300
    Ridge  2024-12-01         250  100/100      250    250    226 to 276
    Shore  2024-12-01         600  100/100      600    600    544 to 662
    Stack  2024-12-01         100  100/100      100    100     90 to 111
    Scree  not visited                                  80     55 to 116  estimated from 2023/24
    Total                                            1,030  961 to 1,104
    """)
}

// These are the estimates' notes, and then the list of a comparison's disputed rows.
fn marks(files: Files) -> List<Text> {
  lines = report_lines(files)
  lines.filter_map(line => line.cut_text("estimated from ").1.map(source => "{source}"))
    + lines.filter_map(line => line.strip_prefix("Uses disputed counts: ").map(names => "{names}"))
}

test "a dispute marks an estimate through a count that's scaled or subtracted, but not the trend"
    with scenarios {
  files = Files { patches: "{patches_file}\n2023,Stack,\n" }
  rows =
    "2024-12-02,Shore,600,\n2024-12-02,Stack,100,\n2025-12-02,Beach,400,\n2025-12-02,Stack,100,\n"
  expect marks(with_counts(rows, files)) == ["2024/25"]
  expect marks(with_counts("{rows}{each(2024, 2025)}-12-02,Stack,150,", files))
    == ["2024/25", "Stack"]
  expect marks(with_counts("{rows}2025-12-02,Beach,300,", files)) == ["2024/25 (disputed)"]

  // Shore is scaled, and it overlaps Beach, though the ground that's estimated doesn't.
  expect marks(with_counts("{rows}2024-12-02,Beach,400,\n2024-12-02,Beach,300,", files))
    == ["2024/25 (disputed)", "Beach"]
}

test "a count is disputed if it's only named beside the patch that's flagged" with scenarios {
  files = Files {
    patches: "season,patch,ground\n2023,West,a+b\n2023,East,c+d\n2023,Far,e\n2023,Mid,b+c\n",
  }

  rows = "2023-12-02,West,500,\n2023-12-02,East,500,\n2023-12-02,Far,50,\n2024-12-02,Far,50,\n"
  expect marks(with_counts("{rows}2023-12-05,Mid,900,", files)) == ["2023/24", "2023/24"]
  expect marks(with_counts("{rows}2023-12-05,Mid,2000,", files))
    == ["2023/24 (disputed)", "2023/24 (disputed)"]
}

test "a count that's far below an estimate disputes the counts that it overlaps" with scenarios {
  counts = """
    date,patch,nests
    2023-12-01,West,500
    2023-12-01,Far,1000
    2024-12-01,Bay,500
    2024-12-01,East,100
    """
  patches = """
    season,patch,ground
    2023,West,A + B
    2023,Far,C
    2024,East,B + C
    2024,Bay,A + B
    """
  expect_report(Files { counts, patches, plots: plots_file(early_checks) }, """
    Colony totals
    =============
    Season   Breeding pairs       95% range  Notes
    2023/24           1,500  1,394 to 1,614
    2024/25           1,500  1,192 to 1,888  includes 1,000 on uncounted ground; recount needed

    Recounts (tolerance 10%)
    ========================
    Season   Patch     Gap  Counts
    2024/25  East   163.6%  at peak, 100, but the total has 1,000 for Far

    Equivalent ground, 2023/24 to 2024/25
    =====================================
    Ground              2023/24  2024/25  Change         95% range
    West -> Bay             500      500    0.0%  -12.9% to +14.8%
    All of this ground      500      500    0.0%  -12.9% to +14.8%
    Uses disputed counts: West -> Bay
    Left out, for lack of matching counts in both: Far

    Season 2023/24
    ==============
    The peak was on 2023-12-01, with 100 nests in 1 reference plot.

    Patch  Date        Raw count    Plots  At peak  Pairs       95% range  Notes
    Far    2023-12-01       1000  100/100    1,000  1,000    906 to 1,103
    West   2023-12-01        500  100/100      500    500      453 to 552
    Total                                           1,500  1,394 to 1,614

    Season 2024/25
    ==============
    The peak was on 2024-12-01, with 100 nests in 1 reference plot.

    Patch  Date             Raw count    Plots  At peak  Pairs       95% range  Notes
    Bay    2024-12-01             500  100/100      500    500      453 to 552
    East   2024-12-01             100  100/100      100                         RECOUNT; left out: overlaps Bay
    Far    no usable count                               1,000    711 to 1,405  estimated from 2023/24
    Total                                                1,500  1,192 to 1,888
    """)
}

test "an estimate from area is marked just if a count in its groups is disputed" with scenarios {
  files = Files {
    patches: "{patches_file}\n2023,Ridge,\n2023,Stack,\n",
    areas: "season,patch,area\n2023,Beach,100\n2023,Gully,100\n2023,Stack,50\n",
  }

  rows = "2024-12-02,Beach,100,\n2024-12-02,Gully,100,\n2024-12-02,Ridge,100,\n"
  (more_rows, is_marked) = each(
    ("2024-12-02,Gully,150,", true),
    ("2024-12-02,Ridge,150,", false),                         // Ridge isn't mapped.
    ("2023-12-02,Gully,100,\n2023-12-02,Gully,150,", false),  // That's the mapping's season.
  )
  lines = report_lines(with_counts(rows + more_rows, files))
  expect lines.count(line => line.ends_with("pairs per m² (disputed)")) == Int(is_marked)
  expect total_row(lines, 2024).ends_with("; estimate uses a disputed count") == is_marked
}

// ## Made-up colonies

test "a comparison lists just the rows that overlap what either season's recounts name" (
  seed: u32,
) {
  set_time_limit(120s)
  for_wrong_counts(seed, seen => {
    census = known_colony(seen).census()
    text = report.render(census, [])
    for one in census.comparisons {
      lines = section(text, "Equivalent ground, {label(one.earlier)} to {label(one.later)}")
      disputed = disputed_mask(text, one.earlier) | disputed_mask(text, one.later)
      names = lines
        .filter(line => line.starts_with("M") and (mask_in(line) & disputed) != 0)
        .map(line => "{line.cut_text("  ").0}")
      expect lines.filter(line => line.starts_with("Uses"))
        == if names.is_empty() { [] } else { ["Uses disputed counts: {names.join(", ")}"] }
    }
  })
}

// The ground of the counts that are linked to a gap by overlapping it, or each other.
fn linked_mask(gap: Int, counted: [Entry]) -> Int {
  var linked = gap
  for _ in counted {
    for mask in counted.map(entry => mask_in(entry.name)) {
      if (mask & linked) != 0 { linked |= mask }
    }
  }

  linked
}

test "an estimate is marked just if it's taken from a count that overlaps what the recounts name" (
  seed: u32,
) {
  set_time_limit(120s)
  for_wrong_counts(seed, drawn => {
    seen = with_trend(drawn)
    census = known_colony(seen).census()
    text = report.render(census, [])
    for year in census.years {
      lines = section(text, "Season {label(year.season)}")
      for line in lines {
        source = census.years.first_where(
          other => line.contains("estimated from {label(other.season)}")
        ) else continue
        scaled = linked_mask(mask_in(line), source.tally.adjusted() + year.tally.adjusted())
        subtracted = scaled - mask_in(line)
        expect line.ends_with(" (disputed)")
          == ((scaled & disputed_mask(text, source.season)) != 0
            or (subtracted & disputed_mask(text, year.season)) != 0)
      }

      expect total_line(text, year.season).ends_with("; estimate uses a disputed count")
        == lines.any(line => line.ends_with(" (disputed)"))
    }
  })
}
