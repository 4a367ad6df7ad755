// Counts that a total leaves out, and that disagree with it.
import random
import server/scenarios
import ../census { Year }
import ../entry { Entry }
import ../main { Files, early_checks, expect_report, plots_file, report_lines, with_counts }
import ../report
import ./colonies {
  Colony, DrawnCount, for_wrong_counts, is_far_above, known_colony, late_day, mask_in, peak_day,
  pieces_of, shore_colony, union_of,
}
import ./printed { cells_for, first_words, section, total_line }

test "an estimate for uncounted ground is checked against a count that was left out"
    with scenarios {
  rows = "2023-12-02,Beach,400,\n2023-12-02,Gully,100,\n2024-12-02,Beach,400,\n"
  lines = report_lines(with_counts("{rows}2024-12-05,Shore,900,"))
  expect lines.has(
    "2024/25 | Shore | 57.1% | at peak, 900 or more, but the total has 500 for Beach + Gully"
  )
  expect lines.has("2024/25 | 500 | 447 to 559 | includes 100 on uncounted ground; recount needed")
  expect lines.any(line => line.starts_with("Shore | 2024-12-05 | 900 | RECOUNT;"))
  expect report_lines(with_counts("{rows}2024-12-05,Shore,520,")).has("No repeat counts disagree.")
}

test "an estimate can't be far above a count that includes its ground" with scenarios {
  files = Files {
    patches: "season,patch,ground\n2023,West,a+b\n2023,Far,c\n2024,East,b+c\n2024,Bay,a+b\n",
  }

  rows = "2023-12-02,West,500,\n2023-12-02,Far,1000,\n2024-12-02,Bay,500,\n"
  lines = report_lines(with_counts("{rows}2024-12-02,East,100,", files))
  expect lines.any(line => line.ends_with("includes 1,000 on uncounted ground; recount needed"))
  expect lines.has("2024/25 | East | 163.6% | at peak, 100, but the total has 1,000 for Far")
  expect report_lines(with_counts("{rows}2024-12-02,East,950,", files))
    .has("No repeat counts disagree.")
}

test "a total that's printed as final is never far below the nests that were seen" (seed: u32) {
  set_time_limit(120s)
  for_wrong_counts(seed, seen => {
    text = report.render(known_colony(seen).census(), [])
    for count in seen {
      line = total_line(text, count.season)
      if count.is_rejected or line.contains("unknown") or line.contains("recount needed") {
        continue
      }

      expect line.words().list()[1].replace(",", "").to_int() is some(total)
        and not is_far_above(count.nests, total)
    }
  })
}

// ## Several counts together

test "left-out counts are flagged if together they're far above a total with an estimate"
    with scenarios {
  counts = """
    date,patch,nests
    2023-12-01,North,300
    2023-12-01,South,100
    2024-12-01,North,300
    2024-12-01,West,280
    2024-12-01,East,400
    2025-12-01,North,300
    2025-12-01,West,250
    2025-12-01,East,192
    """
  patches = """
    season,patch,ground
    2023,North,A + B + C
    2023,South,D
    2024,West,A + B
    2024,East,C + D
    """
  expect_report(Files { counts, patches, plots: plots_file(early_checks) }, """
    Colony totals
    =============
    Season   Breeding pairs   95% range  Notes
    2023/24             400  370 to 433
    2024/25             400  353 to 453  includes 100 on uncounted ground; recount needed
    2025/26             400  347 to 461  includes 100 on uncounted ground

    Recounts (tolerance 10%)
    ========================
    Season   Patch    Gap  Counts
    2024/25  East   51.9%  at peak, 680 or more in East + West, but the total has 400 for North + South

    Equivalent ground, 2023/24 to 2024/25
    =====================================
    Ground              2023/24  2024/25  Change         95% range
    North                   300      300    0.0%  -12.9% to +14.8%
    All of this ground      300      300    0.0%  -12.9% to +14.8%
    Uses disputed counts: North
    Left out, for lack of matching counts in both: South

    Equivalent ground, 2024/25 to 2025/26
    =====================================
    Ground              2024/25  2025/26  Change         95% range
    North                   300      300    0.0%  -12.9% to +14.8%
    All of this ground      300      300    0.0%  -12.9% to +14.8%
    Uses disputed counts: North
    Left out, for lack of matching counts in both: South

    Season 2023/24
    ==============
    The peak was on 2023-12-01, with 100 nests in 1 reference plot.

    Patch  Date        Raw count    Plots  At peak  Pairs   95% range  Notes
    North  2023-12-01        300  100/100      300    300  272 to 331
    South  2023-12-01        100  100/100      100    100   90 to 111
    Total                                             400  370 to 433

    Season 2024/25
    ==============
    The peak was on 2024-12-01, with 100 nests in 1 reference plot.

    Patch  Date             Raw count    Plots  At peak  Pairs   95% range  Notes
    East   2024-12-01             400  100/100      400                     RECOUNT; left out: overlaps North
    North  2024-12-01             300  100/100      300    300  272 to 331
    West   2024-12-01             280  100/100      280                     left out: overlaps North
    South  no usable count                                 100   67 to 149  estimated from 2023/24
    Total                                                  400  353 to 453

    Season 2025/26
    ==============
    The peak was on 2025-12-01, with 100 nests in 1 reference plot.

    Patch  Date             Raw count    Plots  At peak  Pairs   95% range  Notes
    East   2025-12-01             192  100/100      192                     left out: overlaps North
    North  2025-12-01             300  100/100      300    300  272 to 331
    West   2025-12-01             250  100/100      250                     left out: overlaps North
    South  no usable count                                 100   62 to 162  estimated from 2023/24
    Total                                                  400  347 to 461
    """)
}

test "left-out counts that can't be adjusted are added up too" with scenarios {
  counts = """
    date,patch,nests
    2023-12-01,A,50
    2023-12-01,B,250
    2023-12-01,C,250
    2023-12-01,D,50
    2024-12-01,Mid,500
    2024-12-06,West,540
    2024-12-06,East,540
    """
  patches = """
    season,patch,ground
    2023,A,
    2023,B,
    2023,C,
    2023,D,
    2024,Mid,B + C
    2024,West,A + B
    2024,East,C + D
    """
  expect_report(Files { counts, patches, plots: plots_file(early_checks) }, """
    Colony totals
    =============
    Season   Breeding pairs   95% range  Notes
    2023/24             600  565 to 637
    2024/25             600  542 to 664  includes 100 on uncounted ground; recount needed

    Recounts (tolerance 10%)
    ========================
    Season   Patch    Gap  Counts
    2024/25  East   57.1%  at peak, 1,080 or more in East + West, but the total has 600 for A + D + Mid

    Equivalent ground, 2023/24 to 2024/25
    =====================================
    Ground              2023/24  2024/25  Change         95% range
    B + C -> Mid            500      500    0.0%  -11.3% to +12.7%
    All of this ground      500      500    0.0%  -11.3% to +12.7%
    Uses disputed counts: B + C -> Mid
    Left out, for lack of matching counts in both: A, D

    Season 2023/24
    ==============
    The peak was on 2023-12-01, with 100 nests in 1 reference plot.

    Patch  Date        Raw count    Plots  At peak  Pairs   95% range  Notes
    A      2023-12-01         50  100/100       50     50    45 to 56
    B      2023-12-01        250  100/100      250    250  226 to 276
    C      2023-12-01        250  100/100      250    250  226 to 276
    D      2023-12-01         50  100/100       50     50    45 to 56
    Total                                             600  565 to 637

    Season 2024/25
    ==============
    The peak was on 2024-12-01, with 100 nests in 1 reference plot.

    Patch  Date             Raw count    Plots  At peak  Pairs   95% range  Notes
    East   2024-12-06             540                                       RECOUNT; not adjusted: the plot checks don't span this day and the peak; left out: overlaps Mid
    Mid    2024-12-01             500  100/100      500    500  453 to 552
    West   2024-12-06             540                                       not adjusted: the plot checks don't span this day and the peak; left out: overlaps Mid
    A      no usable count                                  50    32 to 77  estimated from 2023/24
    D      no usable count                                  50    32 to 77  estimated from 2023/24
    Total                                                  600  542 to 664
    """)
}

test "a group is listed under its first name in any case, unless all of its ground is flagged"
    with scenarios {
  files = Files {
    patches: "season,patch,ground\n2023,North,a+b+c\n2023,South,d\n2024,West,a+b\n2024,east,c+d\n",
  }

  earlier = "2023-12-02,North,300,\n2023-12-02,South,100,\n2024-12-02,North,300,\n"
  listed = [(280, 400), (280, 500), (400, 500)].map(((west, east)) => {
    report_lines(with_counts("{earlier}2024-12-02,West,{west},\n2024-12-02,east,{east},", files))
      .filter(line => line.contains("% | at peak"))
      .map(
        line => "{line.words().list()[2]}{if line.contains("West + east") { " group" } else { "" }}"
      )
  })

  expect listed == [["east group"], ["east", "east group"], ["North", "east"]]
}

// ## Groups, against a plain version

// Each of six pieces has 100 pairs in the first season, though one may be missed. The second has
// counts of patches that cross, of which some are too high, too late to be adjusted, or repeated.
fn crossing_colony(edit rng: random.Rng) -> Colony {
  missed = 1 << rng.below(16)
  var counts = [1, 2, 4, 8, 16, 32]
    .filter(mask => mask != missed)
    .map(mask => DrawnCount { season: 2021, mask, day: peak_day, nests: 100 })
  for mask in [3, 6, 12, 24, 48, 33, 7, 14, 28, 56] {
    if rng.below(5) >= 2 { continue }
    nests = pieces_of(mask).size * [100, 100, 110, 111, 150][rng.below(5)]
    day = if rng.below(3) == 0 { late_day } else { peak_day }
    counts.push(DrawnCount { season: 2022, mask, day, nests })
    if rng.below(4) == 0 {
      counts.push(DrawnCount { season: 2022, mask, day: late_day, nests: nests + 9 })
    }
  }

  shore_colony(counts)
}

fn mask_of(counts: [DrawnCount]) -> Int { union_of(counts.map(count => count.mask)) }

// The second season's patches that its total left out, in its order of preference. Each has the
// most nests that were seen on it.
fn left_out_of(year: Year, colony: Colony) -> List<DrawnCount> {
  used = year.tally.entries.filter(entry => entry.basis is not :filled(_)).map(entry => entry.name)
  colony.counts
    .filter(row => row.season == 2022 and not used.has("M{row.mask}"))
    .group_by(row => row.mask)
    .map((_, rows) => DrawnCount { ..rows[0], nests: rows[rows.size - 1].nests })
    .sorted_by(row => (row.day, -pieces_of(row.mask).size, "M{row.mask}"))
}

// A plain version of the Recounts rows for groups, as a name and the last cell.
fn plain_group_rows(year: Year, colony: Colony, flagged: Int) -> List<(Text, Text)> {
  var taken = List<DrawnCount>()
  for row in left_out_of(year, colony) {
    if (row.mask & mask_of(taken)) == 0 { taken.push(row) }
  }

  var rows = Set<(Text, Text)>()
  for first in taken {
    var group: List<DrawnCount> = [first], around = List<Entry>()
    for _ in 0..=taken.size {
      around = year.tally.entries.filter(entry => (mask_in(entry.name) & mask_of(group)) != 0)
      group = taken.filter(row => around.any(entry => (mask_in(entry.name) & row.mask) != 0))
    }

    known = around.filter(entry => entry.basis is not :unadjusted)
    (seen, pairs) = (group.sum(row => row.nests), around.sum(entry => entry.estimate.pairs))
    if group.size >= 2
        and around.any(entry => entry.basis is :filled(_))
        and (mask_of(group) & ~known.sum(entry => mask_in(entry.name))) == 0
        and (mask_of(group) & ~flagged) != 0
        and is_far_above(seen, pairs) {
      names = group.map(row => "M{row.mask}").sorted()
      rows.add(
        (
          names[0],
          "at peak, {seen} or more in {names.join(" + ")}, but the total has {pairs} for "
            + around.map(entry => entry.name).sorted().join(" + "),
        )
      )
    }
  }

  rows.keys().sorted()
}

fn is_group_row(row: Str) -> Bool {
  row.contains(" or more in ") and row.contains("the total has")
}

test "the groups of left-out counts that are flagged are those of a plain version" (seed: u32) {
  set_time_limit(120s)
  var rng = random.new(seed)
  for _ in 0..8 {
    colony = crossing_colony(edit rng)
    census = colony.census()
    year = census.years.get(1) else continue
    text = report.render(census, [])
    rows = section(text, "Recounts (tolerance 10%)")
    flagged =
      mask_in(rows.filter(row => not is_group_row(row)).map(row => first_words(row, 2)).join(" "))
    expect rows.filter(row => is_group_row(row)).map(row => {
      cells = cells_for(year.season, [row])
      (cells[1], cells[3])
    }) == plain_group_rows(year, colony, flagged)

    disputed = mask_in(rows.join(" ").replace(",", ""))
    expect year.disputed.keys().sum(piece => 1 << (piece[1] - '0')) == disputed
  }
}

test "a final total is never far below left-out counts that could all have been used" (seed: u32) {
  set_time_limit(120s)
  var rng = random.new(seed)
  for _ in 0..8 {
    // Repeats are left aside, since a layout goes by a patch's pairs and not by its highest count.
    drawn = crossing_colony(edit rng)
    counts = drawn.counts.group_by(row => (row.season, row.mask)).map((_, rows) => rows[0])
    colony = Colony { ..drawn, counts }
    year = colony.census().years.get(1) else continue
    left_out = left_out_of(year, colony)
    if left_out.sum(row => row.mask) != mask_of(left_out) { continue }
    expect not year.tally.is_complete()
      or not year.recounts.is_empty()
      or not is_far_above(left_out.sum(row => row.nests), year.tally.total().pairs)
  }
}
