// Estimates from area.
import random
import server/scenarios
import ../census { Comparison, Year }
import ../entry { Entry }
import ../estimate { Estimate }
import ../main {
  Files, daily_checks, expect_report, patches_file, plots_file, report_lines, with_counts,
}
import ../report
import ./colonies { Colony, DrawnArea, DrawnCount, drawn_shore, mask_in, peak_day, union_of }
import ./printed { label, section }

test "ground that nobody can reach is estimated from its area" with scenarios {
  counts = """
    date,patch,nests
    2023-12-02,Beach,400
    2023-12-02,Ridge,600
    """
  patches = """
    season,patch,ground
    2023,Beach,
    2023,Ridge,
    2023,Stack,
    """
  areas = """
    season,patch,area
    2023,Beach,500
    2023,Ridge,700
    2023,Stack,1200
    """
  expect_report(Files { counts, patches, plots: plots_file(daily_checks), areas }, """
    Colony totals
    =============
    Season   Breeding pairs       95% range  Notes
    2023/24           2,000  1,481 to 2,701  includes 1,000 on uncounted ground (1,000 from area)

    Recounts (tolerance 10%)
    ========================
    No repeat counts disagree.

    Season 2023/24
    ==============
    The peak was on 2023-12-02, with 100 nests in 1 reference plot.

    Patch  Date         Raw count    Plots  At peak  Pairs       95% range  Notes
    Beach  2023-12-02         400  100/100      400    400      362 to 442
    Ridge  2023-12-02         600  100/100      600    600      544 to 662
    Stack  not visited                               1,000    556 to 1,799  estimated from 1,200 m² in 2023/24, at 0.83 pairs per m²
    Total                                            2,000  1,481 to 2,701
    """)
}

test "other seasons' counts come first, and an old mapping follows the trend" with scenarios {
  counts = """
    date,patch,nests
    2023-12-02,Beach,400
    2023-12-03,Gully,180
    2023-12-04,Ridge,480
    2024-12-03,Beach,288
    2024-12-04,Ridge,384
    """
  patches = """
    season,patch,ground
    2021,Beach,
    2021,Gully,
    2021,Ridge,
    2021,Arch,
    """
  areas = """
    season,patch,area
    2021,Beach,800
    2021,Gully,100
    2021,Ridge,600
    2021,Arch,250
    """
  expect_report(Files { counts, patches, plots: plots_file(daily_checks), areas }, """
    Colony totals
    =============
    Season   Breeding pairs       95% range  Notes
    2023/24           1,400  1,108 to 1,769  includes 200 on uncounted ground (200 from area)
    2024/25           1,103    876 to 1,388  includes 303 on uncounted ground (143 from area)

    Recounts (tolerance 10%)
    ========================
    No repeat counts disagree.

    Equivalent ground, 2023/24 to 2024/25
    =====================================
    Ground              2023/24  2024/25  Change        95% range
    Beach                   400      320  -20.0%  -31.6% to -6.4%
    Ridge                   600      480  -20.0%  -34.8% to -1.9%
    All of this ground    1,000      800  -20.0%  -31.1% to -7.2%
    Left out, for lack of matching counts in both: Arch, Gully

    Season 2023/24
    ==============
    The peak was on 2023-12-02, with 100 nests in 1 reference plot.

    Patch  Date         Raw count    Plots  At peak  Pairs       95% range  Notes
    Beach  2023-12-02         400  100/100      400    400      362 to 442
    Gully  2023-12-03         180   90/100      200    200      176 to 227
    Ridge  2023-12-04         480   80/100      600    600      519 to 693
    Arch   not visited                                 200       57 to 697  estimated from 250 m² in 2021/22, at 0.80 pairs per m²
    Total                                            1,400  1,108 to 1,769

    Season 2024/25
    ==============
    The peak was on 2024-12-02, with 100 nests in 1 reference plot.

    Patch  Date         Raw count   Plots  At peak  Pairs     95% range  Notes
    Beach  2024-12-03         288  90/100      320    320    282 to 362
    Ridge  2024-12-04         384  80/100      480    480    415 to 556
    Gully  not visited                                160    113 to 226  estimated from 2023/24
    Arch   not visited                                143     48 to 424  estimated from 250 m² in 2021/22, at 0.57 pairs per m²
    Total                                           1,103  876 to 1,388
    """)
}

test "the density is from the adjusted counts that line up with the mapping" with scenarios {
  counts = """
    date,patch,nests
    2024-12-02,Shore,300
    2024-12-02,Flat,100
    2024-12-02,East,250
    2024-12-20,Hill,70
    """
  patches = """
    season,patch,ground
    2023,Beach,
    2023,Gully,
    2023,Flat,
    2023,Hill,
    2023,Stack,
    2023,Ledge,
    2023,Ridge,East + West
    2024,Shore,Beach + Gully
    2024,East,
    2024,West,
    """
  areas = """
    season,patch,area
    2023,Stack,505
    2023,Beach,500
    2023,Gully,300
    2023,Flat,400
    2023,Ridge,900
    2023,Hill,50
    2023,Ledge,1
    """
  expect_report(Files { counts, patches, plots: plots_file(daily_checks), areas }, """
    Colony totals
    =============
    Season   Breeding pairs    95% range  Notes
    2024/25   889 + unknown  786 or more  INCOMPLETE; includes 169 on uncounted ground (169 from area)

    Recounts (tolerance 10%)
    ========================
    No repeat counts disagree.

    Season 2024/25
    ==============
    The peak was on 2024-12-02, with 100 nests in 1 reference plot.

    Patch  Date         Raw count    Plots  At peak          Pairs    95% range  Notes
    East   2024-12-02         250  100/100      250            250   226 to 276
    Flat   2024-12-02         100  100/100      100            100    90 to 111
    Hill   2024-12-20          70                       70 or more               not adjusted: the plot checks don't span this day and the peak
    Shore  2024-12-02         300  100/100      300            300   272 to 331
    Ledge  not visited                                           1       1 to 2  estimated from 1 m² in 2023/24, at 0.33 pairs per m²
    Stack  not visited                                         168    93 to 303  estimated from 505 m² in 2023/24, at 0.33 pairs per m²
    West   not visited                                     unknown
    Total                                            889 + unknown  786 or more
    """)
}

test "each patch takes the nearest mapping that gives a density" with scenarios {
  counts = """
    date,patch,nests
    2023-12-02,Beach,400
    2023-12-02,Ridge,600
    """
  patches = """
    season,patch,ground
    2020,Beach,
    2020,Ridge,
    2020,Stack,
    2020,Arch,
    """
  areas = """
    season,patch,area
    2024,Beach,800
    2024,Ridge,1200
    2024,Stack,900
    2024,Arch,101
    2023,Beach,100
    2023,Stack,100
    2022,Beach,400
    2022,Ridge,600
    2022,Stack,300
    2020,Beach,200
    2020,Ridge,300
    2020,Arch,700
    """
  expect_report(Files { counts, patches, plots: plots_file(daily_checks), areas }, """
    Colony totals
    =============
    Season   Breeding pairs       95% range  Notes
    2023/24           1,351  1,161 to 1,572  includes 351 on uncounted ground (351 from area)

    Recounts (tolerance 10%)
    ========================
    No repeat counts disagree.

    Season 2023/24
    ==============
    The peak was on 2023-12-02, with 100 nests in 1 reference plot.

    Patch  Date         Raw count    Plots  At peak  Pairs       95% range  Notes
    Beach  2023-12-02         400  100/100      400    400      362 to 442
    Ridge  2023-12-02         600  100/100      600    600      544 to 662
    Arch   not visited                                  51        28 to 92  estimated from 101 m² in 2024/25, at 0.50 pairs per m²
    Stack  not visited                                 300      166 to 540  estimated from 300 m² in 2022/23, at 1.00 pairs per m²
    Total                                            1,351  1,161 to 1,572
    """)
}

test "ground that was found empty only gets an estimate from a nearer mapping" with scenarios {
  counts = """
    date,patch,nests
    2023-12-02,Beach,400
    2023-12-02,Ridge,600
    2023-12-02,Gully,0
    2023-12-02,Stack,0
    2024-12-02,Beach,420
    2024-12-02,Ridge,630
    """
  patches = """
    season,patch,ground
    2022,Beach,
    2022,Ridge,
    2022,Gully,
    2022,Stack,
    """
  areas = """
    season,patch,area
    2022,Beach,500
    2022,Ridge,750
    2022,Gully,200
    2022,Stack,200
    2024,Beach,600
    2024,Ridge,900
    2024,Stack,50
    """
  expect_report(Files { counts, patches, plots: plots_file(daily_checks), areas }, """
    Colony totals
    =============
    Season    Breeding pairs      95% range  Notes
    2023/24            1,000   931 to 1,074
    2024/25  1,085 + unknown  1,010 or more  INCOMPLETE; includes 35 on uncounted ground (35 from area)

    Recounts (tolerance 10%)
    ========================
    No repeat counts disagree.

    Equivalent ground, 2023/24 to 2024/25
    =====================================
    Ground              2023/24  2024/25  Change        95% range
    Beach                   400      420   +5.0%  -8.6% to +20.6%
    Ridge                   600      630   +5.0%  -8.6% to +20.6%
    All of this ground    1,000    1,050   +5.0%  -5.0% to +16.0%
    Left out, for lack of matching counts in both: Gully, Stack

    Season 2023/24
    ==============
    The peak was on 2023-12-02, with 100 nests in 1 reference plot.

    Patch  Date        Raw count    Plots  At peak  Pairs     95% range  Notes
    Beach  2023-12-02        400  100/100      400    400    362 to 442
    Gully  2023-12-02          0  100/100        0      0        0 to 0
    Ridge  2023-12-02        600  100/100      600    600    544 to 662
    Stack  2023-12-02          0  100/100        0      0        0 to 0
    Total                                           1,000  931 to 1,074

    Season 2024/25
    ==============
    The peak was on 2024-12-02, with 100 nests in 1 reference plot.

    Patch  Date         Raw count    Plots  At peak            Pairs      95% range  Notes
    Beach  2024-12-02         420  100/100      420              420     380 to 464
    Ridge  2024-12-02         630  100/100      630              630     571 to 695
    Stack  not visited                                            35       19 to 63  estimated from 50 m² in 2024/25, at 0.70 pairs per m²
    Gully  not visited                                       unknown
    Total                                            1,085 + unknown  1,010 or more
    """)
}

test "a file of areas with only a header changes nothing" with scenarios {
  files = Files { areas: "season,patch,area\n" }
  rows = "2023-12-02,Beach,400,"
  expect report_lines(with_counts(rows, files)) == report_lines(with_counts(rows))
}

test "the density is printed to two decimals, halves up" with scenarios {
  files = Files {
    patches: "{patches_file}\n2023,Stack,\n",
    areas: "season,patch,area\n2023,Beach,100\n2023,Gully,100\n2023,Stack,2000\n",
  }

  expect report_lines(with_counts("2023-12-02,Beach,100,\n2023-12-02,Gully,101,", files)).has(
    "Stack | not visited | 2,010 | 1,117 to 3,615 | "
      + "estimated from 2,000 m² in 2023/24, at 1.01 pairs per m²"
  )
}

test "a left-out count is checked against an estimate from area" with scenarios {
  counts = """
    date,patch,nests
    2023-12-02,Beach,400
    2023-12-02,Ridge,600
    2023-12-20,Shore,900
    """
  patches = """
    season,patch,ground
    2023,Beach,
    2023,Gully,
    2023,Ridge,
    2023,Shore,Beach + Gully
    """
  areas = """
    season,patch,area
    2023,Beach,500
    2023,Ridge,750
    2023,Gully,125
    """
  expect_report(Files { counts, patches, plots: plots_file(daily_checks), areas }, """
    Colony totals
    =============
    Season   Breeding pairs       95% range  Notes
    2023/24           1,100  1,011 to 1,197  includes 100 on uncounted ground (100 from area); recount needed; estimate uses a disputed count

    Recounts (tolerance 10%)
    ========================
    Season   Patch    Gap  Counts
    2023/24  Shore  57.1%  at peak, 900 or more, but the total has 500 for Beach + Gully

    Season 2023/24
    ==============
    The peak was on 2023-12-02, with 100 nests in 1 reference plot.

    Patch  Date             Raw count    Plots  At peak  Pairs       95% range  Notes
    Beach  2023-12-02             400  100/100      400    400      362 to 442
    Ridge  2023-12-02             600  100/100      600    600      544 to 662
    Shore  2023-12-20             900                                           RECOUNT; not adjusted: the plot checks don't span this day and the peak; left out: overlaps Beach
    Gully  no usable count                                 100       55 to 180  estimated from 125 m² in 2023/24, at 0.80 pairs per m² (disputed)
    Total                                                1,100  1,011 to 1,197
    """)
}

// ## Made-up colonies

// The pairs and the area of each smallest ground that both the counts and the mapping cover
// exactly.
fn plain_groups(counted: [Entry], mapped: [DrawnArea]) -> List<(Int, Int)> {
  counts = counted.map(entry => (mask_in(entry.name), entry.estimate.pairs))
  var groups = List<(Int, Int)>(), taken = 0
  for ground in 1..64 {
    ours = counts.filter(((mask, _)) => (mask | ground) == ground)
    theirs = mapped.filter(row => (row.mask | ground) == ground)
    if (ground & taken) == 0
        and union_of(ours.map(((mask, _)) => mask)) == ground
        and union_of(theirs.map(row => row.mask)) == ground {
      taken |= ground
      groups.push((ours.sum(((_, pairs)) => pairs), theirs.sum(row => row.area)))
    }
  }

  groups
}

fn plain_estimate(area: Int, groups: [(Int, Int)]) -> Estimate? {
  (all_pairs, all_area) = (groups.sum(group => group.0), groups.sum(group => group.1))
  if groups.size < 2 or all_pairs == 0 { return none }
  pairs = max((2 * area * all_pairs + all_area) / (2 * all_area), 1)
  if pairs > 100_000_000 { return none }
  (density, n) = (F64(all_pairs) / F64(all_area), F64(groups.size))
  mean = groups.sum(((own, size)) => {
    F64(size) / F64(all_area) * (F64(own) / F64(size) / density - 1.0).powi(2)
  })

  error = max((mean * n / (n - 1.0)).sqrt(), 0.25) * F64(pairs)
  Estimate { pairs, own_variance: error * error, shared_error: error / n.sqrt() }
}

// The counts of the patches whose adjusted counts in a season come to 0.
fn empty_counts(colony: Colony) -> List<DrawnCount> {
  adjusted = colony.counts.filter(row => row.day == peak_day)
  adjusted.filter(row => {
    repeats = adjusted.filter(other => (other.season, other.mask) == (row.season, row.mask))
    2 * repeats.sum(other => other.nests) < repeats.size
  })
}

// A plain version of the estimates that areas add to a year that was worked out without them. Each
// comes with the row of areas that it's for.
fn plain_area_fills(year: Year, colony: Colony) -> List<(DrawnArea, Estimate)> {
  counted = year.tally.entries.filter(entry => entry.basis is :adjusted(_))
  var known = mask_in(year.tally.entries.map(entry => entry.name).join(" "))
  var fills = List<(DrawnArea, Estimate)>()
  for offset in [0, -1, 1, -2, 2, -3, 3, -4, 4] {
    mapped = colony.areas.filter(row => row.season == year.season + offset)
    groups = plain_groups(counted, mapped)
    empty = empty_counts(colony).filter(row => (row.season - year.season).abs() <= offset.abs())
    for row in mapped {
      if (row.mask & (known | union_of(empty.map(count => count.mask)))) != 0 { continue }
      fills.push((row, plain_estimate(row.area, groups) else continue))
      known |= row.mask
    }
  }

  fills.sorted_by(((row, _)) => "M{row.mask}")
}

fn is_close(a: F64, b: F64) -> Bool { (a - b).abs() <= 1e-9 * b }

test "the estimates from area, and their rows, are those of a plain version" (seed: u32) {
  set_time_limit(120s)
  var rng = random.new(seed)
  for _ in 0..4 {
    colony = drawn_shore(edit rng)
    census = colony.census()
    text = report.render(census, [])
    for at, before in Colony { ..colony, areas: [] }.census().years {
      expected = plain_area_fills(before, colony)
      added = census.years[at].tally.entries[before.tally.entries.size..]
      lines = section(text, "Season {label(before.season)}")
        .filter(line => line.contains("estimated from"))
      expect added.size == expected.size
      expect lines.count(line => line.contains("m²")) == expected.size
      for order, entry in added.sorted_by(one => one.name[..]) {
        (row, estimate) = expected[order]
        expect (entry.name, entry.estimate.pairs) == ("M{row.mask}", estimate.pairs)
        expect is_close(entry.estimate.own_variance, estimate.own_variance)
        expect is_close(entry.estimate.shared_error, estimate.shared_error)
        line = lines.last_items(expected.size)[order]
        expect line.starts_with("M{row.mask} ")
          and line.contains("from {row.area.with_commas()} m² in {label(row.season)}, at ")
      }
    }
  }
}

test "areas change no count, comparison or other estimate, and drop no recount" (seed: u32) {
  set_time_limit(120s)
  var rng = random.new(seed)
  for _ in 0..4 {
    colony = drawn_shore(edit rng)
    (before, after) = (Colony { ..colony, areas: [] }.census(), colony.census())
    expect after.years.map(year => year.season) == before.years.map(year => year.season)
    for at, year in before.years {
      now = after.years[at]
      expect now.tally.entries.filter(entry => entry.basis is not :filled(:from_area(_)))
        == year.tally.entries
      expect year.recounts.all(flag => now.recounts.any(other => other.patch == flag.patch))
    }

    expect after.comparisons.map(one => compared_figures(one))
      == before.comparisons.map(one => compared_figures(one))
  }
}

fn compared_figures(comparison: Comparison) -> List<(List<Entry>, List<Entry>)> {
  comparison.matches.map(one => (one.ours, one.theirs))
}
