// The 95% ranges.
import random
import server/scenarios
import ../census { Census, Year }
import ../counts { Count }
import ../entry { Entry, pairs_in, range_of }
import ../estimate { Estimate }
import ../fixtures { timings_of }
import ../main { Files, early_checks, expect_report, plots_file, report_lines, with_counts }
import ../report
import ../season { Season }
import ../survey
import ./colonies {
  Colony, DrawnCount, census_of, drawn_shore, shore_masks, shore_seasons, subtotal_of,
}
import ./printed { cells_for, label, section, subtotal_rows, total_line }

test "an uncertain estimate can't take a total or a subtotal below the range of its counts"
    with scenarios {
  files = Files {
    counts: "date,patch,nests\n2024-12-01,Beach,1000\n2024-12-01,Ridge,200\n",
    patches: "season,patch,ground\n2024,Beach,\n2024,Ridge,\n2024,Arch,\n",
    plots: plots_file(early_checks),
    areas: "season,patch,area\n2024,Beach,1000\n2024,Ridge,4000\n2024,Arch,3000\n",
  }

  expected = """
    Colony totals
    =============
    Season   Breeding pairs        95% range  Notes
    2024/25           1,920  1,104 to 10,152  includes 720 on uncounted ground (720 from area)

    Subtotal of Ridge + Arch
    ========================
    Season   Breeding pairs      95% range  Notes
    2024/25             920  181 to 12,063  includes 720 on uncounted ground (720 from area)

    Recounts (tolerance 10%)
    ========================
    No repeat counts disagree.

    Season 2024/25
    ==============
    The peak was on 2024-12-01, with 100 nests in 1 reference plot.

    Patch  Date         Raw count    Plots  At peak  Pairs        95% range  Notes
    Beach  2024-12-01        1000  100/100    1,000  1,000     906 to 1,103
    Ridge  2024-12-01         200  100/100      200    200       181 to 221
    Arch   not visited                                 720     40 to 12,685  estimated from 3,000 m² in 2024/25, at 0.24 pairs per m²
    Total                                            1,920  1,104 to 10,152
    """
  expect_report(files, expected, "--subtotal Ridge --subtotal Arch")
}

test "the low end is that of the counts at the peak, if it's above that of the raw counts"
    with scenarios {
  counts = """
    date,patch,nests
    2023-12-01,Beach,200
    2023-12-01,Ridge,900
    2023-12-01,Stack,500
    2024-12-05,Beach,360
    2024-12-05,Ridge,630
    """
  patches = "season,patch,ground\n2023,Beach,\n2023,Ridge,\n2023,Stack,\n"
  expect_report(Files { counts, patches, plots: plots_file(early_checks) }, """
    Colony totals
    =============
    Season   Breeding pairs       95% range  Notes
    2023/24           1,600  1,500 to 1,707
    2024/25           1,600    996 to 3,228  includes 500 on uncounted ground

    Recounts (tolerance 10%)
    ========================
    No repeat counts disagree.

    Equivalent ground, 2023/24 to 2024/25
    =====================================
    Ground              2023/24  2024/25   Change          95% range
    Beach                   200      400  +100.0%  +71.0% to +133.9%
    Ridge                   900      700   -22.2%    -33.4% to -9.2%
    All of this ground    1,100    1,100     0.0%   -12.1% to +13.7%
    Left out, for lack of matching counts in both: Stack

    Season 2023/24
    ==============
    The peak was on 2023-12-01, with 100 nests in 1 reference plot.

    Patch  Date        Raw count    Plots  At peak  Pairs       95% range  Notes
    Beach  2023-12-01        200  100/100      200    200      181 to 221
    Ridge  2023-12-01        900  100/100      900    900      816 to 993
    Stack  2023-12-01        500  100/100      500    500      453 to 552
    Total                                           1,600  1,500 to 1,707

    Season 2024/25
    ==============
    The peak was on 2024-12-01, with 100 nests in 1 reference plot.

    Patch  Date         Raw count   Plots  At peak  Pairs     95% range  Notes
    Beach  2024-12-05         360  90/100      400    400    354 to 452
    Ridge  2024-12-05         630  90/100      700    700    620 to 790
    Stack  not visited                                500   84 to 2,965  estimated from 2023/24
    Total                                           1,600  996 to 3,228
    """)
}

test "a range holds its figure even if the raw counts round to more" with scenarios {
  expect report_lines(with_counts("2024-12-02,Shore,0,\n2024-12-04,Shore,1,"))
    .has("Shore | 2024-12-02 | 0 | 100/100 | 0 | 0 | 0 to 2 | RECOUNT")
}

test "a count that's scaled by a tiny plot has a wide range, though the plot lost no nest"
    with scenarios {
  counts = "date,patch,nests\n2023-12-01,Beach,600\n2024-12-15,Beach,600\n"
  patches = "season,patch,ground\n2023,Beach,\n"
  plots = """
    date,plot,nests
    2023-11-28,P,90
    2023-12-01,P,100
    2023-12-05,P,90
    2024-11-28,P,90
    2024-12-01,P,100
    2024-12-05,P,90
    2024-12-14,P,60
    2024-11-28,Q,3
    2024-12-01,Q,3
    2024-12-15,Q,3
    """
  expect_report(Files { counts, patches, plots }, """
    Colony totals
    =============
    Season   Breeding pairs     95% range  Notes
    2023/24             600    544 to 662
    2024/25             600  544 to 1,975

    Recounts (tolerance 10%)
    ========================
    No repeat counts disagree.

    Equivalent ground, 2023/24 to 2024/25
    =====================================
    Ground              2023/24  2024/25  Change          95% range
    Beach                   600      600    0.0%  -69.7% to +230.1%
    All of this ground      600      600    0.0%  -69.7% to +230.1%

    Season 2023/24
    ==============
    The peak was on 2023-12-01, with 100 nests in 1 reference plot.

    Patch  Date        Raw count    Plots  At peak  Pairs   95% range  Notes
    Beach  2023-12-01        600  100/100      600    600  544 to 662
    Total                                             600  544 to 662

    Season 2024/25
    ==============
    The peak was on 2024-12-01, with 103 nests in 2 reference plots.

    Patch  Date        Raw count  Plots  At peak  Pairs     95% range  Notes
    Beach  2024-12-15        600    3/3      600    600  544 to 1,975
    Total                                           600  544 to 1,975
    """)
}

// ## Made-up colonies

// Spreads a colony's counts over four days, and repeats some. The plot may be tiny. It peaks on the
// first day, and isn't checked on the last.
fn scattered(colony: Colony, edit rng: random.Rng) -> Colony {
  var counts = List<DrawnCount>(), plot = Map<Season, List<Int>>()
  for count in colony.counts {
    most = if rng.below(4) == 0 { 1 } else { count.nests }
    for _ in 0..1 + rng.below(3) {
      nests = max(most - rng.below(most / 8 + 2), 0)
      counts.push(DrawnCount { ..count, day: 1 + rng.below(4), nests })
    }
  }

  for season in shore_seasons {
    size = [1, 3, 10, 100][rng.below(4)]
    plot[season] = [size, size - rng.below(size / 4 + 1), 1 + rng.below(size)]
  }

  Colony { ..colony, counts, plot }
}

// What a count's figure would be if the team had written the peak's date on each adjusted count.
fn moved_to_peak(entry: Entry, year: Year) -> Estimate {
  if entry.basis is :unadjusted { return entry.estimate }
  date = year.peak?.date else panic("a count was adjusted")
  found = year.surveys.first_where(one => one.patch.name == entry.name) else panic("it's a count")
  moved = found.readings
    .filter(reading => reading.adjustment is :adjusted(_, _))
    .map(reading => Count { ..reading.count, date })
  timing = timings_of("date,plot,nests\n{date},P,1\n").get(year.season)
  survey.survey_patch(found.patch, moved, timing, 5).at_peak?.estimate else panic("it's the peak")
}

fn expect_range_of(figures: [Entry], year: Year, row: Str) {
  if figures.is_empty() { return }
  sum = pairs_in(figures)
  counted = figures.filter(entry => entry.basis is not :filled(_))
  alone = pairs_in(counted).range().0
  as_recorded = estimate.sum(counted.map(entry => moved_to_peak(entry, year))).range().0

  words = row.replace(",", "").words().map(word => "{word}")
  at = words.find_where(word => word == "to" or word == "or") else panic("no range")
  low = words[at - 1].to_int() else panic("no low end")
  expect alone <= low <= sum.pairs
  expect low == min(max(sum.range().0, max(alone, as_recorded)), sum.pairs)
  expect words[at + 1] == "more" or words[at + 1].to_int() == sum.range().1
}

test "each printed range holds its figure, and starts no lower than its counts allow" (seed: u32) {
  set_time_limit(120s)
  var rng = random.new(seed)
  census = scattered(drawn_shore(edit rng), edit rng).census()
  masks = Set.of(List.filled_by(3, _ => shore_masks[rng.below(shore_masks.size)])).keys()
  chosen = subtotal_of(masks, census)
  text = report.render(census, [], chosen)
  for year in census.years {
    lines = section(text, "Season {label(year.season)}")
    expect_range_of(year.tally.entries, year, total_line(text, year.season))
    expect_range_of(
      year.tally.entries,
      year,
      lines.first_where(line => line.starts_with("Total")) else panic("no total"),
    )
    row = cells_for(year.season, subtotal_rows(text, masks)).join(" ")
    expect_range_of(chosen.tallies[year.season].entries, year, row)
    for entry in year.tally.entries.filter(one => one.basis is not :unadjusted) {
      own = lines.first_where(line => line.starts_with("{entry.name}  ") and line.contains(" to "))
      expect_range_of([entry], year, own else panic("no row"))
    }
  }
}

// ## Realistic counts

fn survivors(nests: Int, share: F64, edit rng: random.Rng) -> Int {
  var left = 0
  for _ in 0..nests {
    if rng.float() < share { left += 1 }
  }

  left
}

// Eight patches and four plots lose nests at random after the peak on day 2. Each count is off by
// about 5%, patches drift from the trend by about 10%, and two are missed in the second season.
// Returns the census, and each season's true total.
fn noisy_census(edit rng: random.Rng) -> (Census, List<Int>) {
  var patch_rows = "", count_rows = "", plot_rows = "", truths: List<Int> = [0, 0]
  for patch in 0..8 {
    patch_rows.add("2021,A{patch},\n")
    first = 50 + rng.below(300)
    second = F64(first) * 0.8 * (1.0 + 0.1 * rng.normal())
    for at, pairs in [first, second.round().to_int() else panic("it's small")] {
      truths[at] += pairs
      if at == 1 and patch < 2 { continue }
      day = 2 + rng.below(8)
      seen = F64(survivors(pairs, 0.96.powi(day - 2), edit rng)) * (1.0 + 0.05 * rng.normal())
      count_rows.add("{2021 + at}-12-0{day},A{patch},{seen.to_fixed(0)},\n")
    }
  }

  for year in [2021, 2022] {
    for plot in 0..4 {
      var nests = 40
      plot_rows.add("{year}-12-01,P{plot},30\n")
      for day in 2..=9 {
        plot_rows.add("{year}-12-0{day},P{plot},{nests}\n")
        nests = survivors(nests, 0.96, edit rng)
      }
    }
  }

  (census_of(patch_rows, count_rows, plot_rows), truths)
}

test "the 95% range holds the truth in 95% of colonies, and isn't needlessly wide" {
  var rng = random.new(1), hits = [0, 0], error = [0.0, 0.0], reach = [0.0, 0.0], bias = [0.0, 0.0]
  colonies = 400
  for _ in 0..colonies {
    (census, truths) = noisy_census(edit rng)
    for at, year in census.years {
      total = year.tally.total()
      (low, high) = range_of(year.tally.entries)
      if low <= truths[at] <= high { hits[at] += 1 }
      error[at] += F64(total.pairs - truths[at]).powi(2)
      reach[at] += total.variance()
      bias[at] += (F64(total.pairs) / F64(truths[at]) - 1.0) / F64(colonies)
    }
  }

  for at in 0..2 {
    expect hits[at] * 100 >= colonies * 95
    expect (reach[at] / error[at]).sqrt() < 1.5
    expect bias[at].abs() < 0.01
  }
}
