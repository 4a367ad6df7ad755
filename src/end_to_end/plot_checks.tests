// What the report says about the plots: doubtful and rejected checks, and a peak that may be
// missed.
import random
import server/scenarios
import ../main { Files, expect_report, plots_file, report_lines, total_row, with_counts }

// The lines between a season's heading and its table.
fn lines_on_peak(lines: [Text], year: Int) -> List<Text> {
  start = (lines.find_where(line => line.starts_with("Season {year}")) else panic("no season")) + 2
  copy lines[start..start + (lines[start..].find("") else panic("no table"))]
}

test "a mistyped plot check is listed as doubtful, and is still used" with scenarios {
  counts = "date,patch,nests\n2024-12-01,Beach,500\n"
  patches = "season,patch,ground\n2024,Beach,\n"
  plots = """
    date,plot,nests
    2024-11-30,P,90
    2024-12-01,P,100
    2024-12-02,P,990
    2024-12-03,P,98
    """
  expect_report(Files { counts, patches, plots }, """
    Colony totals
    =============
    Season   Breeding pairs       95% range  Notes
    2024/25           4,950  3,951 to 6,201  doubtful plot check

    Recounts (tolerance 10%)
    ========================
    No repeat counts disagree.

    Season 2024/25
    ==============
    The peak was on 2024-12-02, with 990 nests in 1 reference plot.
    Doubtful check: P on 2024-12-02, 990 between 100 and 98

    Patch  Date        Raw count    Plots  At peak  Pairs       95% range  Notes
    Beach  2024-12-01        500  100/990    4,950  4,950  3,951 to 6,201
    Total                                           4,950  3,951 to 6,201
    """)
}

test "a check is only doubtful beyond a quarter and from 5 nests, up or down" with scenarios {
  counts = "date,patch,nests\n2024-12-01,Beach,500\n"
  patches = "season,patch,ground\n2024,Beach,\n"
  plots = """
    date,plot,nests
    2024-11-30,P,80
    2024-12-01,P,100
    2024-12-02,P,80
    2024-11-30,Q,8
    2024-12-01,Q,12
    2024-12-02,Q,8
    2024-11-30,R,15
    2024-12-01,R,10
    2024-12-02,R,15
    2024-11-30,S,79
    2024-12-01,S,100
    2024-12-02,S,79
    """
  expect_report(Files { counts, patches, plots }, """
    Colony totals
    =============
    Season   Breeding pairs   95% range  Notes
    2024/25             500  453 to 552  doubtful plot check

    Recounts (tolerance 10%)
    ========================
    No repeat counts disagree.

    Season 2024/25
    ==============
    The peak was on 2024-12-01, with 222 nests in 4 reference plots.
    Doubtful check: R on 2024-12-01, 10 between 15 and 15
    Doubtful check: S on 2024-12-01, 100 between 79 and 79

    Patch  Date        Raw count    Plots  At peak  Pairs   95% range  Notes
    Beach  2024-12-01        500  222/222      500    500  453 to 552
    Total                                             500  453 to 552
    """)
}

test "a rejected check is listed but not used, and another may share its day" with scenarios {
  counts = """
    date,patch,nests
    2024-12-02,Beach,495
    2024-12-04,Beach,470
    """
  patches = "season,patch,ground\n2024,Beach,\n"
  plots = """
    date,plot,nests,reject_reason
    2024-11-30,P,90,
    2024-12-01,P,100,
    2024-12-04,P,9,fog
    2024-12-02,P,990,typing slip
    2024-12-02,P,99,
    2024-12-03,P,98,
    2024-12-05,P,90,
    """
  expect_report(Files { counts, patches, plots }, """
    Colony totals
    =============
    Season   Breeding pairs   95% range  Notes
    2024/25             500  459 to 544

    Recounts (tolerance 10%)
    ========================
    No repeat counts disagree.

    Season 2024/25
    ==============
    The peak was on 2024-12-01, with 100 nests in 1 reference plot.
    Rejected check: P on 2024-12-02, 990 (typing slip)
    Rejected check: P on 2024-12-04, 9 (fog)

    Patch  Date        Raw count    Plots  At peak  Pairs   95% range  Notes
    Beach  2024-12-02        495   99/100      500    500  459 to 544
    Beach  2024-12-04        470  ~94/100      500
    Total                                             500  459 to 544
    """)
}

test "a rejected check is listed even if its season has no other check, or no count"
    with scenarios {
  plots = """
    date,plot,nests,reject_reason
    2024-12-02,P,1000,"fog\nand wind"
    2042-12-01,P,10,
    2042-12-02,P,99,
    2042-12-03,P,10,
    2042-12-04,P,98,wrong year
    """
  files = Files { plots }
  lines = report_lines(with_counts("2024-12-02,Shore,100,", files))
  expect lines_on_peak(lines, 2024) == [
    "No reference plot was checked, so no count could be adjusted.",
    "Rejected check: P on 2024-12-02, 1000 (fog\u{fffd}and wind)",
  ]
  expect lines.filter(line => line.contains("2042"))
    == ["Rejected check: P on 2042-12-04, 98 (wrong year)"]
}

test "a check that's rejected for its year is listed apart, in seasons from January"
    with scenarios {
  counts = "date,patch,nests\n2024-06-30,Beach,200\n2024-07-04,Beach,160\n"
  patches = "season,patch,ground\n2024,Beach,\n"
  plots = """
    date,plot,nests,reject_reason
    2024-06-26,P,45,
    2024-06-30,P,50,
    2024-07-04,P,40,
    2042-07-01,P,48,wrong year
    """
  expected = """
    Colony totals
    =============
    Season  Breeding pairs   95% range  Notes
    2024               200  180 to 222

    Recounts (tolerance 10%)
    ========================
    No repeat counts disagree.

    Season 2024
    ===========
    The peak was on 2024-06-30, with 50 nests in 1 reference plot.

    Patch  Date        Raw count  Plots  At peak  Pairs   95% range  Notes
    Beach  2024-06-30        200  50/50      200    200  180 to 222
    Beach  2024-07-04        160  40/50      200
    Total                                           200  180 to 222

    Seasons with no counts
    ======================
    Rejected check: P on 2042-07-01, 48 (wrong year)
    """
  expect_report(Files { counts, patches, plots }, expected, "--season-start 1")
}

test "doubtful and rejected checks are listed together, by date, plot and nests" with scenarios {
  plots = """
    date,plot,nests,reject_reason
    2024-12-03,a,20,
    2024-12-02,B,1,fog
    2024-12-02,A,100,slip
    2024-12-02,a,50,
    2024-12-02,a,9,fog
    2024-12-01,B,7,snow
    2024-12-01,a,20,
    """
  files = Files { plots }
  expect lines_on_peak(report_lines(with_counts("2024-12-02,Shore,100,", files)), 2024) == [
    "The peak was on 2024-12-02, with 50 nests in 1 reference plot.",
    "Rejected check: B on 2024-12-01, 7 (snow)",
    "Rejected check: a on 2024-12-02, 9 (fog)",
    "Doubtful check: a on 2024-12-02, 50 between 20 and 20",
    "Rejected check: A on 2024-12-02, 100 (slip)",
    "Rejected check: B on 2024-12-02, 1 (fog)",
  ]
}

// ## The peak

test "a peak at the end of the checks gets a warning" with scenarios {
  files = Files { plots: "date,plot,nests\n2024-12-02,P,100\n2024-12-03,P,90\n" }
  expect report_lines(with_counts("2024-12-02,Shore,100,", files))
    .has("2024/25 | 100 | 90 to 111 | peak may be missed")
}

test "the report says when a plot's checks don't span the peak" with scenarios {
  files = Files { plots: "{plots_file()}2024-12-04,Q,50\n" }
  expect report_lines(with_counts("2024-12-02,Shore,100,", files))
    .has("Plots left out, since their checks don't span that day: 1.")
}

test "a gap of more than 7 days beside the peak gets a warning" with scenarios {
  counts = """
    date,patch,nests
    2023-12-01,Beach,500
    2024-12-01,Strand,500
    """
  patches = """
    season,patch,ground
    2023,Beach,
    2024,Strand,Beach
    """
  plots = """
    date,plot,nests
    2023-11-24,P,90
    2023-12-01,P,100
    2023-12-08,P,95
    2023-12-28,P,80
    2024-11-23,P,90
    2024-12-01,P,101
    2024-12-02,P,95
    """
  expect_report(Files { counts, patches, plots }, """
    Colony totals
    =============
    Season   Breeding pairs   95% range  Notes
    2023/24             500  453 to 552
    2024/25             500  453 to 552  peak may be missed

    Recounts (tolerance 10%)
    ========================
    No repeat counts disagree.

    Equivalent ground, 2023/24 to 2024/25
    =====================================
    Ground              2023/24  2024/25  Change         95% range
    Beach -> Strand         500      500    0.0%  -12.9% to +14.8%
    All of this ground      500      500    0.0%  -12.9% to +14.8%

    Season 2023/24
    ==============
    The peak was on 2023-12-01, with 100 nests in 1 reference plot.

    Patch  Date        Raw count    Plots  At peak  Pairs   95% range  Notes
    Beach  2023-12-01        500  100/100      500    500  453 to 552
    Total                                             500  453 to 552

    Season 2024/25
    ==============
    The peak was on 2024-12-01, with 101 nests in 1 reference plot.
    The plots weren't checked between 2024-11-23 and 2024-12-01, so the estimates may be too low.

    Patch   Date        Raw count    Plots  At peak  Pairs   95% range  Notes
    Strand  2024-12-01        500  101/101      500    500  453 to 552
    Total                                              500  453 to 552
    """)
}

// ## Drawn checks, against a plain version

data DrawnCheck { year: Int, day: Int, plot: Text, nests: Int, reject_reason: Text = "" }

// Many pairs of these are just inside or outside the limits for a doubtful check.
const drawn_nests = [0, 4, 5, 9, 20, 25, 26, 79, 80, 100, 990, 1990]

// Two plots, whose names are typed in either case, are checked on some of these days in two
// seasons. The checks are in order of date, and then of plot.
fn drawn_checks(days: [Int], edit rng: random.Rng) -> List<DrawnCheck> {
  var drawn = List<DrawnCheck>()
  for year in [2023, 2024] {
    for day in days {
      for spellings in [["p", "P"], ["q", "Q"]] {
        if rng.below(3) == 0 { continue }
        nests = drawn_nests[rng.below(drawn_nests.size)]
        drawn.push(DrawnCheck { year, day, plot: spellings[rng.below(2)], nests })
      }
    }
  }

  drawn
}

fn DrawnCheck.date(self) -> Text { "{@year}-12-{@day.zero_pad(2)}" }

// The rows are shuffled, and both seasons have a count.
fn report_on(drawn: [DrawnCheck], edit rng: random.Rng) -> List<Text> {
  var rows = drawn.map(check => "{check.date()},{check.plot},{check.nests},{check.reject_reason}\n")
  rng.shuffle(edit rows)
  files = Files { plots: "date,plot,nests,reject_reason\n{rows.join("")}" }
  report_lines(
    with_counts("2023-12-03,Beach,300,\n2023-12-02,Gully,70,\n2024-12-03,Beach,400,", files)
  )
}

fn doubtful_line(check: DrawnCheck, drawn: [DrawnCheck]) -> Text? {
  own = drawn.filter(
    other => other.year == check.year and other.plot.equals_no_case_ascii(check.plot)
  )
  before = (try own.last_where(other => other.day < check.day)).nests
  after = (try own.first_where(other => other.day > check.day)).nests
  (low, high) = if check.nests > before {
    (max(before, after), check.nests)
  } else {
    (check.nests, min(before, after))
  }

  if F64(high) <= 1.25 * F64(low) or high < low + 5 { return none }
  "Doubtful check: {check.plot} on {check.date()}, {check.nests} between {before} and {after}"
}

test "each check that stands out from its neighbours is listed and noted, and no other" (seed: u32)
    with scenarios {
  var rng = random.new(seed)
  drawn = drawn_checks([1, 2, 3, 4, 5], edit rng)
  lines = report_on(drawn, edit rng)
  for year in [2023, 2024] {
    doubtful =
      drawn.filter(check => check.year == year).filter_map(check => doubtful_line(check, drawn))
    expect lines_on_peak(lines, year).filter(line => line.contains(" check: ")) == doubtful
    expect total_row(lines, year).ends_with("doubtful plot check") == not doubtful.is_empty()
  }
}

test "rejecting checks gives the report that deleting them does, with a line for each" (seed: u32)
    with scenarios {
  var rng = random.new(seed)
  kept = drawn_checks([1, 2, 3, 4, 5].filter(_ => rng.below(2) == 0), edit rng)
  rejected =
    drawn_checks([1, 3, 4, 20], edit rng).map(check => DrawnCheck { ..check, reject_reason: "fog" })
  lines = report_on(kept + rejected, edit rng)
  expect lines.filter(line => not line.starts_with("Rejected")) == report_on(kept, edit rng)
  for year in [2023, 2024] {
    expect lines_on_peak(lines, year).filter(line => line.starts_with("Rejected"))
      == rejected
        .filter(check => check.year == year)
        .map(check => "Rejected check: {check.plot} on {check.date()}, {check.nests} (fog)")
  }
}

// The gaps of more than 7 days beside the peak, in the checks of the plots that span it.
fn gap_lines(season: [DrawnCheck], peak: DrawnCheck) -> List<Text> {
  used = season.filter(check => {
    own = season.filter(other => other.plot.equals_no_case_ascii(check.plot))
    own.any(other => other.day <= peak.day) and own.any(other => other.day >= peak.day)
  })

  var lines = List<Text>()
  for at in 1..used.size {
    (first, second) = (used[at - 1], used[at])
    if second.day - first.day > 7 and (first.day == peak.day or second.day == peak.day) {
      lines.push(
        "The plots weren't checked between {first.date()} and {second.date()}, so the estimates "
          + "may be too low."
      )
    }
  }

  lines
}

test "each long gap beside the peak has a line in its place, and the total has one note" (seed: u32)
    with scenarios {
  var rng = random.new(seed)
  drawn = drawn_checks([1, 2, 9, 10, 17, 18, 26].filter(_ => rng.below(3) > 0), edit rng)
  lines = report_on(drawn, edit rng)
  for year in [2023, 2024] {
    season = drawn.filter(check => check.year == year)
    shown = lines_on_peak(lines, year)
    peak = season.first_where(check => shown[0].contains(check.date())) else continue
    gaps = gap_lines(season, peak)
    expect shown
      == shown.filter(line => not line.contains("weren't") and not line.starts_with("Doubtful"))
        + gaps
        + shown.filter(line => line.starts_with("Doubtful"))
    expect total_row(lines, year).count("peak may be missed")
      == Int(not gaps.is_empty() or shown.any(line => line.contains("a rise and a fall")))
  }
}
