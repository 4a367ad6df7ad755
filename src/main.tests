// Runs the real main on a simulated machine. The tests here are of the options and of mistakes in
// the files. Those in end_to_end/ use the same helpers, and have a file for each subject.
import server/scenarios { CommandResult, run_command }

pub const patches_file = """
  season,patch,ground
  2023,Beach,
  2023,Gully,
  2024,Shore,Beach + Gully
  """

// Beach and Gully are counted apart, then as Shore, and then only Beach is reached.
pub const three_seasons = """
  2025-12-02,Beach,330,
  2023-12-02,Beach,300,
  2023-12-02,Gully,700,
  2024-12-04,Shore,640,
  """

// A plot's nests on some days of the year. No plot is checked after the last of them.
pub type Checks = List<(Text, Int)>

const usual_checks: Checks = [("12-01", 90), ("12-02", 100), ("12-04", 80)]
pub const daily_checks: Checks = usual_checks + [("12-03", 90)]
pub const early_checks: Checks = [("11-28", 90), ("12-01", 100), ("12-05", 90)]

// One plot has these checks in each season from 2023 to 2025.
pub fn plots_file(checks: Checks = usual_checks) -> Text {
  var text = "date,plot,nests\n"
  for year in 2023..=2025 {
    for (day, nests) in checks { text.add("{year}-{day},P,{nests}\n") }
  }

  text
}

// A file that's none isn't on the disk.
pub data Files {
  counts: Text? = none,
  patches: Text = patches_file,
  plots: Text = plots_file(),
  areas: Text? = none,
}

pub fn with_counts(rows: Str, files: Files = Files {}) -> Files {
  Files { ..files, counts: "date,patch,nests,reject_reason\n{rows}" }
}

// Each run has a machine of its own. It's given `--areas` if there's a file of areas.
pub fn run_census(files: Files, options: Str = "") -> CommandResult {
  var disk: List<(Str, [u8])> = [("patches", files.patches), ("plots", files.plots)]
  if files.counts is some(text) { disk.push(("counts", text)) }
  if files.areas is some(text) { disk.push(("areas", text)) }
  areas = if files.areas is none { "" } else { "--areas areas" }

  var outcome: CommandResult? = none
  scenarios.run(main, autostart: false, files: disk, () => {
    outcome = run_command("counts patches plots {areas} {options}")
  })

  outcome else panic("the scene ran")
}

pub fn report_of(files: Files, options: Str = "") -> Text {
  outcome = run_census(files, options)
  expect (outcome.exit_code, outcome.stderr) == (0, "")
  outcome.stdout
}

// `expected` is all that's printed before the legend.
pub fn expect_report(files: Files, expected: Str, options: Str = "") {
  expect report_of(files, options).cut_text("\n\nPlots: the reference").0 == expected
}

// Returns the report's lines, with " | " between columns in place of their padding.
pub fn report_lines(files: Files, options: Str = "") -> List<Text> {
  report_of(files, options).lines().map(line => {
    line.split_text("  ").map(cell => cell.trim()).filter(cell => not cell.is_empty()).join(" | ")
  })
}

pub fn total_row(lines: [Text], year: Int) -> Text {
  lines.first_where(line => line.starts_with("{year}/")) else panic("no total")
}

pub fn refusal(exit_code: u8, message: Str) -> CommandResult {
  CommandResult { exit_code, stderr: "census: {message}\n" }
}

// ## Options

test "the options set the season and the error of a count" with scenarios {
  expect report_lines(with_counts("2024-12-02,Shore,1000,"), "--season-start 1 --count-error 2.5")
    .has("2024 | 1,000 | 952 to 1,051")
}

test "the tolerance and the error of a count may have decimals" with scenarios {
  counts = """
    date,patch,nests,reject_reason
    2024-12-01,Beach,790,
    2024-12-01,Beach,810,
    2024-12-01,Ridge,790,
    2024-12-01,Ridge,812,
    2024-12-01,Stack,9,fog
    2024-12-05,Stack,90,
    """
  patches = "season,patch,ground\n2024,Beach,\n2024,Ridge,\n2024,Stack,\n"
  expected = """
    Colony totals
    =============
    Season   Breeding pairs       95% range  Notes
    2024/25           1,701  1,668 to 1,735  recount needed

    Recounts (tolerance 2.5%)
    =========================
    Season   Patch   Gap  Counts
    2024/25  Ridge  2.7%  790 and 812 nests, both on 2024-12-01

    Season 2024/25
    ==============
    The peak was on 2024-12-01, with 100 nests in 1 reference plot.

    Patch  Date        Raw count    Plots  At peak  Pairs       95% range  Notes
    Beach  2024-12-01        790  100/100      790    800      778 to 823
    Beach  2024-12-01        810  100/100      810
    Ridge  2024-12-01        790  100/100      790    801      779 to 824  RECOUNT
    Ridge  2024-12-01        812  100/100      812
    Stack  2024-12-01          9                                           rejected: fog
    Stack  2024-12-05         90   90/100      100    100       90 to 111
    Total                                           1,701  1,668 to 1,735
    """
  expect_report(
    Files { counts, patches, plots: plots_file(early_checks) },
    expected,
    "--tolerance 2.5 --count-error 2",
  )
}

test "a missing file or a bad option exits with 2" with scenarios {
  expect run_census(Files {}) == refusal(2, "counts: no such file or folder")
  expect run_census(with_counts("2023-12-01,Beach,1,"), "--season-start 13").exit_code == 2
}

// ## The files

test "files are read however a spreadsheet saved them" with scenarios {
  counts = "\u{feff}Patch, Nests ,Date,Weather,Reject Reason\r\n"
    + "beach, 450 ,2024-12-05,sun,\r\n"
    + ",,,,\r\n"
    + "RIDGE,12,2024-11-28,fog,\"wet, cold\"\r\n"
    + "ridge,300,2024-12-01,sun,\r\n"
  patches = "Season,Patch,Ground\r\n" + "2024/25,Beach,\r\n" + "2024/25,Ridge,\r\n"
  plots = "Nests,Plot,Date\r\n" + "90,p,2024-12-05\r\n" + "100,P,2024-12-01\r\n" + "90,P,2024-11-28"
  expect_report(Files { counts, patches, plots }, """
    Colony totals
    =============
    Season   Breeding pairs   95% range  Notes
    2024/25             800  735 to 871

    Recounts (tolerance 10%)
    ========================
    No repeat counts disagree.

    Season 2024/25
    ==============
    The peak was on 2024-12-01, with 100 nests in 1 reference plot.

    Patch  Date        Raw count    Plots  At peak  Pairs   95% range  Notes
    Beach  2024-12-05        450   90/100      500    500  442 to 565
    Ridge  2024-11-28         12                                       rejected: wet, cold
    Ridge  2024-12-01        300  100/100      300    300  272 to 331
    Total                                             800  735 to 871
    """)
}

test "a mistake names its file and line, and no report is printed" with scenarios {
  expect run_census(with_counts("2023-12-01,Beach,1,\n2023-12-01,Shore,1,"))
    == refusal(1, `counts: line 3: the patches file has no "Shore" in 2023/24`)
  expect run_census(with_counts("1/12/23,Beach,1,"))
    == refusal(1, `counts: line 2: "1/12/23" isn't a date such as 2024-12-03`)
  expect run_census(with_counts("")) == refusal(1, "counts: line 1: there are no counts")
}

test "a split that gives both halves the same ground is refused, with what to write"
    with scenarios {
  rows = "2023-12-01,Ridge,1000,\n2024-12-01,East,510,\n2024-12-01,West,490,"
  files = Files {
    patches: "season,patch,ground\n2023,Ridge,\n2024,East,Ridge\n2024,West,Ridge\n",
    plots: plots_file(early_checks),
  }

  expect run_census(with_counts(rows, files)) == refusal(
    1,
    `patches: line 4: "West" has the very same ground as "East". To split a patch, give each `
      + "new patch its own piece of ground, and list all of those pieces in the old patch's rows",
  )

  patches = "season,patch,ground\n2023,Ridge,East + West\n2024,East,\n2024,West,\n"
  expect report_lines(with_counts(rows, Files { ..files, patches }))
    .has("2024/25 | 1,000 | 933 to 1,072")
}

test "a mistake in the areas names its file and line, and no report is printed" with scenarios {
  patches = """
    season,patch,ground
    2023,Beach,
    2023,Gully,
    2023,Ridge,
    2023,Shore,Beach + Gully
    """
  files = with_counts("2023-12-02,Beach,400,\n2023-12-02,Ridge,600,", Files { patches })
  expect run_census(files, "--areas areas") == refusal(2, "areas: no such file or folder")

  overlapping = "season,patch,area\n2023,Shore,625\n2023,Ridge,750\n2023,Gully,125\n"
  expect run_census(Files { ..files, areas: overlapping }) == refusal(
    1,
    `areas: line 4: "Gully" shares ground with "Shore", which already has an area in 2023/24`,
  )

  with_zero = "season,patch,area\n2023,Beach,500\n2023,Ridge,750\n2023,Gully,0\n"
  expect run_census(Files { ..files, areas: with_zero })
    == refusal(1, "areas: line 4: area can't be 0. Empty ground is recorded as a count of 0")
}

// ## Ditto marks

test "ditto marks are refused, and can't give one patch another's count" with scenarios {
  counts = """
    date,patch,observer,nests
    2024-12-01,Beach,AB,100
    2024-12-01,Ridge,",900
    2024-12-01,Stack,",50
    """
  patches = "season,patch,ground\n2024,Beach,\n2024,Ridge,\n2024,Stack,\n"
  outcome = run_census(Files { counts, patches, plots: plots_file(early_checks) })
  expect (outcome.exit_code, outcome.stdout) == (1, "")
  expect outcome.stderr.starts_with("census: counts: line 3: ")
}

test "a note of several lines is still read, and so are quotes that are closed" with scenarios {
  counts = "date,patch,nests,notes\n"
    + "2024-12-01,Beach,100,\"windy,\nbut clear\"\n"
    + "2024-12-01,Ridge,900,\"\"\"\"\n"
    + "2024-12-01,Stack,50,\"\"\n"
  patches = "season,patch,ground\n2024,Beach,\n2024,Ridge,\n2024,Stack,\n"
  expect_report(Files { counts, patches, plots: plots_file(early_checks) }, """
    Colony totals
    =============
    Season   Breeding pairs     95% range  Notes
    2024/25           1,050  964 to 1,143

    Recounts (tolerance 10%)
    ========================
    No repeat counts disagree.

    Season 2024/25
    ==============
    The peak was on 2024-12-01, with 100 nests in 1 reference plot.

    Patch  Date        Raw count    Plots  At peak  Pairs     95% range  Notes
    Beach  2024-12-01        100  100/100      100    100     90 to 111
    Ridge  2024-12-01        900  100/100      900    900    816 to 993
    Stack  2024-12-01         50  100/100       50     50      45 to 56
    Total                                           1,050  964 to 1,143
    """)
}

test "a ditto mark is refused in any of the four files" with scenarios {
  file = each("counts", "patches", "plots", "areas")
  texts = [
    ("counts", "date,patch,nests", "2023-12-02,Beach,1", "2023-12-02,Gully,2"),
    ("patches", "season,patch,ground", "2023,Beach,", "2023,Gully,"),
    ("plots", "date,plot,nests", "2023-12-01,P,90", "2023-12-02,P,100"),
    ("areas", "season,patch,area", "2023,Beach,10", "2023,Gully,20"),
  ].map(((name, header, first, second)) => {
    note = if name == file { `"` } else { "" }
    "{header},notes\n{first},{note}\n{second},{note}\n"
  })

  outcome =
    run_census(Files { counts: texts[0], patches: texts[1], plots: texts[2], areas: texts[3] })
  expect (outcome.exit_code, outcome.stdout) == (1, "")
  expect outcome.stderr.starts_with("census: {file}: line 2: ")
}

test "a ditto mark with a space after it is refused too" with scenarios {
  counts = "date,patch,nests\n2024-12-01,Beach,100\n"
  patches = "season,patch,ground\n2024,Beach,\n"
  plots = "date,plot,nests,observer\n"
    + "2024-11-28,P,90,AB\n"
    + "2024-12-01,P,100,\" \n"
    + "2024-12-05,P,90,\"\n"
  outcome = run_census(Files { counts, patches, plots })
  expect (outcome.exit_code, outcome.stdout) == (1, "")
  expect outcome.stderr.starts_with("census: plots: line 3: ")
}
