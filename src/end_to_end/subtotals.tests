// The section that `--subtotal` adds.
import random
import server/scenarios
import ../census { Census, Year }
import ../entry { Entry, pairs_in }
import ../main {
  Files, daily_checks, plots_file, refusal, report_lines, report_of, run_census, with_counts,
}
import ../report
import ./colonies {
  drawn_shore, drawn_visit, mask_in, perfect_census, shore_masks, subtotal_of, true_pairs,
}
import ./printed { cells_for, disputed_mask, label, section, subtotal_rows }

// Checks the section that the options add, and that the rest of the report is as it is without
// them.
fn expect_subtotal(files: Files, options: Str, expected: Str) {
  plain = report_of(files)
  (totals, some(rest)) = plain.cut_text("\n\n") else panic("no report")
  expect report_of(files, options) == "{totals}\n\n{expected}\n\n{rest}"
}

test "a subtotal follows the totals, with its patches in order and spelled as in their file"
    with scenarios {
  counts = """
    date,patch,nests
    2023-12-03,Beach,360
    2023-12-02,Ridge,600
    2023-12-04,Stack,120
    """
  patches = """
    season,patch,ground
    2023,Beach,
    2023,Ridge,
    2023,Stack,
    """
  files = Files { counts, patches, plots: plots_file(daily_checks) }
  expect_subtotal(
    files,
    "--subtotal stack --subtotal BEACH",
    """
      Subtotal of Stack + Beach
      =========================
      Season   Breeding pairs   95% range  Notes
      2023/24             550  492 to 615
      """,
  )
}

test "a subtotal follows its patches through a merge and a split" with scenarios {
  counts = """
    date,patch,nests
    2023-12-02,Beach,400
    2023-12-02,Gully,200
    2023-12-02,Ridge,900
    2023-12-02,Stack,150
    2024-12-02,Shore,570
    2024-12-02,East,450
    2024-12-02,West,380
    2024-12-02,Stack,140
    """
  patches = """
    season,patch,ground
    2023,Beach,
    2023,Gully,
    2023,Ridge,East + West
    2023,Stack,
    2024,Shore,Beach + Gully
    2024,East,
    2024,West,
    """
  files = Files { counts, patches, plots: plots_file(daily_checks) }
  expect_subtotal(
    files,
    "--subtotal Shore --subtotal Ridge",
    """
      Subtotal of Shore + Ridge
      =========================
      Season   Breeding pairs       95% range  Notes
      2023/24           1,500  1,404 to 1,602
      2024/25           1,400  1,321 to 1,483
      """,
  )
}

test "a patch's own count is used though the total left it out, but a larger patch's isn't"
    with scenarios {
  counts = """
    date,patch,nests
    2023-12-02,Beach,400
    2023-12-02,Gully,200
    2024-12-02,Shore,570
    2024-12-02,Beach,380
    2025-12-02,Shore,540
    """
  patches = """
    season,patch,ground
    2023,Beach,
    2023,Gully,
    2024,Shore,Beach + Gully
    """
  files = Files { counts, patches, plots: plots_file(daily_checks) }
  expect_subtotal(
    files,
    "--subtotal Beach",
    """
      Subtotal of Beach
      =================
      Season   Breeding pairs   95% range  Notes
      2023/24             400  362 to 442
      2024/25             380  344 to 420
      2025/26         unknown              INCOMPLETE
      """,
  )
}

test "a subtotal that includes estimates says so" with scenarios {
  counts = """
    date,patch,nests
    2023-12-02,Beach,400
    2023-12-02,Ridge,600
    2023-12-02,Stack,200
    2024-12-02,Beach,360
    2024-12-02,Ridge,540
    """
  patches = """
    season,patch,ground
    2023,Beach,
    2023,Ridge,
    2023,Stack,
    2023,Arch,
    """
  areas = """
    season,patch,area
    2023,Beach,500
    2023,Ridge,750
    2023,Arch,125
    """
  files = Files { counts, patches, plots: plots_file(daily_checks), areas }
  expect_subtotal(
    files,
    "--subtotal Beach --subtotal Stack --subtotal Arch",
    """
      Subtotal of Beach + Stack + Arch
      ================================
      Season   Breeding pairs   95% range  Notes
      2023/24             700  629 to 779  includes 100 on uncounted ground (100 from area)
      2024/25             630  539 to 736  includes 270 on uncounted ground (90 from area)
      """,
  )
}

test "a subtotal that lacks some of its ground says so" with scenarios {
  counts = """
    date,patch,nests
    2023-12-02,Beach,400
    2023-12-02,Ridge,600
    """
  patches = """
    season,patch,ground
    2023,Beach,
    2023,Ridge,
    2023,Stack,
    """
  files = Files { counts, patches, plots: plots_file(daily_checks) }
  expect_subtotal(
    files,
    "--subtotal Beach --subtotal Stack",
    """
      Subtotal of Beach + Stack
      =========================
      Season   Breeding pairs    95% range  Notes
      2023/24   400 + unknown  362 or more  INCOMPLETE
      """,
  )
}

test "a subtotal only needs a recount for its own counts, but has the season's notes on plots"
    with scenarios {
  counts = """
    date,patch,nests
    2023-12-02,Beach,400
    2023-12-02,Ridge,500
    2023-12-02,Ridge,700
    2024-12-02,Beach,340
    2024-12-02,Beach,420
    2024-12-02,Ridge,580
    """
  patches = """
    season,patch,ground
    2023,Beach,
    2023,Ridge,
    2023,Stack,
    """
  plots = """
    date,plot,nests
    2023-12-01,P,90
    2023-12-02,P,100
    2023-12-03,P,90
    2023-12-04,P,80
    2024-12-02,P,100
    2024-12-03,P,90
    """
  files = Files { counts, patches, plots }
  expect_subtotal(
    files,
    "--subtotal Beach",
    """
      Subtotal of Beach
      =================
      Season   Breeding pairs   95% range  Notes
      2023/24             400  362 to 442
      2024/25             380  309 to 467  recount needed; peak may be missed
      """,
  )
}

test "a season in which the patches had no ground gets no row" with scenarios {
  counts = """
    date,patch,nests
    2023-12-02,Beach,400
    2024-12-02,Beach,380
    2024-12-02,Moraine,30
    """
  patches = """
    season,patch,ground,new_ground
    2023,Beach,,
    2024,Moraine,,Moraine
    """
  files = Files { counts, patches, plots: plots_file(daily_checks) }
  expect_subtotal(
    files,
    "--subtotal Moraine",
    """
      Subtotal of Moraine
      ===================
      Season   Breeding pairs  95% range  Notes
      2024/25              30   27 to 34
      """,
  )
}

test "a name that isn't a patch in any season is a bad option" with scenarios {
  files = Files {
    patches: "season,patch,ground\n2023,Beach,\n2023,Ridge,East + West\n2023,Stack,\n",
  }

  name = each("Stakc", "East")  // East is only a piece.
  expect run_census(
    with_counts("2023-12-03,Beach,360,", files),
    "--subtotal Beach --subtotal {name}",
  ) == refusal(2, "--subtotal must be a patch, not {name}")
}

test "a patch that's named twice is in the subtotal once" with scenarios {
  rows = "2023-12-02,Beach,400,\n2023-12-02,Gully,200,"
  expect report_lines(with_counts(rows), "--subtotal Beach --subtotal Gully --subtotal BEACH")
    == report_lines(with_counts(rows), "--subtotal Beach --subtotal Gully")
}

test "a patch from after the last counts has an empty table, under a heading of the right width"
    with scenarios {
  patches = "season,patch,ground,new_ground\n2023,Beach,,\n2030,Île,,Île\n"
  counts = "date,patch,nests\n2023-12-02,Beach,400\n"
  files = Files { counts, patches, plots: plots_file(daily_checks) }
  expect_subtotal(
    files,
    "--subtotal île",
    """
      Subtotal of Île
      ===============
      Season  Breeding pairs  95% range  Notes
      """,
  )
}

// ## Made-up colonies

test "however the patches overlap, a subtotal of perfect counts is the truth or says it's short" (
  seed: u32,
) {
  set_time_limit(120s)
  var rng = random.new(seed)
  census = perfect_census(
    List.filled_by(1 + rng.below(12), _ => drawn_visit([2021, 2022, 2023], edit rng))
  )

  for _ in 0..8 {
    masks = Set.of(List.filled_by(1 + rng.below(4), _ => 1 + rng.below(15))).keys()
    found = subtotal_of(masks, census)
    backward = subtotal_of(masks.reversed(), census)
    for year in census.years {
      tally = found.tallies[year.season]
      truth = true_pairs(mask_in(found.names.join(" ")), year.season)
      total = tally.total().pairs
      expect if tally.is_complete() { total == truth } else { total < truth }
      expect backward.tallies[year.season].entries.sorted_by(entry => entry.name[..])
        == tally.entries.sorted_by(entry => entry.name[..])
    }
  }
}

// A plain version of a subtotal's row, for patches that share no ground. The plots of a drawn
// colony are only checked once, so the peak may always be missed.
fn plain_subtotal(masks: [Int], year: Year, census: Census, text: Str) -> List<Text> {
  var figures = List<Entry>()
  for mask in masks {
    own = year.surveys.first_where(found => found.patch.name == "M{mask}")
    if own?.at_peak?.estimate is some(estimate) {
      figures.push(Entry { name: "M{mask}", ground: Set(), estimate, basis: :adjusted(estimate) })
    } else {
      figures.append(year.tally.entries.filter(entry => (mask_in(entry.name) | mask) == mask))
    }
  }

  known = figures.filter(entry => entry.basis is not :unadjusted)
  is_complete = known.sum(entry => mask_in(entry.name)) == masks.sum()
  sum = pairs_in(figures)
  counted = figures.filter(entry => entry.basis is not :filled(_))

  // Every adjusted count is from the peak day.
  low = max(sum.range().0, pairs_in(counted).range().0)
  (pairs, high) = (sum.pairs.with_commas(), sum.range().1)
  var row: List<Text> = [label(year.season)], notes = List<Text>()
  if is_complete {
    row.append([pairs, "{low.with_commas()} to {high.with_commas()}"])
  } else {
    row.append(
      if figures.is_empty() {
        ["unknown"]
      } else {
        ["{pairs} + unknown", "{low.with_commas()} or more"]
      }
    )
    notes.push("INCOMPLETE")
  }

  filled = figures.filter(entry => entry.basis is :filled(_))
  by_area = pairs_in(filled.filter(entry => entry.basis is :filled(:from_area(_)))).pairs
  if not filled.is_empty() {
    share = if by_area == 0 { "" } else { " ({by_area.with_commas()} from area)" }
    notes.push("includes {pairs_in(filled).pairs.with_commas()} on uncounted ground{share}")
  }

  if (counted.sum(entry => mask_in(entry.name)) & disputed_mask(text, year.season)) != 0 {
    notes.push("recount needed")
  }

  notes.push("peak may be missed")
  if filled.any(entry => census.is_disputed(entry, year)) {
    notes.push("estimate uses a disputed count")
  }

  row + [notes.join("; ")]
}

test "a subtotal's rows are those of a plain version, and the rest of the report is unchanged" (
  seed: u32,
) {
  set_time_limit(120s)
  var rng = random.new(seed)
  census = drawn_shore(edit rng).census()
  plain = report.render(census, [])
  for _ in 0..4 {
    var masks = List<Int>()
    for _ in 0..1 + rng.below(4) {
      mask = shore_masks[rng.below(shore_masks.size)]
      if (mask & masks.sum()) == 0 { masks.push(mask) }
    }

    text = report.render(census, [], subtotal_of(masks, census))
    for year in census.years {
      expect cells_for(year.season, subtotal_rows(text, masks))
        == plain_subtotal(masks, year, census, plain)
    }

    var sections = text.split_text("\n\n").map(part => "{part}")
    expect sections.remove(1).starts_with("Subtotal of ")
    expect sections.join("\n\n") == plain
  }
}

test "the subtotal of every patch is the colony's total" (seed: u32) {
  set_time_limit(120s)
  var rng = random.new(seed)
  census = drawn_shore(edit rng).census()

  // The last patch is the whole shore, so that every estimate lies inside one.
  masks = shore_masks + [63]
  text = report.render(census, [], subtotal_of(masks, census))
  expect subtotal_rows(text, masks) == section(text, "Colony totals")
}
