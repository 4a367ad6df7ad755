// These tests make up colonies whose true size is known, and see whether the census finds it.
import random
import ./end_to_end/colonies {
  Colony, DrawnCount, census_of, drawn_shore, shore_masks, shore_seasons, subtotal_of,
}
import ./end_to_end/printed { cells_for, label, section, subtotal_rows, total_line }
import ./estimate { Estimate }
import ./fixtures { timings_of }
import ./report

// ## The low end of a range

// Spreads a colony's counts over four days, and repeats some. The plot may be tiny. It peaks on the
// first day, and isn't checked on the last.
fn scattered(colony: Colony, edit rng: random.Rng) -> Colony {
  var counts = List<DrawnCount>(), plot = Map<Season, List<Int>>()
  for count in colony.counts {
    most = if rng.below(4) == 0 { 1 } else { count.nests }
    for _ in 0..1 + rng.below(3) {
      nests = max(most - rng.below(most / 8 + 2), 0)
      counts.push(DrawnCount { ..count, day: 1 + rng.below(4), nests })
    }
  }

  for season in shore_seasons {
    size = [1, 3, 10, 100][rng.below(4)]
    plot[season] = [size, size - rng.below(size / 4 + 1), 1 + rng.below(size)]
  }

  Colony { ..colony, counts, plot }
}

// What a count's figure would be if the team had written the peak's date on each adjusted count.
fn moved_to_peak(entry: Entry, year: Year) -> Estimate {
  if entry.basis is :unadjusted { return entry.estimate }
  date = year.peak?.date else panic("a count was adjusted")
  found = year.surveys.first_where(one => one.patch.name == entry.name) else panic("it's a count")
  moved = found.readings
    .filter(reading => reading.adjustment is :adjusted(_, _))
    .map(reading => Count { ..reading.count, date })
  timing = timings_of("date,plot,nests\n{date},P,1\n").get(year.season)
  survey.survey_patch(found.patch, moved, timing, 5).estimate else panic("it's the peak")
}

fn expect_range_of(figures: [Entry], year: Year, row: Str) {
  if figures.is_empty() { return }
  sum = compare.pairs_in(figures)
  counted = figures.filter(entry => entry.basis is not :filled(_))
  alone = compare.pairs_in(counted).range().0
  as_recorded = estimate.sum(counted.map(entry => moved_to_peak(entry, year))).range().0

  words = row.replace(",", "").words().map(word => "{word}")
  at = words.find_where(word => word == "to" or word == "or") else panic("no range")
  low = words[at - 1].to_int() else panic("no low end")
  expect alone <= low <= sum.pairs
  expect low == min(max(sum.range().0, max(alone, as_recorded)), sum.pairs)
  expect words[at + 1] == "more" or words[at + 1].to_int() == sum.range().1
}

test "each printed range holds its figure, and starts no lower than its counts allow" (seed: u32) {
  set_time_limit(120s)
  var rng = random.new(seed)
  census = scattered(drawn_shore(edit rng), edit rng).census()
  masks = Set.of(List.filled_by(3, _ => shore_masks[rng.below(shore_masks.size)])).keys()
  chosen = subtotal_of(masks, census)
  text = report.render(census, [], chosen)
  for year in census.years {
    lines = section(text, "Season {label(year.season)}")
    expect_range_of(year.tally.entries, year, total_line(text, year.season))
    expect_range_of(
      year.tally.entries,
      year,
      lines.first_where(line => line.starts_with("Total")) else panic("no total"),
    )
    row = cells_for(year.season, subtotal_rows(text, masks)).join(" ")
    expect_range_of(chosen.tallies[year.season].entries, year, row)
    for entry in year.tally.entries.filter(one => one.basis is not :unadjusted) {
      own = lines.first_where(line => line.starts_with("{entry.name}  ") and line.contains(" to "))
      expect_range_of([entry], year, own else panic("no row"))
    }
  }
}

// ## Realistic counts

fn survivors(nests: Int, share: F64, edit rng: random.Rng) -> Int {
  var left = 0
  for _ in 0..nests {
    if rng.float() < share { left += 1 }
  }

  left
}

// Eight patches and four plots lose nests at random after the peak on day 2. Each count is off by
// about 5%, patches drift from the trend by about 10%, and two are missed in the second season.
// Returns the census, and each season's true total.
fn noisy_census(edit rng: random.Rng) -> (Census, List<Int>) {
  var patch_rows = "", count_rows = "", plot_rows = "", truths: List<Int> = [0, 0]
  for patch in 0..8 {
    patch_rows.add("2021,A{patch},\n")
    first = 50 + rng.below(300)
    second = F64(first) * 0.8 * (1.0 + 0.1 * rng.normal())
    for at, pairs in [first, second.round().to_int() else panic("it's small")] {
      truths[at] += pairs
      if at == 1 and patch < 2 { continue }
      day = 2 + rng.below(8)
      seen = F64(survivors(pairs, 0.96.powi(day - 2), edit rng)) * (1.0 + 0.05 * rng.normal())
      count_rows.add("{2021 + at}-12-0{day},A{patch},{seen.to_fixed(0)},\n")
    }
  }

  for year in [2021, 2022] {
    for plot in 0..4 {
      var nests = 40
      plot_rows.add("{year}-12-01,P{plot},30\n")
      for day in 2..=9 {
        plot_rows.add("{year}-12-0{day},P{plot},{nests}\n")
        nests = survivors(nests, 0.96, edit rng)
      }
    }
  }

  (census_of(patch_rows, count_rows, plot_rows), truths)
}

test "the 95% range holds the truth in 95% of colonies, and isn't needlessly wide" {
  var rng = random.new(1), hits = [0, 0], error = [0.0, 0.0], reach = [0.0, 0.0], bias = [0.0, 0.0]
  colonies = 400
  for _ in 0..colonies {
    (census, truths) = noisy_census(edit rng)
    for at, year in census.years {
      total = year.tally.total()
      (low, high) = tally.range_of(year.tally.entries)
      if low <= truths[at] <= high { hits[at] += 1 }
      error[at] += F64(total.pairs - truths[at]).powi(2)
      reach[at] += total.variance()
      bias[at] += (F64(total.pairs) / F64(truths[at]) - 1.0) / F64(colonies)
    }
  }

  for at in 0..2 {
    expect hits[at] * 100 >= colonies * 95
    expect (reach[at] / error[at]).sqrt() < 1.5
    expect bias[at].abs() < 0.01
  }
}
