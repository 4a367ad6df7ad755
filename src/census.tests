// These tests make up colonies whose true size is known, and see whether the census finds it.
import random
import ./report

fn census_of(patch_rows: Str, count_rows: Str, plot_rows: Str) -> Census {
  atlas = patches.read_atlas("season,patch,ground\n{patch_rows}")
  take_census(
    atlas,
    counts.read_counts("date,patch,nests,reject_reason\n{count_rows}", atlas, Calendar {}),
    plots.read_timings("date,plot,nests\n{plot_rows}", Calendar {}),
    Settings {},
  )
}

// ## Perfect counts

// A patch is any set of four pieces, with a bit for each. The plots aren't checked on day 4.
type Mask = Int where 1 <= it <= 15
type Day = Int where 1 <= it <= 4
type Age = Int where 1 <= it <= 3
data Visit { age: Age, mask: Mask, day: Day, is_rejected: Bool }

const piece_pairs = [40, 400, 4000, 40_000]
const percent_left = [50, 100, 75, 25]

fn pieces_of(mask: Int) -> List<Int> { [0, 1, 2, 3].filter(piece => (mask >> piece) % 2 == 1) }

// The whole colony doubles in its second year, and is three times its first size in the third.
fn true_pairs(mask: Int, age: Int) -> Int { age * pieces_of(mask).sum(piece => piece_pairs[piece]) }

fn Visit.nests(self) -> Int {
  if @is_rejected { 7 } else { true_pairs(@mask, @age) * percent_left[@day - 1] / 100 }
}

fn perfect_census(visits: [Visit]) -> Census {
  var patch_rows = "", plot_rows = ""
  for mask in 1..=15 {
    patch_rows.add("2021,M{mask},{pieces_of(mask).map(piece => "g{piece}").join("+")}\n")
  }

  for age in 1..=3 {
    for day in 1..=3 {
      plot_rows.add("202{age}-12-0{day},P,{percent_left[day - 1]}\n")
    }
  }

  count_rows = visits.map(visit => {
    reason = if visit.is_rejected { "fog" } else { "" }
    "202{visit.age}-12-0{visit.day},M{visit.mask},{visit.nests()},{reason}\n"
  })

  census_of(patch_rows, count_rows.join(""), plot_rows)
}

test "however perfect counts overlap, a total is the truth or says that it's short" (
  first: Visit,
  rest: List<Visit>,
) {
  for year in perfect_census([first] + rest).years {
    truth = true_pairs(15, year.season - 2020)
    total = year.tally.total().pairs
    expect if year.tally.is_complete() { total == truth } else { total < truth }
    expect year.recounts.is_empty()
  }
}

test "perfect counts show the true change on any ground that's compared" (
  first: Visit,
  rest: List<Visit>,
) {
  for comparison in perfect_census([first] + rest).comparisons {
    for one in comparison.matches {
      (before, after) = (compare.pairs_in(one.ours).pairs, compare.pairs_in(one.theirs).pairs)
      expect before * (comparison.later - 2020) == after * (comparison.earlier - 2020)
    }
  }
}

test "the report has a line for every raw count, and no other" (first: Visit, rest: List<Visit>) {
  visits = [first] + rest
  shown = report.render(perfect_census(visits)).lines().filter_map(line => {
    [patch, date, raw, ..] = line.words().list() else return none
    if patch.starts_with("M") and date.contains("-12-") { "{patch} {date} {raw}" } else { none }
  })

  recorded = visits.map(visit => "M{visit.mask} 202{visit.age}-12-0{visit.day} {visit.nests()}")
  expect shown.sorted() == recorded.sorted()
}

// ## Realistic counts

fn survivors(nests: Int, share: F64, edit rng: random.Rng) -> Int {
  var left = 0
  for _ in 0..nests {
    if rng.float() < share { left += 1 }
  }

  left
}

// Eight patches and four plots lose nests at random after the peak on day 2. Each count is off by
// about 5%, patches drift from the trend by about 10%, and two are missed in the second season.
// Returns the census, and each season's true total.
fn noisy_census(edit rng: random.Rng) -> (Census, List<Int>) {
  var patch_rows = "", count_rows = "", plot_rows = "", truths: List<Int> = [0, 0]
  for patch in 0..8 {
    patch_rows.add("2021,A{patch},\n")
    first = 50 + rng.below(300)
    second = F64(first) * 0.8 * (1.0 + 0.1 * rng.normal())
    for at, pairs in [first, second.round().to_int() else panic("it's small")] {
      truths[at] += pairs
      if at == 1 and patch < 2 { continue }
      day = 2 + rng.below(8)
      seen = F64(survivors(pairs, 0.96.powi(day - 2), edit rng)) * (1.0 + 0.05 * rng.normal())
      count_rows.add("{2021 + at}-12-0{day},A{patch},{seen.to_fixed(0)},\n")
    }
  }

  for year in [2021, 2022] {
    for plot in 0..4 {
      var nests = 40
      plot_rows.add("{year}-12-01,P{plot},30\n")
      for day in 2..=9 {
        plot_rows.add("{year}-12-0{day},P{plot},{nests}\n")
        nests = survivors(nests, 0.96, edit rng)
      }
    }
  }

  (census_of(patch_rows, count_rows, plot_rows), truths)
}

test "the 95% range holds the truth in 95% of colonies, and isn't needlessly wide" {
  var rng = random.new(1), hits = [0, 0], error = [0.0, 0.0], reach = [0.0, 0.0], bias = [0.0, 0.0]
  colonies = 400
  for _ in 0..colonies {
    (census, truths) = noisy_census(edit rng)
    for at, year in census.years {
      total = year.tally.total()
      (low, high) = total.range()
      if low <= truths[at] <= high { hits[at] += 1 }
      error[at] += F64(total.pairs - truths[at]).powi(2)
      reach[at] += total.variance()
      bias[at] += (F64(total.pairs) / F64(truths[at]) - 1.0) / F64(colonies)
    }
  }

  for at in 0..2 {
    expect hits[at] * 100 >= colonies * 95
    expect (reach[at] / error[at]).sqrt() < 1.5
    expect bias[at].abs() < 0.01
  }
}
