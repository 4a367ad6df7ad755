// These tests make up colonies whose true size is known, and see whether the census finds it.
import random
import ./estimate { Estimate }
import ./fixtures { timings_of }
import ./mappings
import ./report
import ./subtotal { Subtotal }

fn census_of(patch_rows: Str, count_rows: Str, plot_rows: Str, area_rows: Str = "") -> Census {
  atlas = patches.read_atlas("season,patch,ground\n{patch_rows}")
  take_census(
    atlas,
    counts.read_counts("date,patch,nests,reject_reason\n{count_rows}", atlas, Calendar {}),
    timings_of("date,plot,nests\n{plot_rows}"),
    mappings.read_mappings("season,patch,area\n{area_rows}", atlas, Calendar {}),
    Settings {},
  )
}

// ## Perfect counts

// A patch is any set of four pieces, with a bit for each. The plots aren't checked on day 4.
type Mask = Int where 1 <= it <= 15
type Day = Int where 1 <= it <= 4
type Age = Int where 1 <= it <= 3
data Visit { age: Age, mask: Mask, day: Day, is_rejected: Bool }

const piece_pairs = [40, 400, 4000, 40_000]
const percent_left = [50, 100, 75, 25]

fn pieces_of(mask: Int) -> List<Int> { [0, 1, 2, 3].filter(piece => (mask >> piece) % 2 == 1) }

// The whole colony doubles in its second year, and is three times its first size in the third.
fn true_pairs(mask: Int, age: Int) -> Int { age * pieces_of(mask).sum(piece => piece_pairs[piece]) }

fn Visit.nests(self) -> Int {
  if @is_rejected { 7 } else { true_pairs(@mask, @age) * percent_left[@day - 1] / 100 }
}

fn perfect_census(visits: [Visit]) -> Census {
  census_of_counts(visits.map(visit => (visit, visit.nests())))
}

fn census_of_counts(seen: [(Visit, Int)]) -> Census {
  var patch_rows = "", plot_rows = ""
  for mask in 1..=15 {
    patch_rows.add("2021,M{mask},{pieces_of(mask).map(piece => "g{piece}").join("+")}\n")
  }

  for age in 1..=3 {
    for day in 1..=3 {
      plot_rows.add("202{age}-12-0{day},P,{percent_left[day - 1]}\n")
    }
  }

  count_rows = seen.map(((visit, nests)) => {
    reason = if visit.is_rejected { "fog" } else { "" }
    "202{visit.age}-12-0{visit.day},M{visit.mask},{nests},{reason}\n"
  })

  census_of(patch_rows, count_rows.join(""), plot_rows)
}

test "however perfect counts overlap, a total is the truth or says that it's short" (
  first: Visit,
  rest: List<Visit>,
) {
  for year in perfect_census([first] + rest).years {
    truth = true_pairs(15, year.season - 2020)
    total = year.tally.total().pairs
    expect if year.tally.is_complete() { total == truth } else { total < truth }
    expect year.recounts.is_empty()
  }
}

test "perfect counts show the true change on any ground that's compared" (
  first: Visit,
  rest: List<Visit>,
) {
  for comparison in perfect_census([first] + rest).comparisons {
    for one in comparison.matches {
      (before, after) = (compare.pairs_in(one.ours).pairs, compare.pairs_in(one.theirs).pairs)
      expect before * (comparison.later - 2020) == after * (comparison.earlier - 2020)
    }
  }
}

// Whether some of these patches cover the ground exactly, without overlapping.
fn can_tile(ground: Int, masks: [Int]) -> Bool {
  ground == 0 or masks.any(mask => (mask | ground) == ground and can_tile(ground - mask, masks))
}

test "any ground that both seasons counted is compared, whatever else they counted" (seed: u32) {
  set_time_limit(120s)

  // The boundaries move between the seasons, but those of one season don't cross.
  var rng = random.new(seed)
  before = [1, 2, 4, 8, 3, 12, 15].filter(mask => rng.below(2) == 0)
  after = [1, 2, 4, 8, 6, 7, 15].filter(mask => rng.below(2) == 0)
  if before.is_empty() or after.is_empty() { return }
  visits = before.map(mask => Visit { age: 1, mask, day: 2, is_rejected: false })
    + after.map(mask => Visit { age: 2, mask, day: 2, is_rejected: false })
  compared = perfect_census(visits).comparisons[0].matches.flat_map(one => one.ours)
  var comparable = 0
  for ground in 1..=15 {
    if can_tile(ground, before) and can_tile(ground, after) { comparable |= ground }
  }

  expect compare.pairs_in(compared).pairs == true_pairs(comparable, 1)
}

test "the report has a line for every raw count, and no other" (first: Visit, rest: List<Visit>) {
  visits = [first] + rest
  shown = report.render(perfect_census(visits), []).lines().filter_map(line => {
    [patch, date, raw, ..] = line.words().list() else return none
    if patch.starts_with("M") and date.contains("-12-") { "{patch} {date} {raw}" } else { none }
  })

  recorded = visits.map(visit => "M{visit.mask} 202{visit.age}-12-0{visit.day} {visit.nests()}")
  expect shown.sorted() == recorded.sorted()
}

// ## Wrong counts

// Each seed gives 8 sets of counts, of which one in four is a quarter or four times the truth.
// Half of the counts are from the second season, so that they often overlap.
fn for_wrong_counts(seed: u32, check: fn([(Visit, Int)])) {
  var rng = random.new(seed)
  for _ in 0..8 {
    check(List.filled_by(1 + rng.below(12), _ => {
      visit = Visit {
        age: [1, 2, 2, 3][rng.below(4)],
        mask: 1 + rng.below(15),
        day: 1 + rng.below(4),
        is_rejected: rng.below(8) == 0,
      }

      (visit, visit.nests() * [1, 16, 4, 4, 4, 4, 4, 4][rng.below(8)] / 4)
    }))
  }
}

fn label(age: Int) -> Text { "202{age}/2{age + 1}" }

// The lines from a heading to the next.
fn section(text: Str, title: Str) -> List<Text> {
  lines = text.lines()
  start = (lines.find(title) else panic("no such section")) + 2
  size = lines[start..].find_where(line => line.starts_with("==")) else lines.size - start
  lines[start..start + size - 1].map(line => "{line}")
}

fn first_words(line: Str, count: Int) -> Text { line.words().list().first_items(count).join(" ") }

fn total_line(text: Str, age: Int) -> Text {
  section(text, "Colony totals").first_where(line => line.starts_with(label(age)))
    else panic("no total")
}

fn is_far_above(high: Int, low: Int) -> Bool { 20 * (high - low) > high + low }

test "a total that's printed as final is never far below the nests that were seen" (seed: u32) {
  set_time_limit(120s)
  for_wrong_counts(seed, seen => {
    text = report.render(census_of_counts(seen), [])
    for (visit, nests) in seen {
      line = total_line(text, visit.age)
      if visit.is_rejected or line.contains("unknown") or line.contains("recount needed") {
        continue
      }

      expect line.words().list()[1].replace(",", "").to_int() is some(total)
        and not is_far_above(nests, total)
    }
  })
}

test "a patch is flagged if any patch inside it had far more nests on the same day" (seed: u32) {
  set_time_limit(120s)
  for_wrong_counts(seed, seen => {
    listed = section(report.render(census_of_counts(seen), []), "Recounts (tolerance 10%)")
      .map(line => first_words(line, 2))
    kept = seen.filter(((visit, _)) => not visit.is_rejected)
    for (whole, nests) in kept {
      inside = kept.filter(((part, _)) => {
        (part.age, part.day) == (whole.age, whole.day) and (part.mask | whole.mask) == whole.mask
      })

      // A part's repeats are averaged, so all of them have to be too high.
      is_belied = inside.any(((part, _)) => {
        inside.all(((other, more)) => other.mask != part.mask or is_far_above(more, nests))
      })

      expect not is_belied or listed.has("{label(whole.age)} M{whole.mask}")
    }
  })
}

test "each season's counts, flags and gaps are printed under that season" (seed: u32) {
  set_time_limit(120s)
  for_wrong_counts(seed, seen => {
    census = census_of_counts(seen)
    text = report.render(census, [])
    for year in census.years {
      age = year.season - 2020
      lines = section(text, "Season {label(age)}").filter(line => not line.starts_with("The peak"))
      expect lines.filter(line => line.contains("-12-")).map(line => first_words(line, 3)).sorted()
        == seen
          .filter(((visit, _)) => visit.age == age)
          .map(((visit, nests)) => "M{visit.mask} 202{age}-12-0{visit.day} {nests}")
          .sorted()

      flagged = year.recounts.map(flag => flag.patch)
      expect section(text, "Recounts (tolerance 10%)")
          .filter(line => line.starts_with(label(age)))
          .map(line => first_words(line, 2))
        == flagged.map(name => "{label(age)} {name}")
      expect Set.of(
        lines.filter(line => line.contains("RECOUNT")).map(line => first_words(line, 1))
      ) == Set.of(flagged)
      expect total_line(text, age).contains("recount needed") == not flagged.is_empty()

      expect total_line(text, age).contains("unknown") == not year.tally.is_complete()
      expect lines
          .filter(line => line.ends_with("unknown") and not line.starts_with("Total"))
          .map(line => first_words(line, 1))
        == year.unknown.map(area => area.name)
      expect lines.count(line => line.contains("estimated from"))
        == year.tally.entries.count(entry => entry.basis is :filled(_))
    }
  })
}

test "the order of the rows changes no total, flag or comparison" (seed: u32) {
  set_time_limit(120s)
  for_wrong_counts(seed, seen => {
    [ours, theirs] = [census_of_counts(seen), census_of_counts(seen.reversed())].map(census => {
      (
        census.years.map(year => (year.tally.total().pairs, year.recounts.map(flag => flag.patch))),
        census.comparisons.map(
          one => (one.matches.size, one.left_out.map(area => area.name).sorted())
        ),
      )
    }) else panic("there are two")

    expect ours == theirs
  })
}

// ## Disputed counts

// The ground of all the patches that some text names.
fn mask_in(text: Str) -> Int {
  var mask = 0
  for word in text.words() { mask |= word.strip_prefix("M")?.to_int() else 0 }
  mask
}

fn disputed_mask(text: Str, season: Season) -> Int {
  rows = section(text, "Recounts (tolerance 10%)")
  mask_in(rows.filter(row => row.starts_with(label(season - 2020))).join(" "))
}

test "a comparison lists just the rows that overlap what either season's recounts name" (
  seed: u32,
) {
  set_time_limit(120s)
  for_wrong_counts(seed, seen => {
    census = census_of_counts(seen)
    text = report.render(census, [])
    for one in census.comparisons {
      lines =
        section(text, "Equivalent ground, {label(one.earlier - 2020)} to {label(one.later - 2020)}")
      disputed = disputed_mask(text, one.earlier) | disputed_mask(text, one.later)
      names = lines
        .filter(line => line.starts_with("M") and (mask_in(line) & disputed) != 0)
        .map(line => "{line.cut_text("  ").0}")
      expect lines.filter(line => line.starts_with("Uses"))
        == if names.is_empty() { [] } else { ["Uses disputed counts: {names.join(", ")}"] }
    }
  })
}

// Has the last piece counted alone in every season, so that gaps can be filled.
fn with_trend(seen: [(Visit, Int)]) -> List<(Visit, Int)> {
  seen.filter(((visit, _)) => visit.mask <= 8)
    + [1, 2, 3].map(age => (Visit { age, mask: 8, day: 2, is_rejected: false }, true_pairs(8, age)))
}

// The ground of the counts that are linked to a gap by overlapping it, or each other.
fn linked_mask(gap: Int, counted: [Entry]) -> Int {
  var linked = gap
  for _ in piece_pairs {
    for mask in counted.map(entry => mask_in(entry.name)) {
      if (mask & linked) != 0 { linked |= mask }
    }
  }

  linked
}

test "an estimate is marked just if it's taken from a count that overlaps what the recounts name" (
  seed: u32,
) {
  set_time_limit(120s)
  for_wrong_counts(seed, drawn => {
    seen = with_trend(drawn)
    census = census_of_counts(seen)
    text = report.render(census, [])
    for year in census.years {
      lines = section(text, "Season {label(year.season - 2020)}")
      for line in lines {
        source = census.years.first_where(
          other => line.contains("estimated from {label(other.season - 2020)}")
        ) else continue
        scaled = linked_mask(mask_in(line), source.tally.adjusted() + year.tally.adjusted())
        subtracted = scaled - mask_in(line)
        expect line.ends_with(" (disputed)")
          == ((scaled & disputed_mask(text, source.season)) != 0
            or (subtracted & disputed_mask(text, year.season)) != 0)
      }

      expect total_line(text, year.season - 2020).ends_with("; estimate uses a disputed count")
        == lines.any(line => line.ends_with(" (disputed)"))
    }
  })
}

// ## Empty ground

// Each season counts some patches of the first three pieces, and finds a third of them empty.
fn counts_with_zeros(edit rng: random.Rng) -> List<(Visit, Int)> {
  var seen = List<(Visit, Int)>()
  for age in 1..=3 {
    for mask in 1..=7 {
      if rng.below(3) > 0 { continue }
      visit = Visit { age, mask, day: 1 + rng.below(3), is_rejected: false }
      seen.push((visit, if rng.below(3) == 0 { 0 } else { visit.nests() }))
    }
  }

  with_trend(seen)
}

fn empty_mask(seen: [(Visit, Int)], age: Int) -> Int {
  var empty = 0
  for (visit, nests) in seen {
    if visit.age == age and nests == 0 { empty |= visit.mask }
  }

  empty
}

test "however counts overlap, ground that was last counted as empty gets no estimate" (seed: u32) {
  set_time_limit(120s)
  var rng = random.new(seed)
  for _ in 0..8 {
    seen = counts_with_zeros(edit rng)
    for year in census_of_counts(seen).years {
      age = year.season - 2020
      for entry in year.tally.entries {
        :filled(:from_counts(from)) = entry.basis else continue
        (ground, source) = (mask_in(entry.name), from.season - 2020)
        expect (ground & ~empty_mask(seen, source)) != 0
        for nearer in [age - 1, age + 1, age - 2, age + 2] {
          if nearer == source { break }
          expect (ground & empty_mask(seen, nearer)) == 0
        }
      }
    }
  }
}

// ## Estimates from area

// Here a patch is a run of up to three of six pieces along a shore, with a bit for each.
const shore_masks = [1, 2, 4, 8, 16, 32, 3, 6, 12, 24, 48, 7, 56]

// A row of the counts, with its nests, or of the areas, with its square metres.
data Drawn { age: Int, mask: Int, amount: Int, is_late: Bool = false }
data Colony { counts: List<Drawn>, areas: List<Drawn> }

// Counts overlap, and some are 0 or too late to be adjusted. The last piece is never counted alone.
fn drawn_colony(edit rng: random.Rng) -> Colony {
  var colony = Colony { counts: [Drawn { age: 3, mask: 1, amount: 70 }], areas: [] }
  for age in 1..=5 {
    is_counted = rng.below(2) == 0
    var mapped = 0
    for mask in shore_masks {
      if is_counted and mask != 32 and rng.below(if mask is 1 | 2 | 4 { 2 } else { 8 }) == 0 {
        amount = if rng.below(5) == 0 { 0 } else { 1 + rng.below(500) }
        colony.counts.push(Drawn { age, mask, amount, is_late: rng.below(8) == 0 })
      }

      if (mapped & mask) == 0 and rng.below(3) > 0 {
        mapped |= mask
        amount = 1 + rng.below([3, 1000, 1000, 100_000_000][rng.below(4)])
        colony.areas.push(Drawn { age, mask, amount })
      }
    }
  }

  rng.shuffle(edit colony.areas)
  colony
}

fn rows_of_patches(masks: [Int]) -> Text {
  rows = masks.map(mask => {
    pieces = [0, 1, 2, 3, 4, 5].filter(piece => (mask >> piece) % 2 == 1)
    "2021,M{mask},{pieces.map(piece => "g{piece}").join("+")}\n"
  })

  rows.join("")
}

fn Colony.census(self) -> Census {
  census_of(
    rows_of_patches(Set.of(shore_masks.map(mask => mask) + @counts.map(row => row.mask)).keys()),
    @counts
      .map(row => "202{row.age}-12-0{1 + Int(row.is_late)},M{row.mask},{row.amount},\n")
      .join(""),
    [1, 2, 3, 4, 5].map(age => "202{age}-12-01,P,100\n").join(""),
    @areas.map(row => "202{row.age},M{row.mask},{row.amount}\n").join(""),
  )
}

fn union_of(rows: [Drawn]) -> Int {
  var mask = 0
  for row in rows { mask |= row.mask }
  mask
}

fn rows_inside(ground: Int, rows: [Drawn]) -> List<Drawn> {
  rows.filter(row => (row.mask | ground) == ground)
}

// The pairs and the area of each smallest ground that both the counts and the mapping cover
// exactly.
fn plain_groups(counted: [Drawn], mapped: [Drawn]) -> List<(Int, Int)> {
  var groups = List<(Int, Int)>(), taken = 0
  for ground in 1..64 {
    (ours, theirs) = (rows_inside(ground, counted), rows_inside(ground, mapped))
    if (ground & taken) == 0 and union_of(ours) == ground and union_of(theirs) == ground {
      taken |= ground
      groups.push((ours.sum(row => row.amount), theirs.sum(row => row.amount)))
    }
  }

  groups
}

fn plain_estimate(area: Int, groups: [(Int, Int)]) -> Estimate? {
  (all_pairs, all_area) = (groups.sum(group => group.0), groups.sum(group => group.1))
  if groups.size < 2 or all_pairs == 0 { return none }
  pairs = max((2 * area * all_pairs + all_area) / (2 * all_area), 1)
  if pairs > 100_000_000 { return none }
  (density, n) = (F64(all_pairs) / F64(all_area), F64(groups.size))
  mean = groups.sum(((own, size)) => {
    F64(size) / F64(all_area) * (F64(own) / F64(size) / density - 1.0).powi(2)
  })

  error = max((mean * n / (n - 1.0)).sqrt(), 0.25) * F64(pairs)
  Estimate { pairs, own_variance: error * error, shared_error: error / n.sqrt() }
}

// The counts of the patches whose adjusted counts in a season come to 0.
fn Colony.empty_counts(self) -> List<Drawn> {
  adjusted = @counts.filter(row => not row.is_late)
  adjusted.filter(row => {
    repeats = adjusted.filter(other => (other.age, other.mask) == (row.age, row.mask))
    2 * repeats.sum(other => other.amount) < repeats.size
  })
}

// A plain version of the estimates that areas add to a year that was worked out without them. Each
// comes with the row of areas that it's for.
fn plain_area_fills(year: Year, colony: Colony) -> List<(Drawn, Estimate)> {
  age = year.season - 2020
  counted = year.tally.entries
    .filter(entry => entry.basis is :adjusted)
    .map(entry => Drawn { age, mask: mask_in(entry.name), amount: entry.estimate.pairs })
  var known = mask_in(year.tally.entries.map(entry => entry.name).join(" "))
  var fills = List<(Drawn, Estimate)>()
  for offset in [0, -1, 1, -2, 2, -3, 3, -4, 4] {
    mapped = colony.areas.filter(row => row.age == age + offset)
    groups = plain_groups(counted, mapped)
    empty = colony.empty_counts().filter(row => (row.age - age).abs() <= offset.abs())
    for row in mapped {
      if (row.mask & (known | union_of(empty))) != 0 { continue }
      fills.push((row, plain_estimate(row.amount, groups) else continue))
      known |= row.mask
    }
  }

  fills.sorted_by(((row, _)) => "M{row.mask}")
}

fn is_close(a: F64, b: F64) -> Bool { (a - b).abs() <= 1e-9 * b }

test "the estimates from area, and their rows, are those of a plain version" (seed: u32) {
  set_time_limit(120s)
  var rng = random.new(seed)
  for _ in 0..4 {
    colony = drawn_colony(edit rng)
    census = colony.census()
    text = report.render(census, [])
    for at, before in Colony { ..colony, areas: [] }.census().years {
      expected = plain_area_fills(before, colony)
      added = census.years[at].tally.entries[before.tally.entries.size..]
      lines = section(text, "Season {label(before.season - 2020)}")
        .filter(line => line.contains("estimated from"))
      expect added.size == expected.size
      expect lines.count(line => line.contains("m²")) == expected.size
      for order, entry in added.sorted_by(one => one.name[..]) {
        (row, estimate) = expected[order]
        expect (entry.name, entry.estimate.pairs) == ("M{row.mask}", estimate.pairs)
        expect is_close(entry.estimate.own_variance, estimate.own_variance)
        expect is_close(entry.estimate.shared_error, estimate.shared_error)
        line = lines.last_items(expected.size)[order]
        expect line.starts_with("M{row.mask} ")
          and line.contains("from {row.amount.with_commas()} m² in {label(row.age)}, at ")
      }
    }
  }
}

test "areas change no count, comparison or other estimate, and drop no recount" (seed: u32) {
  set_time_limit(120s)
  var rng = random.new(seed)
  for _ in 0..4 {
    colony = drawn_colony(edit rng)
    (before, after) = (Colony { ..colony, areas: [] }.census(), colony.census())
    expect after.years.map(year => year.season) == before.years.map(year => year.season)
    for at, year in before.years {
      now = after.years[at]
      expect now.tally.entries.filter(entry => entry.basis is not :filled(:from_area(_)))
        == year.tally.entries
      expect year.recounts.all(flag => now.recounts.any(other => other.patch == flag.patch))
    }

    expect after.comparisons.map(one => compared_figures(one))
      == before.comparisons.map(one => compared_figures(one))
  }
}

fn compared_figures(comparison: Comparison) -> List<(List<Entry>, List<Entry>)> {
  comparison.matches.map(one => (one.ours, one.theirs))
}

// ## Left-out counts together

// Each of six pieces has 100 pairs in the first season, though one may be missed. The second has
// counts of patches that cross, of which some are too high, too late to be adjusted, or repeated.
fn crossing_colony(edit rng: random.Rng) -> Colony {
  missed = 1 << rng.below(16)
  var counts = [1, 2, 4, 8, 16, 32]
    .filter(mask => mask != missed)
    .map(mask => Drawn { age: 1, mask, amount: 100 })
  for mask in [3, 6, 12, 24, 48, 33, 7, 14, 28, 56] {
    if rng.below(5) >= 2 { continue }
    amount = piece_count(mask) * [100, 100, 110, 111, 150][rng.below(5)]
    counts.push(Drawn { age: 2, mask, amount, is_late: rng.below(3) == 0 })
    if rng.below(4) == 0 {
      counts.push(Drawn { age: 2, mask, amount: amount + 9, is_late: true })
    }
  }

  Colony { counts, areas: [] }
}

fn piece_count(mask: Int) -> Int { [1, 2, 4, 8, 16, 32].count(piece => (mask & piece) != 0) }

// The second season's patches that its total left out, in its order of preference. Each has the
// most nests that were seen on it.
fn left_out_of(year: Year, colony: Colony) -> List<Drawn> {
  used = year.tally.entries.filter(entry => entry.basis is not :filled(_)).map(entry => entry.name)
  colony.counts
    .filter(row => row.age == 2 and not used.has("M{row.mask}"))
    .group_by(row => row.mask)
    .map((_, rows) => Drawn { ..rows[0], amount: rows[rows.size - 1].amount })
    .sorted_by(row => (row.is_late, -piece_count(row.mask), "M{row.mask}"))
}

// A plain version of the Recounts rows for groups, as a name and the last cell.
fn plain_group_rows(year: Year, colony: Colony, flagged: Int) -> List<(Text, Text)> {
  var taken = List<Drawn>()
  for row in left_out_of(year, colony) {
    if (row.mask & union_of(taken)) == 0 { taken.push(row) }
  }

  var rows = Set<(Text, Text)>()
  for first in taken {
    var group: List<Drawn> = [first], around = List<Entry>()
    for _ in 0..=taken.size {
      around = year.tally.entries.filter(entry => (mask_in(entry.name) & union_of(group)) != 0)
      group = taken.filter(row => around.any(entry => (mask_in(entry.name) & row.mask) != 0))
    }

    known = around.filter(entry => entry.basis is not :unadjusted)
    (seen, pairs) = (group.sum(row => row.amount), around.sum(entry => entry.estimate.pairs))
    if group.size >= 2
        and around.any(entry => entry.basis is :filled(_))
        and (union_of(group) & ~known.sum(entry => mask_in(entry.name))) == 0
        and (union_of(group) & ~flagged) != 0
        and is_far_above(seen, pairs) {
      names = group.map(row => "M{row.mask}").sorted()
      rows.add(
        (
          names[0],
          "at peak, {seen} or more in {names.join(" + ")}, but the total has {pairs} for "
            + around.map(entry => entry.name).sorted().join(" + "),
        )
      )
    }
  }

  rows.keys().sorted()
}

fn is_group_row(row: Str) -> Bool {
  row.contains(" or more in ") and row.contains("the total has")
}

test "the groups of left-out counts that are flagged are those of a plain version" (seed: u32) {
  set_time_limit(120s)
  var rng = random.new(seed)
  for _ in 0..8 {
    colony = crossing_colony(edit rng)
    census = colony.census()
    year = census.years.get(1) else continue
    text = report.render(census, [])
    rows = section(text, "Recounts (tolerance 10%)")
    flagged =
      mask_in(rows.filter(row => not is_group_row(row)).map(row => first_words(row, 2)).join(" "))
    expect rows.filter(row => is_group_row(row)).map(row => {
      cells = cells_for(year.season, [row])
      (cells[1], cells[3])
    }) == plain_group_rows(year, colony, flagged)

    disputed = mask_in(rows.join(" ").replace(",", ""))
    expect year.disputed.keys().sum(piece => 1 << (piece[1] - '0')) == disputed
  }
}

test "a final total is never far below left-out counts that could all have been used" (seed: u32) {
  set_time_limit(120s)
  var rng = random.new(seed)
  for _ in 0..8 {
    // Repeats are left aside, since a layout goes by a patch's pairs and not by its highest count.
    drawn = crossing_colony(edit rng)
    counts = drawn.counts.group_by(row => (row.age, row.mask)).map((_, rows) => rows[0])
    colony = Colony { ..drawn, counts }
    year = colony.census().years.get(1) else continue
    left_out = left_out_of(year, colony)
    if left_out.sum(row => row.mask) != union_of(left_out) { continue }
    expect not year.tally.is_complete()
      or not year.recounts.is_empty()
      or not is_far_above(left_out.sum(row => row.amount), year.tally.total().pairs)
  }
}

// ## Subtotals

fn subtotal_of(masks: [Int], census: Census) -> Subtotal {
  atlas = patches.read_atlas("season,patch,ground\n{rows_of_patches(masks)}")
  subtotal.find_subtotal(masks.map(mask => "M{mask}"), atlas, census.years)
}

// The cells of a season's row in a table of totals.
fn cells_for(season: Season, rows: [Text]) -> List<Text> {
  row = rows.first_where(line => line.starts_with(label(season - 2020))) else panic("no row")
  row.split_text("  ").map(cell => "{cell.trim()}").filter(cell => not cell.is_empty())
}

fn subtotal_rows(text: Str, masks: [Int]) -> List<Text> {
  section(text, "Subtotal of {masks.map(mask => "M{mask}").join(" + ")}")
}

test "however the patches overlap, a subtotal of perfect counts is the truth or says it's short" (
  seed: u32,
) {
  set_time_limit(120s)
  var rng = random.new(seed)
  census = perfect_census(List.filled_by(1 + rng.below(12), _ => Visit {
    age: 1 + rng.below(3),
    mask: 1 + rng.below(15),
    day: 1 + rng.below(4),
    is_rejected: rng.below(8) == 0,
  }))

  for _ in 0..8 {
    masks = Set.of(List.filled_by(1 + rng.below(4), _ => 1 + rng.below(15))).keys()
    found = subtotal_of(masks, census)
    backward = subtotal_of(masks.reversed(), census)
    for year in census.years {
      tally = found.tallies[year.season]
      truth = true_pairs(mask_in(found.names.join(" ")), year.season - 2020)
      total = tally.total().pairs
      expect if tally.is_complete() { total == truth } else { total < truth }
      expect backward.tallies[year.season].entries.sorted_by(entry => entry.name[..])
        == tally.entries.sorted_by(entry => entry.name[..])
    }
  }
}

// A plain version of a subtotal's row, for patches that share no ground. The plots of a drawn
// colony are only checked once, so the peak may always be missed.
fn plain_subtotal(masks: [Int], year: Year, census: Census, text: Str) -> List<Text> {
  var figures = List<Entry>()
  for mask in masks {
    own = year.surveys.first_where(found => found.patch.name == "M{mask}")
    if own?.estimate is some(estimate) {
      figures.push(Entry { name: "M{mask}", ground: Set(), estimate, basis: :adjusted })
    } else {
      figures.append(year.tally.entries.filter(entry => (mask_in(entry.name) | mask) == mask))
    }
  }

  known = figures.filter(entry => entry.basis is not :unadjusted)
  is_complete = known.sum(entry => mask_in(entry.name)) == masks.sum()
  sum = compare.pairs_in(figures)
  counted = figures.filter(entry => entry.basis is not :filled(_))

  // Every adjusted count is from the peak day.
  low = max(sum.range().0, compare.pairs_in(counted).range().0)
  (pairs, high) = (sum.pairs.with_commas(), sum.range().1)
  var row: List<Text> = [label(year.season - 2020)], notes = List<Text>()
  if is_complete {
    row.append([pairs, "{low.with_commas()} to {high.with_commas()}"])
  } else {
    row.append(
      if figures.is_empty() {
        ["unknown"]
      } else {
        ["{pairs} + unknown", "{low.with_commas()} or more"]
      }
    )
    notes.push("INCOMPLETE")
  }

  filled = figures.filter(entry => entry.basis is :filled(_))
  by_area = compare.pairs_in(filled.filter(entry => entry.basis is :filled(:from_area(_)))).pairs
  if not filled.is_empty() {
    share = if by_area == 0 { "" } else { " ({by_area.with_commas()} from area)" }
    notes.push("includes {compare.pairs_in(filled).pairs.with_commas()} on uncounted ground{share}")
  }

  if (counted.sum(entry => mask_in(entry.name)) & disputed_mask(text, year.season)) != 0 {
    notes.push("recount needed")
  }

  notes.push("peak may be missed")
  if filled.any(entry => census.is_disputed(entry, year)) {
    notes.push("estimate uses a disputed count")
  }

  row + [notes.join("; ")]
}

test "a subtotal's rows are those of a plain version, and the rest of the report is unchanged" (
  seed: u32,
) {
  set_time_limit(120s)
  var rng = random.new(seed)
  census = drawn_colony(edit rng).census()
  plain = report.render(census, [])
  for _ in 0..4 {
    var masks = List<Int>()
    for _ in 0..1 + rng.below(4) {
      mask = shore_masks[rng.below(shore_masks.size)]
      if (mask & masks.sum()) == 0 { masks.push(mask) }
    }

    text = report.render(census, [], subtotal_of(masks, census))
    for year in census.years {
      expect cells_for(year.season, subtotal_rows(text, masks))
        == plain_subtotal(masks, year, census, plain)
    }

    var sections = text.split_text("\n\n").map(part => "{part}")
    expect sections.remove(1).starts_with("Subtotal of ")
    expect sections.join("\n\n") == plain
  }
}

test "the subtotal of every patch is the colony's total" (seed: u32) {
  set_time_limit(120s)
  var rng = random.new(seed)
  census = drawn_colony(edit rng).census()

  // The last patch is the whole shore, so that every estimate lies inside one.
  masks = shore_masks.map(mask => mask) + [63]
  text = report.render(census, [], subtotal_of(masks, census))
  expect subtotal_rows(text, masks) == section(text, "Colony totals")
}

// ## The low end of a range

// Spreads a colony's counts over four days, and repeats some. The plot may be tiny. It peaks on the
// first day, and isn't checked on the last.
fn Colony.scattered_census(self, edit rng: random.Rng) -> Census {
  var count_rows = "", plot_rows = ""
  for row in @counts {
    most = if rng.below(4) == 0 { 1 } else { row.amount }
    for _ in 0..1 + rng.below(3) {
      nests = max(most - rng.below(most / 8 + 2), 0)
      count_rows.add("202{row.age}-12-0{1 + rng.below(4)},M{row.mask},{nests},\n")
    }
  }

  for age in 1..=5 {
    size = [1, 3, 10, 100][rng.below(4)]
    for day, nests in [size, size - rng.below(size / 4 + 1), 1 + rng.below(size)] {
      plot_rows.add("202{age}-12-0{day + 1},P,{nests}\n")
    }
  }

  area_rows = @areas.map(row => "202{row.age},M{row.mask},{row.amount}\n").join("")
  census_of(rows_of_patches(shore_masks), count_rows, plot_rows, area_rows)
}

// What a count's figure would be if the team had written the peak's date on each adjusted count.
fn moved_to_peak(entry: Entry, year: Year) -> Estimate {
  if entry.basis is :unadjusted { return entry.estimate }
  date = year.peak?.date else panic("a count was adjusted")
  found = year.surveys.first_where(one => one.patch.name == entry.name) else panic("it's a count")
  moved = found.readings
    .filter(reading => reading.adjustment is :adjusted(_, _))
    .map(reading => Count { ..reading.count, date })
  timing = timings_of("date,plot,nests\n{date},P,1\n").get(year.season)
  survey.survey_patch(found.patch, moved, timing, 5).estimate else panic("it's the peak")
}

fn expect_range_of(figures: [Entry], year: Year, row: Str) {
  if figures.is_empty() { return }
  sum = compare.pairs_in(figures)
  counted = figures.filter(entry => entry.basis is not :filled(_))
  alone = compare.pairs_in(counted).range().0
  as_recorded = estimate.sum(counted.map(entry => moved_to_peak(entry, year))).range().0

  words = row.replace(",", "").words().map(word => "{word}")
  at = words.find_where(word => word == "to" or word == "or") else panic("no range")
  low = words[at - 1].to_int() else panic("no low end")
  expect alone <= low <= sum.pairs
  expect low == min(max(sum.range().0, max(alone, as_recorded)), sum.pairs)
  expect words[at + 1] == "more" or words[at + 1].to_int() == sum.range().1
}

test "each printed range holds its figure, and starts no lower than its counts allow" (seed: u32) {
  set_time_limit(120s)
  var rng = random.new(seed)
  census = drawn_colony(edit rng).scattered_census(edit rng)
  masks = Set.of(List.filled_by(3, _ => shore_masks[rng.below(shore_masks.size)])).keys()
  chosen = subtotal_of(masks, census)
  text = report.render(census, [], chosen)
  for year in census.years {
    age = year.season - 2020
    lines = section(text, "Season {label(age)}")
    expect_range_of(year.tally.entries, year, total_line(text, age))
    expect_range_of(
      year.tally.entries,
      year,
      lines.first_where(line => line.starts_with("Total")) else panic("no total"),
    )
    row = cells_for(year.season, subtotal_rows(text, masks)).join(" ")
    expect_range_of(chosen.tallies[year.season].entries, year, row)
    for entry in year.tally.entries.filter(one => one.basis is not :unadjusted) {
      own = lines.first_where(line => line.starts_with("{entry.name}  ") and line.contains(" to "))
      expect_range_of([entry], year, own else panic("no row"))
    }
  }
}

// ## Realistic counts

fn survivors(nests: Int, share: F64, edit rng: random.Rng) -> Int {
  var left = 0
  for _ in 0..nests {
    if rng.float() < share { left += 1 }
  }

  left
}

// Eight patches and four plots lose nests at random after the peak on day 2. Each count is off by
// about 5%, patches drift from the trend by about 10%, and two are missed in the second season.
// Returns the census, and each season's true total.
fn noisy_census(edit rng: random.Rng) -> (Census, List<Int>) {
  var patch_rows = "", count_rows = "", plot_rows = "", truths: List<Int> = [0, 0]
  for patch in 0..8 {
    patch_rows.add("2021,A{patch},\n")
    first = 50 + rng.below(300)
    second = F64(first) * 0.8 * (1.0 + 0.1 * rng.normal())
    for at, pairs in [first, second.round().to_int() else panic("it's small")] {
      truths[at] += pairs
      if at == 1 and patch < 2 { continue }
      day = 2 + rng.below(8)
      seen = F64(survivors(pairs, 0.96.powi(day - 2), edit rng)) * (1.0 + 0.05 * rng.normal())
      count_rows.add("{2021 + at}-12-0{day},A{patch},{seen.to_fixed(0)},\n")
    }
  }

  for year in [2021, 2022] {
    for plot in 0..4 {
      var nests = 40
      plot_rows.add("{year}-12-01,P{plot},30\n")
      for day in 2..=9 {
        plot_rows.add("{year}-12-0{day},P{plot},{nests}\n")
        nests = survivors(nests, 0.96, edit rng)
      }
    }
  }

  (census_of(patch_rows, count_rows, plot_rows), truths)
}

test "the 95% range holds the truth in 95% of colonies, and isn't needlessly wide" {
  var rng = random.new(1), hits = [0, 0], error = [0.0, 0.0], reach = [0.0, 0.0], bias = [0.0, 0.0]
  colonies = 400
  for _ in 0..colonies {
    (census, truths) = noisy_census(edit rng)
    for at, year in census.years {
      total = year.tally.total()
      (low, high) = tally.range_of(year.tally.entries)
      if low <= truths[at] <= high { hits[at] += 1 }
      error[at] += F64(total.pairs - truths[at]).powi(2)
      reach[at] += total.variance()
      bias[at] += (F64(total.pairs) / F64(truths[at]) - 1.0) / F64(colonies)
    }
  }

  for at in 0..2 {
    expect hits[at] * 100 >= colonies * 95
    expect (reach[at] / error[at]).sqrt() < 1.5
    expect bias[at].abs() < 0.01
  }
}
