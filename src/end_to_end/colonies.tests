// Makes up colonies for the tests to take a census of.
//
// A patch is known by its mask, which has a bit for each piece of its ground. So the patch M5
// covers the pieces g0 and g2. Every count and every plot check is from December.
import random
import ../census { Census, Settings }
import ../counts
import ../fixtures { timings_of }
import ../mappings
import ../patches
import ../season { Calendar, Season }
import ../subtotal { Subtotal }

pub data DrawnCount { season: Season, mask: Int, day: Int, nests: Int, is_rejected: Bool = false }
pub data DrawnArea { season: Season, mask: Int, area: Int }

pub data Colony {
  masks: List<Int>,
  counts: List<DrawnCount>,
  areas: List<DrawnArea> = [],
  plot: Map<Season, List<Int>>,  // its nests on each day from the 1st, until the checks end
}

pub fn DrawnCount.date(self) -> Text { "{@season}-12-0{@day}" }

// The patch, the date and the nests, as the count's line in the report begins.
pub fn DrawnCount.line(self) -> Text { "M{@mask} {@date()} {@nests}" }

pub fn pieces_of(mask: Int) -> List<Int> {
  [0, 1, 2, 3, 4, 5].filter(piece => (mask >> piece) % 2 == 1)
}

pub fn union_of(masks: [Int]) -> Int {
  var union = 0
  for mask in masks { union |= mask }
  union
}

// The ground of all the patches that some text names.
pub fn mask_in(text: Str) -> Int {
  union_of(text.words().filter_map(word => word.strip_prefix("M")?.to_int()))
}

fn patch_rows_of(masks: [Int]) -> Text {
  masks.map(mask => "2021,M{mask},{pieces_of(mask).map(piece => "g{piece}").join("+")}\n").join("")
}

pub fn Colony.census(self) -> Census {
  count_rows = @counts.map(count => {
    "{count.date()},M{count.mask},{count.nests},{if count.is_rejected { "fog" } else { "" }}\n"
  })

  var plot_rows = ""
  for season, checks in @plot {
    for at, nests in checks { plot_rows.add("{season}-12-0{at + 1},P,{nests}\n") }
  }

  area_rows = @areas.map(row => "{row.season},M{row.mask},{row.area}\n")
  census_of(patch_rows_of(@masks), count_rows.join(""), plot_rows, area_rows.join(""))
}

pub fn census_of(patch_rows: Str, count_rows: Str, plot_rows: Str, area_rows: Str = "") -> Census {
  atlas = patches.read_atlas("season,patch,ground\n{patch_rows}")
  census.take_census(
    atlas,
    counts.read_counts("date,patch,nests,reject_reason\n{count_rows}", atlas, Calendar {}),
    timings_of("date,plot,nests\n{plot_rows}"),
    mappings.read_mappings("season,patch,area\n{area_rows}", atlas, Calendar {}),
    Settings {},
  )
}

pub fn subtotal_of(masks: [Int], census: Census) -> Subtotal {
  atlas = patches.read_atlas("season,patch,ground\n{patch_rows_of(masks)}")
  subtotal.find_subtotal(masks.map(mask => "M{mask}"), atlas, census.years)
}

// Whether two figures are further apart than the usual tolerance of 10% allows.
pub fn is_far_above(high: Int, low: Int) -> Bool { 20 * (high - low) > high + low }

// ## A colony of known size

// Any set of its four pieces is a patch. It peaks on day 2, and its plot isn't checked on day 4.
const piece_pairs = [40, 400, 4000, 40_000]
const percent_left = [50, 100, 75, 25]

pub fn known_colony(counts: [DrawnCount]) -> Colony {
  plot = Map.of([2021, 2022, 2023], season => (season, copy percent_left[..3]))
  Colony { masks: List.filled_by(15, at => at + 1), counts, plot }
}

// The whole colony doubles in its second season, and is three times its first size in the third.
pub fn growth(season: Season) -> Int { [1, 2, 3][season - 2021] }

pub fn true_pairs(mask: Int, season: Season) -> Int {
  growth(season) * pieces_of(mask).sum(piece => piece_pairs[piece])
}

type KnownSeason = Int where 2021 <= it <= 2023
type KnownMask = Int where 1 <= it <= 15
type KnownDay = Int where 1 <= it <= 4

// Where and when the colony is counted. Its ranges let a test take one as a parameter.
pub data Visit { season: KnownSeason, mask: KnownMask, day: KnownDay, is_rejected: Bool }

pub fn Visit.perfect_count(self) -> DrawnCount {
  nests = if @is_rejected { 7 } else { true_pairs(@mask, @season) * percent_left[@day - 1] / 100 }
  DrawnCount { season: @season, mask: @mask, day: @day, nests, is_rejected: @is_rejected }
}

pub fn perfect_census(visits: [Visit]) -> Census {
  known_colony(visits.map(visit => visit.perfect_count())).census()
}

pub fn drawn_visit(seasons: [Season], edit rng: random.Rng) -> Visit {
  Visit {
    season: seasons[rng.below(seasons.size)],
    mask: 1 + rng.below(15),
    day: 1 + rng.below(4),
    is_rejected: rng.below(8) == 0,
  }
}

// Each seed gives 8 sets of counts, of which one in four is a quarter or four times the truth.
// Half of the counts are from the second season, so that they often overlap.
pub fn for_wrong_counts(seed: u32, check: fn([DrawnCount])) {
  var rng = random.new(seed)
  for _ in 0..8 {
    check(List.filled_by(1 + rng.below(12), _ => {
      count = drawn_visit([2021, 2022, 2022, 2023], edit rng).perfect_count()
      DrawnCount { ..count, nests: count.nests * [1, 16, 4, 4, 4, 4, 4, 4][rng.below(8)] / 4 }
    }))
  }
}

// Has the last piece counted alone in every season, so that gaps can be filled.
pub fn with_trend(seen: [DrawnCount]) -> List<DrawnCount> {
  seen.filter(count => count.mask <= 8) + [2021, 2022, 2023].map(season => {
    DrawnCount { season, mask: 8, day: 2, nests: true_pairs(8, season) }
  })
}

// ## A colony along a shore

// A patch is a run of up to three of its six pieces. Its plot is only checked on the peak day, so a
// late count can't be adjusted.
pub const shore_masks: List<Int> = [1, 2, 4, 8, 16, 32, 3, 6, 12, 24, 48, 7, 56]
pub const shore_seasons: List<Season> = [2021, 2022, 2023, 2024, 2025]
pub const peak_day = 1
pub const late_day = 2

pub fn shore_colony(counts: [DrawnCount], areas: [DrawnArea] = []) -> Colony {
  masks = Set.of(shore_masks + counts.map(count => count.mask)).keys()
  Colony { masks, counts, areas, plot: Map.of(shore_seasons, season => (season, [100])) }
}

// Counts overlap, and some are 0 or late. The last piece is never counted alone.
pub fn drawn_shore(edit rng: random.Rng) -> Colony {
  var counts: List<DrawnCount> = [DrawnCount { season: 2023, mask: 1, day: peak_day, nests: 70 }]
  var areas = List<DrawnArea>()
  for season in shore_seasons {
    is_counted = rng.below(2) == 0
    var mapped = 0
    for mask in shore_masks {
      if is_counted and mask != 32 and rng.below(if mask is 1 | 2 | 4 { 2 } else { 8 }) == 0 {
        nests = if rng.below(5) == 0 { 0 } else { 1 + rng.below(500) }
        day = if rng.below(8) == 0 { late_day } else { peak_day }
        counts.push(DrawnCount { season, mask, day, nests })
      }

      if (mapped & mask) == 0 and rng.below(3) > 0 {
        mapped |= mask
        area = 1 + rng.below([3, 1000, 1000, 100_000_000][rng.below(4)])
        areas.push(DrawnArea { season, mask, area })
      }
    }
  }

  rng.shuffle(edit areas)
  shore_colony(counts, areas)
}
