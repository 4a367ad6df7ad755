import random
import ./fixtures { count, patch, survey_of, tally_of }
import ./sheet { Nests }
import ./survey

type Counts = List<(Text, Nests)>

fn filled_tally(now: Counts, others: [(Season, Counts)]) -> Tally {
  var tally = tally_from(now)
  sources = others.map(((season, counts)) => {
    surveys = counts.map(((name, nests)) => survey_of([count(name, 2, nests)]))
    Source {
      season,
      tally: Frozen.of(tally_from(counts)),
      empty: Frozen.of(survey.empty_ground(surveys)),
    }
  })

  fill_from_counts(edit tally, 2024, sources, ["a", "b", "c"].map(name => patch(name)))
  tally
}

fn tally_from(counts: Counts) -> Tally {
  tally_of(counts.map(((name, nests)) => (name[..], nests)))
}

// Says what was filled in for 2024.
fn fills(now: Counts, others: [(Season, Counts)]) -> List<Text> {
  filled_tally(now, others).entries.filter_map(entry => {
    :filled(:from_counts(from)) = entry.basis else return none
    "{entry.name} {entry.estimate.pairs} from {from.season}"
  })
}

test "a gap follows the trend on the ground that both seasons counted" {
  expect fills([("a", 80)], [(2023, [("a", 100), ("b", 500)])]) == ["b 400 from 2023"]
}

test "the nearest season is used, and the earlier one in a tie" {
  others: List<(Season, Counts)> = [
    (2020, [("a", 100), ("b", 1), ("c", 1)]),
    (2025, [("a", 100), ("b", 25), ("c", 35)]),
    (2023, [("a", 100), ("b", 23)]),
  ]
  expect fills([("a", 100)], others) == ["b 23 from 2023", "c 35 from 2025"]
}

test "the counted part of an old merged patch is taken away" {
  expect fills([("a", 200), ("b", 250)], [(2023, [("a", 100), ("bc", 300)])]) == ["c 350 from 2023"]
  expect fills([("a", 100), ("b", 300)], [(2023, [("a", 100), ("bc", 300)])]) == []
}

test "a counted patch isn't taken away from an old one that it reaches out of" {
  expect fills([("a", 10), ("bc", 5)], [(2023, [("a", 10), ("cde", 50)])]) == []
}

test "ground that one season has filled isn't filled again from a merged patch" {
  expect fills([("a", 10)], [(2023, [("a", 10), ("b", 5)]), (2022, [("a", 10), ("bc", 50)])])
    == ["b 5 from 2023"]
}

test "ground that was last seen empty stays unknown" {
  others: List<(Season, Counts)> = [(2023, [("a", 10), ("b", 0)]), (2022, [("a", 10), ("b", 50)])]
  expect filled_tally([("a", 10)], others).unknown().has("b")
}

test "ground that was last seen empty stays unknown when a boundary has moved" {
  expect fills([("ab", 300), ("f", 100)], [(2023, [("a", 500), ("bc", 0), ("f", 100)])]) == []
  others: List<(Season, Counts)> = [
    (2023, [("bc", 0), ("f", 100)]),
    (2022, [("c", 50), ("f", 100)]),
  ]
  expect fills([("ab", 300), ("f", 100)], others) == []
}

test "ground that was empty then, and isn't now, is part of the trend" {
  expect fills([("a", 100), ("b", 50)], [(2023, [("a", 100), ("b", 0), ("c", 200)])])
    == ["c 300 from 2023"]
}

test "nothing is filled without a trend" {
  expect fills([("a", 10)], [(2023, [("b", 50)])]) == []
  expect fills([("a", 0)], [(2023, [("a", 10), ("b", 50)])]) == []
  expect fills([("a", 10)], [(2023, [("a", 0), ("b", 50)])]) == []
}

test "ground that the colony spread to later isn't filled in" {
  expect fills([("a", 10)], [(2025, [("a", 10), ("z", 50), ("by", 50)])]) == []
}

test "a fill is less certain than a count, and more so from further away or when patches differ" {
  steady: Counts = [("a", 1000), ("b", 1000), ("c", 1000)]
  uneven: Counts = [("a", 500), ("b", 1500), ("c", 1000)]
  errors = [(2023, steady), (2019, steady), (2023, uneven)].map(other => {
    filled_tally([("a", 1000), ("b", 1000)], [other]).entries[2].estimate.variance().sqrt()
  })

  expect 100.0 < errors[0] < errors[1] < errors[2]
}

// The range of the estimate for c, which held 1,000 pairs the season before.
fn range_of_c(now: Counts, then: Counts) -> (Int, Int) {
  tally = filled_tally(now, [(2023, then + [("c", 1000)])])
  tally.entries[now.size].estimate.range()
}

test "a trend from one pair doesn't look certain" {
  // With two pairs in place of the one, the estimate would be 15,000 and not 30,000.
  expect range_of_c([("a", 30)], [("a", 1)]).0 < 15_000
}

test "a trend that comes from ground that was empty doesn't look certain" {
  // The estimate is 6,000, though the only patch that held pairs hasn't changed.
  expect range_of_c([("a", 100), ("b", 500)], [("a", 100), ("b", 0)]).0 < 1000
}

type Handful = Int where 1 <= it <= 40

test "one more pair on the counted ground never takes an estimate out of its range" (
  now: Handful,
  then: Handful,
) {
  (low, high) = range_of_c([("a", now)], [("a", then)])
  expect low <= 1000 * (now + 1) / then <= high
  expect low <= 1000 * now / (then + 1) <= high
}

test "when other ground fills up, the range still allows for no change" (
  steady: Handful,
  was_empty: Bool,
  times: Handful,
) {
  // b held one pair or none, and now holds up to four times as many as a.
  now: Counts = [("a", 100 * steady), ("b", 10 * steady * times)]
  (low, high) = range_of_c(now, [("a", 100 * steady), ("b", if was_empty { 0 } else { 1 })])
  expect low <= 1000 <= high
}

// The pieces a to d are dealt into up to three patches, or left unvisited. f never changes.
fn drawn_counts(edit rng: random.Rng) -> Counts {
  var names: List<Text> = ["", "", "", ""]
  for piece in ["a", "b", "c", "d"] { names[rng.below(4)].add(piece) }
  var counts: Counts = [("f", 100)]
  for name in names[1..] {
    if not name.is_empty() { counts.push((name, [0, 10, 500][rng.below(3)])) }
  }

  counts
}

fn was_empty(piece: Piece, counts: Counts) -> Bool {
  counts.any(((name, nests)) => name.contains(piece) and nests == 0)
}

test "however boundaries move, ground that was last seen empty gets no estimate" (seed: u32) {
  var rng = random.new(seed)
  for _ in 0..20 {
    (now, near, far) = (drawn_counts(edit rng), drawn_counts(edit rng), drawn_counts(edit rng))
    for entry in filled_tally(now, [(2022, far), (2023, near)]).entries {
      :filled(:from_counts(Projection { season, .. })) = entry.basis else continue
      expect not entry.ground.all(
        piece => was_empty(piece, if season == 2023 { near } else { far })
      )
      expect season == 2023 or not entry.ground.any(piece => was_empty(piece, near))
    }
  }
}
