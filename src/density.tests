import ./fixtures { count, mapping_of, patch, survey_of, tally_of }
import ./survey

fn density_of(counts: [(Str, Nests)], areas: [(Str, SquareMetres)]) -> Density? {
  find_density(tally_of(counts), mapping_of(2023, areas))
}

fn Density.figures(self) -> (Int, Int, Int) { (@pairs, @area, @groups) }

test "the density is all the groups' pairs over all their area" {
  found = density_of([("a", 400), ("b", 600), ("c", 0)], [("a", 500), ("b", 700), ("c", 50)])
  expect found?.figures() == (1000, 1250, 3)
}

test "patches that merged, split or cross make one group, and those that don't line up make none" {
  expect density_of([("ab", 30), ("c", 1), ("d", 2)], [("a", 5), ("b", 6), ("cd", 7)])?.figures()
    == (33, 18, 2)

  found = density_of(
    [("ab", 10), ("c", 20), ("d", 40), ("e", 80)],
    [("a", 1), ("bc", 2), ("d", 4), ("ef", 8)],
  )
  expect found?.figures() == (70, 7, 2)
  expect found?.counted == patch("abcd").ground
}

test "counts that are left out or unadjusted play no part" {
  counts = [
    count("ab", 2, 30),
    count("a", 2, 9),
    count("c", 2, 5),
    count("d", 2, 6),
    count("e", 20, 7),
  ]
  tally = survey.tally_surveys(patch("abcde").ground, counts.map(one => survey_of([one])))
  mapping = mapping_of(2023, [("a", 100), ("c", 10), ("d", 20), ("e", 400)])
  expect find_density(tally, mapping)?.figures() == (11, 30, 2)
}

test "there's no density with fewer than two groups, or no pairs in them" {
  expect density_of([("a", 400), ("b", 600)], [("c", 500)]) is none
  expect density_of([("a", 400), ("b", 600)], [("ab", 500), ("c", 500)]) is none
  expect density_of([("a", 0), ("b", 0), ("c", 9)], [("a", 500), ("b", 500)]) is none
}

test "the spread is weighted by area, and is at least a quarter" {
  // The groups have 2 and 2/3 of the density, so the mean is 1/3 and the variance 2/3.
  uneven = density_of([("a", 200), ("b", 200)], [("a", 100), ("b", 300)]) else panic("two groups")
  expect (uneven.spread.powi(2) - 2.0 / 3.0).abs() < 1e-12
  expect density_of([("a", 100), ("b", 310)], [("a", 100), ("b", 300)])?.spread == 0.25
}

fn estimate_at(pairs: Size, per: Size, area: SquareMetres) -> Estimate? {
  Density { pairs, area: per, groups: 4, spread: 0.5, counted: Set() }.estimate(area)
}

test "an estimate is to the nearest pair, halves up, and at least 1" {
  expect [1, 4, 5, 6, 9, 10].map(area => estimate_at(1, 4, area)?.pairs) == [1, 1, 1, 2, 2, 3]

  // With floats, this half would come to just under 14.5.
  expect estimate_at(29, 100, 50)?.pairs == 15
}

test "an estimate above the largest count isn't made" {
  expect estimate_at(1, 1, 100_000_000)?.pairs == 100_000_000
  expect estimate_at(400_000_001, 4, 1)?.pairs == 100_000_000
  expect estimate_at(200_000_001, 2, 1) is none
  expect estimate_at(1_000_000_000_000, 2, 100_000_000) is none
}

test "an estimate has an error of its own, and a smaller one that's shared" {
  expect estimate_at(1, 1, 100) == Estimate { pairs: 100, own_variance: 2500.0, shared_error: 25.0 }
}

// ## Filling a total

type Areas = List<(Text, SquareMetres)>

// Says what was filled in from area for 2024, which counted 100 pairs on each of a and b. Every
// mapping gives those 100 m² each, and `empties` has the ground that some seasons found empty.
fn area_fills(mapped: [(Season, Areas)], empties: [(Season, Str)] = []) -> List<Text> {
  counted = tally_of([("a", 100), ("b", 100)])
  sources = empties.map(((season, name)) => {
    Source { season, tally: Frozen.of(counted), empty: Frozen.of(patch(name).ground) }
  })

  mappings = mapped.map(((season, areas)) => {
    mapping_of(season, areas.map(((name, area)) => (name[..], area)) + [("a", 100), ("b", 100)])
  })

  var tally = copy counted
  fill_from_area(edit tally, 2024, mappings, sources, ["c", "d", "ef"].map(name => patch(name)))
  tally.entries.filter_map(entry => {
    :filled(:from_area(from)) = entry.basis else return none
    "{entry.name} {entry.estimate.pairs} from {from.season}"
  })
}

test "the nearest mapping is used, and the earlier one in a tie" {
  mapped: List<(Season, Areas)> = [
    (2020, [("c", 1), ("d", 1), ("ef", 20)]),
    (2025, [("c", 25), ("d", 35)]),
    (2023, [("c", 23)]),
  ]
  expect area_fills(mapped) == ["c 23 from 2023", "d 35 from 2025", "ef 20 from 2020"]
}

test "a mapped patch that's only partly unknown gets no estimate" {
  expect area_fills([(2024, [("c", 5)]), (2023, [("cd", 50)])]) == ["c 5 from 2024"]
}

test "mapped ground that the colony spread to later isn't filled in" {
  expect area_fills([(2025, [("z", 50), ("cy", 50)])]) == []
}

test "an estimate from area is named by this season's patches" {
  expect area_fills([(2020, [("cde", 50)])]) == ["c + d + ground e 50 from 2020"]
}

test "ground that was empty in a season at least as near as the mapping's gets no estimate" {
  mapped: List<(Season, Areas)> = [(2022, [("cd", 50)])]
  expect area_fills(mapped, [(each(2022..=2026), "de")]) == []
  expect area_fills(mapped, [(each(2021, 2027), "de")]) == ["c + d 50 from 2022"]
}
