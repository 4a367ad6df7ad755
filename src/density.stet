// Estimates uncounted ground from its area, at the density of the ground that was both counted and
// mapped.

import ./entry { Entry, Measurement, ground_of, pairs_in }
import ./estimate { Estimate }
import ./fill { Source, name_of, nearest_first, only_appends }
import ./mappings { MappedPatch, Mapping, SquareMetres }
import ./patches { Ground, Patch, Piece }
import ./regions { region_of }
import ./season { Season }
import ./sheet { Nests }
import ./tally { Tally }

// A patch is taken to stray from the colony's density by at least this share.
const least_spread = 0.25

// Each mapped patch that's wholly unknown takes the nearest mapping that can fill it. `named` are
// this season's patches.
pub fn fill_from_area(
  edit tally: Tally,
  season: Season,
  mappings: [Mapping],
  sources: [Source],
  named: [Patch],
) {
  claim only_appends(old tally, tally)
  claim every at in (old tally).entries.size..tally.entries.size {
    is_mapped(tally.entries[at], tally.ground, mappings)
      and was_not_empty(tally.entries[at], season, sources)
  }

  for mapping in mappings.sorted_by(one => nearest_first(one.season, season)) {
    invariant only_appends(old tally, tally)
    invariant every at in (old tally).entries.size..tally.entries.size {
      is_mapped(tally.entries[at], tally.ground, mappings)
        and was_not_empty(tally.entries[at], season, sources)
    }

    prove any other in mappings { identical(other, mapping) }
    open =
      tally.unknown().difference(empty_within((mapping.season - season).abs(), season, sources))
    gaps = mapping.patches.values().filter(patch => open.has_all(patch.ground))
    if gaps.is_empty() { continue }
    found = Frozen.of(find_density(tally, mapping) else continue)
    for gap in gaps {
      invariant only_appends(old tally, tally)
      invariant every at in (old tally).entries.size..tally.entries.size {
        is_mapped(tally.entries[at], tally.ground, mappings)
          and was_not_empty(tally.entries[at], season, sources)
      }

      estimate = found.value.estimate(gap.area) else continue
      from = Measurement { season: mapping.season, area: gap.area, density: found }
      name = name_of(gap.ground, named)
      entry = Entry { name, ground: gap.ground, estimate, basis: :filled(:from_area(from)) }
      prove is_mapped(entry, tally.ground, mappings)
      prove was_not_empty(entry, season, sources)
      _ = tally.add(entry)
    }
  }
}

// Whether an entry is marked as from area, and is for a patch on the colony's ground, with the area
// that the mapping gives it, at the density that it states.
pub spec fn is_mapped(entry: Entry, colony: Ground, mappings: [Mapping]) -> Bool {
  entry.basis is :filled(:from_area(from))
    and colony.has_all(entry.ground)
    and from.density.value.gives(from.area, entry.estimate.pairs)
    and any mapping in mappings {
      mapping.season == from.season and any _, patch in mapping.patches {
        identical(patch.ground, entry.ground) and patch.area == from.area
      }
    }
}

// The harm of an old map: pairs on ground that the team has since found empty.
pub spec fn was_not_empty(entry: Entry, season: Season, sources: [Source]) -> Bool {
  entry.basis is :filled(:from_area(from)) and every source in sources {
    apart(source.season, season) > apart(from.season, season)
      or not source.empty.value.has_any(entry.ground)
  }
}

spec fn apart(a: Season, b: Season) -> Int { max(a - b, b - a) }

// The ground that was counted as empty at most this many years before or after `season`.
fn empty_within(years: Int, season: Season, sources: [Source]) -> Ground {
  claim every source in sources {
    apart(source.season, season) > years or result.has_all(source.empty.value)
  }

  var empty = Set<Piece>()
  for source in sources {
    if (source.season - season).abs() <= years { empty.add_all(source.empty.value) }
  }

  empty
}

// ## The density

// Counts and mapped patches that cover the very same ground.
type Group { pairs: Size, area: Size }

pub data Density {
  pairs: Size,
  area: Size,
  groups: Size,
  spread: F64,      // how far one group strays from the density, as a share of it
  counted: Ground,  // the groups' ground
} where pairs > 0 and area > 0 and groups >= 2

// This is none with fewer than two groups, or no pairs in them.
fn find_density(tally: Tally, mapping: Mapping) -> Density? {
  (groups, counted) = find_groups(tally.adjusted(), mapping.patches.values())
  all = Group { pairs: groups.sum(group => group.pairs), area: groups.sum(group => group.area) }
  if groups.size < 2 or all.pairs == 0 { return none }
  Density {
    pairs: all.pairs,
    area: all.area,
    groups: groups.size,
    spread: find_spread(groups, all),
    counted,
  }
}

// Returns the smallest groups, and all of their ground.
fn find_groups(counts: [Entry], mapped: [MappedPatch]) -> (List<Group>, Ground) {
  numbers = regions.number(counts.map(entry => entry.ground) + mapped.map(patch => patch.ground))
  mapped_in = mapped.group_by(patch => region_of(patch.ground, numbers))
  var groups = List<Group>(), counted = Set<Piece>()
  for region, entries in counts.group_by(entry => region_of(entry.ground, numbers)) {
    patches = mapped_in.get(region) else continue
    ground = ground_of(entries)
    if ground != Set.of(patches.flat_map(patch => patch.ground.keys())) { continue }
    groups.push(Group {
      pairs: pairs_in(entries).pairs,
      area: patches.sum(patch => Int(patch.area)),
    })

    counted.add_all(ground)
  }

  (groups, counted)
}

fn Group.density(self) -> F64 { F64(@pairs) / F64(@area) }

fn find_spread(groups: [Group], all: Group) -> F64 {
  scatter = groups.sum(group => F64(group.area) * (group.density() / all.density() - 1.0).powi(2))
  variance = scatter / F64(all.area) * F64(groups.size) / F64(groups.size - 1)
  max(variance.sqrt(), least_spread)
}

// The pairs on some ground that wasn't counted. This is none if it's more than any count could be.
fn Density.estimate(self, area: SquareMetres) -> Estimate? {
  claim (result is none) == (2 * area * @pairs >= (2 * 100_000_000 + 1) * @area)
  claim if result is some(found) { @gives(area, found.pairs) }

  nearest = try Nests.of(try area.mul_div(@pairs, @area, :half_up))
  pairs = max(nearest, 1)
  error = @spread * F64(pairs)

  // The patch strays from the density by itself, but an error in the density is in every estimate.
  Estimate { pairs, own_variance: error.powi(2), shared_error: error / F64(@groups).sqrt() }
}

// Whether `pairs` is the area times the density, to the nearest pair, halves up, and at least 1.
pub spec fn Density.gives(self, area: Int, pairs: Int) -> Bool {
  pairs >= 1
    and 2 * area * @pairs < (2 * pairs + 1) * @area
    and (pairs == 1 or 2 * area * @pairs >= (2 * pairs - 1) * @area)
}
