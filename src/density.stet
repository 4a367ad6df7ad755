// How densely a season's pairs nest on the ground that was both counted and mapped.

import ./entry { Entry, ground_of, pairs_in }
import ./estimate { Estimate }
import ./mappings { MappedPatch, Mapping, SquareMetres }
import ./patches { Ground, Piece }
import ./regions { region_of }
import ./sheet { Nests }
import ./tally { Tally }

// A patch is taken to stray from the colony's density by at least this share.
const least_spread = 0.25

// Counts and mapped patches that cover the very same ground.
type Group { pairs: Size, area: Size }

pub data Density {
  pairs: Size,
  area: Size,
  groups: Size,
  spread: F64,      // how far one group strays from the density, as a share of it
  counted: Ground,  // the groups' ground
} where pairs > 0 and area > 0 and groups >= 2

// This is none with fewer than two groups, or no pairs in them.
pub fn find_density(tally: Tally, mapping: Mapping) -> Density? {
  (groups, counted) = find_groups(tally.adjusted(), mapping.patches.values())
  all = Group { pairs: groups.sum(group => group.pairs), area: groups.sum(group => group.area) }
  if groups.size < 2 or all.pairs == 0 { return none }
  Density {
    pairs: all.pairs,
    area: all.area,
    groups: groups.size,
    spread: find_spread(groups, all),
    counted,
  }
}

// Returns the smallest groups, and all of their ground.
fn find_groups(counts: [Entry], mapped: [MappedPatch]) -> (List<Group>, Ground) {
  numbers = regions.number(counts.map(entry => entry.ground) + mapped.map(patch => patch.ground))
  mapped_in = mapped.group_by(patch => region_of(patch.ground, numbers))
  var groups = List<Group>(), counted = Set<Piece>()
  for region, entries in counts.group_by(entry => region_of(entry.ground, numbers)) {
    patches = mapped_in.get(region) else continue
    ground = ground_of(entries)
    if ground != Set.of(patches.flat_map(patch => patch.ground.keys())) { continue }
    groups.push(Group {
      pairs: pairs_in(entries).pairs,
      area: patches.sum(patch => Int(patch.area)),
    })

    counted.add_all(ground)
  }

  (groups, counted)
}

fn Group.density(self) -> F64 { F64(@pairs) / F64(@area) }

fn find_spread(groups: [Group], all: Group) -> F64 {
  scatter = groups.sum(group => F64(group.area) * (group.density() / all.density() - 1.0).powi(2))
  variance = scatter / F64(all.area) * F64(groups.size) / F64(groups.size - 1)
  max(variance.sqrt(), least_spread)
}

// The pairs on some ground that wasn't counted. This is none if it's more than any count could be.
pub fn Density.estimate(self, area: SquareMetres) -> Estimate? {
  claim (result is none) == (2 * area * @pairs >= (2 * 100_000_000 + 1) * @area)
  claim if result is some(found) { @gives(area, found.pairs) }

  nearest = try Nests.of(try area.mul_div(@pairs, @area, :half_up))
  pairs = max(nearest, 1)
  error = @spread * F64(pairs)

  // The patch strays from the density by itself, but an error in the density is in every estimate.
  Estimate { pairs, own_variance: error.powi(2), shared_error: error / F64(@groups).sqrt() }
}

// Whether `pairs` is the area times the density, to the nearest pair, halves up, and at least 1.
pub spec fn Density.gives(self, area: Int, pairs: Int) -> Bool {
  pairs >= 1
    and 2 * area * @pairs < (2 * pairs + 1) * @area
    and (pairs == 1 or 2 * area * @pairs >= (2 * pairs - 1) * @area)
}
