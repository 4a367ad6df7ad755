// Adds up the pairs on some chosen patches. It only reads the census, so it can't change a total.

import ./census { Year }
import ./patches { Atlas, Ground, Patch, Piece }
import ./season { Season }
import ./survey { Survey }
import ./tally { Entry, Tally }

// A season has a tally if any of the patches had ground in it. That ground is the tally's `colony`.
pub data Subtotal { names: List<Text>, tallies: Map<Season, Tally> }

pub fn find_subtotal(names: [Text], atlas: Atlas, years: [Year]) -> Subtotal {
  var tallies = Map<Season, Tally>()
  for year in years {
    named = names.filter_map(name => atlas.follow(name, year.season))
    if not named.is_empty() { tallies[year.season] = add_up(named, year) }
  }

  Subtotal { names, tallies }
}

// The patches may share ground, and then the tally has only the first figure that's offered for it.
// The total's figures come again at the end, to stand in for any count that's lost that way.
fn add_up(named: [Patch], year: Year) -> Tally {
  var ground = Set<Piece>()
  for patch in named { ground.add_all(patch.ground) }
  given = named.flat_map(patch => given_by(patch, year))
  spare = named.flat_map(patch => figures_inside(patch.ground, year.tally))
  Tally.of(ground, by_rank(given, year.surveys) + spare)
}

// Puts the adjusted counts first, in the order that a total takes them. The other figures are all
// the total's, so they can't overlap each other.
fn by_rank(figures: [Entry], surveys: [Survey]) -> List<Entry> {
  ranks = Map.of(surveys, found => (found.patch.name, found.rank()))
  adjusted = figures.filter(entry => entry.basis is :adjusted)
  others = figures.filter(entry => entry.basis is not :adjusted)
  adjusted.sorted_by(entry => ranks[entry.name]) + others
}

// A patch gives its own adjusted count, even if the total left that out.
fn given_by(patch: Patch, year: Year) -> List<Entry> {
  own = year.surveys.first_where(found => found.patch == patch and found.estimate is not none)
  if own?.entry() is some(entry) { [entry] } else { figures_inside(patch.ground, year.tally) }
}

fn figures_inside(ground: Ground, total: Tally) -> List<Entry> {
  total.overlapping(ground).filter(entry => ground.has_all(entry.ground))
}
