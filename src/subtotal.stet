// Adds up the pairs on some chosen patches. It only reads the census, so it can't change a total.

import ./census { Year }
import ./entry { Entry, is_among }
import ./patches { Atlas, Ground, Patch, Piece }
import ./season { Season }
import ./survey { Survey }
import ./tally { Tally, is_taken_or_refused }

// A season has a tally if any of the patches had ground in it. That's the tally's ground.
pub data Subtotal { names: List<Text>, tallies: Map<Season, Tally> }

pub fn find_subtotal(names: [Text], atlas: Atlas, years: [Year]) -> Subtotal {
  var tallies = Map<Season, Tally>()
  for year in years {
    named = names.filter_map(name => atlas.follow(name, year.season))
    if not named.is_empty() { tallies[year.season] = add_up(named, year) }
  }

  Subtotal { names, tallies }
}

// The patches may share ground, and then the tally has only the first figure that's offered for it.
// The total's figures come again at the end, to stand in for any count that's lost that way.
fn add_up(named: [Patch], year: Year) -> Tally {
  // It's only complete if it covers all of the patches' ground.
  claim every piece: Piece {
    result.ground.has(piece) == named.any(patch => patch.ground.has(piece))
  }

  // No pairs come from other ground, and an estimate can't pass as a count.
  claim every entry in result.entries {
    any patch in named {
      is_own(entry, patch, year) or is_inside(entry, patch.ground, year.tally)
    }
  }

  // A patch that shares no ground with the others gives all that it should.
  claim every patch in named {
    not is_apart(patch, named) or has_share(result.entries, patch, year)
  }

  var ground = Set<Piece>()
  for patch in named { ground.add_all(patch.ground) }
  given = named.flat_map(patch => given_by(patch, year))
  spare = named.flat_map(patch => year.tally.inside(patch.ground))
  ranked = by_rank(given, year.surveys)

  prove every entry in ranked {
    any patch in named { is_given(entry, patch, year) }
  }

  prove every patch in named { has_share(given, patch, year) }
  spec first = ranked
  spec last = spare
  tally = Tally.of(ground, ranked + spare)
  prove every patch in named {
    not is_apart(patch, named) or has_share(tally.entries, patch, year)
  } by {
    share_is_kept(patch, named, year, first, last, tally.entries)
  }

  tally
}

// A figure can only give way to one that overlaps it, which has to be from the same patch.
proof fn share_is_kept(
  patch: Patch,
  named: [Patch],
  year: Year,
  ranked: [Entry],
  spare: [Entry],
  taken: [Entry],
) {
  require every entry in ranked {
    any other in named { is_given(entry, other, year) }
  }

  require has_share(ranked, patch, year)
  require every at in 0..(ranked + spare).size { is_taken_or_refused(ranked + spare, at, taken) }
  claim not is_apart(patch, named) or has_share(taken, patch, year)

  if is_apart(patch, named) {
    prove every at in 0..ranked.size {
      not is_given(ranked[at], patch, year)
        or is_among(ranked[at], taken)
        or any earlier in ranked[..at] {
          is_among(earlier, taken)
            and earlier.ground.has_any(ranked[at].ground)
            and is_given(earlier, patch, year)
        }
    } by {
      prove is_taken_or_refused(ranked + spare, at, taken)
    }
  }
}

spec fn is_given(entry: Entry, patch: Patch, year: Year) -> Bool {
  if is_counted(patch, year) {
    is_own(entry, patch, year)
  } else {
    is_inside(entry, patch.ground, year.tally)
  }
}

spec fn is_counted(patch: Patch, year: Year) -> Bool {
  any found in year.surveys { found.patch == patch and found.at_peak is not none }
}

spec fn is_own(entry: Entry, patch: Patch, year: Year) -> Bool {
  any found in year.surveys {
    found.patch == patch and found.at_peak is not none and survey.stands_for(entry, found)
  }
}

spec fn is_inside(entry: Entry, ground: Ground, total: Tally) -> Bool {
  is_among(entry, total.entries) and ground.has_all(entry.ground)
}

spec fn is_apart(patch: Patch, named: [Patch]) -> Bool {
  every other in named {
    identical(other, patch) or not other.ground.has_any(patch.ground)
  }
}

// Whether the figures have the patch's adjusted count, or without one, all the total's inside it.
spec fn has_share(figures: [Entry], patch: Patch, year: Year) -> Bool {
  if is_counted(patch, year) {
    return any entry in figures { is_own(entry, patch, year) }
  }

  every entry in year.tally.entries {
    not patch.ground.has_all(entry.ground) or entry.ground.is_empty() or is_among(entry, figures)
  }
}

// Puts the adjusted counts first, in the order that a total takes them. The other figures are all
// the total's, so they can't overlap each other.
fn by_rank(figures: [Entry], surveys: [Survey]) -> List<Entry> {
  claim every entry in result { is_among(entry, figures) }
  claim every entry in figures { is_among(entry, result) }

  ranks = Map.of(surveys, found => (found.patch.name, found.rank()))
  adjusted = figures.filter(entry => entry.basis is :adjusted(_))
  others = figures.filter(entry => entry.basis is not :adjusted(_))
  adjusted.sorted_by(entry => ranks[entry.name]) + others
}

// A patch gives its own adjusted count, even if the total left that out.
fn given_by(patch: Patch, year: Year) -> List<Entry> {
  claim has_share(result, patch, year)
  claim every entry in result { is_given(entry, patch, year) }

  own = year.surveys.first_where(found => found.patch == patch and found.at_peak is not none)
  if own?.entry() is some(entry) { [entry] } else { year.tally.inside(patch.ground) }
}
