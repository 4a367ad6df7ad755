// Works out everything that the report says.

import ./compare { Match }
import ./counts { Count }
import ./disputes
import ./entry { Entry, ground_of, holds, is_among }
import ./fill { Source }
import ./mappings { Mapping }
import ./patches { Area, Atlas, Ground, Piece }
import ./plots { Peak, Timing }
import ./recount { Recount }
import ./season { Calendar, Season }
import ./survey { Percent, Survey }
import ./tally { Tally }

pub data Settings {
  calendar: Calendar = Calendar {},
  count_error: Percent = 5,
  tolerance: Percent = 10,
  baseline: Season? = none,  // Without one, each season is compared with the one before.
}

pub data Year {
  season: Season,
  peak: Peak?,
  surveys: List<Survey>,
  tally: Tally,
  recounts: List<Recount>,
  disputed: Ground,  // A count that has any of this ground is disputed.
  unknown: List<Area>,
}

pub fn Year.disputes_a_count_in(self, tally: Tally) -> Bool {
  tally.entries.any(entry => entry.basis is not :filled(_) and @disputed.has_any(entry.ground))
}

// In each match, "ours" is the earlier season.
pub data Comparison {
  earlier: Season,
  later: Season,
  matches: List<Match>,
  left_out: List<Area>,
  disputed: Ground,  // in either season
}

// Both sides of a match have the same ground, so either will do.
pub fn Comparison.is_disputed(self, one: Match) -> Bool {
  one.ours.any(entry => @disputed.has_any(entry.ground))
}

// There's a year for each season that has a count, oldest first.
pub data Census { settings: Settings, years: List<Year>, comparisons: List<Comparison> }

// Whether one of `year`'s figures is an estimate that's taken from a disputed count. The counts
// that only set the trend are left aside, but not those that set the density.
pub fn Census.is_disputed(self, entry: Entry, year: Year) -> Bool {
  :filled(method) = entry.basis else return false
  match method {
    :from_counts(from) => {
      year.disputed.has_any(from.subtracted)
        or @years.any(
          source => source.season == from.season and source.disputed.has_any(from.scaled)
        )
    }
    :from_area(from) => year.disputed.has_any(from.density.counted)
  }
}

// A season as its own counts leave it, before its gaps are filled from the others.
data Fieldwork { season: Season, surveys: List<Survey>, tally: Tally }

pub fn take_census(
  atlas: Atlas,
  counts: [Count],
  timings: Map<Season, Timing>,
  mappings: [Mapping],
  settings: Settings,
) -> Census {
  // Every count is under its own season and patch, once, and nothing else is there.
  claim result.years.all_distinct(year => year.season)
  claim every count in counts {
    any year in result.years { year.season == count.season }
  }

  claim every year in result.years { are_filed(in_season(counts, year.season), year.surveys) }

  // Each count is scaled by its own season's plots.
  claim every year in result.years { are_scaled(year.surveys, timings.get(year.season)) }

  // A total has each good count on its own ground, and says what ground it lacks.
  claim every year in result.years { is_added_up(year, atlas) }

  // The recounts are the ones that are due, so a total can't pass as final while a count belies it.
  claim every year in result.years { is_checked(year, settings.tolerance) }

  // A comparison lines up the counts of the two seasons that it names.
  claim every comparison in result.comparisons { is_among_years(comparison, result.years) }

  seasons = count_seasons(atlas, counts, timings, settings.count_error)
  sources = seasons.map(work => Source {
    season: work.season,
    tally: Frozen.of(work.tally),
    empty: Frozen.of(survey.empty_ground(work.surveys)),
  })

  var years = List<Year>()
  for work in take seasons {
    invariant every year in years {
      is_added_up(year, atlas) and is_checked(year, settings.tolerance)
    }

    peak = timings.get(work.season)?.peak
    years.push(complete_year(work, peak, sources, mappings, atlas, settings.tolerance))
  }

  comparisons = compare_all(years, settings.baseline, atlas)
  Census { settings, years, comparisons }
}

spec fn in_season(counts: [Count], season: Season) -> [Count] {
  counts.filter(count => count.season == season)
}

// Whether each patch that was counted has one survey, which holds just that patch's counts.
spec fn are_filed(counts: [Count], surveys: [Survey]) -> Bool {
  surveys.all_distinct(found => found.patch.name)
    and (every count in counts {
      any found in surveys { found.patch.name == count.patch.name }
    })
    and every found in surveys { holds_own_counts(found, counts) }
}

spec fn holds_own_counts(found: Survey, counts: [Count]) -> Bool {
  own = counts.filter(count => count.patch.name == found.patch.name)
  is_permutation(found.readings.map(reading => reading.count), own)
    and found.readings.size > 0
    and identical(found.patch, found.readings[0].count.patch)
}

spec fn are_scaled(surveys: [Survey], timing: Timing?) -> Bool {
  every found in surveys {
    every reading in found.readings { survey.is_scaled(reading.count, reading.adjustment, timing) }
  }
}

spec fn is_tallied(work: Fieldwork, atlas: Atlas) -> Bool {
  is_colony(work.tally, work.season, atlas) and has_every_count(work.tally, work.surveys)
}

spec fn is_colony(tally: Tally, season: Season, atlas: Atlas) -> Bool {
  every piece: Piece { tally.ground.has(piece) == atlas.has_ground(piece, season) }
}

// Whether each figure is a patch's own or is marked as an estimate, and no count is needlessly left
// out.
spec fn has_every_count(tally: Tally, surveys: [Survey]) -> Bool {
  (every entry in tally.entries {
    entry.basis is :filled(_) or any found in surveys { survey.stands_for(entry, found) }
  }) and every found in surveys { survey.is_accounted_for(found, tally.entries) }
}

spec fn is_added_up(year: Year, atlas: Atlas) -> Bool {
  is_colony(year.tally, year.season, atlas)
    and has_every_count(year.tally, year.surveys)
    and every piece: Piece {
      year.unknown.count(area => area.ground.has(piece))
        == Int(year.tally.ground.has(piece) and not holds(year.tally.entries, piece))
    }
}

spec fn is_checked(year: Year, tolerance: Percent) -> Bool {
  recount.are_exact(year.recounts, year.surveys, year.tally, tolerance)
    and not recount.is_misleading(year.tally, year.surveys, year.recounts, tolerance)
}

// Fills in the gaps from the other seasons, and what's left from the `mappings`. Only then can the
// total be checked.
fn complete_year(
  take work: Fieldwork,
  peak: Peak?,
  sources: [Source],
  mappings: [Mapping],
  atlas: Atlas,
  tolerance: Percent,
) -> Year {
  claim result.season == old work.season and identical(result.surveys, old work.surveys)
  proved require is_tallied(work, atlas)
  claim is_added_up(result, atlas) and is_checked(result, tolerance)

  var tally = copy work.tally
  named = atlas.patches(work.season)
  fill.fill_gaps(edit tally, work.season, sources, mappings, named)
  recounts = recount.find_recounts(work.surveys, tally, tolerance)
  proof recount.never_misleads(tally, work.surveys, recounts, tolerance)
  prove has_every_count(tally, work.surveys)
  unknown = patches.name_areas(tally.unknown(), named)
  disputed = disputes.disputed_ground(work.surveys, recounts)
  Year { season: work.season, peak, surveys: work.surveys, tally, recounts, disputed, unknown }
}

fn compare_all(years: [Year], baseline: Season?, atlas: Atlas) -> List<Comparison> {
  claim every comparison in result { is_among_years(comparison, years) }

  var comparisons = List<Comparison>()
  for (earlier, later) in pairs_to_compare(years, baseline) {
    comparisons.push(compare_years(years[earlier], years[later], atlas))
  }

  comparisons
}

spec fn is_among_years(comparison: Comparison, years: [Year]) -> Bool {
  any earlier in years {
    any later in years { compares(comparison, earlier, later) }
  }
}

spec fn compares(comparison: Comparison, earlier: Year, later: Year) -> Bool {
  comparison.earlier == earlier.season
    and comparison.later == later.season
    and compare.line_up(comparison.matches, earlier.tally, later.tally)
    and every one in comparison.matches {
      are_own(one.ours, earlier) and are_own(one.theirs, later)
    }
}

spec fn are_own(entries: [Entry], year: Year) -> Bool {
  every entry in entries {
    is_among(entry, year.tally.entries)
      or any found in year.surveys { survey.stands_for(entry, found) }
  }
}

// Returns positions in `years`, with the earlier first.
fn pairs_to_compare(years: [Year], baseline: Season?) -> List<(Int, Int)> {
  base = baseline.map(season => {
    years.find_where(year => year.season == season) else panic("main checks the baseline")
  })

  var pairs = List<(Int, Int)>()
  for at in 0..years.size {
    other = base else at - 1
    if other >= 0 and other != at { pairs.push((min(at, other), max(at, other))) }
  }

  pairs
}

fn compare_years(earlier: Year, later: Year, atlas: Atlas) -> Comparison {
  claim compares(result, earlier, later)

  of_totals = compare.equivalent_ground(earlier.tally, later.tally)
  taken = ground_of(of_totals.flat_map(one => one.ours))
  of_the_rest =
    compare.match_overlapping(counted_outside(taken, earlier), counted_outside(taken, later))
  prove every one in of_totals {
    every entry in one.ours { taken.has_all(entry.ground) }
  }

  prove every one in of_the_rest {
    every entry in one.ours { not taken.has_any(entry.ground) }
  }

  prove every piece: Piece {
    of_totals.count(one => holds(one.ours, piece)) == 0
      or of_the_rest.count(one => holds(one.ours, piece)) == 0
  }

  matches = of_totals + of_the_rest
  matched = ground_of(matches.flat_map(one => one.ours))
  left_out = patches.name_areas(later.tally.ground.difference(matched), atlas.patches(later.season))
  disputed = earlier.disputed.union(later.disputed)
  Comparison { earlier: earlier.season, later: later.season, matches, left_out, disputed }
}

// A season's adjusted counts that have none of this ground, whether or not they're in its total.
fn counted_outside(ground: Ground, year: Year) -> List<Entry> {
  claim are_own(result, year)
  claim every entry in result { not ground.has_any(entry.ground) }

  survey.entries_by_rank(
    year.surveys.filter(
      found => found.at_peak is not none and not ground.has_any(found.patch.ground)
    )
  )
}

fn count_seasons(
  atlas: Atlas,
  counts: [Count],
  timings: Map<Season, Timing>,
  count_error: Percent,
) -> List<Fieldwork> {
  claim result.all_distinct(work => work.season)
  claim every count in counts {
    any work in result { work.season == count.season }
  }

  claim every work in result { are_filed(in_season(counts, work.season), work.surveys) }
  claim every work in result { are_scaled(work.surveys, timings.get(work.season)) }
  claim every work in result { is_tallied(work, atlas) }

  groups = counts.group_by(count => count.season).entry_list()
  var seasons = List<Fieldwork>()
  for at, group in groups {
    invariant seasons.size == at
    invariant every done in 0..at {
      seasons[done].season == groups[done].key
        and are_filed(groups[done].value, seasons[done].surveys)
    }

    surveys = survey_patches(group.value, timings.get(group.key), count_error)
    tally = survey.tally_surveys(atlas.colony(group.key), surveys)
    seasons.push(Fieldwork { season: group.key, surveys, tally })
  }

  seasons.sort_by(work => work.season)
  seasons
}

fn survey_patches(counts: [Count], timing: Timing?, count_error: Percent) -> List<Survey> {
  claim are_filed(counts, result)
  claim are_scaled(result, timing)

  in_order = counts.sorted_by(count => (count.patch.name[..], count.date))
  prove is_permutation(in_order, counts)
  groups = in_order.group_by(count => count.patch.name).entry_list()
  prove groups.all_distinct(group => group.key)
  prove every count in counts {
    any group in groups { group.key == count.patch.name }
  }

  var surveys = List<Survey>()
  for at, group in groups {
    invariant surveys.size == at
    invariant every done in 0..at {
      surveys[done].patch.name == groups[done].key and holds_own_counts(surveys[done], counts)
    }

    prove identical(group.value, in_order.filter(count => count.patch.name == group.key))
    proof permutation_filter(in_order, counts, count => count.patch.name == group.key)
    found = survey.survey_patch(group.value[0].patch, group.value, timing, count_error)
    prove found.patch.name == group.key
    prove identical(found.readings.map(reading => reading.count), group.value)
    prove holds_own_counts(found, counts)
    surveys.push(found)
  }

  surveys
}
