// Works out everything that the report says.

import ./compare { Match }
import ./counts { Count }
import ./fill { Source }
import ./patches { Area, Atlas }
import ./plots { Peak, Timing }
import ./recount { Recount }
import ./season { Calendar, Season }
import ./survey { Percent, Survey }
import ./tally { Tally }

pub data Settings {
  calendar: Calendar = Calendar {},
  count_error: Percent = 5,
  tolerance: Percent = 10,
  baseline: Season? = none,  // Without one, each season is compared with the one before.
}

pub data Year {
  season: Season,
  peak: Peak?,
  surveys: List<Survey>,
  tally: Tally,
  recounts: List<Recount>,
  unknown: List<Area>,
}

// In each match, "ours" is the earlier season.
pub data Comparison { earlier: Season, later: Season, matches: List<Match>, left_out: List<Area> }

// There's a year for each season that has a count, oldest first.
pub data Census { settings: Settings, years: List<Year>, comparisons: List<Comparison> }

// A season as its own counts leave it, before its gaps are filled from the others.
data Fieldwork { season: Season, surveys: List<Survey>, tally: Tally }

pub fn take_census(
  atlas: Atlas,
  counts: [Count],
  timings: Map<Season, Timing>,
  settings: Settings,
) -> Census {
  var seasons = counts.group_by(count => count.season).map((season, its_counts) => {
    count_season(season, atlas, its_counts, timings.get(season), settings.count_error)
  })

  seasons.sort_by(work => work.season)
  tallies = seasons.map(work => (work.season, work.tally))

  var years = List<Year>()
  for work in take seasons {
    peak = timings.get(work.season)?.peak
    years.push(complete_year(work, peak, tallies, atlas, settings.tolerance))
  }

  comparisons = pairs_to_compare(years, settings.baseline)
    .map(((earlier, later)) => { compare_years(years[earlier], years[later], atlas) })
  Census { settings, years, comparisons }
}

// Fills in the gaps from the other seasons' `tallies`. Only then can the total be checked.
fn complete_year(
  take work: Fieldwork,
  peak: Peak?,
  tallies: [(Season, Tally)],
  atlas: Atlas,
  tolerance: Percent,
) -> Year {
  var sources = List<Source>()
  for other in tallies {
    if other.0 != work.season { sources.push(Source { season: other.0, tally: other.1 }) }
  }

  var tally = take work.tally
  named = atlas.patches(work.season)
  fill.fill_gaps(edit tally, work.season, sources, named)
  recounts = recount.find_recounts(work.surveys, tally, tolerance)
  unknown = patches.name_areas(tally.unknown(), named)
  Year { season: work.season, peak, surveys: work.surveys, tally, recounts, unknown }
}

// Returns positions in `years`, with the earlier first.
fn pairs_to_compare(years: [Year], baseline: Season?) -> List<(Int, Int)> {
  base = baseline.map(season => {
    years.find_where(year => year.season == season) else panic("main checks the baseline")
  })

  var pairs = List<(Int, Int)>()
  for at in 0..years.size {
    other = base else at - 1
    if other >= 0 and other != at { pairs.push((min(at, other), max(at, other))) }
  }

  pairs
}

fn compare_years(earlier: Year, later: Year, atlas: Atlas) -> Comparison {
  matches = compare.matches(compare.blocks(earlier.tally, later.tally))
  matched = compare.ground_of(matches.flat_map(one => one.ours))
  left_out = patches.name_areas(later.tally.colony.difference(matched), atlas.patches(later.season))
  Comparison { earlier: earlier.season, later: later.season, matches, left_out }
}

fn count_season(
  season: Season,
  atlas: Atlas,
  counts: [Count],
  timing: Timing?,
  count_error: Percent,
) -> Fieldwork {
  in_order = counts.sorted_by(count => (count.patch.name[..], count.date))
  surveys = in_order.group_by(count => count.patch.name).map((_, repeats) => {
    survey.survey_patch(repeats[0].patch, repeats, timing, count_error)
  })

  tally = survey.tally_surveys(atlas.colony(season), surveys)
  Fieldwork { season, surveys, tally }
}
