// Works out everything that the report says.

import ./compare { Match }
import ./counts { Count }
import ./fill { Source }
import ./patches { Area, Atlas }
import ./plots { Peak, Timing }
import ./recount { Recount }
import ./season { Calendar, Season }
import ./survey { Percent, Survey }
import ./tally { Tally }

pub data Settings {
  calendar: Calendar = Calendar {},
  count_error: Percent = 5,
  tolerance: Percent = 10,
  baseline: Season? = none,  // Without one, each season is compared with the one before.
}

pub data Year {
  season: Season,
  peak: Peak?,
  surveys: List<Survey>,
  tally: Tally,
  recounts: List<Recount>,
  unknown: List<Area> = [],
}

// In each match, "ours" is the earlier season.
pub data Comparison { earlier: Season, later: Season, matches: List<Match>, left_out: List<Area> }

// There's a year for each season that has a count, oldest first.
pub data Census { settings: Settings, years: List<Year>, comparisons: List<Comparison> }

pub fn take_census(
  atlas: Atlas,
  counts: [Count],
  timings: Map<Season, Timing>,
  settings: Settings,
) -> Census {
  var years = counts.group_by(count => count.season).map((season, its_counts) => {
    count_year(season, atlas, its_counts, timings.get(season), settings)
  })

  years.sort_by(year => year.season)

  for at in 0..years.size {
    (tally, unknown) = complete_year(years[at], years, atlas)
    years[at].tally = tally
    years[at].unknown = unknown
  }

  comparisons = pairs_to_compare(years, settings.baseline)
    .map(((earlier, later)) => { compare_years(years[earlier], years[later], atlas) })
  Census { settings, years, comparisons }
}

// Returns the year's tally with its gaps filled in, and the ground that's still unknown.
fn complete_year(year: Year, years: [Year], atlas: Atlas) -> (Tally, List<Area>) {
  var sources = List<Source>()
  for other in years {
    if other.season != year.season {
      sources.push(Source { season: other.season, tally: other.tally })
    }
  }

  var tally = copy year.tally
  named = atlas.patches(year.season)
  fill.fill_gaps(edit tally, year.season, sources, named)
  (tally, patches.name_areas(tally.unknown(), named))
}

// Returns positions in `years`, with the earlier first.
fn pairs_to_compare(years: [Year], baseline: Season?) -> List<(Int, Int)> {
  base = baseline.map(season => {
    years.find_where(year => year.season == season) else panic("main checks the baseline")
  })

  var pairs = List<(Int, Int)>()
  for at in 0..years.size {
    other = base else at - 1
    if other >= 0 and other != at { pairs.push((min(at, other), max(at, other))) }
  }

  pairs
}

fn compare_years(earlier: Year, later: Year, atlas: Atlas) -> Comparison {
  matches = compare.matches(compare.blocks(earlier.tally, later.tally))
  matched = compare.ground_of(matches.flat_map(one => one.ours))
  left_out = patches.name_areas(later.tally.colony.difference(matched), atlas.patches(later.season))
  Comparison { earlier: earlier.season, later: later.season, matches, left_out }
}

fn count_year(
  season: Season,
  atlas: Atlas,
  counts: [Count],
  timing: Timing?,
  settings: Settings,
) -> Year {
  in_order = counts.sorted_by(count => (count.patch.name[..], count.date))
  surveys = in_order.group_by(count => count.patch.name).map((_, repeats) => {
    survey.survey_patch(repeats[0].patch, repeats, timing, settings.count_error)
  })

  tally = survey.tally_surveys(atlas.colony(season), surveys)
  recounts = recount.find_recounts(surveys, settings.tolerance)
  Year { season, peak: timing?.peak, surveys, tally, recounts }
}
