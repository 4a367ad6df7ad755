// Works out everything that the report says.

import ./counts { Count }
import ./patches { Area, Atlas }
import ./plots { Peak, Timing }
import ./recount { Recount }
import ./season { Calendar, Season }
import ./survey { Percent, Survey }
import ./tally { Tally }

pub data Settings {
  calendar: Calendar = Calendar {},
  count_error: Percent = 5,
  tolerance: Percent = 10,
}

pub data Year {
  season: Season,
  peak: Peak?,
  surveys: List<Survey>,
  tally: Tally,
  recounts: List<Recount>,
  unknown: List<Area> = [],
}

// There's a year for each season that has a count, oldest first.
pub data Census { settings: Settings, years: List<Year> }

pub fn take_census(
  atlas: Atlas,
  counts: [Count],
  timings: Map<Season, Timing>,
  settings: Settings,
) -> Census {
  var years = counts.group_by(count => count.season).map((season, its_counts) => {
    count_year(season, atlas, its_counts, timings.get(season), settings)
  })

  years.sort_by(year => year.season)

  for edit year in years {
    year.unknown = patches.name_areas(year.tally.unknown(), atlas.patches(year.season))
  }

  Census { settings, years }
}

fn count_year(
  season: Season,
  atlas: Atlas,
  counts: [Count],
  timing: Timing?,
  settings: Settings,
) -> Year {
  in_order = counts.sorted_by(count => (count.patch.name[..], count.date))
  surveys = in_order.group_by(count => count.patch.name).map((_, repeats) => {
    survey.survey_patch(repeats[0].patch, repeats, timing, settings.count_error)
  })

  tally = survey.tally_surveys(atlas.colony(season), surveys)
  recounts = recount.find_recounts(surveys, settings.tolerance)
  Year { season, peak: timing?.peak, surveys, tally, recounts }
}
