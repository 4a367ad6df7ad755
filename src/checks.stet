// The checks of the reference plots, as the team recorded them.

import time
import unicode
import ./season { Calendar, Season }
import ./sheet { Nests }

pub data Check { season: Season, plot: Text, date: time.Date, nests: Nests }

pub fn read_checks(text: Str, calendar: Calendar) -> List<Check> {
  var checks = List<Check>(), taken = Set<(Text, time.Date)>()
  for row in sheet.rows(text, ["date", "plot", "nests"]) {
    date = row.date()
    plot = row.name("plot")
    if not taken.add((unicode.name_key(plot), date)) {
      fail row.mistake("\"{plot}\" already has a check on {date}")
    }

    checks.push(Check { season: calendar.season_of(date), plot, date, nests: row.nests() })
  }

  checks
}

// Each list is one plot's checks in one season, in order of date.
pub fn by_plot(checks: [Check]) -> List<List<Check>> {
  checks
    .group_by(check => (check.season, unicode.name_key(check.plot)))
    .map((_, own) => own.sorted_by(check => check.date))
}
