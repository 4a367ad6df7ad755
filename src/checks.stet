// The checks of the reference plots, as the team recorded them.

import time
import unicode
import ./season { Calendar, Season }
import ./sheet { Nests }

pub data Check { season: Season, plot: Text, date: time.Date, nests: Nests }

pub fn read_checks(text: Str, calendar: Calendar) -> List<Check> {
  var checks = List<Check>(), taken = Set<(Text, time.Date)>()
  for row in sheet.rows(text, ["date", "plot", "nests"]) {
    date = row.date()
    plot = row.name("plot")
    if not taken.add((unicode.name_key(plot), date)) {
      fail row.mistake("\"{plot}\" already has a check on {date}")
    }

    checks.push(Check { season: calendar.season_of(date), plot, date, nests: row.nests() })
  }

  checks
}

// Each list is one plot's checks in one season, in order of date.
pub fn by_plot(checks: [Check]) -> List<List<Check>> {
  checks
    .group_by(check => (check.season, unicode.name_key(check.plot)))
    .map((_, own) => own.sorted_by(check => check.date))
}

pub type Finding =
  | doubtful(before: Nests, after: Nests)  // It's out of line with these neighbours.

// A check that the report lists.
pub data Remark { check: Check, finding: Finding }

pub fn find_remarks(checks: [Check]) -> List<Remark> {
  var remarks = List<Remark>()
  for own in by_plot(checks) {
    for at in 1..own.size - 1 {
      (before, after) = (own[at - 1].nests, own[at + 1].nests)
      if is_doubtful(before, own[at].nests, after) {
        remarks.push(Remark { check: own[at], finding: :doubtful(before, after) })
      }
    }
  }

  remarks.sorted_by(remark => (remark.check.date, unicode.name_key(remark.check.plot)))
}

fn is_doubtful(before: Nests, nests: Nests, after: Nests) -> Bool {
  (is_far_above(nests, before) and is_far_above(nests, after))
    or (is_far_above(before, nests) and is_far_above(after, nests))
}

// That's by more than a quarter of the lower figure, and by at least 5 nests.
fn is_far_above(high: Nests, low: Nests) -> Bool { 4 * (high - low) > low and high - low >= 5 }
