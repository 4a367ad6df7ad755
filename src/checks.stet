// The checks of the reference plots, as the team recorded them.

import time
import unicode
import ./season { Calendar, Season }
import ./sheet { Nests }

pub data Check {
  season: Season,
  plot: Text,
  date: time.Date,
  nests: Nests,
  reject_reason: Text? = none,  // A rejected check is listed, but plays no part in any figure.
}

pub fn read_checks(text: Str, calendar: Calendar) -> List<Check> {
  var checks = List<Check>(), taken = Set<(Text, time.Date)>()
  for row in sheet.rows(text, ["date", "plot", "nests"], ["reject_reason"]) {
    date = row.date()
    plot = row.name("plot")
    reject_reason = row.reject_reason()
    if reject_reason is none and not taken.add((unicode.name_key(plot), date)) {
      fail row.mistake("\"{plot}\" already has a check on {date}")
    }

    season = calendar.season_of(date)
    checks.push(Check { season, plot, date, nests: row.nests(), reject_reason })
  }

  checks
}

// Each list is one plot's checks in one season, in order of date, without the rejected ones.
pub fn by_plot(checks: [Check]) -> List<List<Check>> {
  claim every own in result {
    every check in own { check.reject_reason is none }
  }

  checks
    .filter(check => check.reject_reason is none)
    .group_by(check => (check.season, unicode.name_key(check.plot)))
    .map((_, own) => own.sorted_by(check => check.date))
}

pub type Finding =
  | doubtful(before: Nests, after: Nests)  // It's out of line with these neighbours.
  | rejected(Text)

// A check that the report lists.
pub data Remark { check: Check, finding: Finding }

// Returns them by date, plot and nests. Any tie is broken too, so the rows' order doesn't matter.
pub fn find_remarks(checks: [Check]) -> List<Remark> {
  // No rejected check goes unlisted.
  claim every check in checks {
    if check.reject_reason is some(reason) {
      any remark in result {
        remark.check == check and remark.finding == :rejected(reason)
      }
    }
  }

  var remarks = List<Remark>()
  for own in by_plot(checks) {
    for at in 1..own.size - 1 {
      (before, after) = (own[at - 1].nests, own[at + 1].nests)
      if is_doubtful(before, own[at].nests, after) {
        remarks.push(Remark { check: own[at], finding: :doubtful(before, after) })
      }
    }
  }

  for check in checks {
    if check.reject_reason is some(reason) {
      remarks.push(Remark { check, finding: :rejected(reason) })
    }
  }

  remarks.sorted_by(remark => {
    check = remark.check
    (
      check.date,
      unicode.name_key(check.plot),
      check.nests,
      "{check.reject_reason else ""}",
      "{check.plot}",
    )
  })
}

fn is_doubtful(before: Nests, nests: Nests, after: Nests) -> Bool {
  (is_far_above(nests, before) and is_far_above(nests, after))
    or (is_far_above(before, nests) and is_far_above(after, nests))
}

// That's by more than a quarter of the lower figure, and by at least 5 nests.
fn is_far_above(high: Nests, low: Nests) -> Bool { 4 * (high - low) > low and high - low >= 5 }
