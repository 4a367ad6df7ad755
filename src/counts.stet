// The raw nest counts, as the team recorded them.

import time
import ./patches { Atlas, Patch }
import ./season { Calendar, Season }
import ./sheet { Mistake, Nests }

pub data Count {
  season: Season,
  patch: Patch,
  date: time.Date,
  nests: Nests,
  reject_reason: Text? = none,  // A rejected count is shown, but plays no part in any estimate.
}

pub fn read_counts(text: Str, atlas: Atlas, calendar: Calendar) -> List<Count> {
  var counts = List<Count>()
  for row in sheet.rows(text, ["date", "patch", "nests"], ["reject_reason"]) {
    date = row.date()
    name = row.name("patch")
    season = calendar.season_of(date)
    patch = atlas.find(name, season)
      else fail row.mistake("the patches file has no \"{name}\" in {calendar.label(season)}")
    reason = row.text("reject_reason")
    reject_reason: Text? = if reason.is_empty() { none } else { reason }
    counts.push(Count { season, patch, date, nests: row.nests(), reject_reason })
  }

  if counts.is_empty() { fail Mistake { line: 1, message: "there are no counts" } }

  counts
}
