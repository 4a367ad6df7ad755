// The raw nest counts, as the team recorded them.

import time
import ./patches { Atlas, Patch }
import ./season { Calendar, Season }
import ./sheet { Mistake, Nests, Row }

pub data Count {
  season: Season,
  patch: Patch,
  date: time.Date,
  nests: Nests,
  reject_reason: Text? = none,  // A rejected count is shown, but plays no part in any estimate.
}

pub fn read_counts(text: Str, atlas: Atlas, calendar: Calendar) -> List<Count> {
  // Each row becomes one count, unless the whole file is refused.
  claim if succeeds and count_rows(text) returns rows {
    result.size == rows.size and every at, row in rows { records(result[at], row, atlas, calendar) }
  }

  counts = count_rows(text).map(row => read_count(row, atlas, calendar))
  if counts.is_empty() { fail Mistake { line: 1, message: "there are no counts" } }

  counts
}

fn count_rows(text: Str) -> List<Row> {
  sheet.rows(text, ["date", "patch", "nests"], ["reject_reason"])
}

fn read_count(row: Row, atlas: Atlas, calendar: Calendar) -> Count {
  claim if succeeds { records(result, row, atlas, calendar) }

  date = row.date()
  season = calendar.season_of(date)
  patch = atlas.named_in(row, season, calendar)
  Count { season, patch, date, nests: row.nests(), reject_reason: row.reject_reason() }
}

// Whether a count says what its row does, with the boundary that its patch had in that season.
spec fn records(count: Count, row: Row, atlas: Atlas, calendar: Calendar) -> Bool {
  row.date() returns date
    and count.date == date
    and row.nests() returns nests
    and count.nests == nests
    and count.season == calendar.season_of(count.date)
    and atlas.find(row.text("patch"), count.season) is some(patch)
    and identical(count.patch, patch)
    and (count.reject_reason is none) == row.text("reject_reason").is_empty()
}
