// Breeding seasons. Most penguins nest across the New Year, so a season isn't a calendar year.

import time

// A season is known by the year in which it starts.
pub type Season = Int

pub type Month = Int where 1 <= it <= 12, "must be a month from 1 to 12"

pub data Calendar { first_month: Month = 7 }

pub fn Calendar.season_of(self, date: time.Date) -> Season {
  // The date is in the twelve months from that season's first.
  claim 0 <= 12 * (date.year - result) + date.month - @first_month < 12

  if date.month >= @first_month { date.year } else { date.year - 1 }
}

pub fn Calendar.label(self, season: Season) -> Text {
  if @first_month == 1 { "{season}" } else { "{season}/{last_digits(season + 1)}" }
}

// Reads a season that's written as 2024 or as 2024/25.
pub fn parse(text: Str) -> Season? {
  (start, end) = text.cut('/')
  if start.size != 4 { return none }
  year = try Int.of(try start.parse_digits(10))
  if end is some(digits) and digits != last_digits(year + 1) { return none }
  year
}

fn last_digits(year: Int) -> Text { year.floor_mod(100).zero_pad(2) }
