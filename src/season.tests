fn date(text: Str) -> time.Date { time.Date.read(text) else panic("not a date") }

test "a season runs across the New Year" {
  expect Calendar {}.season_of(date("2024-06-30")) == 2023
  expect Calendar {}.season_of(date("2024-07-01")) == 2024
  expect Calendar {}.season_of(date("2025-01-15")) == 2024
  expect Calendar {}.label(1999) == "1999/00"
}

test "a season that starts in January is a calendar year" {
  expect Calendar { first_month: 1 }.season_of(date("2025-01-01")) == 2025
  expect Calendar { first_month: 1 }.label(2025) == "2025"
}

expect parse("2024") == 2024
expect parse("2024/25") == 2024
expect parse("1999/00") == 1999
expect parse(each("", "24", "2024/26", "2024/", "-202", "20245")) is none
