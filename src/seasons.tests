import time

fn season_on(starts: Str, date: Str) -> Text {
  calendar = Calendar.read(starts) else panic("those are months")
  calendar.describe(calendar.season_of(time.Date.parse(date) else panic("that's a date")))
}

test "a season runs from the first day of its month, across New Year" {
  expect season_on("5,11", "2024-04-30") == "2023-11..2024-04"
  expect season_on("5,11", "2024-05-01") == "2024-05..2024-10"
  expect season_on("5,11", "2024-10-31") == "2024-05..2024-10"
  expect season_on("5,11", "2024-12-31") == "2024-11..2025-04"
  expect season_on("5,11", "2025-01-01") == "2024-11..2025-04"
}

test "the months may be few, repeated or out of order" {
  expect season_on("8", "2024-07-31") == "2023-08..2024-07"
  expect season_on("11,5,5", "2024-06-01") == "2024-05..2024-10"
  expect season_on("1,2", "2024-01-31") == "2024-01..2024-01"
}

test "the first and last dates have seasons" {
  expect season_on("5,11", "0000-01-01").ends_with("..0000-04")
  expect season_on("5,11", "9999-12-31") == "9999-11..10000-04"
}

test "only months are accepted" {
  expect Calendar.read(each("", "0", "13", "5,", "may", "5 11")) is none
  expect Calendar.read("{amazon}") == amazon
}
