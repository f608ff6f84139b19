// Which season a date is in. Each year has seasons of its own, and a season may span New Year.
import time

// Months are numbered from January of the year 0, so that consecutive ones differ by one.
type MonthNumber = Int

// A season is identified by the month in which it begins.
pub type Season = MonthNumber

// The months of the year in which a season begins.
pub data Calendar { starts: List<time.Month> } where starts.size > 0

// The dry season begins in May, and the wet season in November.
pub const amazon = Calendar { starts: [5, 11] }

pub Calendar is Shown {
  fn text(self) -> Text { @starts.map(month => "{month}").join(",") }
}

pub Calendar is FromText {
  misfit = "must be months from 1 to 12, such as 5,11"

  fn read(text: Str) -> Calendar? {
    var starts = List<time.Month>()
    for word in text.split(',') { starts.push(try time.Month.of(try word.to_int())) }
    if starts.is_empty() { none } else { Calendar { starts } }
  }
}

fn month_of_year(month: MonthNumber) -> time.Month { month.floor_mod(12) + 1 }

fn Calendar.begins_season(self, month: MonthNumber) -> Bool { @starts.has(month_of_year(month)) }

pub fn Calendar.season_of(self, date: time.Date) -> Season {
  // A date is in the latest season that has begun.
  spec this_month = date.year * 12 + date.month - 1
  claim result <= this_month and @starts.has(result.floor_mod(12) + 1)
  claim every later in result + 1..=this_month { not @starts.has(later.floor_mod(12) + 1) }

  var month = date.year * 12 + date.month - 1
  while not @begins_season(month) { month -= 1 }
  month
}

// Names a season by its first and last months, as in 2024-11..2025-04.
pub fn Calendar.describe(self, season: Season) -> Text {
  var last = season
  while not @begins_season(last + 1) { last += 1 }
  "{month_text(season)}..{month_text(last)}"
}

fn month_text(month: MonthNumber) -> Text {
  "{month.floor_div(12).zero_pad(4)}-{month_of_year(month).zero_pad(2)}"
}
