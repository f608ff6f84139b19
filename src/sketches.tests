// What the generated tests draw archives from. The map is small and the dates are few, so that
// overlaps and ties are common.
import time
import ./samples { day }

const dates: [Str; 8] = [
  "2023-06-01",
  "2024-04-30",
  "2024-05-01",
  "2024-05-02",
  "2024-08-15",
  "2024-10-31",
  "2024-11-01",
  "2025-01-01",
]

// The first is the default, and the third is out of order.
const calendars: [Str; 5] = ["5,11", "1", "11,2,8", "5,6", "1,2,3,4,5,6,7,8,9,10,11,12"]

const clearing_names: [Str; 3] = ["x", "y", "km 40, north"]

type When = Int where 0 <= it < 8
type Nudge = Int where 0 <= it <= 1
type Row = Int where 0 <= it < 3
type Column = Int where 0 <= it < 5
type Bytes = Int where 0 <= it <= 5
type Luck = Int where 0 <= it < 24
type NameChoice = Int where 0 <= it < 3
pub type CalendarChoice = Int where 0 <= it < 5

// What has become of a scene's red band. If it's empty, it's listed as empty too.
pub type RedBand = whole | too_long | absent | empty

// Luck is drawn as a number so that most bands are whole. Draws favor the ends of its range.
table red_band_for(luck: Luck) -> RedBand {
  6    => :too_long
  7    => :absent
  8    => :empty
  else => :whole
}

// What a scene has besides its red band. A marker is an empty file that isn't listed.
pub type Extra = nothing | marker | band | empty_band

// Which of the listed bands have a checksum. Where one is bad, both have, and that band is zeros.
pub type Sums = neither | red | both | capitals | bad_red | bad_nir

// A grid of two rows and four columns, anywhere on a map of three rows and five columns.
pub data SceneSketch {
  when: When,
  top: Nudge,
  left: Nudge,
  visible: [[Bool; 4]; 2],
  bytes: Bytes,
  luck: Luck,
  extra: Extra,
  sums: Sums,
  dots_in_files: Bool,  // whether the paths there begin with ./
  dots_in_sums: Bool,
}

pub data ClearingSketch { which: NameChoice, when: When, row: Row, column: Column }

// A cell that was cleared between two dates, which may be equal, and are drawn in either order.
pub data RangeSketch { start: ClearingSketch, end: When }

// What's given as `--listed-through`.
pub data HorizonSketch { when: When }

pub fn months(choice: CalendarChoice) -> Str { calendars[choice] }

pub fn SceneSketch.date(self) -> time.Date { day(dates[@when]) }

pub fn SceneSketch.red_band(self) -> RedBand { red_band_for(@luck) }

pub fn SceneSketch.is_complete(self) -> Bool {
  @red_band() is :whole
    and @extra is not :empty_band
    and @sums is not :bad_red
    and not (@extra is :band and @sums is :bad_nir)
}

// The row and column on the map of each visible cell, row by row.
pub fn SceneSketch.places(self) -> List<(Int, Int)> {
  var places = List<(Int, Int)>()
  for down, line in @visible {
    for across, is_visible in line {
      if is_visible { places.push((@top + down, @left + across)) }
    }
  }

  places
}

pub fn ClearingSketch.date(self) -> time.Date { day(dates[@when]) }

pub fn ClearingSketch.name(self) -> Str { clearing_names[@which] }

pub fn RangeSketch.first(self) -> time.Date { day(dates[min(@start.when, @end)]) }

pub fn RangeSketch.last(self) -> time.Date { day(dates[max(@start.when, @end)]) }

pub fn HorizonSketch.date(self) -> time.Date { day(dates[@when]) }

// Each date that can be drawn, and the days beside it. Any other day has the views of one of these.
pub fn telling_days() -> List<time.Date> {
  dates.flat_map(date => [-1, 0, 1].filter_map(shift => day(date).plus_days(shift)))
}
