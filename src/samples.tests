// Short ways to write scenes in tests.
import codec
import sha256
import time
import ./scenes { Cell, Scene }
import ./seasons

pub fn day(text: Str) -> time.Date { time.Date.parse(text) else panic("that's a date") }

pub fn cell(column: Int) -> Cell { Cell { row: 0, column: u32(column) } }

// A scene of the map's first row. `grid` has a 1 for each visible cell.
pub fn scene(date: Str, grid: Str, bytes: Size = 100, is_complete: Bool = true) -> Scene {
  var clear = List<Cell>()
  for column, mark in grid.bytes {
    if mark == '1' { clear.push(cell(column)) }
  }

  season = seasons.amazon.season_of(day(date))
  Scene { name: date, date: day(date), season, clear, bytes, is_complete }
}

// The manifest of such a scene, whose only listed file is bands/red.tif.
pub fn manifest_text(date: Str, grid: Str, bytes: Int) -> Text {
  place = `"row":0,"column":0`
  "\{\"date\":\"{date}\",{place},\"grid\":[\"{grid}\"],\"files\":\{\"bands/red.tif\":{bytes}}}"
}

// The same, with the size and the checksum of a picture.
pub fn manifest_with_checksum(date: Str, grid: Str, picture: [u8]) -> Text {
  field = `,"sha256":{"bands/red.tif":"` + codec.hex(sha256.sha256(picture)) + `"}}`
  manifest_text(date, grid, picture.size).trim_suffix("}") + field
}
