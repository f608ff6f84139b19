// Short ways to write scenes in tests.
import codec
import sha256
import time
import ./scenes { Cell, Scene }
import ./seasons

pub fn day(text: Str) -> time.Date { time.Date.parse(text) else panic("that's a date") }

pub fn cell(column: Int) -> Cell { Cell { row: 0, column: u32(column) } }

// A scene of the map's first row. `grid` has a 1 for each visible cell.
pub fn scene(date: Str, grid: Str, bytes: Size = 100, is_complete: Bool = true) -> Scene {
  var clear = List<Cell>()
  for column, mark in grid.bytes {
    if mark == '1' { clear.push(cell(column)) }
  }

  season = seasons.amazon.season_of(day(date))
  Scene { name: date, date: day(date), season, clear, bytes, is_complete }
}

// The files in a scene's folder, by their paths.
pub type Folder = Map<Text, Text>

// Makes a folder with a scene.json and one picture of `bytes` x's, which is all that it lists.
// `listed` replaces the manifest from "files" on, and `files` replaces what's beside it.
pub fn folder(
  date: Str,
  grid: Str,
  bytes: Size = 0,
  picture: Str = "red.tif",
  corner: (Int, Int) = (0, 0),
  listed: Str? = none,
  files: [(Str, Str)]? = none,
) -> Folder {
  place = "\"row\":{corner.0},\"column\":{corner.1},\"grid\":[\"{grid}\"]"
  listing = listed else "\"files\":\{\"{picture}\":{bytes}}"
  var made = Folder()
  made["scene.json"] = "\{\"date\":\"{date}\",{place},{listing}}"
  if files is some(given) {
    for (path, contents) in given { made[path] = contents }
  } else {
    made[picture] = "x".repeat(bytes)
  }

  made
}

// A picture that's below the top of its scene's folder.
pub const nested = "bands/red.tif"

// Adds a "sha256" field to a manifest's "files".
pub fn with_sums(listed: Str, sums: [(Str, Str)]) -> Text {
  members = sums.map(((file, sum)) => "\"{file}\":\"{sum}\"").join(",")
  "{listed},\"sha256\":\{{members}}"
}

// The manifest from "files" on, for a nested picture with the size and checksum of this one.
pub fn checksummed(picture: [u8]) -> Text {
  sum = codec.hex(sha256.sha256(picture))
  with_sums("\"files\":\{\"{nested}\":{picture.size}}", [(nested, sum)])
}
