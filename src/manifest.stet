// Reads the scene.json that makes a folder a scene.
import json { Json }
import time
import ./scenes { Cell }

pub const file_name = "scene.json"

type GridRow = Text where it.bytes.all(mark => mark is '0' | '1'), "must have only 0s and 1s"

// A path in a scene's folder, spelled as a listing of the folder would. A file has just one.
pub type FilePath = distinct Text where Str(it).split('/').all(part => part is not "" | "." | "..")

pub FilePath is Shown {
  fn text(self) -> Text { Text(self) }
}

// The ./ that `find .` prints is dropped here, so no rule sees it, not even the one against
// repeats.
pub FilePath is FromText {
  misfit = "must be a path with no empty, . or .. part, other than one leading ./"

  fn read(text: Str) -> FilePath? { FilePath.of(text.strip_prefix("./") else text) }
}

// Otherwise it doesn't describe a scene, since there's no picture in it.
type Files = Map<FilePath, Size>
  where it.any((name, size) => Str(name) != file_name and size > 0),
    "must list at least one file that isn't empty, besides scene.json"

type Checksum = Text
  where it.size == 64 and it.bytes.all(digit => digit is '0'..='9' | 'a'..='f' | 'A'..='F'),
    "must be 64 hexadecimal digits"

// Other fields are allowed, so that the file can hold the rest of a scene's metadata.
pub type Manifest {
  pub readonly date: time.Date,
  row: u32,  // the map cell at the grid's top left corner
  column: u32,
  grid: List<GridRow>,               // 1 for a visible cell, and 0 for cloud or no data
  pub readonly files: Files,         // each file's path in the folder, and its size in bytes
  sha256: Map<FilePath, Checksum>?,  // for some or all of those files
}
  where grid.size > 0 and grid.all(line => line.size == grid[0].size and line.size > 0),
    "the grid must be a rectangle",
    grid.all(line => Int(column) + line.size <= 1 << 32) and Int(row) + grid.size <= 1 << 32,
    "the grid runs off the map",
    sha256?.all((name, _) => files.has(name)) else true,
    "sha256 may name only files that are listed in files"

Manifest is Json { null_is_none = false }

pub fn parse(bytes: [u8]) -> Manifest {
  claim if succeeds { json.means(json.unmarked(bytes), result) }

  json.decode<Manifest>(bytes) catch e {
    // For a null list or map, the library goes on with advice that's meant for a programmer.
    reason: Text = "{e.reason}"
    fail if reason.starts_with("is null") { json.Error { ..e, reason: "is null" } } else { e }
  }
}

pub fn Manifest.checksum_of(self, file: FilePath) -> Str? {
  // No checksum in the manifest is overlooked, and none is made up.
  claim if @sha256 is some(checksums) { result == checksums.get(file) } else { result is none }

  try (try @sha256).get(file)
}

// Whether the grid has a 1 at a cell's place on the map.
pub spec fn Manifest.shows(self, cell: Cell) -> Bool {
  @grid.get(Int(cell.row) - @row) is some(line)
    and line.bytes.get(Int(cell.column) - @column) == '1'
}

// Returns the visible cells, row by row.
pub fn Manifest.clear_cells(self) -> List<Cell> {
  claim every cell: Cell { result.has(cell) == @shows(cell) }

  var cells = List<Cell>()
  for down, line in @grid {
    for across, mark in line.bytes {
      invariant every cell: Cell {
        cells.has(cell)
          == (@shows(cell)
            and (cell.row < @row + down
              or (cell.row == @row + down and cell.column < @column + across)))
      }

      if mark == '1' {
        cells.push(Cell { row: u32(@row + down), column: u32(@column + across) })
      }
    }
  }

  cells
}
