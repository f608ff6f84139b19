// What the planner knows about a scene. The planner's modules refer to a scene by its position in
// the archive's list, and to a choice of scenes by a list of Bools in the same order.
import time
import ./seasons { Season }

// A patch of forest, on the one map that all scenes and clearings share.
pub data Cell { row: u32, column: u32 }

pub data Scene {
  name: Text,
  date: time.Date,
  season: Season,
  clear: List<Cell>,  // the cells that are visible
  bytes: Size,
  is_complete: Bool,  // whether all of its files are there
}

pub fn positions<T>(items: [T]) -> List<Size> {
  claim result.size == items.size and every at, position in result { position == at }

  var all = List<Size>()
  for index in 0..items.size { all.push(index) }
  all
}
