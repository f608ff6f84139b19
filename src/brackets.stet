// Finds the views that bracket each clearing.
import time
import ./scenes { Cell, Scene, positions }

// One cell of a clearing. A larger clearing has one of these for each of its cells.
pub data Clearing { name: Text, date: time.Date, cell: Cell }

// Where a view stands in relation to a clearing. Dates have no time of day, so a view from the
// same day can't be trusted as either of the other two.
pub type Side = before | same_day | after

pub fn side_of(view: time.Date, clearing: time.Date) -> Side {
  if view < clearing { :before } else if view > clearing { :after } else { :same_day }
}

// The scenes that show each cleared cell, oldest first.
pub type Histories { by_cell: Map<Cell, List<Size>> }

pub fn Histories.among(scenes: [Scene], chosen: [Bool], clearings: [Clearing]) -> Histories {
  require chosen.size == scenes.size

  cleared = Set.of(clearings.map(clearing => clearing.cell))
  var by_cell = Map<Cell, List<Size>>()
  for index in positions(scenes).sorted_by(index => scenes[index].date) {
    if not chosen[index] { continue }
    for cell in scenes[index].clear {
      if cleared.has(cell) { by_cell.get_or_insert(cell, []).push(index) }
    }
  }

  Histories { by_cell }
}

pub fn Histories.of(self, cell: Cell) -> [Size] { @by_cell.get(cell) else [] }

// Returns the next view of a clearing's cell on the way from a date to the clearing, if there's one
// strictly between them.
pub fn Histories.closer_view(self, scenes: [Scene], from: time.Date, clearing: Clearing) -> Size? {
  views = @of(clearing.cell)
  if from < clearing.date {
    next = try views.get(views.partition_point(index => scenes[index].date <= from))
    if scenes[next].date < clearing.date { next } else { none }
  } else {
    previous = try views.get(views.partition_point(index => scenes[index].date < from) - 1)
    if scenes[previous].date > clearing.date { previous } else { none }
  }
}

// Returns the views that no other view separates from the date.
fn nearest_views(scenes: [Scene], views: [Size], date: time.Date) -> List<Size> {
  var last: time.Date? = none, first: time.Date? = none
  for index in views {
    taken = scenes[index].date
    if taken < date and taken >= (last else taken) { last = taken }
    if taken > date and taken <= (first else taken) { first = taken }
  }

  views.filter(index => (last else date) <= scenes[index].date <= (first else date))
}

// Returns, for each clearing, the complete scenes that bracket it: the last clear views before it,
// any from its own day, and the first ones after it.
pub fn find(scenes: [Scene], clearings: [Clearing]) -> List<List<Size>> {
  histories = Histories.among(scenes, scenes.map(scene => scene.is_complete), clearings)
  clearings.map(clearing => nearest_views(scenes, histories.of(clearing.cell), clearing.date))
}
