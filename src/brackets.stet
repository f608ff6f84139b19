// Finds the views that bracket each clearing.
import time
import ./scenes { Cell, Scene, positions }

// One cell of a clearing. A larger clearing has one of these for each of its cells.
pub data Clearing { name: Text, date: time.Date, cell: Cell }

// Where a view stands in relation to a clearing's day, or to all of its possible days. Dates have
// no time of day, so a view from within them can't be trusted as either of the other two.
pub type Side = before | within | after

pub fn side_of(view: time.Date, clearing: time.Date) -> Side {
  if view < clearing { :before } else if view > clearing { :after } else { :within }
}

pub spec fn is_between(one_end: time.Date, date: time.Date, other_end: time.Date) -> Bool {
  one_end < date < other_end or other_end < date < one_end
}

pub spec fn is_view_of(scene: Scene, cell: Cell) -> Bool {
  scene.is_complete and scene.clear.has(cell)
}

// Whether a scene is a clear view of a clearing's cell, with no other between it and the clearing.
pub spec fn is_nearest_view(scenes: [Scene], scene: Scene, clearing: Clearing) -> Bool {
  is_view_of(scene, clearing.cell) and not any other in scenes {
    is_view_of(other, clearing.cell) and is_between(scene.date, other.date, clearing.date)
  }
}

// Whether a scene shows a clearing's cell, from strictly between a date and the clearing.
pub spec fn is_closer(scene: Scene, from: time.Date, clearing: Clearing) -> Bool {
  scene.clear.has(clearing.cell) and is_between(from, scene.date, clearing.date)
}

// The scenes that show each of some cells, oldest first.
pub type Histories { by_cell: Map<Cell, List<Size>> }

spec fn lists(by_cell: Map<Cell, List<Size>>, cell: Cell, index: Int) -> Bool {
  by_cell.get(cell) is some(views) and any view in views { view == index }
}

pub spec fn is_oldest_first(scenes: [Scene], views: [Size]) -> Bool {
  (every view in views { view < scenes.size }) and every later, view in views {
    every earlier in 0..later { scenes[views[earlier]].date <= scenes[view].date }
  }
}

// Whether a cell's history has just the chosen scenes that show it, in order.
pub spec fn Histories.describes(self, scenes: [Scene], chosen: [Bool], cell: Cell) -> Bool {
  chosen.size == scenes.size and is_oldest_first(scenes, @of(cell)) and every index: Int {
    lists(@by_cell, cell, index)
      == (0 <= index < scenes.size and chosen[index] and scenes[index].clear.has(cell))
  }
}

pub spec fn Histories.are_complete(self, scenes: [Scene], cell: Cell) -> Bool {
  @describes(scenes, scenes.map(scene => scene.is_complete), cell)
}

pub fn cells_of(clearings: [Clearing]) -> Set<Cell> {
  Set.of(clearings.map(clearing => clearing.cell))
}

pub fn Histories.among(scenes: [Scene], chosen: [Bool], cells: Set<Cell>) -> Histories {
  require chosen.size == scenes.size
  claim every cell in cells { result.describes(scenes, chosen, cell) }

  var by_cell = Map<Cell, List<Size>>()
  if cells.is_empty() { return Histories { by_cell } }

  by_date = positions(scenes).sorted_by(index => scenes[index].date)
  for done, index in by_date {
    invariant every cell: Cell, other: Int {
      lists(by_cell, cell, other)
        == (cells.has(cell)
          and 0 <= other < scenes.size
          and by_date[..done].has(other)
          and chosen[other]
          and scenes[other].clear.has(cell))
    }

    invariant every cell: Cell {
      if by_cell.get(cell) is some(views) { is_oldest_first(scenes, views) }
    }

    if not chosen[index] { continue }
    spec earlier = by_cell
    for at, cell in scenes[index].clear {
      invariant every place: Cell {
        if by_cell.get(place) is some(views) { is_oldest_first(scenes, views) }
      }

      invariant every place: Cell, other: Int {
        lists(by_cell, place, other)
          == (lists(earlier, place, other)
            or (other == index and cells.has(place) and scenes[index].clear[..at].has(place)))
      }

      if cells.has(cell) { by_cell.get_or_insert(cell, []).push(index) }
    }
  }

  Histories { by_cell }
}

pub fn Histories.of(self, cell: Cell) -> [Size] { @by_cell.get(cell) else [] }

// Returns the next view of a clearing's cell on the way from a date to the clearing, if there's one
// strictly between them.
pub fn Histories.closer_view(self, scenes: [Scene], from: time.Date, clearing: Clearing) -> Size? {
  proved require is_oldest_first(scenes, @of(clearing.cell))
  claim if result is some(view) {
    @of(clearing.cell).has(view) and is_between(from, scenes[view].date, clearing.date)
  } else {
    every view in @of(clearing.cell) { not is_between(from, scenes[view].date, clearing.date) }
  }

  views = @of(clearing.cell)
  if from < clearing.date {
    next = try views.get(views.partition_point(index => scenes[index].date <= from))
    if scenes[next].date < clearing.date { next } else { none }
  } else {
    previous = try views.get(views.partition_point(index => scenes[index].date < from) - 1)
    if scenes[previous].date > clearing.date { previous } else { none }
  }
}

// Returns the views that no other view separates from the date.
fn nearest_views(scenes: [Scene], views: [Size], date: time.Date) -> List<Size> {
  claim every index in result { views.has(index) }
  claim every index in views {
    result.has(index)
      == not any other in views { is_between(scenes[index].date, scenes[other].date, date) }
  }

  claim every index in views {
    result.has(index)
      or any other in result { is_between(scenes[index].date, scenes[other].date, date) }
  }

  var last: time.Date? = none, first: time.Date? = none
  for at, index in views {
    invariant if last is some(day) {
      day < date and any seen in views[..at] { scenes[seen].date == day }
    }

    invariant if first is some(day) {
      day > date and any seen in views[..at] { scenes[seen].date == day }
    }

    invariant every seen in views[..at] {
      if scenes[seen].date < date { last is some(day) and scenes[seen].date <= day }
    }

    invariant every seen in views[..at] {
      if scenes[seen].date > date { first is some(day) and scenes[seen].date >= day }
    }

    taken = scenes[index].date
    if taken < date and taken >= (last else taken) { last = taken }
    if taken > date and taken <= (first else taken) { first = taken }
  }

  views.filter(index => (last else date) <= scenes[index].date <= (first else date))
}

// Whether every other view of a clearing's cell has one of these between it and the clearing.
pub spec fn hide_other_views(scenes: [Scene], nearest: [Size], clearing: Clearing) -> Bool {
  every index, scene in scenes {
    if is_view_of(scene, clearing.cell) and not nearest.has(index) {
      any other in nearest {
        other < scenes.size and is_closer(scenes[other], scene.date, clearing)
      }
    }
  }
}

fn Histories.bracket(self, scenes: [Scene], clearing: Clearing) -> List<Size> {
  proved require @are_complete(scenes, clearing.cell)
  claim every index, scene in scenes {
    result.has(index) == is_nearest_view(scenes, scene, clearing)
  }

  claim hide_other_views(scenes, result, clearing)

  views = @of(clearing.cell)
  prove every index, scene in scenes { views.has(index) == is_view_of(scene, clearing.cell) }
  prove every index in views {
    index < scenes.size and is_view_of(scenes[index], clearing.cell)
  }

  nearest_views(scenes, views, clearing.date)
}

// Returns, for each clearing, the complete scenes that bracket it: the last clear views before it,
// any from its own day, and the first ones after it, in that order.
pub fn find(scenes: [Scene], clearings: [Clearing]) -> List<List<Size>> {
  claim result.size == clearings.size
  claim every at, clearing in clearings {
    every index, scene in scenes {
      result[at].has(index) == is_nearest_view(scenes, scene, clearing)
    }
  }

  claim every at, clearing in clearings { hide_other_views(scenes, result[at], clearing) }

  histories = Histories.among(scenes, scenes.map(scene => scene.is_complete), cells_of(clearings))
  clearings.map(clearing => histories.bracket(scenes, clearing))
}
