// Checks plans against the words of SPEC.md and NOTES.md.
import time
import ./brackets { Side }
import ./samples { cell, day, scene }
import ./seasons { Calendar }
import ./sketches {
  CalendarChoice, ClearingSketch, HorizonSketch, RangeSketch, SceneSketch, months,
}
import ./waiting { Days, Range }

fn scene_of(sketch: SceneSketch, calendar: Calendar) -> Scene {
  Scene {
    name: "",
    date: sketch.date(),
    season: calendar.season_of(sketch.date()),
    clear: sketch.places().map(((row, column)) => Cell { row: u32(row), column: u32(column) }),
    bytes: sketch.bytes,
    is_complete: sketch.is_complete(),
  }
}

fn clearing_of(sketch: ClearingSketch) -> Clearing {
  place = Cell { row: u32(sketch.row), column: u32(sketch.column) }
  Clearing { name: sketch.name(), date: sketch.date(), cell: place }
}

fn gap_of(clearing: Clearing, side: Side) -> Gap {
  days = Days { first: clearing.date, last: clearing.date }
  Gap { name: clearing.name, days, cell: clearing.cell, side }
}

fn views_of(scenes: [Scene], place: Cell) -> List<Scene> {
  scenes.filter(each_scene => each_scene.is_complete and each_scene.clear.has(place))
}

// The dates of the last view before a clearing and of the first one after it.
fn bracket_dates(scenes: [Scene], clearing: Clearing) -> (time.Date?, time.Date?) {
  seen = views_of(scenes, clearing.cell).map(view => view.date)
  (seen.filter(date => date < clearing.date).max(), seen.filter(date => date > clearing.date).min())
}

// What would be lost with this scene, if it were complete and only the others were left.
fn model_reasons(subject: Scene, others: [Scene], clearings: [Clearing]) -> Reasons {
  sole_cells = subject.clear.filter(place => {
    not views_of(others, place).any(view => view.season == subject.season)
  })

  together = (copy others) + [Scene { ..subject, is_complete: true }]
  bracketed = clearings.filter(clearing => {
    (last, first) = bracket_dates(together, clearing)
    subject.clear.has(clearing.cell)
      and (subject.date == last or subject.date == first or subject.date == clearing.date)
  })

  Reasons {
    sole_cells,
    clearings: bracketed.sorted_by(clearing => (clearing.cell.row, clearing.cell.column)),
  }
}

test "a plan follows the rules" (
  drawn: List<SceneSketch>,
  cleared: List<ClearingSketch>,
  choice: CalendarChoice,
) {
  calendar = Calendar.read(months(choice)) else panic("those are months")
  scenes = drawn.map(sketch => scene_of(sketch, calendar))
  clearings = cleared.map(clearing_of)
  made = plan(scenes, clearings)
  kept =
    List.filled_by(scenes.size, index => index).filter(index => made.verdicts[index] is :keep(_))
  nothing = Reasons { sole_cells: [], clearings: [] }

  for index, subject in scenes {
    others = kept.filter(other => other != index).map(other => scenes[other])
    needed = model_reasons(subject, others, clearings)
    match made.verdicts[index] {
      :keep(reasons) => expect subject.is_complete and reasons == needed and needed != nothing
      :wait(_) => panic("every day is known")
      :spare => panic("there's no quota")
      :hold(reasons) => expect not subject.is_complete and reasons == needed and needed != nothing
      :remove(stand_ins) => {
        expect kept.size >= stand_ins.size and stand_ins.all(other => kept.has(other))
        expect model_reasons(subject, stand_ins.map(other => scenes[other]), clearings) == nothing
      }
    }
  }

  var missing = List<Gap>()
  for clearing in clearings {
    (last, first) = bracket_dates(scenes, clearing)
    expect bracket_dates(kept.map(index => scenes[index]), clearing) == (last, first)
    if last is none { missing.push(gap_of(clearing, :before)) }
    if first is none { missing.push(gap_of(clearing, :after)) }
  }

  expect made.gaps == missing
}

// The positions of the views that a clearing has among some of the scenes.
fn views_for(clearing: Clearing, scenes: [Scene], among: [Size]) -> List<Size> {
  (last, first) = bracket_dates(among.map(index => scenes[index]), clearing)
  among.filter(index => {
    view = scenes[index]
    view.is_complete
      and view.clear.has(clearing.cell)
      and (view.date == last or view.date == first or view.date == clearing.date)
  })
}

test "a clearing that's dated later has just the views that it would have had without the prune" (
  drawn: List<SceneSketch>,
  undated: List<RangeSketch>,
  horizon: HorizonSketch?,
) {
  set_time_limit(120s)
  scenes = drawn.map(sketch => scene_of(sketch, seasons.amazon))
  ranges = undated.map(one => {
    days = Days { first: one.first(), last: one.last() }
    Range { name: one.start.name(), days, cell: clearing_of(one.start).cell }
  })

  verdicts = plan(scenes, [], Unknowns { ranges, listed_through: horizon?.date() }).verdicts
  all = List.filled_by(scenes.size, index => Size(index))
  left = all.filter(index => verdicts[index] is not :remove(_))
  expect verdicts.map(verdict => verdict is :keep(_))
    == plan(scenes, []).verdicts.map(verdict => verdict is :keep(_))

  for place in Set.of(scenes.flat_map(one => one.clear)) {
    for date in sketches.telling_days() {
      is_possible = (horizon is some(through) and date > through.date())
        or ranges.any(range => range.cell == place and range.days.first <= date <= range.days.last)
      if not is_possible { continue }
      clearing = Clearing { name: "late", date, cell: place }
      expect views_for(clearing, scenes, left) == views_for(clearing, scenes, all)
    }
  }
}

test "a scene with missing files goes only if the survivors show all that it would" {
  scenes = [
    scene("2024-06-01", "10"),
    scene("2024-07-01", "10", is_complete: false),
    scene("2024-08-01", "11", is_complete: false),
  ]
  expect plan(scenes, []).verdicts == [
    :keep(Reasons { sole_cells: [cell(0)], clearings: [] }),
    :remove([0]),
    :hold(Reasons { sole_cells: [cell(1)], clearings: [] }),
  ]
}

test "an empty archive has gaps on both sides of a clearing" {
  clearing = Clearing { name: "x", date: day("2023-06-01"), cell: cell(0) }
  expect plan([], [clearing]) == Plan {
    verdicts: [],
    removals: [],
    gaps: [gap_of(clearing, :before), gap_of(clearing, :after)],
  }
}

// It's the time limit that this tests. Each scene mustn't look through all that went before it.
test "a season may have a great many views of one place" {
  scenes = List.filled_by(50_000, number => scene("2024-06-01", "1".repeat(32), 100_000 - number))
  verdicts = plan(scenes, []).verdicts
  expect verdicts[..49_999].all(verdict => verdict == :remove([49_999]))
}

// It's the time limit that this tests too. There are over three million possible days.
test "a range of centuries is planned without going through its days" {
  scenes = List.filled_by(20_000, number => scene("2024-06-01", "1".repeat(32), 100_000 - number))
  days = Days { first: day("0000-01-01"), last: day("9999-12-31") }
  ranges = List.filled_by(32, column => Range { name: "x", days, cell: cell(column) })
  verdicts = plan(scenes, [], Unknowns { ranges, listed_through: days.first }).verdicts
  expect verdicts[..19_999].all(verdict => verdict is :wait(_))
}
