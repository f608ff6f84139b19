// Checks plans against the words of SPEC.md and NOTES.md, on a small map and a few dates, so that
// overlaps and ties are common.
import time
import ./samples { cell, day, scene }

const dates: [Str; 7] = [
  "2023-06-01",
  "2024-04-30",
  "2024-05-01",
  "2024-05-02",
  "2024-08-15",
  "2024-10-31",
  "2024-11-01",
]

type When = Int where 0 <= it < 7
type Column = Int where 0 <= it < 4
type Bytes = Int where 0 <= it <= 5
type Luck = Int where 0 <= it <= 3
data Sketch { when: When, visible: [Bool; 4], bytes: Bytes, luck: Luck }

fn Sketch.scene(self) -> Scene {
  grid = @visible.map(is_visible => if is_visible { "1" } else { "0" }).join("")
  scene(dates[@when], grid, @bytes, is_complete: @luck < 3)
}

fn clearing_at(when: When, column: Column) -> Clearing {
  Clearing { name: "x", date: day(dates[when]), cell: cell(column) }
}

fn views_of(scenes: [Scene], place: Cell) -> List<Scene> {
  scenes.filter(each_scene => each_scene.is_complete and each_scene.clear.has(place))
}

// The dates of the last view before a clearing and of the first one after it.
fn bracket_dates(scenes: [Scene], clearing: Clearing) -> (time.Date?, time.Date?) {
  seen = views_of(scenes, clearing.cell).map(view => view.date)
  (seen.filter(date => date < clearing.date).max(), seen.filter(date => date > clearing.date).min())
}

// What would be lost with this scene, if it were complete and only the others were left.
fn model_reasons(subject: Scene, others: [Scene], clearings: [Clearing]) -> Reasons {
  sole_cells = subject.clear.filter(place => {
    not views_of(others, place).any(view => view.season == subject.season)
  })

  together = (copy others) + [Scene { ..subject, is_complete: true }]
  bracketed = clearings.filter(clearing => {
    (last, first) = bracket_dates(together, clearing)
    subject.clear.has(clearing.cell)
      and (subject.date == last or subject.date == first or subject.date == clearing.date)
  })

  Reasons { sole_cells, clearings: bracketed.sorted_by(clearing => clearing.cell.column) }
}

test "a plan follows the rules" (sketches: List<Sketch>, cleared: List<(When, Column)>) {
  scenes = sketches.map(sketch => sketch.scene())
  clearings = cleared.first_items(3).map(((when, column)) => clearing_at(when, column))
  made = plan(scenes, clearings)
  kept =
    List.filled_by(scenes.size, index => index).filter(index => made.verdicts[index] is :keep(_))
  nothing = Reasons { sole_cells: [], clearings: [] }

  for index, subject in scenes {
    others = kept.filter(other => other != index).map(other => scenes[other])
    needed = model_reasons(subject, others, clearings)
    match made.verdicts[index] {
      :keep(reasons) => expect subject.is_complete and reasons == needed and needed != nothing
      :hold(reasons) => expect not subject.is_complete and reasons == needed and needed != nothing
      :remove(stand_ins) => {
        expect kept.size >= stand_ins.size and stand_ins.all(other => kept.has(other))
        expect model_reasons(subject, stand_ins.map(other => scenes[other]), clearings) == nothing
      }
    }
  }

  var gaps = List<Gap>()
  for clearing in clearings {
    (last, first) = bracket_dates(scenes, clearing)
    expect bracket_dates(kept.map(index => scenes[index]), clearing) == (last, first)
    if last is none { gaps.push(Gap { clearing, side: :before }) }
    if first is none { gaps.push(Gap { clearing, side: :after }) }
  }

  expect made.gaps == gaps
}

test "a scene with missing files goes only if the survivors show all that it would" {
  scenes = [
    scene("2024-06-01", "10"),
    scene("2024-07-01", "10", is_complete: false),
    scene("2024-08-01", "11", is_complete: false),
  ]
  expect plan(scenes, []).verdicts == [
    :keep(Reasons { sole_cells: [cell(0)], clearings: [] }),
    :remove([0]),
    :hold(Reasons { sole_cells: [cell(1)], clearings: [] }),
  ]
}

test "an empty archive has gaps on both sides of a clearing" {
  clearing = clearing_at(0, 0)
  expect plan([], [clearing]) == Plan {
    verdicts: [],
    gaps: [Gap { clearing, side: :before }, Gap { clearing, side: :after }],
  }
}
