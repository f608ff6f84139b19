// Decides what happens to each scene, and why. It uses no ports.
import ./brackets { Clearing, Histories, Side }
import ./coverage { Look, Viewers }
import ./scenes { Cell, Scene }
import ./thrift

// What a scene shows that no other survivor does.
pub data Reasons {
  sole_cells: List<Cell>,     // the cells that it alone shows in its season
  clearings: List<Clearing>,  // the clearings that it brackets
}

pub type Verdict =
  | keep(Reasons)
  | hold(Reasons)                  // it has missing files, but would be needed if it were repaired
  | remove(stand_ins: List<Size>)  // these survivors make it unnecessary

// A side of a clearing from which the archive has no clear view.
pub data Gap { clearing: Clearing, side: Side }

// There's a verdict for each scene, in the same order.
pub data Plan { verdicts: List<Verdict>, gaps: List<Gap> }

// The scenes that are kept, indexed by what they show.
type Survivors {
  kept: List<Bool>,
  viewers: Viewers,
  histories: Histories,
  clearings_at: Map<Cell, List<Clearing>>,
}

fn Survivors.new(scenes: [Scene], take kept: List<Bool>, clearings: [Clearing]) -> Survivors {
  Survivors {
    viewers: Viewers.among(scenes, kept),
    histories: Histories.among(scenes, kept, clearings),
    clearings_at: clearings.group_by(clearing => clearing.cell),
    kept,
  }
}

fn Survivors.verdict(self, scenes: [Scene], index: Size) -> Verdict {
  claim (result is :keep(_)) == @kept[index]

  scene = scenes[index]
  var stand_ins = Set<Size>(), clearings = List<Clearing>()
  for cell in scene.clear {
    if @viewers.of(Look { season: scene.season, cell }).first() is some(viewer) {
      stand_ins.add(viewer)
    }

    for clearing in @clearings_at.get(cell) else continue {
      match @histories.closer_view(scenes, scene.date, clearing) {
        some(closer) => stand_ins.add(closer)
        none => clearings.push(clearing)
      }
    }
  }

  reasons = Reasons { sole_cells: @viewers.sole_cells(scene, index, @kept), clearings }
  if @kept[index] { return :keep(reasons) }
  if reasons.sole_cells.is_empty() and reasons.clearings.is_empty() {
    return :remove(stand_ins.keys().sorted())
  }

  :hold(reasons)
}

fn pin(scenes: [Scene], bracketing: [List<Size>]) -> List<Bool> {
  claim result.size == scenes.size
  claim every index in 0..scenes.size {
    result[index] == any views in bracketing { views.has(index) }
  }

  var pinned = List.filled(scenes.size, false)
  for views in bracketing {
    for index in views { pinned[index] = true }
  }

  pinned
}

fn find_gaps(scenes: [Scene], clearings: [Clearing], bracketing: [List<Size>]) -> List<Gap> {
  var gaps = List<Gap>()
  for at, clearing in clearings {
    sides = bracketing[at].map(index => brackets.side_of(scenes[index].date, clearing.date))
    for side in [Side.before, Side.after] {
      if not sides.has(side) { gaps.push(Gap { clearing, side }) }
    }
  }

  gaps
}

pub fn plan(scenes: [Scene], clearings: [Clearing]) -> Plan {
  claim result.verdicts.size == scenes.size

  // A cell that had a clear view in a season still has one afterward.
  claim every scene in scenes {
    every cell in scene.clear {
      if scene.is_complete {
        any index, survivor in scenes {
          result.verdicts[index] is :keep(_)
            and survivor.is_complete
            and survivor.season == scene.season
            and survivor.clear.has(cell)
        }
      }
    }
  }

  // The last clear view before a clearing and the first one after it always stay.
  claim every clearing in clearings {
    every index, scene in scenes {
      if brackets.is_nearest_view(scenes, scene, clearing) { result.verdicts[index] is :keep(_) }
    }
  }

  // A scene with missing files is never one of the survivors.
  claim every index, scene in scenes {
    if result.verdicts[index] is :keep(_) { scene.is_complete }
  }

  bracketing = brackets.find(scenes, clearings)
  pinned = pin(scenes, bracketing)
  kept = coverage.thin(scenes, pinned, thrift.drop_order(scenes, pinned))
  survivors = Survivors.new(scenes, kept, clearings)
  verdicts = List.filled_by(scenes.size, index => survivors.verdict(scenes, index))
  prove every scene in scenes {
    every cell in scene.clear {
      if scene.is_complete {
        coverage.is_shown_by_another(
          scenes,
          survivors.kept,
          Look { season: scene.season, cell },
          -1,
        )
      }
    }
  }

  Plan { verdicts, gaps: find_gaps(scenes, clearings, bracketing) }
}
