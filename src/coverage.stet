// Keeps a clear view of every cell in every season that has one.
import ./scenes { Cell, Scene }
import ./seasons { Season }

// A clear view of one cell, at any time in one season.
pub data Look { season: Season, cell: Cell }

pub spec fn shows(scene: Scene, look: Look) -> Bool {
  scene.season == look.season and scene.clear.has(look.cell)
}

// Whether a chosen scene shows the look.
pub spec fn is_shown(scenes: [Scene], chosen: [Bool], look: Look) -> Bool {
  any index in 0..min(scenes.size, chosen.size) { chosen[index] and shows(scenes[index], look) }
}

// Whether a scene other than `except` is chosen and shows the look.
spec fn is_shown_by_another(scenes: [Scene], chosen: [Bool], look: Look, except: Int) -> Bool {
  any other in 0..min(scenes.size, chosen.size) {
    other != except and chosen[other] and shows(scenes[other], look)
  }
}

// Whether a scene shows a cell that no other chosen one does in its season.
pub spec fn is_sole_view(scenes: [Scene], chosen: [Bool], index: Int, cell: Cell) -> Bool {
  scenes.get(index) is some(scene)
    and scene.clear.has(cell)
    and not is_shown_by_another(scenes, chosen, Look { season: scene.season, cell }, index)
}

pub spec fn has_sole_view(scenes: [Scene], chosen: [Bool], index: Int) -> Bool {
  any cell: Cell { is_sole_view(scenes, chosen, index, cell) }
}

// Whether the chosen scenes show every look that a complete scene does.
pub spec fn covers(scenes: [Scene], chosen: [Bool]) -> Bool {
  every index in 0..scenes.size, look: Look {
    if scenes[index].is_complete and shows(scenes[index], look) { is_shown(scenes, chosen, look) }
  }
}

// Finds the scenes that show a look.
pub type Viewers { by_look: Map<Look, List<Size>> }

spec fn lists(by_look: Map<Look, List<Size>>, look: Look, index: Int) -> Bool {
  by_look.get(look) is some(viewers) and any viewer in viewers { viewer == index }
}

// Whether the index has just the chosen scenes, under just the looks that they show.
pub spec fn Viewers.describes(self, scenes: [Scene], chosen: [Bool]) -> Bool {
  chosen.size == scenes.size and every look: Look, index: Int {
    lists(@by_look, look, index)
      == (0 <= index < scenes.size and chosen[index] and shows(scenes[index], look))
  }
}

pub fn Viewers.among(scenes: [Scene], chosen: [Bool]) -> Viewers {
  require chosen.size == scenes.size
  claim result.describes(scenes, chosen)

  var by_look = Map<Look, List<Size>>()
  for index, scene in scenes {
    invariant every look: Look, other: Int {
      lists(by_look, look, other)
        == (0 <= other < index and chosen[other] and shows(scenes[other], look))
    }

    if not chosen[index] { continue }
    for at, cell in scene.clear {
      invariant every look: Look, other: Int {
        lists(by_look, look, other)
          == if other == index {
            look.season == scene.season and scene.clear[..at].has(look.cell)
          } else {
            0 <= other < index and chosen[other] and shows(scenes[other], look)
          }
      }

      by_look.get_or_insert(Look { season: scene.season, cell }, []).push(index)
    }
  }

  Viewers { by_look }
}

pub fn Viewers.of(self, look: Look) -> [Size] { @by_look.get(look) else [] }

// Returns the cells of a scene that no other chosen scene shows in its season.
pub fn Viewers.sole_cells(self, scene: Scene, index: Size, chosen: [Bool]) -> List<Cell> {
  scene.clear.filter(cell => {
    // Scenes are mostly dropped from the front, so the search begins at the back.
    viewers = @of(Look { season: scene.season, cell })
    viewers.find_last_where(other => other != index and chosen[other]) is none
  })
}

// Starts with every complete scene, and drops each one in `order` that isn't pinned and that the
// rest can do without. The order decides how much is saved, but no order can lose a view.
pub fn thin(scenes: [Scene], pinned: [Bool], order: [Size]) -> List<Bool> {
  require pinned.size == scenes.size
  claim result.size == scenes.size
  claim every index, scene in scenes {
    if result[index] { scene.is_complete }
  }

  claim every index, scene in scenes {
    if scene.is_complete and pinned[index] { result[index] }
  }

  claim covers(scenes, result)
  claim every index in order {
    if result.get(index) == true and not pinned[index] { has_sole_view(scenes, result, index) }
  }

  var kept = scenes.map(scene => scene.is_complete)
  viewers = Viewers.among(scenes, kept)
  for index in order {
    if pinned[index] { continue }
    sole_cells = viewers.sole_cells(scenes[index], index, kept)
    prove if sole_cells.first() is some(cell) { is_sole_view(scenes, kept, index, cell) }
    if sole_cells.is_empty() { kept[index] = false }
  }

  kept
}
