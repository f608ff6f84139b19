// Keeps a clear view of every cell in every season that has one.
import ./scenes { Cell, Scene }
import ./seasons { Season }

// A clear view of one cell, at any time in one season.
pub data Look { season: Season, cell: Cell }

pub spec fn shows(scene: Scene, look: Look) -> Bool {
  scene.season == look.season and scene.clear.has(look.cell)
}

// Whether a scene other than `except` is chosen and shows the look.
pub spec fn is_shown_by_another(scenes: [Scene], chosen: [Bool], look: Look, except: Int) -> Bool {
  any other in 0..min(scenes.size, chosen.size) {
    other != except and chosen[other] and shows(scenes[other], look)
  }
}

// Finds the scenes that show a look.
pub type Viewers { by_look: Map<Look, List<Size>> }

pub fn Viewers.among(scenes: [Scene], chosen: [Bool]) -> Viewers {
  require chosen.size == scenes.size

  var by_look = Map<Look, List<Size>>()
  for index, scene in scenes {
    if not chosen[index] { continue }
    for cell in scene.clear {
      by_look.get_or_insert(Look { season: scene.season, cell }, []).push(index)
    }
  }

  Viewers { by_look }
}

pub fn Viewers.of(self, look: Look) -> [Size] { @by_look.get(look) else [] }

// Returns the cells of a scene that no other chosen scene shows in its season.
pub fn Viewers.sole_cells(self, scene: Scene, index: Size, chosen: [Bool]) -> List<Cell> {
  scene.clear.filter(cell => {
    not @of(Look { season: scene.season, cell }).any(other => other != index and chosen[other])
  })
}

// Starts with every complete scene, and drops each one in `order` that isn't pinned and that the
// rest can do without. The order decides how much is saved, but no order can lose a view.
pub fn thin(scenes: [Scene], pinned: [Bool], order: [Size]) -> List<Bool> {
  require pinned.size == scenes.size

  var kept = scenes.map(scene => scene.is_complete)
  viewers = Viewers.among(scenes, kept)
  for index in order {
    if not pinned[index] and viewers.sole_cells(scenes[index], index, kept).is_empty() {
      kept[index] = false
    }
  }

  kept
}
