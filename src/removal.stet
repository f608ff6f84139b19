// The only code that changes an archive. A scene leaves it in one step, by a rename to a hidden
// name, and its files are deleted once that's durable. So no crash leaves half a scene in view.
import io
import ./planner { Plan }
import ./survey { Survey }

// What's left of the scene or the leftover called `name` is still on the disk.
pub data Setback { name: Text, cause: io.Error }

pub data Outcome { removed: List<Size> = [], setbacks: List<Setback> = [] }

// A survivor that has just been downloaded may be only in memory. If the power failed after the
// scenes that it replaces were removed, the view would be lost with it.
fn sync_survivors(archive: io.Folder, found: Survey, plan: Plan) {
  var paths = List<Text>()
  for index, scene in found.scenes {
    if plan.verdicts[index] is not :keep(_) { continue }
    paths.push(scene.name)
    for entry in found.inventories[index].entries {
      if entry.stat.kind is :file | :folder { paths.push("{scene.name}/{entry.name}") }
    }
  }

  archive.sync_all(paths)
  archive.sync()  // This also covers a rename that an earlier run made just before it was killed.
}

fn remove_scene(archive: io.Folder, found: Survey, index: Size) {
  hidden = survey.leftover_name(found.inventories[index])
  archive.rename_new(found.scenes[index].name, hidden)
  archive.remove_tree(hidden)
}

// Fails only if it has removed nothing. After that, one scene's trouble doesn't stop the others.
pub fn carry_out(archive: io.Folder, found: Survey, plan: Plan) -> Outcome {
  sync_survivors(archive, found, plan)

  var outcome = Outcome {}
  for name in found.leftovers {
    archive.remove_tree(name) catch cause { outcome.setbacks.push(Setback { name, cause }) }
  }

  for index, scene in found.scenes {
    if plan.verdicts[index] is not :remove(_) { continue }
    remove_scene(archive, found, index) catch cause {
      outcome.setbacks.push(Setback { name: scene.name, cause })
      continue
    }

    outcome.removed.push(index)
  }

  outcome
}
