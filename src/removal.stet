// The only code that changes an archive. A scene leaves it in one step, by a rename to a hidden
// name, and its files are deleted once that's durable. So no crash leaves half a scene in view.
import file_details
import io
import json
import system
import unix { FileControl, FileInfo }
import ./checksums
import ./leftovers
import ./list_file { ListFile }
import ./planner { Plan }
import ./scene_folder { Skip }
import ./scenes { Scene }
import ./survey { Survey }

// Why a removal that was planned didn't happen, or didn't finish.
pub type Obstacle =
  | changed
  | stand_in_changed(name: Text)
  | being_written(file: Text)
  | list_changed  // No removal is tried after this one.
  | failed(io.Error)
  | unfinished(leftover: Text, io.Error)  // Only after this one may the scene have been taken out.

pub data Setback { name: Text, why: Obstacle }

pub data Outcome { removed: List<Size> = [], setbacks: List<Setback> = [] }

// Whether the paths name a scene's folder, and every file and folder in it.
spec fn names_all_of(paths: [Text], name: Str, entries: [io.Entry]) -> Bool {
  paths.has(name) and every entry in entries {
    if entry.stat.kind is :file | :folder { paths.has("{name}/{entry.name}") }
  }
}

// Whether the kept and waiting scenes are safely on the disk, along with the archive's own list of
// names.
spec fn are_survivors_synced(archive: io.Folder, found: Survey, plan: Plan) -> Bool {
  (any io.Folder.sync(folder, path) returned _ { folder == archive and path == "" })
    and any io.Folder.sync_all(folder, paths) returned _ {
      folder == archive and every index, scene in found.scenes {
        if plan.verdicts.get(index) is some(:keep(_) | :wait(_)) {
          names_all_of(paths, scene.name, found.inventories[index].entries)
        }
      }
    }
}

// A survivor that has just been downloaded may be only in memory. If the power failed after the
// scenes that it replaces were removed, the view would be lost with it.
fn sync_survivors(archive: io.Folder, found: Survey, plan: Plan) {
  claim if succeeds { are_survivors_synced(archive, found, plan) }

  var paths = List<Text>()
  for index, scene in found.scenes {
    invariant every done in 0..index {
      if plan.verdicts.get(done) is some(:keep(_) | :wait(_)) {
        names_all_of(paths, found.scenes[done].name, found.inventories[done].entries)
      }
    }

    if plan.verdicts[index] is not :keep(_) | :wait(_) { continue }
    paths.push(scene.name)
    for at, entry in found.inventories[index].entries {
      invariant names_all_of(paths, scene.name, found.inventories[index].entries[..at])

      if entry.stat.kind is :file | :folder { paths.push("{scene.name}/{entry.name}") }
    }
  }

  archive.sync_all(paths)
  archive.sync()  // This also covers a rename that an earlier run made just before it was killed.
}

// Whether a scene has been read again, and is still all that the survey took it for.
spec fn was_seen_unchanged(archive: io.Folder, found: Survey, index: Size) -> Bool {
  index < found.scenes.size
    and scene_folder.was_read(
      archive,
      found.calendar,
      found.scenes[index],
      found.inventories[index],
    )
}

fn is_as_surveyed(archive: io.Folder, found: Survey, index: Size) -> Bool {
  claim if succeeds and result { was_seen_unchanged(archive, found, index) }

  name = found.scenes[index].name
  digests = found.inventories[index].digests
  now = scene_folder.read_again(archive, name, found.calendar, digests) catch e {
    match e {
      Skip(:being_written(file)) => fail Obstacle.being_written("{name}/{file}")
      Skip(_) | json.Error(_) => return false
      io.Error(cause) => fail cause
    }
  }

  now is some((scene, inventory))
    and scene == found.scenes[index]
    and inventory == found.inventories[index]
}

const owner_may_write = 0o200

// A write-protected folder can be renamed but not emptied, which would leave half a scene for good.
// The system would let root empty it, so the mode is looked at too.
fn check_can_empty(folder: io.Folder) {
  if (file_details.metadata_of(folder).mode & owner_may_write) == 0 {
    fail folder.error("", :denied)
  }

  if FileControl.check_write_access_in(folder.handle, "", false) is :failed(reason) {
    fail folder.error("", reason)
  }
}

// Nobody can delete a file that has had `chattr +i`. Linux refuses to write to one with EPERM, and
// to one that's merely read-only, and so can be deleted, with EACCES.
fn check_not_immutable(folder: io.Folder, file: Str) {
  folder.with_parent(file, (parent, name) => {
    FileInfo.forget_causes()
    access = FileControl.check_write_access_in(parent.handle, system.raw_name_bytes(name), true)
    if access is :failed(reason) and FileInfo.take_cause(reason)?.name() == "EPERM" {
      fail parent.error(name, reason)
    }
  })
}

// The survey may be hours old by now, and other programs needn't respect the lock.
fn check_removable(archive: io.Folder, found: Survey, index: Size, stand_ins: [Size]) {
  claim if succeeds { was_seen_unchanged(archive, found, index) }
  claim if succeeds {
    every stand_in in stand_ins { was_seen_unchanged(archive, found, stand_in) }
  }

  claim if succeeds {
    every stand_in in stand_ins { is_as_surveyed(archive, found, stand_in) returned true }
  }

  for stand_in in stand_ins {
    if not is_as_surveyed(archive, found, stand_in) {
      fail Obstacle.stand_in_changed(found.scenes[stand_in].name)
    }
  }

  if not is_as_surveyed(archive, found, index) { fail Obstacle.changed }
  folder = archive.subfolder(found.scenes[index].name)
  check_can_empty(folder)
  for entry in found.inventories[index].entries {
    if entry.stat.kind is :folder { check_can_empty(folder.subfolder(entry.name)) }
    if entry.stat.kind is :file { check_not_immutable(folder, entry.name) }
  }
}

spec fn was_removed(found: Survey, index: Size) -> Bool {
  any io.Folder.rename_new(_, name, hidden) returned _ {
    found.scenes.get(index)?.name == name and io.Folder.remove_tree(path: hidden) returned _
  }
}

fn remove_scene(
  archive: io.Folder,
  found: Survey,
  index: Size,
  stand_ins: [Size],
  list: ListFile,
  compare_list_text: Bool,
) {
  // A scene leaves the archive by a rename to a name that the next run knows for a leftover.
  claim before io.Folder.rename_new(_, _, hidden) { leftovers.is_leftover_name(hidden) }
  claim if succeeds { was_removed(found, index) }
  claim (fails Obstacle.list_changed) == ListFile.is_unchanged returned false

  check_removable(archive, found, index, stand_ins)
  if not list.is_unchanged(compare_list_text) { fail Obstacle.list_changed }

  hidden = leftovers.name_for(found.inventories[index].inode)
  name = found.scenes[index].name
  archive.rename_new(name, hidden) catch cause {
    // A rename also fails if it was made, and then couldn't be synced.
    is_surely_in_place = archive.exists(name) catch _ { false }
    fail if is_surely_in_place {
      Obstacle.failed(cause)
    } else {
      Obstacle.unfinished(hidden, cause)
    }
  }

  archive.remove_tree(hidden) catch cause { fail Obstacle.unfinished(hidden, cause) }
}

spec fn Outcome.reports(self, name: Str) -> Bool {
  any setback in @setbacks { setback.name == name }
}

// Whether each cell that a scene shows is shown in that season by another, which is complete, has
// been found unchanged, and hasn't been taken out.
spec fn is_redundant(archive: io.Folder, found: Survey, scene: Scene) -> Bool {
  every cell in scene.clear {
    any index, other in found.scenes {
      other.name != scene.name
        and other.is_complete
        and other.season == scene.season
        and other.clear.has(cell)
        and is_as_surveyed(archive, found, index) returned true
        and io.Folder.rename_new(from: other.name) never called
    }
  }
}

// Whether the folder of that name has no cell's last view in a season.
spec fn takes_no_last_view(archive: io.Folder, found: Survey, name: Str) -> Bool {
  every scene in found.scenes {
    if scene.name == name { is_redundant(archive, found, scene) }
  }
}

// Neither half says all of it. The first refuses a name that's no scene's, such as a skipped
// folder's. The second refuses the name of any scene that stays, whatever else has that name.
spec fn is_planned_removal(found: Survey, plan: Plan, name: Str) -> Bool {
  (any index, scene in found.scenes {
    scene.name == name and plan.verdicts.get(index) is some(:remove(_))
  })
    and every index, scene in found.scenes {
      if scene.name == name { plan.verdicts.get(index) is some(:remove(_)) }
    }
}

// Whether the latest check was of that scene and its stand-ins, and it passed.
spec fn was_just_checked(archive: io.Folder, found: Survey, plan: Plan, name: Str) -> Bool {
  last check_removable(folder, surveyed, index, stand_ins) returned _
    and folder == archive
    and surveyed == found
    and found.scenes.get(index)?.name == name
    and plan.verdicts.get(index) is some(:remove(planned))
    and planned == stand_ins
}

// Whether the list has been found unchanged since that check, and was never found otherwise.
spec fn is_list_still_unchanged(list: ListFile) -> Bool {
  (after check_removable returned _ { ListFile.is_unchanged(list) returned true })
    and ListFile.is_unchanged never returned false
}

// Whether a folder has been taken out, by this run or an earlier one. So a scene is never deleted
// where it stands.
spec fn is_out_of_view(found: Survey, name: Str) -> Bool {
  (found.leftovers.has(name) or io.Folder.rename_new(to: name, durable: true) returned _)
    and leftovers.is_hidden(name)
    and every scene in found.scenes { scene.name != name }
}

// Whether a changed list is reported once, and only if it was found to have changed.
spec fn Outcome.is_right_about_list(self) -> Bool {
  @setbacks.count(setback => setback.why is :list_changed)
    == if ListFile.is_unchanged returned false { 1 } else { 0 }
}

// Whether each scene that the plan removes is either removed or reported as a setback, unless it's
// reported that the list has changed.
spec fn Outcome.accounts_for(self, found: Survey, plan: Plan) -> Bool {
  @setbacks.any(setback => setback.why is :list_changed) or every index, scene in found.scenes {
    if plan.verdicts.get(index) is some(:remove(_)) { @removed.has(index) or @reports(scene.name) }
  }
}

// One scene's trouble doesn't stop the others, but a change to the list of clearings does. The
// claims follow the order of the work.
pub fn carry_out(archive: io.Folder, found: Survey, plan: Plan, list: ListFile) -> Outcome {
  proved require plan.is_safe_for(found.scenes), plan.lists_its_removals()

  // Checking a scene. Syncing is slow, so it comes first, and no picture is read.
  claim before check_removable { are_survivors_synced(archive, found, plan) }
  claim checksums.digest_of never called

  // Taking it out of the archive.
  claim before io.Folder.rename_new(folder, _, _, _, into) { folder == archive and into is none }
  claim before io.Folder.rename_new { are_survivors_synced(archive, found, plan) }
  claim before io.Folder.rename_new(from: name) { is_planned_removal(found, plan, name) }
  claim before io.Folder.rename_new(from: name) { takes_no_last_view(archive, found, name) }
  claim before io.Folder.rename_new(from: name) { was_just_checked(archive, found, plan, name) }
  claim before io.Folder.rename_new { is_list_still_unchanged(list) }

  // Deleting its files, or a leftover's.
  claim before io.Folder.remove_tree(folder, name) {
    folder == archive and is_out_of_view(found, name)
  }

  claim before io.Folder.remove_tree { are_survivors_synced(archive, found, plan) }

  // Reporting. It fails only if it has removed nothing.
  claim if succeeds {
    result.accounts_for(found, plan) and result.is_right_about_list()
  }

  claim if succeeds {
    every index in result.removed { was_removed(found, index) }
  }

  claim if fails {
    io.Folder.rename_new never called and io.Folder.remove_tree never called
  }

  // It changes files in no other way.
  claim never uses files except [
    files.read,
    FileControl.check_write_access_in,
    io.Folder.sync,
    io.Folder.sync_all,
    io.Folder.rename_new,
    io.Folder.remove_tree,
  ]

  sync_survivors(archive, found, plan)

  var outcome = Outcome {}
  for name in found.leftovers {
    archive.remove_tree(name) catch cause {
      outcome.setbacks.push(Setback { name, why: :failed(cause) })
    }
  }

  for turn, index in plan.removals {
    invariant every at, other in found.scenes {
      if plan.verdicts[at] is :keep(_) | :wait(_) {
        io.Folder.rename_new(from: other.name) never called
      }
    }

    // The loop ends as soon as the list is found to have changed.
    invariant ListFile.is_unchanged never returned false
    invariant outcome.setbacks.count(setback => setback.why is :list_changed) == 0

    // Each removal so far has been accounted for.
    invariant every done in plan.removals[..turn] {
      outcome.removed.has(done) or outcome.reports(found.scenes[done].name)
    }

    scene = found.scenes[index]
    :remove(stand_ins) = plan.verdicts[index] else panic("a plan lists only its removals")

    // The stand-ins are the other scenes that `is_redundant` asks for.
    prove every other in stand_ins {
      other < found.scenes.size
        and found.scenes[other].name != scene.name
        and found.scenes[other].is_complete
        and io.Folder.rename_new(from: found.scenes[other].name) never called
    }

    // Between them, they show all of its cells in its season.
    prove every cell in scene.clear {
      any other in stand_ins {
        found.scenes[other].season == scene.season and found.scenes[other].clear.has(cell)
      }
    }

    // A list that was saved just before it was read may have been edited in the same tick of the
    // disk's clock, which its times wouldn't show. So its text is compared until a scene has gone.
    compare_list_text = outcome.removed.is_empty()
    remove_scene(archive, found, index, stand_ins, list, compare_list_text) catch e {
      why: Obstacle = match e {
        Obstacle(obstacle) => obstacle
        io.Error(cause) => :failed(cause)
      }

      outcome.setbacks.push(Setback { name: scene.name, why })
      if why is :list_changed { break }
      continue
    }

    outcome.removed.push(index)
  }

  outcome
}
