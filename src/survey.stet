// Reads an archive: a folder with a folder for each scene. It changes nothing, and follows no link.
import io
import json
import system
import ./leftovers { is_hidden, is_leftover, is_leftover_name }
import ./mounts { mount_of }
import ./scene_folder { Inventory, Skip }
import ./scenes { Scene }
import ./seasons { Calendar }

pub data Skipped { name: Text, why: Skip }

// There's an inventory for each scene, in the same order, which is by name.
pub type Survey {
  pub readonly calendar: Calendar,
  pub readonly scenes: List<Scene> = [],
  pub readonly inventories: List<Inventory> = [],
  pub readonly skipped: List<Skipped> = [],
  pub readonly leftovers: List<Text> = [],  // the remains of scenes whose removal was interrupted
}
  claim @inventories.size == @scenes.size

  // No folder counts as two scenes.
  claim every later, scene in @scenes {
    every earlier in 0..later { @scenes[earlier].name != scene.name }
  }

  // A scene that counts as a view has something in it besides its own description.
  claim every index, scene in @scenes {
    if scene.is_complete { scene_folder.has_contents(@inventories[index].entries) }
  }

  // A leftover is never a scene, or anything else that the archive's users can see.
  claim every scene in @scenes { not is_hidden(scene.name) }
  claim every name in @leftovers { is_hidden(name) and is_leftover_name(name) }

// Only a name's first entry counts, if it's listed twice.
spec fn Survey.accounts_for_all(self, listing: [io.Entry]) -> Bool {
  every at, entry in listing {
    entry.stat.kind is not :folder
      or is_hidden(entry.name)
      or (any earlier in 0..at { listing[earlier].name == entry.name })
      or (any scene in @scenes { scene.name == entry.name })
      or any skipped in @skipped { skipped.name == entry.name }
  }
}

// Plain files and hidden names aren't scenes, and are passed over in silence.
fn may_be_scene(entry: io.Entry) -> Bool {
  not entry.name.starts_with(".") and entry.stat.kind is :folder | :link
}

pub fn survey(archive: io.Folder, calendar: Calendar) -> Survey {
  // Each scene's name, date, season, cells and completeness come from its folder and its files.
  claim if succeeds {
    every index, scene in result.scenes {
      scene_folder.was_read_in_full(archive, calendar, scene, result.inventories[index])
    }
  }

  // Each folder in view is either a scene or reported as skipped.
  claim if succeeds {
    any io.Folder.list(folder, below) returned listing {
      folder == archive and below == "" and result.accounts_for_all(listing)
    }
  }

  mount = mount_of(archive)
  var found = Survey { calendar }, seen = Set<Text>()
  listing = archive.list()
  for at, entry in listing {
    invariant every name in seen {
      any earlier in 0..at { listing[earlier].name == name }
    }

    invariant found.accounts_for_all(listing[..at])
    invariant every scene in found.scenes { seen.has(scene.name) }

    // A folder that's listed twice would be removed as a duplicate of itself.
    if not seen.add(entry.name) { continue }
    {
      if is_leftover(entry) {
        // Deleting a mount point would empty its source.
        _ = scene_folder.open_own_folder(archive, mount, entry)
        found.leftovers.push(entry.name)
      } else if may_be_scene(entry) {
        (scene, inventory) = scene_folder.read_in_full(archive, mount, entry, calendar)
        found.scenes.push(scene)
        found.inventories.push(inventory)
      }
    } catch e {
      why: Skip = match e {
        Skip(skip) => skip
        io.Error(cause) => :unreadable(cause)
        json.Error(cause) => :bad_manifest(cause)
      }

      found.skipped.push(Skipped { name: entry.name, why })
    }
  }

  found
}
