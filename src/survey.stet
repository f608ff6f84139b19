// Reads an archive: a folder with a folder for each scene. It changes nothing, and follows no link.
import io
import json
import system
import ./checksums { are_digests_of, digests_of }
import ./flaws { Digests, Flaw, flaws_of, has_every_file }
import ./leftovers { is_hidden, is_leftover, is_leftover_name }
import ./manifest { Manifest }
import ./mounts { Mount, mount_of }
import ./scenes { Cell, Scene }
import ./seasons { Calendar }

// Why a folder is neither counted nor removed.
pub type Skip =
  | no_manifest
  | link
  | being_written(file: Text)
  | mount_point
  | holds_another_scene(file: Text)
  | unreadable(io.Error)
  | bad_manifest(json.Error)

pub data Skipped { name: Text, why: Skip }

// What a scene's folder held when it was surveyed.
pub data Inventory { inode: Int, entries: List<io.Entry>, digests: Digests, flaws: List<Flaw> }

// There's an inventory for each scene, in the same order, which is by name.
pub type Survey {
  pub readonly calendar: Calendar,
  pub readonly scenes: List<Scene> = [],
  pub readonly inventories: List<Inventory> = [],
  pub readonly skipped: List<Skipped> = [],
  pub readonly leftovers: List<Text> = [],  // the remains of scenes whose removal was interrupted
}
  claim @inventories.size == @scenes.size

  // No folder counts as two scenes.
  claim every later, scene in @scenes {
    every earlier in 0..later { @scenes[earlier].name != scene.name }
  }

  // A scene that counts as a view has something in it besides its own description.
  claim every index, scene in @scenes {
    if scene.is_complete { has_contents(@inventories[index].entries) }
  }

  // A leftover is never a scene, or anything else that the archive's users can see.
  claim every scene in @scenes { not is_hidden(scene.name) }
  claim every name in @leftovers { is_hidden(name) and is_leftover_name(name) }

// Only a name's first entry counts, if it's listed twice.
spec fn Survey.accounts_for_all(self, listing: [io.Entry]) -> Bool {
  every at, entry in listing {
    entry.stat.kind is not :folder
      or is_hidden(entry.name)
      or (any earlier in 0..at { listing[earlier].name == entry.name })
      or (any scene in @scenes { scene.name == entry.name })
      or any skipped in @skipped { skipped.name == entry.name }
  }
}

spec fn has_contents(entries: [io.Entry]) -> Bool {
  any entry in entries {
    entry.stat.kind is :file and entry.stat.size > 0 and entry.name != manifest.file_name
  }
}

// Returns everything in and below a scene's folder, with its size, time and inode.
fn entries_of(folder: io.Folder) -> List<io.Entry> { folder.walk(enter: _ => true) }

// Returns a file that some program has open for writing, where Linux can tell. A download may have
// its full size from the start, so sizes alone don't show that it has finished.
fn file_being_written(folder: io.Folder, entries: [io.Entry]) -> Text? {
  for entry in entries {
    if entry.stat.kind is :file and folder.is_open_for_writing(entry.name) == true {
      return entry.name
    }
  }

  none
}

// Whether a scene says what its manifest, its folder's listing and its pictures' digests do.
spec fn is_faithful(
  scene: Scene,
  listed: Manifest,
  inventory: Inventory,
  calendar: Calendar,
) -> Bool {
  scene.date == listed.date
    and scene.season == calendar.season_of(listed.date)
    and (every cell: Cell { scene.clear.has(cell) == listed.shows(cell) })
    and scene.is_complete == has_every_file(listed, inventory.entries, inventory.digests)
}

// Whether a scene and its inventory were read from the archive's folder of that name, and no file
// in it was found to be open for writing. `with_pictures` asks the same of the digests.
pub spec fn was_read(
  archive: io.Folder,
  calendar: Calendar,
  scene: Scene,
  inventory: Inventory,
  with_pictures: Bool,
) -> Bool {
  any io.Folder.subfolder(parent, name) returned folder {
    parent == archive
      and name == scene.name
      and (any io.Folder.walk(walked, below) returned entries {
        walked == folder and below == "" and entries == inventory.entries
      })
      and (any file_being_written(asked, entries) returned file {
        asked == folder and entries == inventory.entries and file is none
      })
      and any io.Folder.read(from, file) returned bytes {
        from == folder
          and file == manifest.file_name
          and manifest.parse(bytes) returns listed
          and is_faithful(scene, listed, inventory, calendar)
          and if with_pictures {
            are_digests_of(inventory.digests, folder, listed, inventory.entries)
          }
      }
  }
}

fn describe(
  top: io.Entry,
  listed: Manifest,
  take entries: List<io.Entry>,
  take digests: Digests,
  calendar: Calendar,
) -> (Scene, Inventory) {
  claim if succeeds {
    result.0.name == top.name
      and result.1.entries == old entries
      and identical(result.1.digests, old digests)
      and is_faithful(result.0, listed, result.1, calendar)
  }

  claim if succeeds and result.0.is_complete { has_contents(result.1.entries) }

  flaws = flaws_of(listed, entries, digests)
  total = entries.sum(entry => if entry.stat.kind is :file { i128(entry.stat.size) } else { 0 })
  scene = Scene {
    name: top.name,
    date: listed.date,
    season: calendar.season_of(listed.date),
    clear: listed.clear_cells(),
    bytes: Size.of(total) else fail io.Error { path: top.name, reason: :too_large },
    is_complete: flaws.is_empty(),
  }

  (scene, Inventory { inode: top.stat.inode, entries, digests, flaws })
}

// Opens a folder of the archive, unless its files are really somewhere else.
fn open_own_folder(archive: io.Folder, mount: Mount, entry: io.Entry) -> io.Folder {
  if entry.stat.kind is :link { fail Skip.link }
  folder = archive.subfolder(entry.name)
  if mount_of(folder) != mount { fail Skip.mount_point }
  folder
}

// The pictures aren't read if their digests are already known.
fn read_scene(
  archive: io.Folder,
  mount: Mount,
  entry: io.Entry,
  calendar: Calendar,
  take known: Digests?,
) -> (Scene, Inventory) {
  claim if succeeds { result.0.name == entry.name }
  claim if succeeds {
    was_read(archive, calendar, result.0, result.1, (old known) is none)
  }

  claim if (old known) is not none { checksums.digest_of never called }
  claim digests_of.calls.size <= 1
  claim if succeeds and result.0.is_complete { has_contents(result.1.entries) }

  // A removal takes all that's below the folder, so that mustn't include another scene.
  claim if succeeds {
    every below in result.1.entries { not below.name.ends_with("/{manifest.file_name}") }
  }

  folder = open_own_folder(archive, mount, entry)
  if not folder.exists(manifest.file_name) { fail Skip.no_manifest }

  // The entries are listed before the manifest is read, so any change after that shows in them.
  // Both come from the open folder, since its name may be another's by now.
  entries = entries_of(folder)
  for below in entries {
    if below.stat.kind is :folder and mount_of(folder.subfolder(below.name)) != mount {
      fail Skip.mount_point
    }

    if below.name.ends_with("/{manifest.file_name}") { fail Skip.holds_another_scene(below.name) }
  }

  if file_being_written(folder, entries) is some(file) { fail Skip.being_written(file) }
  listed = manifest.parse(folder.read(manifest.file_name))
  digests = known else digests_of(folder, listed, entries)
  describe(entry, listed, entries, digests, calendar)
}

// Reads a scene as the survey did, except that it takes the pictures' digests as given. Returns
// none if it's gone.
pub fn read_again(
  archive: io.Folder,
  name: Str,
  calendar: Calendar,
  digests: Digests,
) -> (Scene, Inventory)? {
  claim if succeeds and result is some((scene, inventory)) {
    was_read(archive, calendar, scene, inventory, with_pictures: false)
  }

  entry = io.Entry { name, stat: try archive.stat(name) }
  read_scene(archive, mount_of(archive), entry, calendar, digests)
}

// Plain files and hidden names aren't scenes, and are passed over in silence.
fn may_be_scene(entry: io.Entry) -> Bool {
  not entry.name.starts_with(".") and entry.stat.kind is :folder | :link
}

pub fn survey(archive: io.Folder, calendar: Calendar) -> Survey {
  // Each scene's name, date, season, cells and completeness come from its folder and its files.
  claim if succeeds {
    every index, scene in result.scenes {
      was_read(archive, calendar, scene, result.inventories[index], with_pictures: true)
    }
  }

  // Each folder in view is either a scene or reported as skipped.
  claim if succeeds {
    any io.Folder.list(folder, below) returned listing {
      folder == archive and below == "" and result.accounts_for_all(listing)
    }
  }

  mount = mount_of(archive)
  var found = Survey { calendar }, seen = Set<Text>()
  listing = archive.list()
  for at, entry in listing {
    invariant every name in seen {
      any earlier in 0..at { listing[earlier].name == name }
    }

    invariant found.accounts_for_all(listing[..at])
    invariant every scene in found.scenes { seen.has(scene.name) }

    // A folder that's listed twice would be removed as a duplicate of itself.
    if not seen.add(entry.name) { continue }
    {
      if is_leftover(entry) {
        // Deleting a mount point would empty its source.
        _ = open_own_folder(archive, mount, entry)
        found.leftovers.push(entry.name)
      } else if may_be_scene(entry) {
        (scene, inventory) = read_scene(archive, mount, entry, calendar, known: none)
        found.scenes.push(scene)
        found.inventories.push(inventory)
      }
    } catch e {
      why: Skip = match e {
        Skip(skip) => skip
        io.Error(cause) => :unreadable(cause)
        json.Error(cause) => :bad_manifest(cause)
      }

      found.skipped.push(Skipped { name: entry.name, why })
    }
  }

  found
}
