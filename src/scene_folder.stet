// Reads one scene's folder: in full for the survey, and again, without its pictures, before a
// removal. It changes nothing, and follows no link.
import io
import json
import ./checksums { are_digests_of, digests_of }
import ./flaws { Digests, Flaw, flaws_of, has_every_file }
import ./manifest { Manifest }
import ./mounts { Mount, mount_of }
import ./scenes { Cell, Scene }
import ./seasons { Calendar }

// Why a folder is neither counted nor removed.
pub type Skip =
  | no_manifest
  | link
  | being_written(file: Text)
  | mount_point
  | holds_another_scene(file: Text)
  | unreadable(io.Error)
  | bad_manifest(json.Error)

// What a scene's folder held when it was surveyed.
pub data Inventory { inode: Int, entries: List<io.Entry>, digests: Digests, flaws: List<Flaw> }

pub spec fn has_contents(entries: [io.Entry]) -> Bool {
  any entry in entries {
    entry.stat.kind is :file and entry.stat.size > 0 and entry.name != manifest.file_name
  }
}

// Returns everything in and below a scene's folder, with its size, time and inode.
fn entries_of(folder: io.Folder) -> List<io.Entry> { folder.walk(enter: _ => true) }

// Returns a file that some program has open for writing, where Linux can tell. A download may have
// its full size from the start, so sizes alone don't show that it has finished.
fn file_being_written(folder: io.Folder, entries: [io.Entry]) -> Text? {
  for entry in entries {
    if entry.stat.kind is :file and folder.is_open_for_writing(entry.name) == true {
      return entry.name
    }
  }

  none
}

// Whether a scene says what its manifest, its folder's listing and its pictures' digests do.
spec fn is_faithful(
  scene: Scene,
  listed: Manifest,
  inventory: Inventory,
  calendar: Calendar,
) -> Bool {
  scene.date == listed.date
    and scene.season == calendar.season_of(listed.date)
    and (every cell: Cell { scene.clear.has(cell) == listed.shows(cell) })
    and scene.is_complete == has_every_file(listed, inventory.entries, inventory.digests)
}

// Whether a scene and its inventory were read from the archive's folder of that name, and no file
// in it was found to be open for writing. `with_pictures` asks the same of the digests.
pub spec fn was_read(
  archive: io.Folder,
  calendar: Calendar,
  scene: Scene,
  inventory: Inventory,
  with_pictures: Bool,
) -> Bool {
  any io.Folder.subfolder(parent, name) returned folder {
    parent == archive
      and name == scene.name
      and (any io.Folder.walk(walked, below) returned entries {
        walked == folder and below == "" and entries == inventory.entries
      })
      and (any file_being_written(asked, entries) returned file {
        asked == folder and entries == inventory.entries and file is none
      })
      and any io.Folder.read(from, file) returned bytes {
        from == folder
          and file == manifest.file_name
          and manifest.parse(bytes) returns listed
          and is_faithful(scene, listed, inventory, calendar)
          and if with_pictures {
            are_digests_of(inventory.digests, folder, listed, inventory.entries)
          }
      }
  }
}

fn describe(
  top: io.Entry,
  listed: Manifest,
  take entries: List<io.Entry>,
  take digests: Digests,
  calendar: Calendar,
) -> (Scene, Inventory) {
  claim if succeeds {
    result.0.name == top.name
      and result.1.entries == old entries
      and identical(result.1.digests, old digests)
      and is_faithful(result.0, listed, result.1, calendar)
  }

  claim if succeeds and result.0.is_complete { has_contents(result.1.entries) }

  flaws = flaws_of(listed, entries, digests)
  total = entries.sum(entry => if entry.stat.kind is :file { i128(entry.stat.size) } else { 0 })
  scene = Scene {
    name: top.name,
    date: listed.date,
    season: calendar.season_of(listed.date),
    clear: listed.clear_cells(),
    bytes: Size.of(total) else fail io.Error { path: top.name, reason: :too_large },
    is_complete: flaws.is_empty(),
  }

  (scene, Inventory { inode: top.stat.inode, entries, digests, flaws })
}

// Opens a folder of the archive, unless its files are really somewhere else.
pub fn open_own_folder(archive: io.Folder, mount: Mount, entry: io.Entry) -> io.Folder {
  if entry.stat.kind is :link { fail Skip.link }
  folder = archive.subfolder(entry.name)
  if mount_of(folder) != mount { fail Skip.mount_point }
  folder
}

// The pictures aren't read if their digests are already known.
pub fn read_scene(
  archive: io.Folder,
  mount: Mount,
  entry: io.Entry,
  calendar: Calendar,
  take known: Digests?,
) -> (Scene, Inventory) {
  claim if succeeds { result.0.name == entry.name }
  claim if succeeds {
    was_read(archive, calendar, result.0, result.1, (old known) is none)
  }

  claim if (old known) is not none { checksums.digest_of never called }
  claim digests_of.calls.size <= 1
  claim if succeeds and result.0.is_complete { has_contents(result.1.entries) }

  // A removal takes all that's below the folder, so that mustn't include another scene.
  claim if succeeds {
    every below in result.1.entries { not below.name.ends_with("/{manifest.file_name}") }
  }

  folder = open_own_folder(archive, mount, entry)
  if not folder.exists(manifest.file_name) { fail Skip.no_manifest }

  // The entries are listed before the manifest is read, so any change after that shows in them.
  // Both come from the open folder, since its name may be another's by now.
  entries = entries_of(folder)
  for below in entries {
    if below.stat.kind is :folder and mount_of(folder.subfolder(below.name)) != mount {
      fail Skip.mount_point
    }

    if below.name.ends_with("/{manifest.file_name}") { fail Skip.holds_another_scene(below.name) }
  }

  if file_being_written(folder, entries) is some(file) { fail Skip.being_written(file) }
  listed = manifest.parse(folder.read(manifest.file_name))
  digests = known else digests_of(folder, listed, entries)
  describe(entry, listed, entries, digests, calendar)
}

// Reads a scene as the survey did, except that it takes the pictures' digests as given. Returns
// none if it's gone.
pub fn read_again(
  archive: io.Folder,
  name: Str,
  calendar: Calendar,
  digests: Digests,
) -> (Scene, Inventory)? {
  claim if succeeds and result is some((scene, inventory)) {
    was_read(archive, calendar, scene, inventory, with_pictures: false)
  }

  entry = io.Entry { name, stat: try archive.stat(name) }
  read_scene(archive, mount_of(archive), entry, calendar, digests)
}
