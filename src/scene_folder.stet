// Reads one scene's folder: in full for the survey, and again, without its pictures, before a
// removal. It changes nothing, and follows no link.
import io
import json
import ./checksums { are_digests_of, digests_of }
import ./flaws { Digests, Flaw, flaws_of, has_every_file }
import ./manifest { Manifest }
import ./mounts { Mount, mount_of }
import ./scenes { Cell, Scene }
import ./seasons { Calendar }

// Why a folder is neither counted nor removed.
pub type Skip =
  | no_manifest
  | link
  | being_written(file: Text)
  | mount_point
  | holds_another_scene(file: Text)
  | unreadable(io.Error)
  | bad_manifest(json.Error)

// What a scene's folder held when it was surveyed.
pub data Inventory { inode: Int, entries: List<io.Entry>, digests: Digests, flaws: List<Flaw> }

pub spec fn has_contents(entries: [io.Entry]) -> Bool {
  any entry in entries {
    entry.stat.kind is :file and entry.stat.size > 0 and entry.name != manifest.file_name
  }
}

// Returns everything in and below a scene's folder, with its size, time and inode.
fn entries_of(folder: io.Folder) -> List<io.Entry> { folder.walk(enter: _ => true) }

// Returns a file that some program has open for writing, where Linux can tell. A download may have
// its full size from the start, so sizes alone don't show that it has finished.
fn file_being_written(folder: io.Folder, entries: [io.Entry]) -> Text? {
  for entry in entries {
    if entry.stat.kind is :file and folder.is_open_for_writing(entry.name) == true {
      return entry.name
    }
  }

  none
}

// Whether a scene says what its manifest, its folder's listing and its pictures' digests do.
spec fn is_faithful(
  scene: Scene,
  listed: Manifest,
  inventory: Inventory,
  calendar: Calendar,
) -> Bool {
  scene.date == listed.date
    and scene.season == calendar.season_of(listed.date)
    and (every cell: Cell { scene.clear.has(cell) == listed.shows(cell) })
    and scene.is_complete == has_every_file(listed, inventory.entries, inventory.digests)
}

// A scene's open folder, with all that can be known of it without reading a picture.
type Opened { folder: io.Folder, entries: List<io.Entry>, listed: Manifest }

// Whether it's the archive's folder of that name, with that folder's listing and manifest, and no
// file in it was found to be open for writing.
spec fn Opened.is_from(self, archive: io.Folder, name: Str) -> Bool {
  (any io.Folder.subfolder(parent, asked) returned folder {
    parent == archive and asked == name and folder == @folder
  })
    and (any io.Folder.walk(walked, below) returned entries {
      walked == @folder and below == "" and entries == @entries
    })
    and (any file_being_written(asked, entries) returned file {
      asked == @folder and entries == @entries and file is none
    })
    and any io.Folder.read(from, file) returned bytes {
      from == @folder
        and file == manifest.file_name
        and manifest.parse(bytes) returns listed
        and identical(listed, @listed)
    }
}

spec fn Opened.gave(
  self,
  archive: io.Folder,
  calendar: Calendar,
  scene: Scene,
  inventory: Inventory,
) -> Bool {
  @is_from(archive, scene.name)
    and inventory.entries == @entries
    and is_faithful(scene, @listed, inventory, calendar)
}

// Whether a scene and its inventory, apart from the digests, were read from the archive.
pub spec fn was_read(
  archive: io.Folder,
  calendar: Calendar,
  scene: Scene,
  inventory: Inventory,
) -> Bool {
  any open_scene returned opened { opened.gave(archive, calendar, scene, inventory) }
}

// Whether the digests were too.
pub spec fn was_read_in_full(
  archive: io.Folder,
  calendar: Calendar,
  scene: Scene,
  inventory: Inventory,
) -> Bool {
  any open_scene returned opened {
    opened.gave(archive, calendar, scene, inventory)
      and are_digests_of(inventory.digests, opened.folder, opened.listed, opened.entries)
  }
}

fn describe(
  top: io.Entry,
  listed: Manifest,
  take entries: List<io.Entry>,
  take digests: Digests,
  calendar: Calendar,
) -> (Scene, Inventory) {
  claim if succeeds {
    result.0.name == top.name
      and result.1.entries == old entries
      and identical(result.1.digests, old digests)
      and is_faithful(result.0, listed, result.1, calendar)
  }

  claim if succeeds and result.0.is_complete { has_contents(result.1.entries) }

  flaws = flaws_of(listed, entries, digests)
  total = entries.sum(entry => if entry.stat.kind is :file { i128(entry.stat.size) } else { 0 })
  scene = Scene {
    name: top.name,
    date: listed.date,
    season: calendar.season_of(listed.date),
    clear: listed.clear_cells(),
    bytes: Size.of(total) else fail io.Error { path: top.name, reason: :too_large },
    is_complete: flaws.is_empty(),
  }

  (scene, Inventory { inode: top.stat.inode, entries, digests, flaws })
}

// Opens a folder of the archive, unless its files are really somewhere else.
pub fn open_own_folder(archive: io.Folder, mount: Mount, entry: io.Entry) -> io.Folder {
  if entry.stat.kind is :link { fail Skip.link }
  folder = archive.subfolder(entry.name)
  if mount_of(folder) != mount { fail Skip.mount_point }
  folder
}

// A removal takes all that's below a scene's folder, so that mustn't include another scene.
spec fn holds_no_scene(entries: [io.Entry]) -> Bool {
  every below in entries { not below.name.ends_with("/{manifest.file_name}") }
}

// Fails with a Skip unless the folder is plainly one scene, which nobody is writing.
fn open_scene(archive: io.Folder, mount: Mount, entry: io.Entry) -> Opened {
  claim if succeeds {
    result.is_from(archive, entry.name) and holds_no_scene(result.entries)
  }

  folder = open_own_folder(archive, mount, entry)
  if not folder.exists(manifest.file_name) { fail Skip.no_manifest }

  // The entries are listed before the manifest is read, so any change after that shows in them.
  // Both come from the open folder, since its name may be another's by now.
  entries = entries_of(folder)
  for below in entries {
    if below.stat.kind is :folder and mount_of(folder.subfolder(below.name)) != mount {
      fail Skip.mount_point
    }

    if below.name.ends_with("/{manifest.file_name}") { fail Skip.holds_another_scene(below.name) }
  }

  if file_being_written(folder, entries) is some(file) { fail Skip.being_written(file) }
  listed = manifest.parse(folder.read(manifest.file_name))
  Opened { folder, entries, listed }
}

// Reads a scene for the survey, along with each of its pictures that has a checksum.
pub fn read_in_full(
  archive: io.Folder,
  mount: Mount,
  entry: io.Entry,
  calendar: Calendar,
) -> (Scene, Inventory) {
  claim if succeeds {
    result.0.name == entry.name
      and was_read_in_full(archive, calendar, result.0, result.1)
      and holds_no_scene(result.1.entries)
  }

  claim digests_of.calls.size <= 1
  claim if succeeds and result.0.is_complete { has_contents(result.1.entries) }

  Opened { folder, entries, listed } = open_scene(archive, mount, entry)
  digests = digests_of(folder, listed, entries)
  describe(entry, listed, entries, digests, calendar)
}

// Reads a scene as the survey did, except that it takes the pictures' digests as given. Returns
// none if it's gone.
pub fn read_again(
  archive: io.Folder,
  name: Str,
  calendar: Calendar,
  digests: Digests,
) -> (Scene, Inventory)? {
  claim if succeeds and result is some((scene, inventory)) {
    scene.name == name
      and was_read(archive, calendar, scene, inventory)
      and holds_no_scene(inventory.entries)
      and if scene.is_complete { has_contents(inventory.entries) }
  }

  claim checksums.digest_of never called

  entry = io.Entry { name, stat: try archive.stat(name) }
  opened = open_scene(archive, mount_of(archive), entry)
  describe(entry, opened.listed, opened.entries, digests, calendar)
}
