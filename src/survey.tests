import file_details
import system { FakeDisk }
import unix { FileControl, FileIdentity, FileInfo }
import ./fake_archive { add_scene, look }
import ./flaws { Flaw }
import ./samples { cell, checksummed, folder, nested }

with Fs, Disk, FileInfo, FileControl = FakeDisk.new()

const sound = folder("2024-06-01", "01", 5, nested)

test "a scene's size includes the files that it doesn't list" {
  add_scene("a", sound)
  Fs.write_file("archive/a/notes.txt", "abc")
  [found] = look().scenes else panic("there's one scene")
  expect found.name == "a" and found.is_complete and found.clear == [cell(1)]
  expect found.bytes == sound["scene.json"].size + 5 + 3
}

test "a file that's absent, cut short, too long or a link makes a scene incomplete" {
  add_scene("a", folder("2024-06-01", "01", 5, nested, files: []))
  add_scene("b", folder("2024-06-01", "01", 5, nested, files: [(nested, "123")]))
  add_scene("c", folder("2024-06-01", "01", 5, nested, files: [(nested, "123456")]))
  add_scene("d", folder("2024-06-01", "01", 5, nested, files: []))
  io.make_folders("archive/d/bands")
  file_details.make_symlink("xxxxx", "archive/d/bands/red.tif")
  found = look()
  expect found.scenes.map(each_scene => each_scene.is_complete) == [false; 4]
  expect found.inventories.flat_map(inventory => inventory.flaws) == [
    :missing("bands/red.tif"),
    :wrong_size("bands/red.tif", 3, 5),
    :wrong_size("bands/red.tif", 6, 5),
    :not_a_file("bands/red.tif"),
  ]
}

const path_parts: [Str; 7] = ["", ".", "..", "...", "bands", "link", "red.tif"]

// There's a red.tif of the right size wherever one of these paths could lead.
test "however a path is spelled, only a regular file in the scene's own folder counts" {
  for place in ["archive", "archive/.b", "archive/a", "archive/a/bands"] {
    Fs.write_file("{place}/red.tif", "12345")
  }

  file_details.make_symlink("../.b", "archive/a/link")
  parts = List.filled_by(each(1..=3), _ => each(path_parts))
  path = parts.join("/")
  if path.starts_with("./") { return }  // The next line adds that.
  add_scene("a", folder("2024-06-01", "1", 5, each(path, "./{path}"), files: []))

  found = look()
  if parts.any(part => part is "" | "." | "..") {
    expect found.skipped is [Skipped { why: :bad_manifest(_), .. }]
  } else {
    flaws: List<Flaw> = match path {
      "red.tif" | "bands/red.tif" => []
      "bands" | "link" => [:not_a_file(path)]
      else => [:missing(path)]
    }

    expect found.inventories.map(inventory => inventory.flaws) == [flaws]
  }
}

// The sizes are on both sides of each power of two, since a picture is read in pieces.
test "with a checksum, a scene counts just when every byte of its picture is right" {
  size = (1 << each(1..=19)) + each(-1, 0, 1)
  var picture = List.filled_by(size, at => u8(at % 251))
  add_scene("a", folder("2024-06-01", "1", listed: checksummed(picture), files: []))
  damaged: Int? = each(none, 0, size / 2, size - 1)
  if damaged is some(at) { picture[at] ^= 1 }
  Fs.write_file("archive/a/bands/red.tif", picture)
  expect look().scenes.map(each_scene => each_scene.is_complete) == [damaged is none]
}

test "whichever call fails, a sound picture isn't taken for a damaged one" {
  picture = "x".repeat(200_000)
  files = [(nested, picture[..])]
  add_scene("a", folder("2024-06-01", "1", listed: checksummed(picture), files: files))
  calls = each(0..60)
  Fs.failing_calls = [calls]
  found = look() catch _ { return }
  if calls == 59 { expect not Fs.failing_calls.is_empty() }  // So no call was left out.

  expect (found.scenes, found.skipped) is ([Scene { is_complete: true, .. }], [])
    | ([], [Skipped { why: :unreadable(_), .. }])
}

test "a picture isn't read if it has no checksum, or has the wrong size" {
  add_scene("a", sound)
  add_scene("b", folder("2024-06-01", "1", 6, nested, listed: checksummed("12345")))
  for name in ["a", "b"] { file_details.chmod("archive/{name}/bands/red.tif", 0o200) }
  expect look().inventories.map(inventory => inventory.flaws)
    == [[], [:wrong_size("bands/red.tif", 6, 5)]]
}

test "whatever isn't plainly one scene is skipped, and the rest are still read" {
  for name in ["a", "b", "b/inner", "c", "d", ".hidden"] { add_scene(name, sound) }
  Fs.write_file("archive/c/scene.json", "\{")
  Fs.denied = ["archive/d/scene.json"]
  Fs.write_file("archive/e/picture.tif", "")
  file_details.make_symlink("a", "archive/f")
  add_scene("g", sound)
  add_scene("h", sound)
  for path in ["archive/g", "archive/h/bands"] {
    Fs.folders[path] = true
    Fs.mount(path)
  }

  Fs.write_file("archive/list.csv", "")

  found = look()
  expect found.scenes.map(each_scene => each_scene.name) == ["a"]
  expect found.skipped.map(skipped => skipped.why) is [
    :holds_another_scene("inner/scene.json"),
    :bad_manifest(_),
    :unreadable(_),
    :no_manifest,
    :link,
    :mount_point,
    :mount_point,
  ]
}

test "a scene's folder is read all the way down" {
  deep = ".a/b/c/d/e/f"
  add_scene("a", folder("2024-06-01", "01", 5, "{deep}/red.tif"))
  expect look().scenes is [Scene { is_complete: true, .. }]
  add_scene("a/{deep}", sound)
  expect look().skipped.map(skipped => skipped.why) == [:holds_another_scene("{deep}/scene.json")]
}

test "only a folder with just the right name is a leftover" {
  names = ["7", "clearview-removing-7", ".7", ".clearview-removing-", ".clearview-removing-7.bak"]
  for name in names { add_scene(name, sound) }
  add_scene(".clearview-removing-7", sound)
  Fs.write_file("archive/.clearview-removing-8", "")
  file_details.make_symlink("7", "archive/.clearview-removing-9")
  found = look()
  expect found.leftovers == [".clearview-removing-7"] and found.skipped.is_empty()
  expect found.scenes.map(each_scene => each_scene.name) == ["7", "clearview-removing-7"]
}

test "a scene is skipped while one of its files is open for writing" {
  add_scene("a", sound)
  file = io.open_to_write("archive/a/bands/red.tif")
  expect look().skipped is [Skipped { why: :being_written("bands/red.tif"), .. }]
  _ = take file
  expect look().scenes.size == 1
}

// It could be a second name for another scene, which would then be removed as its duplicate.
test "a bind mount from the same disk is skipped" {
  add_scene("a", sound)
  for mount in [1, 2] {
    FileInfo.id_of.answer_next(:ok(FileIdentity { mount, created: none }))
  }

  expect look().skipped is [Skipped { why: :mount_point, .. }]
}
