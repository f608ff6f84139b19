import system { FakeDisk }
import unix { FileControl, FileInfo }
import ./fake_archive { add_scene }
import ./samples { folder, nested }

with Fs, Disk, FileInfo, FileControl = FakeDisk.new()

// It's the time limit that this tests. Searching the listing for each file takes minutes.
test "a scene may be cut into a great many tiles" {
  add_scene("a", folder("2024-06-01", "01", 5, nested))
  archive = io.Folder.open_to_read("archive")
  stat = archive.stat("a/bands/red.tif") else panic("that was just written")
  entries = List.filled_by(200_000, number => io.Entry { name: "tiles/{number}.png", stat })
  files = entries.map(entry => "\"{entry.name}\":5").join(",")
  tiled = folder("2024-06-01", "1", listed: "\"files\":\{{files}}")
  listed = manifest.parse(tiled["scene.json"])
  (scene, _) = describe(archive.list()[0], listed, entries, Map(), seasons.amazon)
  expect scene.is_complete and scene.bytes == 1_000_000
}
