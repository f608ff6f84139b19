// These tests change the archive between the plan and its removals.
import file_details
import system { FakeDisk }
import unix { FileInfo }
import ./brackets { Clearing }
import ./fake_archive { add_scene, look }
import ./report
import ./samples { Folder, cell, checksummed, day, folder, nested }
import ./seasons
import ./waiting { Days, Range, Unknowns }

fn disk_with_list() -> FakeDisk {
  var disk = FakeDisk.new()
  disk.write_file("clearings.csv", "name,date,row,column\n")
  disk
}

with Fs, Disk, FileInfo, FileControl = disk_with_list()

// Of these, b can go, because a is smaller.
fn add_a_and_b() {
  add_scene("a", folder("2024-05-01", "1", 1, nested))
  add_scene("b", folder("2024-06-01", "1", 5, nested))
}

// Saves a scene as a program would, so that a power cut can lose it if it isn't durable.
fn download(name: Str, files: Folder, durable: Bool) {
  io.make_folders("archive/{name}/bands", durable: durable)
  archive = io.Folder.open_to_edit("archive")
  for path, contents in files { archive.save("{name}/{path}", contents, durable: durable) }
}

// A prune that has made its plan, and has yet to remove anything.
data Prune { archive: io.Folder, found: Survey, plan: Plan, list: ListFile }

// The list's file is only watched for changes. The plan is for the clearings that are given here.
fn Prune.new(clearings: [Clearing] = [], unknowns: Unknowns = Unknowns {}) -> Prune {
  archive = io.Folder.open_to_edit("archive")
  found = survey.survey(archive, seasons.amazon)
  plan = planner.plan(found.scenes, clearings, unknowns)
  Prune { archive, found, plan, list: ListFile.read("clearings.csv") }
}

fn Prune.finish(self) -> Outcome { carry_out(@archive, @found, @plan, @list) }

// Plans to remove `surplus`, for which `cheap` covers the season and `last` brackets the clearing,
// and `cloudy`, which needs nothing in its place. Returns what stood in the way.
fn prune_after<E>(interfere: fn() fails E) -> List<Setback> {
  add_scene("cheap", folder("2024-05-01", "11", 1, nested))
  add_scene("surplus", folder("2024-06-01", "11", 5, nested))
  add_scene("last", folder("2024-12-01", "10", 3, nested))
  add_scene("cloudy", folder("2024-07-01", "00", 5, nested))
  prune = Prune([Clearing { name: "x", date: day("2025-01-01"), cell: cell(0) }])

  interfere()
  setbacks = prune.finish().setbacks
  expect not io.exists("archive/cloudy")
  expect io.exists("archive/surplus/bands/red.tif") == not setbacks.is_empty()
  setbacks
}

test "with no interference, everything planned is removed" {
  expect prune_after(() => {}) == []
}

test "a scene stays if a survivor that replaces it is lost or damaged" {
  name = each("cheap", "last")
  damage = each(0..4)
  setbacks = prune_after(() => match damage {
    0 => io.remove_tree("archive/{name}")
    1 => io.remove("archive/{name}/bands/red.tif")
    2 => io.save("archive/{name}/bands/red.tif", "")
    else => io.save("archive/{name}/scene.json", io.read("archive/cloudy/scene.json"))
  })

  expect setbacks == [Setback { name: "surplus", why: :stand_in_changed(name) }]
}

test "a scene stays if it has changed" {
  path = each("scene.json", "bands/nir.tif")
  expect prune_after(() => Fs.write_file("archive/surplus/{path}", "new"))
    == [Setback { name: "surplus", why: :changed }]
}

test "a scene stays if a program has begun to write to it" {
  var files = List<io.File>()
  expect prune_after(() => files.push(io.open_to_write("archive/surplus/bands/red.tif")))
    == [Setback { name: "surplus", why: :being_written("surplus/bands/red.tif") }]
}

// A corrected grid or date has the size of the old one, and `cp -p` or `tar` may put the time back.
fn correct_quietly(path: Path, from: Str, to: Str) {
  before = io.stat(path) else panic("that file is there")
  io.open_to_write(path).write_at(0, io.read_text(path).replace(from, to))
  file_details.set_times(path, before.modified, before.modified)
  expect io.stat(path) == before
}

test "a scene stays if its manifest or a stand-in's is corrected, whatever the file's time says" {
  (name, why) = each(("cheap", Obstacle.stand_in_changed("cheap")), ("surplus", Obstacle.changed))
  (from, to) = each((`"11"`, `"10"`), ("2024", "2023"), (`"row":0`, `"row":1`), ("red", "nir"))
  expect prune_after(() => correct_quietly("archive/{name}/scene.json", from, to))
    == [Setback { name: "surplus", why }]
}

// Gives b and c a stand-in, a, whose checksum begins with 6b86. The picture of c is damaged.
fn add_checksummed_scenes() {
  for (name, listed, picture) in [("a", "1", "1"), ("b", "123", "123"), ("c", "123", "000")] {
    files = [(nested, picture)]
    add_scene(name, folder("2024-06-01", "1", listed: checksummed(listed), files: files))
  }
}

// Those pictures have 1 or 3 bytes, and the manifests have far more.
fn picture_reads() -> Int {
  Disk.read_at_yielding.calls.count(call => call.result is :ok(1 | 3))
}

test "the check before a removal doesn't read a picture again" {
  add_checksummed_scenes()
  prune = Prune()
  expect picture_reads() == 3
  expect prune.finish() == Outcome { removed: [1, 2] }
  expect picture_reads() == 3
}

test "a scene stays if its stand-in's checksum is corrected, whatever the file's time says" {
  add_checksummed_scenes()
  prune = Prune()
  correct_quietly("archive/a/scene.json", "6b86", "7b86")
  expect prune.finish()
    == Outcome { setbacks: ["b", "c"].map(name => Setback { name, why: :stand_in_changed("a") }) }
}

test "a scene stays if a program has begun to write to a survivor that replaces it" {
  path = each("cheap/bands/red.tif", "last/scene.json")
  var files = List<io.File>()
  expect prune_after(() => files.push(io.Folder.open_to_edit("archive").open_to_write(path)))
    == [Setback { name: "surplus", why: :being_written(path) }]
}

test "nothing is removed if the list is edited too soon for its times to show it" {
  add_a_and_b()
  add_scene("c", folder("2024-07-01", "1", 5, nested))
  var prune = Prune()
  io.open_to_write("clearings.csv").write_at(0, "NAME")
  prune.list = ListFile.read("clearings.csv")
  io.open_to_write("clearings.csv").write_at(0, "name")
  expect prune.list.is_unchanged(compare_text: false)
  expect prune.finish() == Outcome { setbacks: [Setback { name: "b", why: :list_changed }] }
  expect io.list_names("archive") == ["a", "b", "c"]
}

test "scenes go in the plan's order" {
  add_scene("a", folder("2024-05-01", "1", 1, nested))
  for name in ["b", "c", "d"] { add_scene(name, folder("2024-06-01", "1", 5, nested)) }
  var prune = Prune()
  expect prune.plan.removals == [1, 2, 3]
  prune.plan.removals = [3, 1, 2]
  expect prune.finish() == Outcome { removed: [3, 1, 2] }
}

test "a write-protected scene stays whole, even for root" {
  is_top = each(true, false)
  Fs.ignores_modes = each(false, true)
  setbacks = prune_after(() => {
    file_details.chmod(if is_top { "archive/surplus" } else { "archive/surplus/bands" }, 0o555)
  })

  expect setbacks is [Setback { name: "surplus", why: :failed(io.Error { reason: :denied, .. }) }]
}

// Who may write to a file or a folder.
table Writers | bits: u8 {
  owner       | 0o200
  all         | 0o222
  others      | 0o022
  nobody      | 0
}

test "whoever prunes, a scene goes just when its owner may write to all of its folders" (
  folders: [Writers; 3],
  picture: Writers,
  is_root: Bool,
) {
  add_a_and_b()
  Fs.write_file("archive/b/bands/previews/red.png", "x")
  files = Fs.files
  paths: [Path; 3] = ["archive/b", "archive/b/bands", "archive/b/bands/previews"]
  for at, writers in folders { file_details.chmod(paths[at], 0o555 | Int(writers.bits)) }
  file_details.chmod("archive/b/bands/red.tif", 0o444 | Int(picture.bits))
  Fs.ignores_modes = is_root

  if folders.all(writers => writers is :owner | :all) {
    expect Prune().finish().removed == [1] and io.list_names("archive") == ["a"]
  } else {
    expect Prune().finish().removed == [] and Fs.files == files
  }
}

test "a link in a scene is removed, and not what it leads to" {
  add_a_and_b()
  file_details.make_symlink("../a", "archive/b/neighbor")
  expect Prune().finish().removed == [1]
  expect io.list_names("archive") == ["a"] and io.read_text("archive/a/bands/red.tif") == "x"
}

test "a power cut can't lose both a fresh download and the scene that it replaces" {
  download("old", folder("2024-06-01", "1", 5, nested), durable: true)
  download("new", folder("2024-06-01", "1", 1, nested), durable: false)
  changes = each(0..20)
  Disk.power_loss_after = changes
  removed = (Prune().finish().removed) catch _ { [] }
  if changes == 19 { expect removed == [1] }  // So no moment was left out.

  Disk.restart(each(0..10))
  left = look().scenes
  expect left.any(each_scene => each_scene.is_complete)
  expect left.all(each_scene => each_scene.is_complete or each_scene.name == "new")
}

// Three ways in which July's views of a cell are nearer to the possible days than those of `date`.
fn each_date_and_unknowns() -> (Str, Unknowns) {
  (date, first, last) =
    each(("2024-06-01", "2024-08-01", "2024-08-31"), ("2024-08-01", "2024-06-01", "2024-06-30"))
  if date < first and each(false, true) {
    return (date, Unknowns { listed_through: day("2024-07-31") })
  }

  days = Days { first: day(first), last: day(last) }
  (date, Unknowns { ranges: [Range { name: "x", days, cell: cell(0) }] })
}

test "a scene stays if one that's nearer to the possible days is lost, whether kept or waiting" {
  (date, unknowns) = each_date_and_unknowns()
  add_scene("cheap", folder("2024-07-01", "11", 1, nested))  // This one stands in for the season.
  add_scene("kept", folder("2024-07-01", "101", 1, nested))
  add_scene("surplus", folder(date, "1", 5, nested))
  add_scene("waiting", folder("2024-07-01", "1", 3, nested))
  prune = Prune([], unknowns)
  expect prune.plan.verdicts is [:keep(_), :keep(_), :remove(_), :wait(_)]

  name = each("kept", "waiting")
  match each(0..3) {
    0 => io.remove_tree("archive/{name}")
    1 => io.save("archive/{name}/bands/red.tif", "")
    else => {
      expect prune.finish() == Outcome { removed: [2] }
      return
    }
  }

  expect prune.finish()
    == Outcome { setbacks: [Setback { name: "surplus", why: :stand_in_changed(name) }] }
  expect io.exists("archive/surplus/bands/red.tif")
}

test "a power cut can't lose both a fresh download that waits and the scene that it replaces" {
  download("cheap", folder("2024-05-01", "1", 1, nested), durable: true)
  download("old", folder("2024-06-01", "1", 3, nested), durable: true)
  download("new", folder("2024-07-01", "1", 3, nested), durable: false)
  expect Prune([], Unknowns { listed_through: day("2024-07-31") }).finish().removed == [2]
  Disk.restart(each(0..10))
  left = look().scenes
  expect left.map(one => "{one.name} {one.is_complete}") == ["cheap true", "new true"]
}

// Linux may list a name twice if the folder changes meanwhile.
test "a scene that's listed twice doesn't replace itself" {
  add_scene("a", folder("2024-05-01", "1", 1, nested))
  listing = io.Folder.open_to_read("archive").list()
  Fs.list_with_stat.answer_next(:ok(listing + listing))
  expect Prune().finish().removed == []
  expect io.list_names("archive") == ["a"]
}

test "what's mounted on a leftover, or inside one, isn't deleted" {
  add_scene("a", folder("2024-05-01", "1", 1, nested))
  path = each("archive/.clearview-removing-7", "archive/.clearview-removing-7/bands")
  Fs.write_file("{path}/red.tif", "precious")
  Fs.folders[path] = true
  Fs.mount(path)
  expect Prune().finish().removed == []
  expect Fs.files.has("{path}/red.tif")
}

// Puts archive/.incoming in the place of archive/a, just after the survey has opened that.
shared type Swapper { calls: Int = 0 }

Swapper is FileInfo {
  forward stat,
    stat_of,
    open_parent,
    read_folder,
    read_names,
    read_link_in,
    disk_space,
    get_attribute,
    read_attributes,
    check_access,
    has_writer_in,
    real_path_of,
    take_cause,
    forget_causes,
    are_new_files_private

  fn id_of(edit self, f: system.OpenFile) -> FileInfo.id_of {
    @calls += 1
    if @calls == 2 {
      expect Fs.rename(:path("archive/a"), :path("archive/.outgoing")) == :done
      expect Fs.rename(:path("archive/.incoming"), :path("archive/a")) == :done
    }

    FileInfo.id_of(f)
  }
}

test "a scene that's replaced during the survey isn't judged by its old manifest" {
  add_scene("a", folder("2024-05-01", "1", 1, nested))
  incoming = folder("2024-05-01", "0", 1, nested)
  add_scene(".incoming", incoming)
  add_scene("b", folder("2024-06-01", "1", 5, nested))
  with FileInfo = Swapper {} { expect Prune().finish().removed == [] }
  expect io.read_text("archive/a/scene.json") == incoming["scene.json"]
}

test "a leftover that can't be deleted is reported, and the removals go on" {
  Fs.write_file("archive/.clearview-removing-7/bands/red.tif", "x")
  file_details.chmod("archive/.clearview-removing-7/bands", 0o555)
  add_a_and_b()
  outcome = Prune().finish()
  expect outcome.removed == [1]
  expect outcome.setbacks
    is [Setback { name: ".clearview-removing-7", why: :failed(io.Error { reason: :denied, .. }) }]
}

test "a scene that's partly deleted isn't reported as if it were still there" {
  add_a_and_b()
  prune = Prune()
  leftover = leftovers.name_for(prune.found.inventories[1].inode)
  Fs.denied = ["archive/{leftover}/bands/red.tif"]
  outcome = prune.finish()
  expect io.list_names("archive") == [leftover, "a"] and outcome.removed == []
  expect outcome.setbacks.map(report.setback_text) == [
    "couldn't finish removing b, and what's left of it may be in {leftover}: "
      + "archive/{leftover}: access is denied",
  ]
}

test "whichever call fails, what's said of a scene is true" {
  add_a_and_b()
  prune = Prune()
  files = Fs.files
  calls = each(0..120)
  Fs.failing_calls = [calls]
  outcome: Outcome? = prune.finish() catch _ { none }

  if calls == 119 { expect not Fs.failing_calls.is_empty() }  // So no call was left out.

  Fs.failing_calls = []
  leftover = leftovers.name_for(prune.found.inventories[1].inode)
  match outcome {
    none => expect Fs.files == files
    some(Outcome { removed: [1], setbacks: [] }) => expect io.list_names("archive") == ["a"]
    some(Outcome { removed: [], setbacks: [setback] }) => {
      said = report.setback_text(setback)
      if said.starts_with("couldn't remove b: ") {
        expect Fs.files == files
      } else {
        expect said.contains("what's left of it may be in {leftover}: ")
        expect Fs.files == files or not io.exists("archive/b")
      }
    }
    else => panic("b is either removed or reported")
  }
}
