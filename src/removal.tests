// These tests change the archive between the plan and its removals.
import file_details
import system { FakeDisk }
import unix { FileInfo }
import ./brackets { Clearing }
import ./report
import ./samples { cell, day, manifest_text, manifest_with_checksum }
import ./seasons
import ./waiting { Alert, Range, Unknowns }

fn disk_with_list() -> FakeDisk {
  var disk = FakeDisk.new()
  disk.write_file("clearings.csv", "name,date,row,column\n")
  disk
}

with Fs, Disk, FileInfo, FileControl = disk_with_list()

fn add_scene(name: Str, date: Str, grid: Str, picture: Str) {
  Fs.write_file("archive/{name}/scene.json", manifest_text(date, grid, picture.size))
  Fs.write_file("archive/{name}/bands/red.tif", picture)
}

// A list of clearings that stays as it is.
fn list() -> Source { Source.read("clearings.csv") }

// Plans to remove `spare`, for which `cheap` covers the season and `last` brackets the clearing,
// and `cloudy`, which needs nothing in its place. Returns what stood in the way.
fn prune_after<E>(interfere: fn() fails E) -> List<Setback> {
  add_scene("cheap", "2024-05-01", "11", "1")
  add_scene("spare", "2024-06-01", "11", "12345")
  add_scene("last", "2024-12-01", "10", "123")
  add_scene("cloudy", "2024-07-01", "00", "12345")
  archive = io.Folder.open_to_edit("archive")
  found = survey.survey(archive, seasons.amazon)
  plan =
    planner.plan(found.scenes, [Clearing { name: "x", date: day("2025-01-01"), cell: cell(0) }])

  interfere()
  setbacks = carry_out(archive, found, plan, list()).setbacks
  expect not io.exists("archive/cloudy")
  expect io.exists("archive/spare/bands/red.tif") == not setbacks.is_empty()
  setbacks
}

test "with no interference, everything planned is removed" {
  expect prune_after(() => {}) == []
}

test "a scene stays if a survivor that replaces it is lost or damaged" {
  name = each("cheap", "last")
  damage = each(0..4)
  setbacks = prune_after(() => match damage {
    0 => io.remove_tree("archive/{name}")
    1 => io.remove("archive/{name}/bands/red.tif")
    2 => io.save("archive/{name}/bands/red.tif", "")
    else => io.save("archive/{name}/scene.json", io.read("archive/cloudy/scene.json"))
  })

  expect setbacks == [Setback { name: "spare", why: :stand_in_changed(name) }]
}

test "a scene stays if it has changed" {
  path = each("scene.json", "bands/nir.tif")
  expect prune_after(() => Fs.write_file("archive/spare/{path}", "new"))
    == [Setback { name: "spare", why: :changed }]
}

test "a scene stays if a program has begun to write to it" {
  var files = List<io.File>()
  expect prune_after(() => files.push(io.open_to_write("archive/spare/bands/red.tif")))
    == [Setback { name: "spare", why: :being_written("spare/bands/red.tif") }]
}

// A corrected grid or date has the size of the old one, and `cp -p` or `tar` may put the time back.
fn correct_quietly(path: Path, from: Str, to: Str) {
  before = io.stat(path) else panic("that file is there")
  io.open_to_write(path).write_at(0, io.read_text(path).replace(from, to))
  file_details.set_times(path, before.modified, before.modified)
  expect io.stat(path) == before
}

test "a scene stays if its manifest or a stand-in's is corrected, whatever the file's time says" {
  (name, why) = each(("cheap", Obstacle.stand_in_changed("cheap")), ("spare", Obstacle.changed))
  (from, to) = each((`"11"`, `"10"`), ("2024", "2023"), (`"row":0`, `"row":1`), ("red", "nir"))
  expect prune_after(() => correct_quietly("archive/{name}/scene.json", from, to))
    == [Setback { name: "spare", why }]
}

// Gives b and c a stand-in, a, whose checksum begins with 6b86. The picture of c is damaged.
fn survey_with_checksums() -> Survey {
  for (name, listed, picture) in [("a", "1", "1"), ("b", "123", "123"), ("c", "123", "000")] {
    Fs.write_file("archive/{name}/scene.json", manifest_with_checksum("2024-06-01", "1", listed))
    Fs.write_file("archive/{name}/bands/red.tif", picture)
  }

  survey.survey(io.Folder.open_to_read("archive"), seasons.amazon)
}

// Those pictures have 1 or 3 bytes, and the manifests have far more.
fn picture_reads() -> Int {
  Disk.read_at_yielding.calls.count(call => call.result is :ok(1 | 3))
}

test "the check before a removal doesn't read a picture again" {
  found = survey_with_checksums()
  expect picture_reads() == 3
  archive = io.Folder.open_to_edit("archive")
  expect carry_out(archive, found, planner.plan(found.scenes, []), list())
    == Outcome { removed: [1, 2] }
  expect picture_reads() == 3
}

test "a scene stays if its stand-in's checksum is corrected, whatever the file's time says" {
  found = survey_with_checksums()
  correct_quietly("archive/a/scene.json", "6b86", "7b86")
  archive = io.Folder.open_to_edit("archive")
  expect carry_out(archive, found, planner.plan(found.scenes, []), list())
    == Outcome { setbacks: ["b", "c"].map(name => Setback { name, why: :stand_in_changed("a") }) }
}

test "a scene stays if a program has begun to write to a survivor that replaces it" {
  path = each("cheap/bands/red.tif", "last/scene.json")
  var files = List<io.File>()
  expect prune_after(() => files.push(io.Folder.open_to_edit("archive").open_to_write(path)))
    == [Setback { name: "spare", why: :being_written(path) }]
}

test "nothing is removed if the list is edited too soon for its times to show it" {
  add_scene("a", "2024-05-01", "1", "1")
  add_scene("b", "2024-06-01", "1", "12345")
  add_scene("c", "2024-07-01", "1", "12345")
  archive = io.Folder.open_to_edit("archive")
  found = survey.survey(archive, seasons.amazon)
  io.open_to_write("clearings.csv").write_at(0, "NAME")
  source = list()
  io.open_to_write("clearings.csv").write_at(0, "name")
  expect source.is_unchanged(compare_text: false)
  expect carry_out(archive, found, planner.plan(found.scenes, []), source)
    == Outcome { setbacks: [Setback { name: "b", why: :list_changed }] }
  expect io.list_names("archive") == ["a", "b", "c"]
}

test "scenes go in the plan's order" {
  add_scene("a", "2024-05-01", "1", "1")
  for name in ["b", "c", "d"] { add_scene(name, "2024-06-01", "1", "12345") }
  archive = io.Folder.open_to_edit("archive")
  found = survey.survey(archive, seasons.amazon)
  plan = planner.plan(found.scenes, [])
  expect plan.removals == [1, 2, 3]
  expect carry_out(archive, found, Plan { ..plan, removals: [3, 1, 2] }, list())
    == Outcome { removed: [3, 1, 2] }
}

test "a write-protected scene stays whole, even for root" {
  is_top = each(true, false)
  Fs.ignores_modes = each(false, true)
  setbacks = prune_after(() => {
    file_details.chmod(if is_top { "archive/spare" } else { "archive/spare/bands" }, 0o555)
  })

  expect setbacks is [Setback { name: "spare", why: :failed(io.Error { reason: :denied, .. }) }]
}

// Prunes with no dated clearings, and returns the scenes that were removed.
fn prune(unknowns: Unknowns = Unknowns {}) -> List<Size> {
  archive = io.Folder.open_to_edit("archive")
  found = survey.survey(archive, seasons.amazon)
  carry_out(archive, found, planner.plan(found.scenes, [], unknowns), list()).removed
}

// Who may write to a file or a folder.
table Writers | bits: u8 {
  owner       | 0o200
  all         | 0o222
  others      | 0o022
  nobody      | 0
}

test "whoever prunes, a spare scene goes just when its owner may write to all of its folders" (
  folders: [Writers; 3],
  picture: Writers,
  is_root: Bool,
) {
  add_scene("a", "2024-05-01", "1", "1")
  add_scene("b", "2024-06-01", "1", "12345")
  Fs.write_file("archive/b/bands/previews/red.png", "x")
  files = Fs.files
  paths: [Path; 3] = ["archive/b", "archive/b/bands", "archive/b/bands/previews"]
  for at, writers in folders { file_details.chmod(paths[at], 0o555 | Int(writers.bits)) }
  file_details.chmod("archive/b/bands/red.tif", 0o444 | Int(picture.bits))
  Fs.ignores_modes = is_root

  if folders.all(writers => writers is :owner | :all) {
    expect prune() == [1] and io.list_names("archive") == ["a"]
  } else {
    expect prune() == [] and Fs.files == files
  }
}

test "a link in a scene is removed, and not what it leads to" {
  add_scene("a", "2024-05-01", "1", "1")
  add_scene("b", "2024-06-01", "1", "12345")
  file_details.make_symlink("../a", "archive/b/neighbor")
  expect prune() == [1]
  expect io.list_names("archive") == ["a"] and io.read_text("archive/a/bands/red.tif") == "1"
}

test "a power cut can't lose both a fresh download and the scene that it replaces" {
  for (name, picture, is_durable) in [("old", "12345", true), ("new", "1", false)] {
    io.make_folders("archive/{name}/bands", durable: is_durable)
    listed = manifest_text("2024-06-01", "1", picture.size)
    io.save("archive/{name}/scene.json", listed, durable: is_durable)
    io.save("archive/{name}/bands/red.tif", picture, durable: is_durable)
  }

  changes = each(0..20)
  Disk.power_loss_after = changes
  removed = prune() catch _ { [] }
  if changes == 19 { expect removed == [1] }  // So no moment was left out.

  Disk.restart(each(0..10))
  left = survey.survey(io.Folder.open_to_read("archive"), seasons.amazon).scenes
  expect left.any(each_scene => each_scene.is_complete)
  expect left.all(each_scene => each_scene.is_complete or each_scene.name == "new")
}

// Three ways in which July's views of a cell are nearer to the possible days than those of `date`.
fn each_date_and_unknowns() -> (Str, Unknowns) {
  (date, first, last) =
    each(("2024-06-01", "2024-08-01", "2024-08-31"), ("2024-08-01", "2024-06-01", "2024-06-30"))
  if date < first and each(false, true) {
    return (date, Unknowns { listed_through: day("2024-07-31") })
  }

  range = Range { first: day(first), last: day(last) }
  (date, Unknowns { alerts: [Alert { name: "x", range, cell: cell(0) }] })
}

test "a scene stays if one that's nearer to the possible days is lost, whether kept or waiting" {
  (date, unknowns) = each_date_and_unknowns()
  add_scene("cheap", "2024-07-01", "11", "1")  // This one stands in for the season.
  add_scene("kept", "2024-07-01", "101", "1")
  add_scene("spare", date, "1", "12345")
  add_scene("waiting", "2024-07-01", "1", "123")
  archive = io.Folder.open_to_edit("archive")
  found = survey.survey(archive, seasons.amazon)
  plan = planner.plan(found.scenes, [], unknowns)
  expect plan.verdicts is [:keep(_), :keep(_), :remove(_), :wait(_)]

  name = each("kept", "waiting")
  match each(0..3) {
    0 => io.remove_tree("archive/{name}")
    1 => io.save("archive/{name}/bands/red.tif", "")
    else => {
      expect carry_out(archive, found, plan, list()) == Outcome { removed: [2] }
      return
    }
  }

  expect carry_out(archive, found, plan, list())
    == Outcome { setbacks: [Setback { name: "spare", why: :stand_in_changed(name) }] }
  expect io.exists("archive/spare/bands/red.tif")
}

test "a power cut can't lose both a fresh download that waits and the scene that it replaces" {
  for (name, date, picture) in [
    ("cheap", "2024-05-01", "1"),
    ("old", "2024-06-01", "123"),
    ("new", "2024-07-01", "123"),
  ] {
    io.make_folders("archive/{name}/bands", durable: name != "new")
    listed = manifest_text(date, "1", picture.size)
    io.save("archive/{name}/scene.json", listed, durable: name != "new")
    io.save("archive/{name}/bands/red.tif", picture, durable: name != "new")
  }

  expect prune(Unknowns { listed_through: day("2024-07-31") }) == [2]
  Disk.restart(each(0..10))
  left = survey.survey(io.Folder.open_to_read("archive"), seasons.amazon).scenes
  expect left.map(one => "{one.name} {one.is_complete}") == ["cheap true", "new true"]
}

// Linux may list a name twice if the folder changes meanwhile.
test "a scene that's listed twice doesn't replace itself" {
  add_scene("a", "2024-05-01", "1", "1")
  listing = io.Folder.open_to_read("archive").list()
  Fs.list_with_stat.answer_next(:ok(listing + listing))
  expect prune() == []
  expect io.list_names("archive") == ["a"]
}

test "what's mounted on a leftover, or inside one, isn't deleted" {
  add_scene("a", "2024-05-01", "1", "1")
  path = each("archive/.clearview-removing-7", "archive/.clearview-removing-7/bands")
  Fs.write_file("{path}/red.tif", "precious")
  Fs.folders[path] = true
  Fs.mount(path)
  expect prune() == []
  expect Fs.files.has("{path}/red.tif")
}

// Puts archive/.incoming in the place of archive/a, just after the survey has opened that.
shared type Swapper { calls: Int = 0 }

Swapper is FileInfo {
  forward stat,
    stat_of,
    open_parent,
    read_folder,
    read_names,
    read_link_in,
    disk_space,
    get_attribute,
    read_attributes,
    check_access,
    has_writer_in,
    real_path_of,
    take_cause,
    forget_causes,
    are_new_files_private

  fn id_of(edit self, f: system.OpenFile) -> FileInfo.id_of {
    @calls += 1
    if @calls == 2 {
      expect Fs.rename(:path("archive/a"), :path("archive/.outgoing")) == :done
      expect Fs.rename(:path("archive/.incoming"), :path("archive/a")) == :done
    }

    FileInfo.id_of(f)
  }
}

test "a scene that's replaced during the survey isn't judged by its old manifest" {
  add_scene("a", "2024-05-01", "1", "1")
  add_scene(".incoming", "2024-05-01", "0", "1")
  add_scene("b", "2024-06-01", "1", "12345")
  with FileInfo = Swapper {} { expect prune() == [] }
  expect io.read_text("archive/a/scene.json") == manifest_text("2024-05-01", "0", 1)
}

test "a leftover that can't be deleted is reported, and the removals go on" {
  Fs.write_file("archive/.clearview-removing-7/bands/red.tif", "x")
  file_details.chmod("archive/.clearview-removing-7/bands", 0o555)
  add_scene("a", "2024-05-01", "1", "1")
  add_scene("b", "2024-06-01", "1", "12345")
  archive = io.Folder.open_to_edit("archive")
  found = survey.survey(archive, seasons.amazon)
  outcome = carry_out(archive, found, planner.plan(found.scenes, []), list())
  expect outcome.removed == [1]
  expect outcome.setbacks
    is [Setback { name: ".clearview-removing-7", why: :failed(io.Error { reason: :denied, .. }) }]
}

test "a scene that's partly deleted isn't reported as if it were still there" {
  add_scene("a", "2024-05-01", "1", "1")
  add_scene("b", "2024-06-01", "1", "12345")
  archive = io.Folder.open_to_edit("archive")
  found = survey.survey(archive, seasons.amazon)
  leftover = survey.leftover_name(found.inventories[1])
  Fs.denied = ["archive/{leftover}/bands/red.tif"]
  outcome = carry_out(archive, found, planner.plan(found.scenes, []), list())
  expect io.list_names("archive") == [leftover, "a"] and outcome.removed == []
  expect outcome.setbacks.map(report.setback_text) == [
    "couldn't finish removing b, and what's left of it may be in {leftover}: "
      + "archive/{leftover}: access is denied",
  ]
}

test "whichever call fails, what's said of a scene is true" {
  add_scene("a", "2024-05-01", "1", "1")
  add_scene("b", "2024-06-01", "1", "12345")
  archive = io.Folder.open_to_edit("archive")
  found = survey.survey(archive, seasons.amazon)
  files = Fs.files
  source = list()
  calls = each(0..120)
  Fs.failing_calls = [calls]
  outcome: Outcome? = carry_out(archive, found, planner.plan(found.scenes, []), source) catch _ {
    none
  }

  if calls == 119 { expect not Fs.failing_calls.is_empty() }  // So no call was left out.

  Fs.failing_calls = []
  leftover = survey.leftover_name(found.inventories[1])
  match outcome {
    none => expect Fs.files == files
    some(Outcome { removed: [1], setbacks: [] }) => expect io.list_names("archive") == ["a"]
    some(Outcome { removed: [], setbacks: [setback] }) => {
      said = report.setback_text(setback)
      if said.starts_with("couldn't remove b: ") {
        expect Fs.files == files
      } else {
        expect said.contains("what's left of it may be in {leftover}: ")
        expect Fs.files == files or not io.exists("archive/b")
      }
    }
    else => panic("b is either removed or reported")
  }
}
