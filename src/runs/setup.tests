// The tests in this folder run the real main on a simulated machine. This is what they share.
import io
import server/scenarios { CommandResult, main_host, write_file }
import ../main
import ../samples { Folder, folder, nested }

pub const plan_command = "plan archive --clearings clearings.csv"
pub const prune_command = "prune archive --clearings clearings.csv"
pub const header = "name,date,row,column\n"

// Runs the steps on a machine whose list has these lines, and whose archive they fill themselves.
pub fn with_machine(clearings: Str = "", steps: fn()) {
  scenarios.run(main.main, autostart: false, files: [("clearings.csv", header + clearings)], steps)
}

pub fn add_scene(name: Str, files: Folder) {
  for path, contents in files { write_file("archive/{name}/{path}", contents) }
}

// The names at the top of the archive that still have a file in them.
pub fn folders_left() -> Text {
  paths = main_host().edit_disk(disk => disk.files.keys())
  names = paths.filter_map(path => Text(try path.strip_prefix("archive/")?.split('/').first()))
  Set.of(names).keys().sorted().join(" ")
}

// The same, without the hidden names.
pub fn scenes_left() -> Text {
  folders_left().words().filter(name => not name.starts_with(".")).join(" ")
}

pub fn refusal(message: Str) -> CommandResult {
  CommandResult { exit_code: 2, stderr: "clearview: {message}\n" }
}

// Whether a run was refused with a message that has these words, and printed no plan.
pub fn is_refusal(outcome: CommandResult, about: Str) -> Bool {
  outcome.exit_code == 2 and outcome.stdout == "" and outcome.stderr.contains(about)
}

// Adds scenes that are kept, held, removed and skipped, and the clearing that they need for that.
pub fn add_mixed_archive() {
  write_file("clearings.csv", "{header}km 40,2024-08-10,0,0\nkm 40,2024-08-10,0,1\n")
  add_scene("a", folder("2024-05-20", "1111", 100, nested))
  add_scene("b", folder("2024-06-20", "0011", 300, nested))
  add_scene("c", folder("2024-08-01", "1100", 200, nested))
  add_scene("d", folder("2024-08-10", "1000", 200, nested))
  add_scene("e", folder("2024-09-01", "0100", 200, nested, files: []))
  add_scene("f", folder("2024-12-01", "1001", 200, nested))
  add_scene("g", folder("2025-01-01", "0001", 200, nested, files: []))
  write_file("archive/papers/draft.txt", "mine")
}

pub const mixed_plan = """
  keep   a (2024-05-20, 186 B)
           only view in 2024-05..2024-10: r0c2-3
  remove b (2024-06-20, 386 B)
  keep   c (2024-08-01, 286 B)
           last view before km 40 (2024-08-10): r0c0-1
  keep   d (2024-08-10, 286 B)
           view on the day of km 40 (2024-08-10): r0c0
  hold   e (2024-09-01, 86 B)
           bands/red.tif is missing
           if repaired, first view after km 40 (2024-08-10): r0c1
  keep   f (2024-12-01, 286 B)
           only view in 2024-11..2025-04: r0c0 r0c3
           first view after km 40 (2024-08-10): r0c0
  remove g (2025-01-01, 86 B)
           bands/red.tif is missing
  skip   papers: it has no scene.json
  gap    no view after km 40 (2024-08-10): r0c1
  Plan: keep 4 scenes (1.0 kB), hold 1 scene (86 B), remove 2 scenes (472 B), skip 1.

  """

// The corner of the scenes that aren't at r0c0.
pub const r7c20: (Int, Int) = (7, 20)

// Adds may, jun and aug. Only a clearing can keep jun or aug.
pub fn add_three_scenes() {
  add_scene("may", folder("2024-05-20", "1111", 10, corner: r7c20))
  add_scene("jun", folder("2024-06-20", "0011", 30, corner: r7c20))
  add_scene("aug", folder("2024-08-01", "1100", 20, corner: r7c20))
}

// Begins to rewrite the list of clearings in place, and gets as far as its header.
pub fn begin_export() -> io.File {
  main_host().run_function(() => {
    file = io.open_to_write("clearings.csv")
    file.resize(header.size)
    file
  })
}

// Adds a clearing that needs jun, and closes the list.
pub fn finish_export(take file: io.File) {
  main_host().run_function(() => file.add("k,2024-07-01,7,22\n"))
}
