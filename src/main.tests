// These tests run the real main on a simulated machine.
import file_details
import sim
import unix { FileControl, FileInfo }
import server/scenarios {
  CommandResult, check_concurrent, main_host, power_loss, read_file, remove_file, run_command,
  start_command, write_file,
}
import ./model { World }
import ./samples { folder, nested }
import ./scenes { positions }
import ./sketches { CalendarChoice, ClearingSketch, HorizonSketch, RangeSketch, SceneSketch }
import ./runs/setup {
  add_mixed_archive, add_scene, add_three_scenes, folders_left, header, is_refusal, mixed_plan,
  plan_command, prune_command, r7c20, refusal, scenes_left, with_machine,
}

test "the plan explains each survivor, and removes nothing" with scenarios {
  with_machine(() => {
    add_mixed_archive()
    expect run_command(plan_command) == CommandResult { stdout: mixed_plan }
    expect read_file("archive/b/scene.json") is not none
  })
}

test "shorter seasons need more scenes" with scenarios {
  with_machine(() => {
    add_mixed_archive()
    expect run_command("{plan_command} --seasons 6,12").stdout.contains("keep   b")
    expect run_command("{plan_command} --seasons 6,13").exit_code == 2
  })
}

test "a name can't forge a line of the plan" with scenarios {
  with_machine(() => {
    add_mixed_archive()
    add_scene("h\nkeep   b\u{1b}[2J", folder("2024-06-01", "0", 1, nested))
    printed = run_command(plan_command).stdout
    expect not printed.contains("\nkeep   b") and not printed.contains("\u{1b}")
  })
}

test "a missing archive or a bad list is refused" with scenarios {
  with_machine(() => {
    add_mixed_archive()
    expect run_command("plan nowhere --clearings clearings.csv")
      == refusal("nowhere: no such file or folder")
    expect run_command("plan archive").exit_code == 2
    write_file("clearings.csv", "{header}x,soon,0,0\n")
    expect is_refusal(run_command(plan_command), about: "line 2")
  })
}

test "a prune removes what the plan says, and a second one finds nothing to do" with scenarios {
  with_machine(() => {
    add_mixed_archive()
    expect run_command(prune_command)
      == CommandResult { stdout: "{mixed_plan}Removed 2 scenes (472 B).\n" }
    expect folders_left() == "a c d e f papers"
    expect run_command(prune_command).stdout.ends_with("Removed 0 scenes (0 B).\n")
  })
}

test "a prune that can't print its plan removes nothing" with scenarios {
  with_machine(() => {
    add_mixed_archive()
    process = start_command(prune_command)
    process.close_output()
    expect process.wait_for_exit(1m) == 2
    expect folders_left() == "a b c d e f g papers"
  })
}

test "a removal that fails is reported and not counted, and the others go on" with scenarios {
  with_machine(() => {
    add_mixed_archive()
    FileControl.check_write_access_in.answer_next(:failed(:denied))
    expect run_command(prune_command) == CommandResult {
      exit_code: 1,
      stdout: "{mixed_plan}Removed 1 scene (86 B).\n",
      stderr: "clearview: couldn't remove b: archive/b: access is denied\n",
    }

    expect folders_left() == "a b c d e f papers"
  })
}

test "a prune with a bad list of clearings, or none, removes nothing" with scenarios {
  with_machine(() => {
    add_mixed_archive()
    write_file("clearings.csv", "")
    expect run_command(prune_command)
      == refusal("clearings.csv: the first line must name the columns name, date, row and column")

    write_file("clearings.csv", "{header}x,2024-08-10,0,0\nx,2024-08-10,0")
    expect run_command(prune_command).exit_code == 2
    expect run_command("prune archive --clearings nowhere.csv").exit_code == 2
    expect folders_left() == "a b c d e f g papers"
  })
}

test "an option that's given twice is refused, and not replaced by the second" with scenarios {
  with_machine(() => {
    add_mixed_archive()
    write_file("none.csv", header)
    (option, rest) =
      each(("--clearings", "--clearings none.csv"), ("--seasons", "--seasons 6 --seasons 11"))

    outcome = run_command("{prune_command} {rest}")
    expect folders_left() == "a b c d e f g papers"
    expect outcome == refusal("{option} was given twice (see --help)")
  })
}

test "the next prune finishes an interrupted removal, and leaves other hidden folders"
    with scenarios {
  with_machine(() => {
    add_mixed_archive()
    write_file("archive/.clearview-removing-999/red.tif", "x")
    write_file("archive/.clearview-removing-notes/mine.txt", "x")
    expect run_command(plan_command).stdout
      == "remove .clearview-removing-999: left by an interrupted run\n{mixed_plan}"
    expect run_command(prune_command).exit_code == 0
    expect folders_left() == ".clearview-removing-notes a c d e f papers"
  })
}

// Prunes three views of one cell, of which the plan removes jul and then jun, and calls `interfere`
// just before the prune's nth file operation. Also returns the scenes that there were at that
// point.
fn prune_with_pause(operation: Int, interfere: concurrent fn()) -> (CommandResult, Text?) {
  add_scene("may", folder("2024-05-20", "1", 10, nested))
  add_scene("jun", folder("2024-06-20", "1", 20, nested))
  add_scene("jul", folder("2024-07-20", "1", 30, nested))
  sim.pause_at_file_operation(
    operation,
    1m,
    () => run_command(prune_command),
    _ => {
      interfere()
      scenes_left()
    },
  )
}

const plan_of_three = """
  remove jul (2024-07-20, 112 B)
  remove jun (2024-06-20, 102 B)
  keep   may (2024-05-20, 92 B)
           only view in 2024-05..2024-10: r0c0
  Plan: keep 1 scene (92 B), hold 0 scenes (0 B), remove 2 scenes (214 B), skip 0.

  """

const list_complaint = "clearview: the list of clearings has changed\n"
const first_after_reading = 12  // By this file operation, a prune has read the list.

test "a clearing that's added during a prune doesn't lose its views" with scenarios {
  with_machine(() => {
    (outcome, _) = prune_with_pause(first_after_reading, () => {
      write_file("clearings.csv", "{header}km 40,2024-07-01,0,0\n")
    })

    expect folders_left() == "jul jun may"
    expect outcome == CommandResult {
      exit_code: 1,
      stdout: "{plan_of_three}Removed 0 scenes (0 B).\n",
      stderr: list_complaint,
    }

    expect run_command(prune_command).exit_code == 0
    expect folders_left() == "jul jun"
  })
}

type ListChange = added | emptied | corrected | corrected_quietly | replaced | relinked | deleted

fn change_list(change: ListChange) {
  path: Path = "clearings.csv"
  before = main_host().edit_disk(disk => {
    with Fs, Disk, FileInfo, FileControl = edit disk { io.stat(path) else panic("it's there") }
  })

  if change is :replaced | :relinked | :deleted { remove_file("clearings.csv") }
  match change {
    :added => write_file("clearings.csv", "{header}km 40,2024-07-01,0,0\n")
    :emptied => write_file("clearings.csv", "")
    :corrected | :corrected_quietly => write_file("clearings.csv", "date,name,row,column\n")
    :replaced => write_file("clearings.csv", header)
    :relinked => write_file("copy.csv", header)
    :deleted => return
  }

  main_host().edit_disk(disk => {
    with Fs, Disk, FileInfo, FileControl = edit disk {
      if change is :relinked { file_details.make_symlink("copy.csv", path) }
      if change is :corrected_quietly | :replaced | :relinked {
        file_details.set_times(path, before.modified, before.modified)
      }

      if change is :corrected_quietly { expect io.stat(path) == before }
    }
  })
}

// How many file operations a rename takes before it moves anything. It syncs the folder first.
const last_instant = 6

test "however and whenever the list changes, no more scenes are removed" with scenarios {
  set_time_limit(120s)
  with_machine(() => {
    operation = each(first_after_reading..=300)
    (_, soon_after) = prune_with_pause(operation + last_instant, () => {})
    if operation == 300 { expect soon_after is none }  // So no operation was left out.

    change = each(ListChange.all)
    (outcome, _) = prune_with_pause(operation, () => change_list(change))
    left = folders_left()
    expect left.ends_with(soon_after else "may")
    (removed, exit_code, stderr): (Str, u8, Str) = match left {
      "jul jun may" => ("0 scenes (0 B)", 1, list_complaint)
      "jun may" => ("1 scene (112 B)", 1, list_complaint)
      else => ("2 scenes (214 B)", 0, "")
    }

    expect outcome
      == CommandResult { exit_code, stdout: "{plan_of_three}Removed {removed}.\n", stderr }
  })
}

// Begins to rewrite the list of clearings in place, and gets as far as its header.
fn begin_export() -> io.File {
  main_host().run_function(() => {
    file = io.open_to_write("clearings.csv")
    file.resize(header.size)
    file
  })
}

fn finish_export(take file: io.File) {
  main_host().run_function(() => file.add("k,2024-07-01,7,22\n"))
}

test "a list that's still being written refuses the run" with scenarios {
  with_machine(() => {
    add_three_scenes()
    export = begin_export()
    outcome = run_command(each(prune_command, plan_command))
    expect folders_left() == "aug jun may"
    expect outcome == refusal("the list of clearings is being written")

    finish_export(export)
    expect run_command(prune_command).exit_code == 0 and folders_left() == "jun may"
  })
}

test "where Linux can't tell whether the list is being written, the run goes on" with scenarios {
  with_machine(() => {
    add_three_scenes()
    usual = run_command(plan_command)
    _export = begin_export()
    for _ in 0..2 { FileInfo.has_writer_in.answer_next(:unknown) }
    expect run_command(plan_command) == usual
  })
}

// Holds an export's file while a command runs.
shared port Export = OpenList { hold, release }
type OpenList { file: io.File? = none }

fn OpenList.hold(edit self, take file: io.File) { @file = file }

fn OpenList.release(edit self) -> io.File? { @file.take() }

// The export's list has a clearing just while it's closed, and a bare header while it's open.
test "whenever an export opens or closes the list, by any name, no plan is made from half of it"
    with scenarios, Export = OpenList {} {
  set_time_limit(120s)
  with_machine(() => {
    add_three_scenes()
    finish_export(begin_export())
    main_host().run_function(() => {
      file_details.make_symlink("clearings.csv", "latest.csv")
      file_details.make_symlink("latest.csv", "current.csv")
    })

    command = "plan archive --clearings {each("clearings.csv", "current.csv")}"
    whole = run_command(command)
    expect whole.stdout.contains("keep   jun")

    was_open = each(false, true)
    if was_open { Export.hold(begin_export()) }
    operation = each(1..=40)
    (outcome, _) = sim.pause_at_file_operation(
      operation,
      1m,
      () => run_command(command),
      _ => if Export.release() is some(file) {
        finish_export(file)
      } else {
        Export.hold(begin_export())
      },
    )

    being_written = refusal("the list of clearings is being written")
    expect outcome == whole or outcome == being_written

    // So the operations run from before the list is looked at until after it has been read.
    if operation is 1 | 40 { expect (outcome == whole) == (was_open == (operation == 1)) }
  })
}

test "ditto marks don't hide a clearing" with scenarios {
  with_machine(() => {
    add_three_scenes()
    (list, line) = each(
      ("name,date,row,column,note\nk,2024-08-10,7,20,\"\nl,2024-08-10,7,23,\"\n", 2),
      ("{header}k,2024-08-10,7,20\n\",2024-08-10,7,23\n\",2024-08-10,7,21\n", 3),
    )

    write_file("clearings.csv", list)
    outcome = run_command(each(prune_command, plan_command))
    expect folders_left() == "aug jun may"
    expect outcome == refusal("clearings.csv: a value spans lines, on line {line}")
  })
}

test "a quoted value on one line may have commas and quotes" with scenarios {
  with_machine(() => {
    add_three_scenes()
    lines = [
      "name,date,row,column,note",
      `k,2024-08-10,7,20,"a 12"" log, burnt"`,
      `"l, east",2024-08-10,7,23,""""`,
    ]

    write_file("clearings.csv", lines.map(line => "{line}\r\n").join(""))
    stdout = """
      keep   aug (2024-08-01, 100 B)
               only view in 2024-05..2024-10: r7c20-21
               last view before k (2024-08-10): r7c20
      keep   jun (2024-06-20, 110 B)
               only view in 2024-05..2024-10: r7c22-23
               last view before l, east (2024-08-10): r7c23
      remove may (2024-05-20, 90 B)
      gap    no view after k (2024-08-10): r7c20
      gap    no view after l, east (2024-08-10): r7c23
      Plan: keep 2 scenes (210 B), hold 0 scenes (0 B), remove 1 scene (90 B), skip 0.

      """

    expect run_command(plan_command) == CommandResult { stdout }
  })
}

// The simulated machine has no pipe for a list, but a file under /dev is a device, which isn't a
// regular file either.
const piped_prune = "prune archive --clearings /dev/stdin"

test "a prune takes a piped list when the archive isn't locked" with scenarios {
  with_machine(() => {
    add_three_scenes()
    stdout = """
      remove aug (2024-08-01, 100 B)
      keep   jun (2024-06-20, 110 B)
               last view before k (2024-07-01): r7c22
      keep   may (2024-05-20, 90 B)
               only view in 2024-05..2024-10: r7c20-21
      gap    no view after k (2024-07-01): r7c22
      Plan: keep 2 scenes (200 B), hold 0 scenes (0 B), remove 1 scene (100 B), skip 0.
      Removed 1 scene (100 B).

      """

    write_file("/dev/stdin", "{header}k,2024-07-01,7,22\n")
    expect run_command(piped_prune) == CommandResult { stdout }
  })
}

// Starts a command while another program has the archive's lock. After `time`, that program adds a
// clearing which needs jun, and lets go.
fn run_during_edit(command: Str, shared: Bool, time: Duration) -> CommandResult {
  lock = main_host().run_function(() => io.lock("archive/", 0s, shared))
  process = start_command(command)
  scenarios.wait(time)
  finish_export(begin_export())
  _ = take lock
  exit_code = process.wait_for_exit(1m) else panic("the lock is free")
  CommandResult { exit_code, stdout: process.stdout(), stderr: process.stderr() }
}

test "a piped list doesn't go stale behind the lock" with scenarios {
  with_machine(() => {
    add_three_scenes()
    write_file("/dev/stdin", header)
    outcome = run_during_edit(piped_prune, shared: each(true, false), 1s)
    expect folders_left() == "aug jun may"
    expect outcome == refusal("the archive is locked")
  })
}

test "a run that waits for the lock says just that" with scenarios {
  with_machine(() => {
    add_three_scenes()
    outcome = run_during_edit(prune_command, shared: true, 15s)
    expect (outcome.exit_code, outcome.stderr)
      == (0, "clearview: waiting for the lock on archive\n")
    expect folders_left() == "jun may"
  })
}

test "however long the wait, either command says so once, with the archive's name as given"
    with scenarios {
  set_time_limit(120s)
  with_machine(() => {
    add_three_scenes()
    main_host().run_function(() => file_details.make_symlink("archive", "link"))
    (command, name) = (each("plan", "prune"), each("archive", "./archive/", "link"))
    time = each(100ms, 11s, 3m)
    outcome = run_during_edit("{command} {name} --clearings clearings.csv", shared: false, time)
    expect outcome.stderr == "clearview: waiting for the lock on {name}\n"
    expect outcome.exit_code == 0 and outcome.stdout.contains("keep   jun")
  })
}

// Under the first calendar x goes, and under the second x is what lets y go.
test "two commands at once act as if one ran after the other" with scenarios {
  set_time_limit(120s)
  with_machine(() => {
    add_scene("x", folder("2024-06-01", "1", 20, nested))
    add_scene("y", folder("2024-08-01", "1", 30, nested))
    add_scene("z", folder("2024-04-01", "1", 10, nested))
    check_concurrent("{prune_command} --seasons 1,7", each(prune_command, plan_command))
  })
}

fn files_of(name: Str) -> List<Text?> {
  ["scene.json", "bands/red.tif"].map(file => read_file("archive/{name}/{file}"))
}

test "whatever fails, each scene is whole or gone, and the next prune finishes" with scenarios {
  set_time_limit(120s)
  with_machine(() => {
    add_mixed_archive()
    names = ["a", "b", "c", "d", "e", "f", "g"]
    originals = names.map(name => files_of(name))
    outcome = simulate(() => run_command(prune_command))
    power_loss()

    for index, name in names {
      if name is not "b" | "g" {
        expect files_of(name) == originals[index]
      } else if main_host().edit_disk(disk => disk.is_folder("archive/{name}")) {
        expect files_of(name) == originals[index] and outcome.exit_code != 0
      }
    }

    expect run_command(prune_command).exit_code == 0
    expect folders_left() == "a c d e f papers"
  })
}

type SceneSketches = List<SceneSketch> where it.size <= 12

fn check_against_model(world: World) {
  drawn = world.scenes
  var options = if world.months == "5,11" { "" } else { " --seasons {world.months}" }
  if world.listed_through is some(day) { options.add(" --listed-through {day}") }
  if world.free is some(bytes) { options.add(" --free {bytes}B") }
  with_machine(clearings: world.clearing_lines(), () => {
    write_file("archive/list.txt", "")
    for index, scene in drawn { add_scene("s{index}", model.files(scene)) }

    planned = run_command(plan_command + options)
    expected =
      world.expected(positions(drawn).filter(index => planned.stdout.contains("keep   s{index} ")))
    expect planned.stderr == expected.stderr
    expect planned.exit_code == if expected.stderr.is_empty() { 0 } else { 1 }
    expect model.outline(planned.stdout) == expected.lines
    expect planned.stdout.contains(world.range_gaps().map(gap => "{gap}\n").join("") + "Plan: ")

    freed = model.amount(expected.removed.map(index => drawn[index]))
    expect run_command(prune_command + options)
      == CommandResult { ..planned, stdout: "{planned.stdout}Removed {freed}.\n" }
    staying = positions(drawn).filter(index => not expected.removed.has(index))
    expect folders_left()
      == ([Text("list.txt")] + staying.map(index => "s{index}").sorted()).join(" ")
    for index in staying {
      files = model.files(drawn[index])
      for file in ["scene.json", "bands/red.tif", "nir.tif", "done"] {
        expect read_file("archive/s{index}/{file}") == files.get(file)
      }
    }
  })
}

test "any archive's printed plan is the model's, and a prune does just that" (
  drawn: SceneSketches,
  cleared: List<ClearingSketch>,
  choice: CalendarChoice,
) with scenarios {
  set_time_limit(120s)
  check_against_model(World { scenes: drawn, clearings: cleared, months: sketches.months(choice) })
}

type FewClearings = List<ClearingSketch> where it.size <= 3

test "the plan and the prune are the model's when some days aren't known, too" (
  drawn: SceneSketches,
  cleared: FewClearings,
  ranges: List<RangeSketch>,
  horizon: HorizonSketch?,
  choice: CalendarChoice,
) with scenarios {
  set_time_limit(120s)
  check_against_model(World {
    scenes: drawn,
    clearings: cleared,
    ranges,
    listed_through: horizon?.date(),
    months: sketches.months(choice),
  })
}

type FewRanges = List<RangeSketch> where it.size <= 3
type FewBytes = Int where 1 <= it <= 800  // A drawn scene has 90 to 250 or so.

test "the plan and the prune are the model's with --free, too" (
  drawn: SceneSketches,
  cleared: FewClearings,
  ranges: FewRanges,
  horizon: HorizonSketch?,
  free: FewBytes,
) with scenarios {
  set_time_limit(120s)
  check_against_model(World {
    scenes: drawn,
    clearings: cleared,
    ranges,
    listed_through: horizon?.date(),
    free,
    months: "5,11",
  })
}

// With a full archive and no clearings, enough scenes can go for their order to matter.
test "the plan and the prune are the model's with --free, when there's much to choose from" (
  drawn: [SceneSketch; 12],
  free: FewBytes,
) with scenarios {
  set_time_limit(120s)
  check_against_model(World { scenes: copy drawn[..], clearings: [], free, months: "1" })
}
