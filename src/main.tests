// These tests run the real main on a simulated machine.
import file_details
import unix { FileControl }
import server/scenarios {
  CommandResult, check_concurrent, main_host, power_loss, read_file, run_command, start_command,
  write_file,
}
import ./model { World }
import ./samples { folder, nested }
import ./scenes { positions }
import ./sketches { CalendarChoice, ClearingSketch, HorizonSketch, RangeSketch, SceneSketch }
import ./runs/setup {
  add_mixed_archive, add_scene, add_three_scenes, begin_export, finish_export, folders_left, header,
  is_refusal, mixed_plan, plan_command, prune_command, r7c20, refusal, with_machine,
}

test "the plan explains each survivor, and removes nothing" with scenarios {
  with_machine(() => {
    add_mixed_archive()
    expect run_command(plan_command) == CommandResult { stdout: mixed_plan }
    expect read_file("archive/b/scene.json") is not none
  })
}

test "shorter seasons need more scenes" with scenarios {
  with_machine(() => {
    add_mixed_archive()
    expect run_command("{plan_command} --seasons 6,12").stdout.contains("keep   b")
    expect run_command("{plan_command} --seasons 6,13").exit_code == 2
  })
}

test "a name can't forge a line of the plan" with scenarios {
  with_machine(() => {
    add_mixed_archive()
    add_scene("h\nkeep   b\u{1b}[2J", folder("2024-06-01", "0", 1, nested))
    printed = run_command(plan_command).stdout
    expect not printed.contains("\nkeep   b") and not printed.contains("\u{1b}")
  })
}

test "a missing archive or a bad list is refused" with scenarios {
  with_machine(() => {
    add_mixed_archive()
    expect run_command("plan nowhere --clearings clearings.csv")
      == refusal("nowhere: no such file or folder")
    expect run_command("plan archive").exit_code == 2
    write_file("clearings.csv", "{header}x,soon,0,0\n")
    expect is_refusal(run_command(plan_command), about: "line 2")
  })
}

test "a prune removes what the plan says, and a second one finds nothing to do" with scenarios {
  with_machine(() => {
    add_mixed_archive()
    expect run_command(prune_command)
      == CommandResult { stdout: "{mixed_plan}Removed 2 scenes (472 B).\n" }
    expect folders_left() == "a c d e f papers"
    expect run_command(prune_command).stdout.ends_with("Removed 0 scenes (0 B).\n")
  })
}

test "a prune that can't print its plan removes nothing" with scenarios {
  with_machine(() => {
    add_mixed_archive()
    process = start_command(prune_command)
    process.close_output()
    expect process.wait_for_exit(1m) == 2
    expect folders_left() == "a b c d e f g papers"
  })
}

test "a removal that fails is reported and not counted, and the others go on" with scenarios {
  with_machine(() => {
    add_mixed_archive()
    FileControl.check_write_access_in.answer_next(:failed(:denied))
    expect run_command(prune_command) == CommandResult {
      exit_code: 1,
      stdout: "{mixed_plan}Removed 1 scene (86 B).\n",
      stderr: "clearview: couldn't remove b: archive/b: access is denied\n",
    }

    expect folders_left() == "a b c d e f papers"
  })
}

test "an option that's given twice is refused, and not replaced by the second" with scenarios {
  with_machine(() => {
    add_mixed_archive()
    write_file("none.csv", header)
    (option, rest) =
      each(("--clearings", "--clearings none.csv"), ("--seasons", "--seasons 6 --seasons 11"))

    outcome = run_command("{prune_command} {rest}")
    expect folders_left() == "a b c d e f g papers"
    expect outcome == refusal("{option} was given twice (see --help)")
  })
}

test "the next prune finishes an interrupted removal, and leaves other hidden folders"
    with scenarios {
  with_machine(() => {
    add_mixed_archive()
    write_file("archive/.clearview-removing-999/red.tif", "x")
    write_file("archive/.clearview-removing-notes/mine.txt", "x")
    expect run_command(plan_command).stdout
      == "remove .clearview-removing-999: left by an interrupted run\n{mixed_plan}"
    expect run_command(prune_command).exit_code == 0
    expect folders_left() == ".clearview-removing-notes a c d e f papers"
  })
}

// The simulated machine has no pipe for a list, but a file under /dev is a device, which isn't a
// regular file either.
const piped_prune = "prune archive --clearings /dev/stdin"

test "a prune takes a piped list when the archive isn't locked" with scenarios {
  with_machine(() => {
    add_three_scenes()
    stdout = """
      remove aug (2024-08-01, 100 B)
      keep   jun (2024-06-20, 110 B)
               last view before k (2024-07-01): r7c22
      keep   may (2024-05-20, 90 B)
               only view in 2024-05..2024-10: r7c20-21
      gap    no view after k (2024-07-01): r7c22
      Plan: keep 2 scenes (200 B), hold 0 scenes (0 B), remove 1 scene (100 B), skip 0.
      Removed 1 scene (100 B).

      """

    write_file("/dev/stdin", "{header}k,2024-07-01,7,22\n")
    expect run_command(piped_prune) == CommandResult { stdout }
  })
}

// Starts a command while another program has the archive's lock. After `time`, that program adds a
// clearing which needs jun, and lets go.
fn run_during_edit(command: Str, shared: Bool, time: Duration) -> CommandResult {
  lock = main_host().run_function(() => io.lock("archive/", 0s, shared))
  process = start_command(command)
  scenarios.wait(time)
  finish_export(begin_export())
  _ = take lock
  exit_code = process.wait_for_exit(1m) else panic("the lock is free")
  CommandResult { exit_code, stdout: process.stdout(), stderr: process.stderr() }
}

test "a piped list doesn't go stale behind the lock" with scenarios {
  with_machine(() => {
    add_three_scenes()
    write_file("/dev/stdin", header)
    outcome = run_during_edit(piped_prune, shared: each(true, false), 1s)
    expect folders_left() == "aug jun may"
    expect outcome == refusal("the archive is locked")
  })
}

test "a run that waits for the lock says just that" with scenarios {
  with_machine(() => {
    add_three_scenes()
    outcome = run_during_edit(prune_command, shared: true, 15s)
    expect (outcome.exit_code, outcome.stderr)
      == (0, "clearview: waiting for the lock on archive\n")
    expect folders_left() == "jun may"
  })
}

test "however long the wait, either command says so once, with the archive's name as given"
    with scenarios {
  set_time_limit(120s)
  with_machine(() => {
    add_three_scenes()
    main_host().run_function(() => file_details.make_symlink("archive", "link"))
    (command, name) = (each("plan", "prune"), each("archive", "./archive/", "link"))
    time = each(100ms, 11s, 3m)
    outcome = run_during_edit("{command} {name} --clearings clearings.csv", shared: false, time)
    expect outcome.stderr == "clearview: waiting for the lock on {name}\n"
    expect outcome.exit_code == 0 and outcome.stdout.contains("keep   jun")
  })
}

// Under the first calendar x goes, and under the second x is what lets y go.
test "two commands at once act as if one ran after the other" with scenarios {
  set_time_limit(120s)
  with_machine(() => {
    add_scene("x", folder("2024-06-01", "1", 20, nested))
    add_scene("y", folder("2024-08-01", "1", 30, nested))
    add_scene("z", folder("2024-04-01", "1", 10, nested))
    check_concurrent("{prune_command} --seasons 1,7", each(prune_command, plan_command))
  })
}

fn files_of(name: Str) -> List<Text?> {
  ["scene.json", "bands/red.tif"].map(file => read_file("archive/{name}/{file}"))
}

test "whatever fails, each scene is whole or gone, and the next prune finishes" with scenarios {
  set_time_limit(120s)
  with_machine(() => {
    add_mixed_archive()
    names = ["a", "b", "c", "d", "e", "f", "g"]
    originals = names.map(name => files_of(name))
    outcome = simulate(() => run_command(prune_command))
    power_loss()

    for index, name in names {
      if name is not "b" | "g" {
        expect files_of(name) == originals[index]
      } else if main_host().edit_disk(disk => disk.is_folder("archive/{name}")) {
        expect files_of(name) == originals[index] and outcome.exit_code != 0
      }
    }

    expect run_command(prune_command).exit_code == 0
    expect folders_left() == "a c d e f papers"
  })
}

type SceneSketches = List<SceneSketch> where it.size <= 12

fn check_against_model(world: World) {
  drawn = world.scenes
  var options = if world.months == "5,11" { "" } else { " --seasons {world.months}" }
  if world.listed_through is some(day) { options.add(" --listed-through {day}") }
  if world.free is some(bytes) { options.add(" --free {bytes}B") }
  with_machine(clearings: world.clearing_lines(), () => {
    write_file("archive/list.txt", "")
    for index, scene in drawn { add_scene("s{index}", model.files(scene)) }

    planned = run_command(plan_command + options)
    expected =
      world.expected(positions(drawn).filter(index => planned.stdout.contains("keep   s{index} ")))
    expect planned.stderr == expected.stderr
    expect planned.exit_code == if expected.stderr.is_empty() { 0 } else { 1 }
    expect model.outline(planned.stdout) == expected.lines
    expect planned.stdout.contains(world.range_gaps().map(gap => "{gap}\n").join("") + "Plan: ")

    freed = model.amount(expected.removed.map(index => drawn[index]))
    expect run_command(prune_command + options)
      == CommandResult { ..planned, stdout: "{planned.stdout}Removed {freed}.\n" }
    staying = positions(drawn).filter(index => not expected.removed.has(index))
    expect folders_left()
      == ([Text("list.txt")] + staying.map(index => "s{index}").sorted()).join(" ")
    for index in staying {
      files = model.files(drawn[index])
      for file in ["scene.json", "bands/red.tif", "nir.tif", "done"] {
        expect read_file("archive/s{index}/{file}") == files.get(file)
      }
    }
  })
}

test "any archive's printed plan is the model's, and a prune does just that" (
  drawn: SceneSketches,
  cleared: List<ClearingSketch>,
  choice: CalendarChoice,
) with scenarios {
  set_time_limit(120s)
  check_against_model(World { scenes: drawn, clearings: cleared, months: sketches.months(choice) })
}

type FewClearings = List<ClearingSketch> where it.size <= 3

test "the plan and the prune are the model's when some days aren't known, too" (
  drawn: SceneSketches,
  cleared: FewClearings,
  ranges: List<RangeSketch>,
  horizon: HorizonSketch?,
  choice: CalendarChoice,
) with scenarios {
  set_time_limit(120s)
  check_against_model(World {
    scenes: drawn,
    clearings: cleared,
    ranges,
    listed_through: horizon?.date(),
    months: sketches.months(choice),
  })
}

type FewRanges = List<RangeSketch> where it.size <= 3
type FewBytes = Int where 1 <= it <= 800  // A drawn scene has 90 to 250 or so.

test "the plan and the prune are the model's with --free, too" (
  drawn: SceneSketches,
  cleared: FewClearings,
  ranges: FewRanges,
  horizon: HorizonSketch?,
  free: FewBytes,
) with scenarios {
  set_time_limit(120s)
  check_against_model(World {
    scenes: drawn,
    clearings: cleared,
    ranges,
    listed_through: horizon?.date(),
    free,
    months: "5,11",
  })
}

// With a full archive and no clearings, enough scenes can go for their order to matter.
test "the plan and the prune are the model's with --free, when there's much to choose from" (
  drawn: [SceneSketch; 12],
  free: FewBytes,
) with scenarios {
  set_time_limit(120s)
  check_against_model(World { scenes: copy drawn[..], clearings: [], free, months: "1" })
}
