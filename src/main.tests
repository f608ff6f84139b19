// These tests run the real main on a simulated machine.
import server/scenarios { CommandResult, read_file, run_command, write_file }
import ./model { World }
import ./samples { folder, nested }
import ./scenes { positions }
import ./sketches { CalendarChoice, ClearingSketch, HorizonSketch, RangeSketch, SceneSketch }
import ./runs/setup {
  add_mixed_archive, add_scene, folders_left, header, is_refusal, mixed_plan, plan_command,
  prune_command, refusal, with_machine,
}

test "the plan explains each survivor, and removes nothing" with scenarios {
  with_machine(() => {
    add_mixed_archive()
    expect run_command(plan_command) == CommandResult { stdout: mixed_plan }
    expect read_file("archive/b/scene.json") is not none
  })
}

test "shorter seasons need more scenes" with scenarios {
  with_machine(() => {
    add_mixed_archive()
    expect run_command("{plan_command} --seasons 6,12").stdout.contains("keep   b")
    expect run_command("{plan_command} --seasons 6,13").exit_code == 2
  })
}

test "a name can't forge a line of the plan" with scenarios {
  with_machine(() => {
    add_mixed_archive()
    add_scene("h\nkeep   b\u{1b}[2J", folder("2024-06-01", "0", 1, nested))
    printed = run_command(plan_command).stdout
    expect not printed.contains("\nkeep   b") and not printed.contains("\u{1b}")
  })
}

test "a missing archive or a bad list is refused" with scenarios {
  with_machine(() => {
    add_mixed_archive()
    expect run_command("plan nowhere --clearings clearings.csv")
      == refusal("nowhere: no such file or folder")
    expect run_command("plan archive").exit_code == 2
    write_file("clearings.csv", "{header}x,soon,0,0\n")
    expect is_refusal(run_command(plan_command), about: "line 2")
  })
}

test "an option that's given twice is refused, and not replaced by the second" with scenarios {
  with_machine(() => {
    add_mixed_archive()
    write_file("none.csv", header)
    (option, rest) =
      each(("--clearings", "--clearings none.csv"), ("--seasons", "--seasons 6 --seasons 11"))

    outcome = run_command("{prune_command} {rest}")
    expect folders_left() == "a b c d e f g papers"
    expect outcome == refusal("{option} was given twice (see --help)")
  })
}

type SceneSketches = List<SceneSketch> where it.size <= 12

fn check_against_model(world: World) {
  drawn = world.scenes
  var options = if world.months == "5,11" { "" } else { " --seasons {world.months}" }
  if world.listed_through is some(day) { options.add(" --listed-through {day}") }
  if world.free is some(bytes) { options.add(" --free {bytes}B") }
  with_machine(clearings: world.clearing_lines(), () => {
    write_file("archive/list.txt", "")
    for index, scene in drawn { add_scene("s{index}", model.files(scene)) }

    planned = run_command(plan_command + options)
    expected =
      world.expected(positions(drawn).filter(index => planned.stdout.contains("keep   s{index} ")))
    expect planned.stderr == expected.stderr
    expect planned.exit_code == if expected.stderr.is_empty() { 0 } else { 1 }
    expect model.outline(planned.stdout) == expected.lines
    expect planned.stdout.contains(world.range_gaps().map(gap => "{gap}\n").join("") + "Plan: ")

    freed = model.amount(expected.removed.map(index => drawn[index]))
    expect run_command(prune_command + options)
      == CommandResult { ..planned, stdout: "{planned.stdout}Removed {freed}.\n" }
    staying = positions(drawn).filter(index => not expected.removed.has(index))
    expect folders_left()
      == ([Text("list.txt")] + staying.map(index => "s{index}").sorted()).join(" ")
    for index in staying {
      files = model.files(drawn[index])
      for file in ["scene.json", "bands/red.tif", "nir.tif", "done"] {
        expect read_file("archive/s{index}/{file}") == files.get(file)
      }
    }
  })
}

test "any archive's printed plan is the model's, and a prune does just that" (
  drawn: SceneSketches,
  cleared: List<ClearingSketch>,
  choice: CalendarChoice,
) with scenarios {
  set_time_limit(120s)
  check_against_model(World { scenes: drawn, clearings: cleared, months: sketches.months(choice) })
}

type FewClearings = List<ClearingSketch> where it.size <= 3

test "the plan and the prune are the model's when some days aren't known, too" (
  drawn: SceneSketches,
  cleared: FewClearings,
  ranges: List<RangeSketch>,
  horizon: HorizonSketch?,
  choice: CalendarChoice,
) with scenarios {
  set_time_limit(120s)
  check_against_model(World {
    scenes: drawn,
    clearings: cleared,
    ranges,
    listed_through: horizon?.date(),
    months: sketches.months(choice),
  })
}

type FewRanges = List<RangeSketch> where it.size <= 3
type FewBytes = Int where 1 <= it <= 800  // A drawn scene has 90 to 250 or so.

test "the plan and the prune are the model's with --free, too" (
  drawn: SceneSketches,
  cleared: FewClearings,
  ranges: FewRanges,
  horizon: HorizonSketch?,
  free: FewBytes,
) with scenarios {
  set_time_limit(120s)
  check_against_model(World {
    scenes: drawn,
    clearings: cleared,
    ranges,
    listed_through: horizon?.date(),
    free,
    months: "5,11",
  })
}

// With a full archive and no clearings, enough scenes can go for their order to matter.
test "the plan and the prune are the model's with --free, when there's much to choose from" (
  drawn: [SceneSketch; 12],
  free: FewBytes,
) with scenarios {
  set_time_limit(120s)
  check_against_model(World { scenes: copy drawn[..], clearings: [], free, months: "1" })
}
