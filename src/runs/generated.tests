// Compares whole runs with the slow model, on generated archives.
import server/scenarios { CommandResult, read_file, run_command, write_file }
import ../model { World }
import ../scenes { positions }
import ../sketches { CalendarChoice, ClearingSketch, HorizonSketch, RangeSketch, SceneSketch }
import ./setup { add_scene, folders_left, plan_command, prune_command, with_machine }

type SceneSketches = List<SceneSketch> where it.size <= 12
type FewClearings = List<ClearingSketch> where it.size <= 3
type FewRanges = List<RangeSketch> where it.size <= 3
type FewBytes = Int where 1 <= it <= 800  // A drawn scene has 90 to 250 or so.

fn check_against_model(world: World) {
  drawn = world.scenes
  var options = if world.months == "5,11" { "" } else { " --seasons {world.months}" }
  if world.listed_through is some(day) { options.add(" --listed-through {day}") }
  if world.free is some(bytes) { options.add(" --free {bytes}B") }
  with_machine(clearings: world.clearing_lines(), () => {
    write_file("archive/list.txt", "")
    for index, scene in drawn { add_scene("s{index}", model.files(scene)) }

    planned = run_command(plan_command + options)
    expected =
      world.expected(positions(drawn).filter(index => planned.stdout.contains("keep   s{index} ")))
    expect planned.stderr == expected.stderr
    expect planned.exit_code == if expected.stderr.is_empty() { 0 } else { 1 }
    expect model.outline(planned.stdout) == expected.lines
    expect planned.stdout.contains(world.range_gaps().map(gap => "{gap}\n").join("") + "Plan: ")

    freed = model.amount(expected.removed.map(index => drawn[index]))
    expect run_command(prune_command + options)
      == CommandResult { ..planned, stdout: "{planned.stdout}Removed {freed}.\n" }
    staying = positions(drawn).filter(index => not expected.removed.has(index))
    expect folders_left()
      == ([Text("list.txt")] + staying.map(index => "s{index}").sorted()).join(" ")
    for index in staying {
      files = model.files(drawn[index])
      for file in ["scene.json", "bands/red.tif", "nir.tif", "done"] {
        expect read_file("archive/s{index}/{file}") == files.get(file)
      }
    }
  })
}

test "any archive's printed plan is the model's, and a prune does just that" (
  drawn: SceneSketches,
  cleared: List<ClearingSketch>,
  choice: CalendarChoice,
) with scenarios {
  set_time_limit(120s)
  check_against_model(World { scenes: drawn, clearings: cleared, months: sketches.months(choice) })
}

test "the plan and the prune are the model's when some days aren't known, too" (
  drawn: SceneSketches,
  cleared: FewClearings,
  ranges: List<RangeSketch>,
  horizon: HorizonSketch?,
  choice: CalendarChoice,
) with scenarios {
  set_time_limit(120s)
  check_against_model(World {
    scenes: drawn,
    clearings: cleared,
    ranges,
    listed_through: horizon?.date(),
    months: sketches.months(choice),
  })
}

test "the plan and the prune are the model's with --free, too" (
  drawn: SceneSketches,
  cleared: FewClearings,
  ranges: FewRanges,
  horizon: HorizonSketch?,
  free: FewBytes,
) with scenarios {
  set_time_limit(120s)
  check_against_model(World {
    scenes: drawn,
    clearings: cleared,
    ranges,
    listed_through: horizon?.date(),
    free,
    months: "5,11",
  })
}

// With a full archive and no clearings, enough scenes can go for their order to matter.
test "the plan and the prune are the model's with --free, when there's much to choose from" (
  drawn: [SceneSketch; 12],
  free: FewBytes,
) with scenarios {
  set_time_limit(120s)
  check_against_model(World { scenes: copy drawn[..], clearings: [], free, months: "1" })
}
