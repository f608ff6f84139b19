// Freeing only some room, with --free.
import sim
import unix { FileControl }
import server/scenarios { CommandResult, run_command, write_file }
import ../samples { folder }
import ./setup {
  add_scene, folders_left, header, is_refusal, plan_command, prune_command, scenes_left,
  with_machine,
}

// All of these but a-may can go.
fn add_cloudy_scenes() {
  add_scene("a-may", folder("2024-05-10", "1111", 21))
  add_scene("b-jun", folder("2024-06-10", "1110", 320))
  add_scene("c-jul", folder("2024-07-10", "0100", 71))
  add_scene("d-aug", folder("2024-08-10", "0011", 120))
  add_scene("e-sep", folder("2024-09-10", "0000", 31))
}

test "--free removes the cloudiest scenes, up to the one that reaches the size" with scenarios {
  with_machine(() => {
    add_cloudy_scenes()
    planned = """
      keep   a-may (2024-05-10, 100 B)
               only view in 2024-05..2024-10: r0c0-3
      spare  b-jun (2024-06-10, 400 B)
      remove c-jul (2024-07-10, 150 B)
      remove d-aug (2024-08-10, 200 B)
      remove e-sep (2024-09-10, 110 B)
      Plan: keep 1 scene (100 B), hold 0 scenes (0 B), spare 1 scene (400 B), remove 3 scenes (460 B), skip 0.

      """

    expect run_command("{plan_command} --free 261B") == CommandResult { stdout: planned }
    pruned = """
      keep   a-may (2024-05-10, 100 B)
               only view in 2024-05..2024-10: r0c0-3
      spare  b-jun (2024-06-10, 400 B)
      remove c-jul (2024-07-10, 150 B)
      spare  d-aug (2024-08-10, 200 B)
      remove e-sep (2024-09-10, 110 B)
      Plan: keep 1 scene (100 B), hold 0 scenes (0 B), spare 2 scenes (600 B), remove 2 scenes (260 B), skip 0.
      Removed 2 scenes (260 B).

      """

    expect run_command("{prune_command} --free 260B") == CommandResult { stdout: pruned }
    expect folders_left() == "a-may b-jun d-aug"
  })
}

test "a damaged scene is the cloudiest, and ties go by date and then by name" with scenarios {
  with_machine(() => {
    add_scene("all", folder("2024-05-10", "1111", 21))
    add_scene("a-late", folder("2024-07-01", "1000", 120))
    add_scene("b", folder("2024-06-01", "0100", 120))
    add_scene("C", folder("2024-06-01", "0010", 120))
    add_scene("z-early", folder("2024-05-20", "0001", 120))
    add_scene("torn", folder("2024-09-01", "1111", 10, files: []))
    stdout = """
      remove C (2024-06-01, 200 B)
      spare  a-late (2024-07-01, 200 B)
      keep   all (2024-05-10, 100 B)
               only view in 2024-05..2024-10: r0c0-3
      spare  b (2024-06-01, 200 B)
      remove torn (2024-09-01, 79 B)
               red.tif is missing
      remove z-early (2024-05-20, 200 B)
      Plan: keep 1 scene (100 B), hold 0 scenes (0 B), spare 2 scenes (400 B), remove 3 scenes (479 B), skip 0.

      """

    expect run_command("{plan_command} --free 300B") == CommandResult { stdout }
  })
}

test "cloudiness goes by the number of visible cells, and not by their share" with scenarios {
  with_machine(() => {
    add_scene("a-may", folder("2024-05-10", `11","11`, 18))
    add_scene("b-jun", folder("2024-06-10", "11", 422))
    add_scene("c-jul", folder("2024-07-10", `11","10`, 217))
    add_scene("d-aug", folder("2024-08-10", `00","01`, 417))
    stdout = """
      keep   a-may (2024-05-10, 100 B)
               only view in 2024-05..2024-10: r0c0-1 r1c0-1
      remove b-jun (2024-06-10, 500 B)
      spare  c-jul (2024-07-10, 300 B)
      remove d-aug (2024-08-10, 500 B)
      Plan: keep 1 scene (100 B), hold 0 scenes (0 B), spare 1 scene (300 B), remove 2 scenes (1.0 kB), skip 0.

      """

    expect run_command("{plan_command} --free 1kB") == CommandResult { stdout }
  })
}

test "at every moment of a prune with --free, the scenes that have gone are the cloudiest"
    with scenarios {
  set_time_limit(120s)
  with_machine(() => {
    add_cloudy_scenes()
    operation = each(1..=500)
    (_, seen) = sim.pause_at_file_operation(
      operation,
      1m,
      () => run_command("{prune_command} --free 261B"),
      _ => scenes_left(),
    )

    if operation == 500 { expect seen is none }  // So no operation was left out.
    expect (seen else folders_left()) is "a-may b-jun c-jul d-aug e-sep" | "a-may b-jun c-jul d-aug"
      | "a-may b-jun d-aug" | "a-may b-jun"
  })
}

test "--free passes over kept and held scenes, and doesn't count leftovers" with scenarios {
  with_machine(clearings: "km 40,2024-07-01,0,0\n", () => {
    add_scene("a-may", folder("2024-05-10", "1111", 21))
    add_scene("b-jun", folder("2024-06-10", "1000", 71))
    add_scene("c-jul", folder("2024-07-10", "0110", 10, files: []))
    add_scene("d-aug", folder("2024-08-10", "0010", 10, files: []))
    add_scene("e-sep", folder("2024-09-10", "1000", 10, files: []))
    add_scene("f-oct", folder("2024-10-10", "0001", 41))
    write_file("archive/.clearview-removing-7/red.tif", "x".repeat(50))
    stdout = """
      remove .clearview-removing-7: left by an interrupted run
      keep   a-may (2024-05-10, 100 B)
               only view in 2024-05..2024-10: r0c1-3
      keep   b-jun (2024-06-10, 150 B)
               last view before km 40 (2024-07-01): r0c0
      remove c-jul (2024-07-10, 79 B)
               red.tif is missing
      spare  d-aug (2024-08-10, 79 B)
               red.tif is missing
      hold   e-sep (2024-09-10, 79 B)
               red.tif is missing
               if repaired, first view after km 40 (2024-07-01): r0c0
      spare  f-oct (2024-10-10, 120 B)
      gap    no view after km 40 (2024-07-01): r0c0
      Plan: keep 2 scenes (250 B), hold 1 scene (79 B), spare 2 scenes (199 B), remove 1 scene (79 B), skip 0.
      Removed 1 scene (79 B).

      """

    expect run_command("{prune_command} --free 1B") == CommandResult { stdout }
    expect folders_left() == "a-may b-jun d-aug e-sep f-oct"
  })
}

test "--free passes over a waiting scene, however cloudy it is" with scenarios {
  with_machine(() => {
    add_cloudy_scenes()
    write_file("clearings.csv", "{header}km 40,2024-07-01..2024-07-31,0,1\n")
    outcome = run_command("{prune_command} --free 111B --listed-through 2024-12-31")
    expect outcome.stdout.contains("wait   c-jul") and folders_left() == "a-may b-jun c-jul d-aug"
  })
}

test "no spare scene takes the place of one that can't be removed" with scenarios {
  with_machine(() => {
    add_cloudy_scenes()
    FileControl.check_write_access_in.answer_next(:failed(:denied))
    outcome = run_command("{prune_command} --free 260B")
    expect (outcome.exit_code, outcome.stderr)
      == (1, "clearview: couldn't remove e-sep: archive/e-sep: access is denied\n")
    expect folders_left() == "a-may b-jun d-aug e-sep"
  })
}

test "a size that's out of reach is reported, and the work is done anyway" with scenarios {
  with_machine(() => {
    add_cloudy_scenes()
    expect run_command("{prune_command} --free 260B").exit_code == 0
    exact = run_command("{plan_command} --free 600B")
    expect exact == run_command(plan_command) and exact.exit_code == 0

    stderr = "clearview: can free only 600 B\n"
    expect run_command("{plan_command} --free 601B")
      == CommandResult { ..exact, exit_code: 1, stderr }
    stdout = """
      keep   a-may (2024-05-10, 100 B)
               only view in 2024-05..2024-10: r0c0-3
      remove b-jun (2024-06-10, 400 B)
      remove d-aug (2024-08-10, 200 B)
      Plan: keep 1 scene (100 B), hold 0 scenes (0 B), remove 2 scenes (600 B), skip 0.
      Removed 2 scenes (600 B).

      """

    expect run_command("{prune_command} --free 1GB")
      == CommandResult { exit_code: 1, stdout, stderr }
    expect folders_left() == "a-may"
    expect run_command("{prune_command} --free 1B").stderr == "clearview: can free only 0 B\n"
  })
}

test "a bad size for --free, or a second one, refuses the run" with scenarios {
  with_machine(() => {
    add_cloudy_scenes()
    size = each("200", "0GB", "1000001TB", "-1B", "", "1B --free 2B")
    outcome = run_command("{each(plan_command, prune_command)} --free {size}")
    expect is_refusal(outcome, about: "--free")
    expect folders_left() == "a-may b-jun c-jul d-aug e-sep"
  })
}
