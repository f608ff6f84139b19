// Clearings whose day isn't known: --listed-through and ranges.
import server/scenarios { CommandResult, run_command, write_file }
import ../samples { folder }
import ./setup {
  add_mixed_archive, add_scene, folders_left, header, is_refusal, plan_command, prune_command,
  with_machine,
}

test "scenes wait until the list has passed them, and a late clearing finds its views"
    with scenarios {
  with_machine(() => {
    add_scene("a-may", folder("2024-05-10", "11", 10))
    add_scene("b-may", folder("2024-05-25", "11", 20))
    add_scene("c-jun", folder("2024-06-20", "11", 30))
    add_scene("d-jul", folder("2024-07-20", "10", 30))
    add_scene("e-aug", folder("2024-08-20", "11", 30))
    add_scene("f-sep", folder("2024-09-20", "00", 30))
    first = """
      keep   a-may (2024-05-10, 87 B)
               only view in 2024-05..2024-10: r0c0-1
      remove b-may (2024-05-25, 97 B)
      wait   c-jun (2024-06-20, 107 B)
               may be needed for a clearing after 2024-07-31: r0c1
      wait   d-jul (2024-07-20, 107 B)
               may be needed for a clearing after 2024-07-31: r0c0
      wait   e-aug (2024-08-20, 107 B)
               may be needed for a clearing after 2024-07-31: r0c0-1
      remove f-sep (2024-09-20, 107 B)
      Plan: keep 1 scene (87 B), wait 3 scenes (321 B), hold 0 scenes (0 B), remove 2 scenes (204 B), skip 0.
      Removed 2 scenes (204 B).

      """

    expect run_command("{prune_command} --listed-through 2024-07-31")
      == CommandResult { stdout: first }
    expect folders_left() == "a-may c-jun d-jul e-aug"

    write_file("clearings.csv", "{header}km 40,2024-08-05,0,1\n")
    second = """
      remove a-may (2024-05-10, 87 B)
      keep   c-jun (2024-06-20, 107 B)
               last view before km 40 (2024-08-05): r0c1
      remove d-jul (2024-07-20, 107 B)
      keep   e-aug (2024-08-20, 107 B)
               first view after km 40 (2024-08-05): r0c1
               may be needed for a clearing after 2024-10-31: r0c0-1
      Plan: keep 2 scenes (214 B), hold 0 scenes (0 B), remove 2 scenes (194 B), skip 0.
      Removed 2 scenes (194 B).

      """

    expect run_command("{prune_command} --listed-through 2024-10-31")
      == CommandResult { stdout: second }
    expect folders_left() == "c-jun e-aug"
  })
}

test "a cell's last views wait, with their ties and from any season" with scenarios {
  with_machine(clearings: "creek,2024-08-15,0,1\n", () => {
    add_scene("dec", folder("2023-12-01", "001", 10))
    add_scene("feb", folder("2024-02-01", "001", 20))
    add_scene("jul30", folder("2024-07-30", "100", 20))
    add_scene("jul31a", folder("2024-07-31", "100", 20))
    add_scene("jul31b", folder("2024-07-31", "100", 30))
    add_scene("may", folder("2024-05-10", "100", 10))
    add_scene("sep", folder("2024-09-01", "010", 20))
    stdout = """
      keep   dec (2023-12-01, 88 B)
               only view in 2023-11..2024-04: r0c2
      wait   feb (2024-02-01, 98 B)
               may be needed for a clearing after 2024-07-31: r0c2
      remove jul30 (2024-07-30, 98 B)
      wait   jul31a (2024-07-31, 98 B)
               may be needed for a clearing after 2024-07-31: r0c0
      wait   jul31b (2024-07-31, 108 B)
               may be needed for a clearing after 2024-07-31: r0c0
      keep   may (2024-05-10, 88 B)
               only view in 2024-05..2024-10: r0c0
      keep   sep (2024-09-01, 98 B)
               only view in 2024-05..2024-10: r0c1
               first view after creek (2024-08-15): r0c1
               may be needed for a clearing after 2024-07-31: r0c1
      gap    no view before creek (2024-08-15): r0c1
      Plan: keep 3 scenes (274 B), wait 3 scenes (304 B), hold 0 scenes (0 B), remove 1 scene (98 B), skip 0.

      """

    expect run_command("{plan_command} --listed-through 2024-07-31") == CommandResult { stdout }
  })
}

test "a scene with missing files is held if it may be needed, with it alone repaired"
    with scenarios {
  with_machine(() => {
    add_scene("a-may", folder("2024-05-10", "110", 10))
    add_scene("b-may", folder("2024-05-25", "100", 20, files: []))
    add_scene("c-jun", folder("2024-06-20", "100", 20))
    add_scene("d-jul", folder("2024-07-10", "100", 20, files: []))
    add_scene("e-jul", folder("2024-07-20", "100", 20, files: []))
    add_scene("f-aug", folder("2024-08-20", "011", 20, files: []))
    stdout = """
      keep   a-may (2024-05-10, 88 B)
               only view in 2024-05..2024-10: r0c0-1
               may be needed for a clearing after 2024-07-31: r0c1
      remove b-may (2024-05-25, 78 B)
               red.tif is missing
      wait   c-jun (2024-06-20, 98 B)
               may be needed for a clearing after 2024-07-31: r0c0
      hold   d-jul (2024-07-10, 78 B)
               red.tif is missing
               if repaired, may be needed for a clearing after 2024-07-31: r0c0
      hold   e-jul (2024-07-20, 78 B)
               red.tif is missing
               if repaired, may be needed for a clearing after 2024-07-31: r0c0
      hold   f-aug (2024-08-20, 78 B)
               red.tif is missing
               if repaired, only view in 2024-05..2024-10: r0c2
               if repaired, may be needed for a clearing after 2024-07-31: r0c1-2
      Plan: keep 1 scene (88 B), wait 1 scene (98 B), hold 3 scenes (234 B), remove 1 scene (78 B), skip 0.

      """

    expect run_command("{plan_command} --listed-through 2024-07-31") == CommandResult { stdout }
  })
}

test "a bad day for --listed-through, or a second one, refuses the run" with scenarios {
  with_machine(() => {
    add_mixed_archive()
    day = each(
      "2024-02-30",
      "2024-07",
      "2024-06-01..2024-07-31",
      "",
      "2024-07-31 --listed-through 2024-08-31",
    )
    outcome = run_command("{prune_command} --listed-through {day}")
    expect is_refusal(outcome, about: "--listed-through")
    expect folders_left() == "a b c d e f g papers"
  })
}

test "a range's views wait, and one from its last day leaves a gap after it" with scenarios {
  lines = "km 40,2024-06-01..2024-08-31,0,0\nkm 40,2024-06-01..2024-08-31,0,1\n"
  with_machine(clearings: lines, () => {
    add_scene("a", folder("2024-05-05", "11", 10))
    add_scene("b", folder("2024-05-10", "10", 20))
    add_scene("c", folder("2024-05-20", "10", 20))
    add_scene("d", folder("2024-06-01", "10", 20))
    add_scene("e", folder("2024-07-15", "11", 20))
    add_scene("f", folder("2024-08-31", "11", 20))
    add_scene("g", folder("2024-09-10", "10", 20))
    add_scene("h", folder("2024-10-10", "10", 20))
    stdout = """
      keep   a (2024-05-05, 87 B)
               only view in 2024-05..2024-10: r0c0-1
               may be needed for km 40 (2024-06-01..2024-08-31): r0c1
      remove b (2024-05-10, 97 B)
      wait   c (2024-05-20, 97 B)
               may be needed for km 40 (2024-06-01..2024-08-31): r0c0
      wait   d (2024-06-01, 97 B)
               may be needed for km 40 (2024-06-01..2024-08-31): r0c0
      wait   e (2024-07-15, 97 B)
               may be needed for km 40 (2024-06-01..2024-08-31): r0c0-1
      wait   f (2024-08-31, 97 B)
               may be needed for km 40 (2024-06-01..2024-08-31): r0c0-1
      wait   g (2024-09-10, 97 B)
               may be needed for km 40 (2024-06-01..2024-08-31): r0c0
      remove h (2024-10-10, 97 B)
      gap    no view after km 40 (2024-06-01..2024-08-31): r0c1
      Plan: keep 1 scene (87 B), wait 5 scenes (485 B), hold 0 scenes (0 B), remove 2 scenes (194 B), skip 0.
      Removed 2 scenes (194 B).

      """

    expect run_command(prune_command) == CommandResult { stdout }
    expect folders_left() == "a c d e f g"
  })
}

test "a clearing that's known only by a range keeps the views that could date it" with scenarios {
  with_machine(clearings: "km 40,2024-06-25..2024-07-05,0,0\n", () => {
    for month in 5..=8 {
      add_scene("m{month}", folder("2024-0{month}-20", "1", 10 + month))
    }

    expect run_command(prune_command).stdout.contains(
      "wait   m6 (2024-06-20, 92 B)\n         may be needed for km 40 (2024-06-25..2024-07-05): r0c0\n"
    )
    expect folders_left() == "m5 m6 m7"
  })
}

test "the lines for ranges are sorted, and follow those for plain dates" with scenarios {
  lines = """
    road,2024-07-01..2024-07-05,0,0
    well,2024-09-01..2024-09-01,0,3
    road,2024-06-01..2024-06-30,0,1
    creek,0001-01-01..9999-12-31,0,2
    """

  with_machine(clearings: lines, () => {
    add_scene("jun", folder("2024-06-20", "1110", 20))
    add_scene("may", folder("2024-05-10", "1111", 10))
    stdout = """
      wait   jun (2024-06-20, 99 B)
               may be needed for creek (0001-01-01..9999-12-31): r0c2
               may be needed for road (2024-06-01..2024-06-30): r0c1
               may be needed for road (2024-07-01..2024-07-05): r0c0
               may be needed for a clearing after 2024-07-31: r0c0-2
      keep   may (2024-05-10, 89 B)
               only view in 2024-05..2024-10: r0c0-3
               last view before well (2024-09-01): r0c3
               may be needed for creek (0001-01-01..9999-12-31): r0c2
               may be needed for road (2024-06-01..2024-06-30): r0c1
               may be needed for a clearing after 2024-07-31: r0c3
      gap    no view after well (2024-09-01): r0c3
      gap    no view before creek (0001-01-01..9999-12-31): r0c2
      gap    no view after creek (0001-01-01..9999-12-31): r0c2
      gap    no view after road (2024-06-01..2024-06-30): r0c1
      gap    no view after road (2024-07-01..2024-07-05): r0c0
      Plan: keep 1 scene (89 B), wait 1 scene (99 B), hold 0 scenes (0 B), remove 0 scenes (0 B), skip 0.

      """

    expect run_command("{plan_command} --listed-through 2024-07-31") == CommandResult { stdout }
  })
}

test "a range that runs backward refuses the run" with scenarios {
  with_machine(clearings: "km 40,2024-08-31..2024-06-01,0,0\n", () => {
    add_scene("jun", folder("2024-06-20", "1110", 20))
    add_scene("may", folder("2024-05-10", "1111", 10))
    expect is_refusal(run_command(prune_command), about: "line 2")
    expect folders_left() == "jun may"
  })
}
