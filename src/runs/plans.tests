// What a plan keeps for the seasons and the dated clearings, and how it says so.
import server/scenarios { CommandResult, read_file, run_command }
import ../samples { folder, nested }
import ./setup {
  add_mixed_archive, add_scene, folders_left, mixed_plan, plan_command, prune_command, r7c20,
  with_machine,
}

test "the plan explains each survivor, and removes nothing" with scenarios {
  with_machine(() => {
    add_mixed_archive()
    expect run_command(plan_command) == CommandResult { stdout: mixed_plan }
    expect read_file("archive/b/scene.json") is not none
  })
}

test "shorter seasons need more scenes" with scenarios {
  with_machine(() => {
    add_mixed_archive()
    expect run_command("{plan_command} --seasons 6,12").stdout.contains("keep   b")
    expect run_command("{plan_command} --seasons 6,13").exit_code == 2
  })
}

test "a season runs up to the next of the months, even across New Year" with scenarios {
  with_machine(() => {
    add_scene("feb", folder("2024-02-29", "11", 10, corner: r7c20))
    add_scene("jun", folder("2024-06-30", "11", 10, corner: r7c20))
    add_scene("jul", folder("2024-07-01", "11", 20, corner: r7c20))
    add_scene("dec", folder("2024-12-01", "11", 30, corner: r7c20))
    add_scene("jan", folder("2025-01-15", "11", 10, corner: r7c20))
    stdout = """
      remove dec (2024-12-01, 108 B)
      keep   feb (2024-02-29, 88 B)
               only view in 2023-12..2024-02: r7c20-21
      keep   jan (2025-01-15, 88 B)
               only view in 2024-12..2025-02: r7c20-21
      keep   jul (2024-07-01, 98 B)
               only view in 2024-07..2024-11: r7c20-21
      keep   jun (2024-06-30, 88 B)
               only view in 2024-03..2024-06: r7c20-21
      Plan: keep 4 scenes (362 B), hold 0 scenes (0 B), remove 1 scene (108 B), skip 0.

      """

    expect run_command("{plan_command} --seasons 3,7,12") == CommandResult { stdout }
  })
}

test "a clearing's views that tie all stay, and so does one from its own day" with scenarios {
  with_machine(clearings: "k,2024-07-01,7,20\n", () => {
    add_scene("a", folder("2024-06-01", "1", 10, corner: r7c20))
    add_scene("b", folder("2024-06-20", "1", 20, corner: r7c20))
    add_scene("c", folder("2024-06-20", "1", 30, corner: r7c20))
    add_scene("d", folder("2024-07-01", "1", 20, corner: r7c20))
    add_scene("e", folder("2024-07-02", "1", 20, corner: r7c20))
    add_scene("f", folder("2024-08-01", "1", 10, corner: r7c20))
    stdout = """
      remove a (2024-06-01, 87 B)
      keep   b (2024-06-20, 97 B)
               last view before k (2024-07-01): r7c20
      keep   c (2024-06-20, 107 B)
               last view before k (2024-07-01): r7c20
      keep   d (2024-07-01, 97 B)
               view on the day of k (2024-07-01): r7c20
      keep   e (2024-07-02, 97 B)
               first view after k (2024-07-01): r7c20
      remove f (2024-08-01, 87 B)
      Plan: keep 4 scenes (398 B), hold 0 scenes (0 B), remove 2 scenes (174 B), skip 0.
      Removed 2 scenes (174 B).

      """

    expect run_command(prune_command) == CommandResult { stdout }
    expect folders_left() == "b c d e"
  })
}

test "a name can't forge a line of the plan" with scenarios {
  with_machine(() => {
    add_mixed_archive()
    add_scene("h\nkeep   b\u{1b}[2J", folder("2024-06-01", "0", 1, nested))
    printed = run_command(plan_command).stdout
    expect not printed.contains("\nkeep   b") and not printed.contains("\u{1b}")
  })
}
