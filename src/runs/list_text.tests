// What the list of clearings may say, and how it may be written.
import server/scenarios { CommandResult, run_command, write_file }
import ../samples { folder }
import ./setup {
  add_mixed_archive, add_scene, add_three_scenes, folders_left, header, plan_command, prune_command,
  r7c20, refusal, with_machine,
}

fn add_narrow_scenes() {
  add_scene("may", folder("2024-05-20", "11", 10, corner: r7c20))
  add_scene("jun", folder("2024-06-20", "01", 20, corner: r7c20))
  add_scene("aug", folder("2024-08-01", "10", 20, corner: r7c20))
}

test "columns go by their names, and a clearing that no scene shows gives only gaps"
    with scenarios {
  with_machine(() => {
    add_narrow_scenes()
    list = """
      column,note,date,name,row
      21,seen,2024-07-01,k,7
      7,,2024-07-01,slip,21
      9,,2024-06-01..2024-06-30,far,9

      """

    write_file("clearings.csv", list)
    stdout = """
      remove aug (2024-08-01, 98 B)
      keep   jun (2024-06-20, 98 B)
               last view before k (2024-07-01): r7c21
      keep   may (2024-05-20, 88 B)
               only view in 2024-05..2024-10: r7c20
      gap    no view after k (2024-07-01): r7c21
      gap    no view before slip (2024-07-01): r21c7
      gap    no view after slip (2024-07-01): r21c7
      gap    no view before far (2024-06-01..2024-06-30): r9c9
      gap    no view after far (2024-06-01..2024-06-30): r9c9
      Plan: keep 2 scenes (186 B), hold 0 scenes (0 B), remove 1 scene (98 B), skip 0.

      """

    expect run_command(plan_command) == CommandResult { stdout }
  })
}

test "a list with no header, or a second list, is refused, and a header alone is a list"
    with scenarios {
  with_machine(clearings: "k,2024-07-01,7,21\n", () => {
    add_narrow_scenes()
    write_file("bare.csv", "k,2024-07-01,7,21\n")
    expect run_command("prune archive --clearings bare.csv")
      == refusal("bare.csv: the first line must name the columns name, date, row and column")

    write_file("none.csv", header)
    expect run_command("{prune_command} --clearings none.csv")
      == refusal("--clearings was given twice (see --help)")
    stdout = """
      remove aug (2024-08-01, 98 B)
      remove jun (2024-06-20, 98 B)
      keep   may (2024-05-20, 88 B)
               only view in 2024-05..2024-10: r7c20-21
      Plan: keep 1 scene (88 B), hold 0 scenes (0 B), remove 2 scenes (196 B), skip 0.

      """

    expect run_command("plan archive --clearings none.csv") == CommandResult { stdout }
  })
}

test "a prune with a bad list of clearings, or none, removes nothing" with scenarios {
  with_machine(() => {
    add_mixed_archive()
    write_file("clearings.csv", "")
    expect run_command(prune_command)
      == refusal("clearings.csv: the first line must name the columns name, date, row and column")

    write_file("clearings.csv", "{header}x,2024-08-10,0,0\nx,2024-08-10,0")
    expect run_command(prune_command).exit_code == 2
    expect run_command("prune archive --clearings nowhere.csv").exit_code == 2
    expect folders_left() == "a b c d e f g papers"
  })
}

test "ditto marks don't hide a clearing" with scenarios {
  with_machine(() => {
    add_three_scenes()
    (list, line) = each(
      ("name,date,row,column,note\nk,2024-08-10,7,20,\"\nl,2024-08-10,7,23,\"\n", 2),
      ("{header}k,2024-08-10,7,20\n\",2024-08-10,7,23\n\",2024-08-10,7,21\n", 3),
    )

    write_file("clearings.csv", list)
    outcome = run_command(each(prune_command, plan_command))
    expect folders_left() == "aug jun may"
    expect outcome == refusal("clearings.csv: a value spans lines, on line {line}")
  })
}

test "a quoted value on one line may have commas and quotes" with scenarios {
  with_machine(() => {
    add_three_scenes()
    lines = [
      "name,date,row,column,note",
      `k,2024-08-10,7,20,"a 12"" log, burnt"`,
      `"l, east",2024-08-10,7,23,""""`,
    ]

    write_file("clearings.csv", lines.map(line => "{line}\r\n").join(""))
    stdout = """
      keep   aug (2024-08-01, 100 B)
               only view in 2024-05..2024-10: r7c20-21
               last view before k (2024-08-10): r7c20
      keep   jun (2024-06-20, 110 B)
               only view in 2024-05..2024-10: r7c22-23
               last view before l, east (2024-08-10): r7c23
      remove may (2024-05-20, 90 B)
      gap    no view after k (2024-08-10): r7c20
      gap    no view after l, east (2024-08-10): r7c23
      Plan: keep 2 scenes (210 B), hold 0 scenes (0 B), remove 1 scene (90 B), skip 0.

      """

    expect run_command(plan_command) == CommandResult { stdout }
  })
}
