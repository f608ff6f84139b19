// What the list of clearings may say, and how it may be written.
import server/scenarios { CommandResult, run_command, write_file }
import ./setup {
  add_mixed_archive, add_three_scenes, folders_left, header, plan_command, prune_command, r7c20,
  refusal, with_machine,
}

test "a prune with a bad list of clearings, or none, removes nothing" with scenarios {
  with_machine(() => {
    add_mixed_archive()
    write_file("clearings.csv", "")
    expect run_command(prune_command)
      == refusal("clearings.csv: the first line must name the columns name, date, row and column")

    write_file("clearings.csv", "{header}x,2024-08-10,0,0\nx,2024-08-10,0")
    expect run_command(prune_command).exit_code == 2
    expect run_command("prune archive --clearings nowhere.csv").exit_code == 2
    expect folders_left() == "a b c d e f g papers"
  })
}

test "ditto marks don't hide a clearing" with scenarios {
  with_machine(() => {
    add_three_scenes()
    (list, line) = each(
      ("name,date,row,column,note\nk,2024-08-10,7,20,\"\nl,2024-08-10,7,23,\"\n", 2),
      ("{header}k,2024-08-10,7,20\n\",2024-08-10,7,23\n\",2024-08-10,7,21\n", 3),
    )

    write_file("clearings.csv", list)
    outcome = run_command(each(prune_command, plan_command))
    expect folders_left() == "aug jun may"
    expect outcome == refusal("clearings.csv: a value spans lines, on line {line}")
  })
}

test "a quoted value on one line may have commas and quotes" with scenarios {
  with_machine(() => {
    add_three_scenes()
    lines = [
      "name,date,row,column,note",
      `k,2024-08-10,7,20,"a 12"" log, burnt"`,
      `"l, east",2024-08-10,7,23,""""`,
    ]

    write_file("clearings.csv", lines.map(line => "{line}\r\n").join(""))
    stdout = """
      keep   aug (2024-08-01, 100 B)
               only view in 2024-05..2024-10: r7c20-21
               last view before k (2024-08-10): r7c20
      keep   jun (2024-06-20, 110 B)
               only view in 2024-05..2024-10: r7c22-23
               last view before l, east (2024-08-10): r7c23
      remove may (2024-05-20, 90 B)
      gap    no view after k (2024-08-10): r7c20
      gap    no view after l, east (2024-08-10): r7c23
      Plan: keep 2 scenes (210 B), hold 0 scenes (0 B), remove 1 scene (90 B), skip 0.

      """

    expect run_command(plan_command) == CommandResult { stdout }
  })
}
