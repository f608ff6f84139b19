// What a plan keeps for the seasons and the dated clearings, and how it says so.
import server/scenarios { CommandResult, read_file, run_command }
import ../samples { folder, nested }
import ./setup { add_mixed_archive, add_scene, mixed_plan, plan_command, with_machine }

test "the plan explains each survivor, and removes nothing" with scenarios {
  with_machine(() => {
    add_mixed_archive()
    expect run_command(plan_command) == CommandResult { stdout: mixed_plan }
    expect read_file("archive/b/scene.json") is not none
  })
}

test "shorter seasons need more scenes" with scenarios {
  with_machine(() => {
    add_mixed_archive()
    expect run_command("{plan_command} --seasons 6,12").stdout.contains("keep   b")
    expect run_command("{plan_command} --seasons 6,13").exit_code == 2
  })
}

test "a name can't forge a line of the plan" with scenarios {
  with_machine(() => {
    add_mixed_archive()
    add_scene("h\nkeep   b\u{1b}[2J", folder("2024-06-01", "0", 1, nested))
    printed = run_command(plan_command).stdout
    expect not printed.contains("\nkeep   b") and not printed.contains("\u{1b}")
  })
}
