// What a prune removes, and what it leaves when something fails.
import unix { FileControl }
import server/scenarios {
  CommandResult, main_host, power_loss, read_file, run_command, start_command, write_file,
}
import ../samples { folder }
import ./setup {
  add_mixed_archive, add_scene, folders_left, mixed_plan, plan_command, prune_command, r7c20,
  with_machine,
}

fn files_of(name: Str) -> List<Text?> {
  ["scene.json", "bands/red.tif"].map(file => read_file("archive/{name}/{file}"))
}

test "a prune removes what the plan says, and a second one finds nothing to do" with scenarios {
  with_machine(() => {
    add_mixed_archive()
    expect run_command(prune_command)
      == CommandResult { stdout: "{mixed_plan}Removed 2 scenes (472 B).\n" }
    expect folders_left() == "a c d e f papers"
    expect run_command(prune_command).stdout.ends_with("Removed 0 scenes (0 B).\n")
  })
}

test "whatever isn't plainly one scene is left alone" with scenarios {
  with_machine(() => {
    add_scene("may", folder("2024-05-20", "11", 20, corner: r7c20))
    add_scene("jun", folder("2024-06-20", "11", 30, corner: r7c20))
    for name in ["outer", "outer/inner", ".hidden"] {
      add_scene(name, folder("2024-07-01", "11", 1, corner: r7c20))
    }

    write_file("archive/notes.txt", "plain")
    write_file("archive/photos/a.jpg", "x")
    stdout = """
      remove jun (2024-06-20, 108 B)
      keep   may (2024-05-20, 98 B)
               only view in 2024-05..2024-10: r7c20-21
      skip   outer: it holds another scene, at inner/scene.json
      skip   photos: it has no scene.json
      Plan: keep 1 scene (98 B), hold 0 scenes (0 B), remove 1 scene (108 B), skip 2.
      Removed 1 scene (108 B).

      """

    expect run_command(prune_command) == CommandResult { stdout }
    expect folders_left() == ".hidden may notes.txt outer photos"
  })
}

test "a prune that can't print its plan removes nothing" with scenarios {
  with_machine(() => {
    add_mixed_archive()
    process = start_command(prune_command)
    process.close_output()
    expect process.wait_for_exit(1m) == 2
    expect folders_left() == "a b c d e f g papers"
  })
}

test "a removal that fails is reported and not counted, and the others go on" with scenarios {
  with_machine(() => {
    add_mixed_archive()
    FileControl.check_write_access_in.answer_next(:failed(:denied))
    expect run_command(prune_command) == CommandResult {
      exit_code: 1,
      stdout: "{mixed_plan}Removed 1 scene (86 B).\n",
      stderr: "clearview: couldn't remove b: archive/b: access is denied\n",
    }

    expect folders_left() == "a b c d e f papers"
  })
}

test "the next prune finishes an interrupted removal, and leaves other hidden folders"
    with scenarios {
  with_machine(() => {
    add_mixed_archive()
    write_file("archive/.clearview-removing-999/red.tif", "x")
    write_file("archive/.clearview-removing-notes/mine.txt", "x")
    expect run_command(plan_command).stdout
      == "remove .clearview-removing-999: left by an interrupted run\n{mixed_plan}"
    expect run_command(prune_command).exit_code == 0
    expect folders_left() == ".clearview-removing-notes a c d e f papers"
  })
}

test "whatever fails, each scene is whole or gone, and the next prune finishes" with scenarios {
  set_time_limit(120s)
  with_machine(() => {
    add_mixed_archive()
    names = ["a", "b", "c", "d", "e", "f", "g"]
    originals = names.map(name => files_of(name))
    outcome = simulate(() => run_command(prune_command))
    power_loss()

    for index, name in names {
      if name is not "b" | "g" {
        expect files_of(name) == originals[index]
      } else if main_host().edit_disk(disk => disk.is_folder("archive/{name}")) {
        expect files_of(name) == originals[index] and outcome.exit_code != 0
      }
    }

    expect run_command(prune_command).exit_code == 0
    expect folders_left() == "a c d e f papers"
  })
}
