// The archive's lock, and who may wait for it.
import file_details
import io
import server/scenarios {
  CommandResult, check_concurrent, main_host, run_command, start_command, write_file,
}
import ../samples { folder, nested }
import ./setup {
  add_scene, add_three_scenes, begin_export, finish_export, folders_left, header, plan_command,
  prune_command, r7c20, refusal, with_machine,
}

// The simulated machine has no pipe for a list, but a file under /dev is a device, which isn't a
// regular file either.
const piped_prune = "prune archive --clearings /dev/stdin"

// Starts a command while another program has the archive's lock. After `time`, that program adds a
// clearing which needs jun, and lets go.
fn run_during_edit(command: Str, shared: Bool, time: Duration) -> CommandResult {
  lock = main_host().run_function(() => io.lock("archive/", 0s, shared))
  process = start_command(command)
  scenarios.wait(time)
  finish_export(begin_export())
  _ = take lock
  exit_code = process.wait_for_exit(1m) else panic("the lock is free")
  CommandResult { exit_code, stdout: process.stdout(), stderr: process.stderr() }
}

// Under the first calendar x goes, and under the second x is what lets y go.
test "two commands at once act as if one ran after the other" with scenarios {
  set_time_limit(120s)
  with_machine(() => {
    add_scene("x", folder("2024-06-01", "1", 20, nested))
    add_scene("y", folder("2024-08-01", "1", 30, nested))
    add_scene("z", folder("2024-04-01", "1", 10, nested))
    check_concurrent("{prune_command} --seasons 1,7", each(prune_command, plan_command))
  })
}

test "a run that waits for the lock says just that" with scenarios {
  with_machine(() => {
    add_three_scenes()
    outcome = run_during_edit(prune_command, shared: true, 15s)
    expect (outcome.exit_code, outcome.stderr)
      == (0, "clearview: waiting for the lock on archive\n")
    expect folders_left() == "jun may"
  })
}

test "however long the wait, either command says so once, with the archive's name as given"
    with scenarios {
  set_time_limit(120s)
  with_machine(() => {
    add_three_scenes()
    main_host().run_function(() => file_details.make_symlink("archive", "link"))
    (command, name) = (each("plan", "prune"), each("archive", "./archive/", "link"))
    time = each(100ms, 11s, 3m)
    outcome = run_during_edit("{command} {name} --clearings clearings.csv", shared: false, time)
    expect outcome.stderr == "clearview: waiting for the lock on {name}\n"
    expect outcome.exit_code == 0 and outcome.stdout.contains("keep   jun")
  })
}

test "a prune takes a piped list when the archive isn't locked" with scenarios {
  with_machine(() => {
    add_three_scenes()
    stdout = """
      remove aug (2024-08-01, 100 B)
      keep   jun (2024-06-20, 110 B)
               last view before k (2024-07-01): r7c22
      keep   may (2024-05-20, 90 B)
               only view in 2024-05..2024-10: r7c20-21
      gap    no view after k (2024-07-01): r7c22
      Plan: keep 2 scenes (200 B), hold 0 scenes (0 B), remove 1 scene (100 B), skip 0.
      Removed 1 scene (100 B).

      """

    write_file("/dev/stdin", "{header}k,2024-07-01,7,22\n")
    expect run_command(piped_prune) == CommandResult { stdout }
  })
}

test "a piped list doesn't go stale behind the lock" with scenarios {
  with_machine(() => {
    add_three_scenes()
    write_file("/dev/stdin", header)
    outcome = run_during_edit(piped_prune, shared: each(true, false), 1s)
    expect folders_left() == "aug jun may"
    expect outcome == refusal("the archive is locked")
  })
}
