// A list of clearings that another program writes, before a run or during it.
import file_details
import io
import sim
import unix { FileControl, FileInfo }
import server/scenarios { CommandResult, main_host, remove_file, run_command, write_file }
import ../samples { folder, nested }
import ./setup {
  add_scene, add_three_scenes, begin_export, finish_export, folders_left, header, plan_command,
  prune_command, refusal, scenes_left, with_machine,
}

// Prunes three views of one cell, of which the plan removes jul and then jun, and calls `interfere`
// just before the prune's nth file operation. Also returns the scenes that there were at that
// point.
fn prune_with_pause(operation: Int, interfere: concurrent fn()) -> (CommandResult, Text?) {
  add_scene("may", folder("2024-05-20", "1", 10, nested))
  add_scene("jun", folder("2024-06-20", "1", 20, nested))
  add_scene("jul", folder("2024-07-20", "1", 30, nested))
  sim.pause_at_file_operation(
    operation,
    1m,
    () => run_command(prune_command),
    _ => {
      interfere()
      scenes_left()
    },
  )
}

const plan_of_three = """
  remove jul (2024-07-20, 112 B)
  remove jun (2024-06-20, 102 B)
  keep   may (2024-05-20, 92 B)
           only view in 2024-05..2024-10: r0c0
  Plan: keep 1 scene (92 B), hold 0 scenes (0 B), remove 2 scenes (214 B), skip 0.

  """

const list_complaint = "clearview: the list of clearings has changed\n"
const first_after_reading = 12  // By this file operation, a prune has read the list.

type ListChange = added | emptied | corrected | corrected_quietly | replaced | relinked | deleted

fn change_list(change: ListChange) {
  path: Path = "clearings.csv"
  before = main_host().edit_disk(disk => {
    with Fs, Disk, FileInfo, FileControl = edit disk { io.stat(path) else panic("it's there") }
  })

  if change is :replaced | :relinked | :deleted { remove_file("clearings.csv") }
  match change {
    :added => write_file("clearings.csv", "{header}km 40,2024-07-01,0,0\n")
    :emptied => write_file("clearings.csv", "")
    :corrected | :corrected_quietly => write_file("clearings.csv", "date,name,row,column\n")
    :replaced => write_file("clearings.csv", header)
    :relinked => write_file("copy.csv", header)
    :deleted => return
  }

  main_host().edit_disk(disk => {
    with Fs, Disk, FileInfo, FileControl = edit disk {
      if change is :relinked { file_details.make_symlink("copy.csv", path) }
      if change is :corrected_quietly | :replaced | :relinked {
        file_details.set_times(path, before.modified, before.modified)
      }

      if change is :corrected_quietly { expect io.stat(path) == before }
    }
  })
}

// How many file operations a rename takes before it moves anything. It syncs the folder first.
const last_instant = 6

// Holds an export's file while a command runs.
shared port Export = OpenList { hold, release }
type OpenList { file: io.File? = none }

fn OpenList.hold(edit self, take file: io.File) { @file = file }

fn OpenList.release(edit self) -> io.File? { @file.take() }

test "a list that's still being written refuses the run" with scenarios {
  with_machine(() => {
    add_three_scenes()
    export = begin_export()
    outcome = run_command(each(prune_command, plan_command))
    expect folders_left() == "aug jun may"
    expect outcome == refusal("the list of clearings is being written")

    finish_export(export)
    expect run_command(prune_command).exit_code == 0 and folders_left() == "jun may"
  })
}

test "where Linux can't tell whether the list is being written, the run goes on" with scenarios {
  with_machine(() => {
    add_three_scenes()
    usual = run_command(plan_command)
    _export = begin_export()
    for _ in 0..2 { FileInfo.has_writer_in.answer_next(:unknown) }
    expect run_command(plan_command) == usual
  })
}

// The export's list has a clearing just while it's closed, and a bare header while it's open.
test "whenever an export opens or closes the list, by any name, no plan is made from half of it"
    with scenarios, Export = OpenList {} {
  set_time_limit(120s)
  with_machine(() => {
    add_three_scenes()
    finish_export(begin_export())
    main_host().run_function(() => {
      file_details.make_symlink("clearings.csv", "latest.csv")
      file_details.make_symlink("latest.csv", "current.csv")
    })

    command = "plan archive --clearings {each("clearings.csv", "current.csv")}"
    whole = run_command(command)
    expect whole.stdout.contains("keep   jun")

    was_open = each(false, true)
    if was_open { Export.hold(begin_export()) }
    operation = each(1..=40)
    (outcome, _) = sim.pause_at_file_operation(
      operation,
      1m,
      () => run_command(command),
      _ => if Export.release() is some(file) {
        finish_export(file)
      } else {
        Export.hold(begin_export())
      },
    )

    being_written = refusal("the list of clearings is being written")
    expect outcome == whole or outcome == being_written

    // So the operations run from before the list is looked at until after it has been read.
    if operation is 1 | 40 { expect (outcome == whole) == (was_open == (operation == 1)) }
  })
}

test "a clearing that's added during a prune doesn't lose its views" with scenarios {
  with_machine(() => {
    (outcome, _) = prune_with_pause(first_after_reading, () => {
      write_file("clearings.csv", "{header}km 40,2024-07-01,0,0\n")
    })

    expect folders_left() == "jul jun may"
    expect outcome == CommandResult {
      exit_code: 1,
      stdout: "{plan_of_three}Removed 0 scenes (0 B).\n",
      stderr: list_complaint,
    }

    expect run_command(prune_command).exit_code == 0
    expect folders_left() == "jul jun"
  })
}

test "however and whenever the list changes, no more scenes are removed" with scenarios {
  set_time_limit(120s)
  with_machine(() => {
    operation = each(first_after_reading..=300)
    (_, soon_after) = prune_with_pause(operation + last_instant, () => {})
    if operation == 300 { expect soon_after is none }  // So no operation was left out.

    change = each(ListChange.all)
    (outcome, _) = prune_with_pause(operation, () => change_list(change))
    left = folders_left()
    expect left.ends_with(soon_after else "may")
    (removed, exit_code, stderr): (Str, u8, Str) = match left {
      "jul jun may" => ("0 scenes (0 B)", 1, list_complaint)
      "jun may" => ("1 scene (112 B)", 1, list_complaint)
      else => ("2 scenes (214 B)", 0, "")
    }

    expect outcome
      == CommandResult { exit_code, stdout: "{plan_of_three}Removed {removed}.\n", stderr }
  })
}
