// The clearview command.
import cli
import file_details
import io
import printf
import system
import time
import unix { FileControl, FileInfo }
import ./clearings
import ./list_file { ListFile }
import ./planner { Plan }
import ./quota { Quota }
import ./removal
import ./report
import ./seasons { Calendar }
import ./survey { Survey }
import ./waiting { Unknowns }

// Prunes satellite scenes, and keeps a clear view of every cell in every season and of both sides
// of every clearing.
type Command =
  | plan(archive: cli.File, Options)   // say what would stay and why, and change nothing
  | prune(archive: cli.File, Options)  // print the plan, and then remove the scenes that can go

data Options {
  clearings: cli.File,                 // the CSV list of clearings
  seasons: Calendar = seasons.amazon,  // the months in which a season begins
  listed_through: time.Date?,          // the list has every clearing up to and including this day
  free: Quota?,                        // remove just this much, such as 200GB, cloudiest first
}

Command is cli.Cli

Options is cli.Cli {
  clearings as "--clearings FILE",
  seasons as "--seasons MONTHS",
  listed_through as "--listed-through DATE",
  free as "--free SIZE"
}

spec fn is_plan_for(plan: Plan, found: Survey, listed: clearings.Listed, options: Options) -> Bool {
  unknowns = Unknowns { ranges: listed.ranges, listed_through: options.listed_through }
  full = planner.plan(found.scenes, listed.dated, unknowns)
  plan == if options.free is some(wanted) { wanted.limit(full, found.scenes) } else { full }
}

// Whether the plan was made for this archive and these options, and has been printed.
spec fn was_announced(
  archive: io.Folder,
  options: Options,
  found: Survey,
  plan: Plan,
  list: ListFile,
) -> Bool {
  (any survey.survey(folder, calendar) returned surveyed {
    folder == archive and calendar == options.seasons and surveyed == found
  })
    and (any io.read_text(file) returned text {
      file == options.clearings.path()
        and list.path == file
        and list.text == text
        and clearings.parse(text) returns listed
        and is_plan_for(plan, found, listed, options)
    })
    and any io.write_stdout(printed) returned _ {
      printed == report.render(found, plan, options.seasons).bytes
    }
}

// Only `prune` changes anything, and what it carries out is the plan that it printed, for the
// archive, the clearings and the options on its command line.
claim never uses files except [
  files.read,
  io.Folder.open_to_edit,
  io.Folder.lock,
  removal.carry_out,
]

claim before removal.carry_out(archive, found, plan, list) {
  any cli.read<Command> returned command {
    command is :prune(named, options)
      and (any io.Folder.open_to_edit(path) returned opened {
        path == named.path() and opened == archive
      })
      and ListFile.read(options.clearings.path()) returned list
      and was_announced(archive, options, found, plan, list)
  }
}

spec fn is_archive(path: Path) -> Bool {
  any cli.read<Command> returned command {
    match command {
      :plan(archive, _) | :prune(archive, _) => path == archive.path()
    }
  }
}

spec fn is_list(path: Path) -> Bool {
  any cli.read<Command> returned command {
    match command {
      :plan(_, options) | :prune(_, options) => path == options.clearings.path()
    }
  }
}

// Whether it's the name of the file that the list's links lead to.
spec fn is_real_name_of_list(path: Path) -> Bool {
  any io.real_path(given) returned name { is_list(given) and path == system.any_path(name) }
}

// Outside the archive, only the list of clearings is read. The limits in package.stet can't say so.
// These are the only calls that take a path, and each is given the archive's or the list's.
claim before io.Folder.open_to_read(path) { is_archive(path) }
claim before io.Folder.open_to_edit(path) { is_archive(path) }
claim before io.read_text(path) { is_list(path) }
claim before io.real_path(path) { is_list(path) }
claim before io.is_open_for_writing(path) { is_list(path) or is_real_name_of_list(path) }
claim before file_details.metadata(path) { is_list(path) }
claim before file_details.open_regular_file(path) { is_list(path) }

claim never uses files except [
  io.Folder.open_to_read,
  io.Folder.open_to_edit,
  io.read_text,
  io.real_path,
  io.is_open_for_writing,
  file_details.metadata,
  file_details.open_regular_file,

  // The rest work on what those have opened, and no name can lead out of an open folder.
  file_details.metadata_of,
  io.File.read_all,
  io.File.read_at,
  io.Folder.exists,
  io.Folder.is_open_for_writing,
  io.Folder.list,
  io.Folder.lock,
  io.Folder.open,
  io.Folder.read,
  io.Folder.remove_tree,
  io.Folder.rename_new,
  io.Folder.stat,
  io.Folder.subfolder,
  io.Folder.sync,
  io.Folder.sync_all,
  io.Folder.walk,
  io.Folder.with_parent,

  // These read no file.
  FileControl.check_write_access_in,
  FileInfo.forget_causes,
  FileInfo.id_of,
  FileInfo.take_cause,
]

// A wait with no end would print the library's advice, which is to end whatever has the lock.
claim before io.Folder.lock(_, wait, _) { wait < forever }

// A problem that ends the run before any scene is removed.
data Refusal { message: Text }

const partly_done: u8 = 1
const refused: u8 = 2

fn complain(exit_code: u8, message: Str) -> u8 {
  io.report(exit_code, "clearview: {system.unquoted_line(message)}")
}

// Surveys the archive, and prints the plan for it.
fn announce(archive: io.Folder, options: Options) -> (Survey, Plan, ListFile) {
  claim if succeeds {
    was_announced(archive, options, result.0, result.1, result.2)
  }

  list = ListFile.read(options.clearings.path())
  listed = clearings.parse(list.text) catch e { fail Refusal { message: "{list.path}: {e}" } }
  found = survey.survey(archive, options.seasons)
  unknowns = Unknowns { ranges: listed.ranges, listed_through: options.listed_through }
  var plan = planner.plan(found.scenes, listed.dated, unknowns)
  if options.free is some(wanted) { plan = wanted.limit(plan, found.scenes) }
  io.write_stdout(report.render(found, plan, options.seasons))
  (found, plan, list)
}

// Damage doesn't stop a run, but it does show in the exit code.
fn survey_exit_code(found: Survey) -> u8 {
  damaged = found.skipped.count(skipped => skipped.why is :unreadable(_) | :bad_manifest(_))
  if damaged == 0 { return 0 }
  complain(partly_done, "{damaged.with_noun("folder", "folders")} couldn't be read")
}

// Nor does a quota that's out of reach.
fn quota_exit_code(found: Survey, plan: Plan, free: Quota?) -> u8 {
  total = free?.short_total(plan, found.scenes) else return 0
  complain(partly_done, "can free only {printf.format_size(total, :decimal)}")
}

fn wait_for_lock(archive: io.Folder, path: Path, shared: Bool) -> io.Lock {
  name = "{path}"
  Log.line("clearview: waiting for the lock on {system.unquoted_line(name)}")
  loop {
    return archive.lock(1m, shared) catch io.Error { reason: :busy, .. } { continue }
  }
}

fn show_plan(path: Path, options: Options) -> u8 {
  // Asking for the plan changes nothing.
  claim never uses files except [files.read, io.Folder.lock]

  archive = io.Folder.open_to_read(path)
  _lock = archive.lock(0s, shared: true) catch io.Error { reason: :busy, .. } {
    wait_for_lock(archive, path, shared: true)
  }

  (found, plan, _) = announce(archive, options)
  max(survey_exit_code(found), quota_exit_code(found, plan, options.free))
}

// Two prunes at once could each remove the scene that the other relies on, hence the lock.
fn prune(path: Path, options: Options) -> u8 {
  claim never uses files except [
    files.read,
    io.Folder.open_to_edit,
    io.Folder.lock,
    removal.carry_out,
  ]

  claim before survey.survey(archive, _) {
    any io.Folder.lock(locked, _, shared) returned _ { locked == archive and not shared }
  }

  // Whoever has the lock may be editing the list, and only a regular file would show the edit.
  claim before io.Folder.lock(_, wait, _) {
    wait == 0s or any file_details.metadata(file, follow) returned metadata {
      file == options.clearings.path() and follow and metadata?.kind is some(:file)
    }
  }

  archive = io.Folder.open_to_edit(path)
  _lock = archive.lock(0s) catch io.Error { reason: :busy, .. } {
    list_kind = file_details.metadata(options.clearings.path(), follow: true)?.kind
    if list_kind is not some(:file) { fail Refusal { message: "the archive is locked" } }
    wait_for_lock(archive, path, shared: false)
  }

  (found, plan, list) = announce(archive, options)
  outcome = removal.carry_out(archive, found, plan, list)

  var exit_code = max(survey_exit_code(found), quota_exit_code(found, plan, options.free))
  for setback in outcome.setbacks {
    exit_code = complain(partly_done, report.setback_text(setback))
  }

  io.write_stdout("Removed {report.amount(found.scenes, outcome.removed)}.\n") catch e {
    return complain(partly_done, e.unquoted())
  }

  exit_code
}

fn run(command: Command) -> u8 {
  match command {
    :plan(archive, options) => show_plan(archive.path(), options)
    :prune(archive, options) => prune(archive.path(), options)
  }
}

fn main() -> u8 {
  // If a second list of clearings replaced the first, the views that bracket those would go.
  command = cli.read<Command>("clearview", reject_repeats: true) catch e { return cli.report(e) }
  run(command) catch e {
    match e {
      Refusal(refusal) => complain(refused, refusal.message)
      list_file.BeingWritten(_) => complain(refused, "the list of clearings is being written")
      io.Error(cause) => complain(refused, cause.unquoted())
    }
  }
}
