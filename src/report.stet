// Puts a plan into words.
import printf
import time
import ./brackets { Side }
import ./flaws { Flaw }
import ./gaps { Gap }
import ./planner { Plan, Reasons, Verdict }
import ./removal { Setback }
import ./scene_folder { Skip }
import ./scenes { Cell, Scene }
import ./seasons { Calendar }
import ./survey { Survey }
import ./waiting { Days, Event }

// Writes neighbors in a row as one run, as in "r7c20-23 r8c20".
fn cells_text(cells: [Cell]) -> Text {
  var runs = List<(Cell, u32)>()
  for cell in cells.sorted_by(cell => (cell.row, cell.column)) {
    if runs.last() is some((first, last))
        and first.row == cell.row
        and Int(last) + 1 == cell.column {
      runs[runs.size - 1].1 = cell.column
    } else {
      runs.push((cell, cell.column))
    }
  }

  runs
    .map(((first, last)) => {
      "r{first.row}c{first.column}" + if last == first.column { "" } else { "-{last}" }
    })
    .join(" ")
}

// Counts scenes and their size, as in "3 scenes (1.2 GB)".
pub fn amount(scenes: [Scene], which: [Size]) -> Text {
  total = which.sum(index => i128(scenes[index].bytes))
  size = if Int.of(total) is some(bytes) {
    printf.format_size(bytes, :decimal)
  } else {
    "{total} B"
  }

  "{which.size.with_noun("scene", "scenes")} ({size})"
}

table view_text(side: Side) -> Str {
  :before => "last view before"
  :within => "view on the day of"
  :after  => "first view after"
}

fn event_text(event: Event) -> Text {
  match event {
    :range(name, days) => "{name} ({days})"
    :unlisted(day) => "a clearing after {day}"
  }
}

// Ranges come first, by name and then by their days.
fn event_order(event: Event) -> (Bool, Str, time.Date, time.Date) {
  match event {
    :range(name, days) => (false, name, days.first, days.last)
    :unlisted(day) => (true, "", day, day)
  }
}

fn reason_lines(scene: Scene, reasons: Reasons, calendar: Calendar) -> List<Text> {
  var lines = List<Text>()
  if not reasons.sole_cells.is_empty() {
    lines.push("only view in {calendar.describe(scene.season)}: {cells_text(reasons.sole_cells)}")
  }

  for (name, date), parts in reasons.clearings.group_by(part => (copy part.name, part.date)) {
    view = view_text(brackets.side_of(scene.date, date))
    lines.push("{view} {name} ({date}): {cells_text(parts.map(part => part.cell))}")
  }

  for event in reasons.needs.keys().sorted_by(event_order) {
    lines.push("may be needed for {event_text(event)}: {cells_text(reasons.needs[event])}")
  }

  lines
}

fn flaw_text(flaw: Flaw) -> Text {
  match flaw {
    :missing(file) => "{file} is missing"
    :not_a_file(file) => "{file} isn't a regular file"
    :wrong_size(file, found, listed) => "{file} has {found} bytes, and should have {listed}"
    :empty(file) => "{file} is empty"
    :wrong_checksum(file) => "{file} doesn't match its checksum"
  }
}

fn skip_text(why: Skip) -> Text {
  match why {
    :no_manifest => "it has no scene.json"
    :link => "it's a link"
    :being_written(file) => "{file} is being written"
    :mount_point => "it is or holds a mount point"
    :holds_another_scene(file) => "it holds another scene, at {file}"
    :unreadable(cause) => cause.unquoted()
    :bad_manifest(cause) => "scene.json: {cause}"
  }
}

fn scene_lines(scene: Scene, flaws: [Flaw], verdict: Verdict, calendar: Calendar) -> List<Text> {
  (action, reasons): (Str, List<Text>) = match verdict {
    :keep(why) => ("keep", reason_lines(scene, why, calendar))
    :wait(why) => ("wait", reason_lines(scene, why, calendar))
    :hold(why) => ("hold", reason_lines(scene, why, calendar).map(line => "if repaired, {line}"))
    :remove(_) => ("remove", [])
    :spare => ("spare", [])
  }

  size = printf.format_size(scene.bytes, :decimal)
  var lines: List<Text> = ["{action.pad_end(6)} {scene.name} ({scene.date}, {size})"]
  for detail in flaws.map(flaw_text) + reasons { lines.push("         {detail}") }
  lines
}

fn gap_lines(gaps: [Gap]) -> List<Text> {
  var cells_by_line = Map<(Text, Days, Side), List<Cell>>()
  for gap in gaps {
    cells_by_line.get_or_insert((copy gap.name, gap.days, gap.side), []).push(gap.cell)
  }

  cells_by_line.map((line, cells) => {
    (name, days, side) = line
    "gap    no view {side.name} {name} ({days}): {cells_text(cells)}"
  })
}

fn summary(found: Survey, plan: Plan) -> Text {
  all = scenes.positions(found.scenes)
  kept = amount(found.scenes, all.filter(index => plan.verdicts[index] is :keep(_)))
  waiters = all.filter(index => plan.verdicts[index] is :wait(_))
  wait_part = if waiters.is_empty() { "" } else { "wait {amount(found.scenes, waiters)}, " }
  held = amount(found.scenes, all.filter(index => plan.verdicts[index] is :hold(_)))
  spares = all.filter(index => plan.verdicts[index] is :spare)
  spare_part = if spares.is_empty() { "" } else { "spare {amount(found.scenes, spares)}, " }
  removed = amount(found.scenes, all.filter(index => plan.verdicts[index] is :remove(_)))
  skipped = found.skipped.size
  "Plan: keep {kept}, {wait_part}hold {held}, {spare_part}remove {removed}, skip {skipped}."
}

// Names come from the disk and from other people's lists, so none may start a line of its own.
pub fn render(found: Survey, plan: Plan, calendar: Calendar) -> Text {
  var lines = found.leftovers.map(name => "remove {name}: left by an interrupted run")
  for index, scene in found.scenes {
    lines.append(scene_lines(scene, found.inventories[index].flaws, plan.verdicts[index], calendar))
  }

  for skipped in found.skipped {
    lines.push("skip   {skipped.name}: {skip_text(skipped.why)}")
  }

  lines.append(gap_lines(plan.gaps))
  lines.push(summary(found, plan))
  lines.map(line => "{printf.replace_control_chars(line)}\n").join("")
}

pub fn setback_text(setback: Setback) -> Text {
  why = match setback.why {
    :changed => "it has changed since the plan was made"
    :stand_in_changed(name) => "{name}, which replaces it, has changed since the plan was made"
    :being_written(file) => "{file} is being written"
    :list_changed => return "the list of clearings has changed"
    :failed(cause) => cause.unquoted()
    :unfinished(leftover, cause) => {
      remains = "what's left of it may be in {leftover}"
      return "couldn't finish removing {setback.name}, and {remains}: {cause.unquoted()}"
    }
  }

  "couldn't remove {setback.name}: {why}"
}

test "cells are sorted, and a run ends at a hole or at the end of a row" {
  places: [(u32, u32)] = [(8, 25), (7, 21), (7, 20), (7, 22), (7, 24)]
  expect cells_text(places.map(((row, column)) => Cell { row, column })) == "r7c20-22 r7c24 r8c25"
}
