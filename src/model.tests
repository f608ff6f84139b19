// Works out what a plan should print, from the words of SPEC.md, NOTES.md and README.md. It shares
// no code with the program. Which scenes to keep is partly a matter of thrift, so it's told that.
import codec
import printf
import sha256
import time
import ./sketches { ClearingSketch, RangeSketch, SceneSketch }

pub data World {
  scenes: List<SceneSketch>,
  clearings: List<ClearingSketch>,
  ranges: List<RangeSketch> = [],
  listed_through: time.Date? = none,
  free: Int? = none,
  months: Text,
}

// Whether its manifest lists only pictures of no bytes, which makes it no scene at all.
pub fn is_blank(scene: SceneSketch) -> Bool {
  scene.red_band() is :empty and scene.extra is not :band
}

fn listed_size(scene: SceneSketch) -> Int {
  if scene.red_band() is :empty { 0 } else { scene.bytes + 1 }
}

// The pictures that a scene's manifest describes, by their paths.
fn bands(scene: SceneSketch) -> Map<Text, Text> {
  var listed = Map<Text, Text>()
  listed["bands/red.tif"] = "x".repeat(listed_size(scene))
  if scene.extra is :band { listed["nir.tif"] = "nir" }
  if scene.extra is :empty_band { listed["nir.tif"] = "" }
  listed
}

fn spelled(file: Str, has_dot: Bool) -> Text {
  if has_dot { "\"./{file}\"" } else { "\"{file}\"" }
}

fn checksums_field(scene: SceneSketch) -> Text {
  if scene.sums is :neither { return "" }
  members = bands(scene).filter_map((file, contents) => {
    if scene.sums is :red and file == "nir.tif" { return none }
    digits = codec.hex(sha256.sha256(contents))
    name = spelled(file, scene.dots_in_sums)
    "{name}:\"{if scene.sums is :capitals { digits.upper_ascii() } else { digits }}\""
  })

  `,"sha256":{` + "{members.join(",")}}"
}

// A scene's files, by their paths.
pub fn files(scene: SceneSketch) -> Map<Text, Text> {
  var contents = bands(scene)
  if scene.sums is :bad_red { contents["bands/red.tif"] = "\0".repeat(listed_size(scene)) }
  if scene.sums is :bad_nir and scene.extra is :band { contents["nir.tif"] = "\0\0\0" }
  if scene.red_band() is :too_long { contents["bands/red.tif"].add("x") }
  if scene.red_band() is :absent { contents.swap_remove("bands/red.tif") }
  if scene.extra is :marker { contents["done"] = "" }

  listed =
    bands(scene).map((file, band) => "{spelled(file, scene.dots_in_files)}:{band.size}").join(",")
  grid =
    scene.visible.map(line => line.map(is_visible => if is_visible { "1" } else { "0" }).join(""))
  contents["scene.json"] = `{"date":"`
    + "{scene.date()}"
    + `","row":`
    + "{scene.top}"
    + `,"column":`
    + "{scene.left}"
    + `,"grid":["`
    + grid.join(`","`)
    + `"],"files":{`
    + "{listed}}{checksums_field(scene)}}"
  contents
}

pub fn World.clearing_lines(self) -> Text {
  lines = @clearings.map(one => "\"{one.name()}\",{one.date()},{one.row},{one.column}\n")
  ranged = @ranges.map(one => {
    "\"{one.start.name()}\",{one.first()}..{one.last()},{one.start.row},{one.start.column}\n"
  })

  (lines + ranged).join("")
}

// A range with equal ends is just that plain date.
fn World.dated(self) -> List<ClearingSketch> {
  @clearings + @ranges.filter(one => one.first() == one.last()).map(one => one.start)
}

// The other ranges, by name and then by range, each with its label and its cell.
fn World.undated(self) -> List<(RangeSketch, Text, (Int, Int))> {
  @ranges
    .filter(one => one.first() != one.last())
    .sorted_by(one => (Text(one.start.name()), one.first(), one.last()))
    .map(
      one => (
        one,
        "{one.start.name()} ({one.first()}..{one.last()})",
        (Int(one.start.row), Int(one.start.column)),
      )
    )
}

fn World.view_dates(self, place: (Int, Int)) -> List<time.Date> {
  @scenes
    .filter(scene => scene.is_complete() and scene.places().has(place))
    .map(view => view.date())
}

fn bytes_of(scene: SceneSketch) -> Int { files(scene).values().sum(contents => contents.size) }

fn World.season(self, date: time.Date) -> Text {
  var starts = List<(Int, Int)>()
  for year in 2022..=2026 {
    for month in 1..=12 {
      if @months.split(',').has("{month}") { starts.push((year, month)) }
    }
  }

  next = starts.count(start => start <= (Int(date.year), Int(date.month)))
  (year, month) = starts[next - 1]
  (end_year, end) = if starts[next].1 == 1 {
    (starts[next].0 - 1, 12)
  } else {
    (starts[next].0, starts[next].1 - 1)
  }

  "{year}-{month.zero_pad(2)}..{end_year}-{end.zero_pad(2)}"
}

fn places_text(places: [(Int, Int)]) -> Text {
  var runs = List<Text>()
  for (row, first) in Set.of(places).keys().sorted() {
    if places.has((row, first - 1)) { continue }
    var last = first
    while places.has((row, last + 1)) { last += 1 }
    runs.push(if last == first { "r{row}c{first}" } else { "r{row}c{first}-{last}" })
  }

  runs.join(" ")
}

fn list_places(places: [(Text, (Int, Int))]) -> List<Text> {
  places
    .group_by(place => copy place.0)
    .map((label, group) => "{label}: {places_text(group.map(place => place.1))}")
}

// What would be lost with a scene, if it were complete and only the others were left.
fn World.reasons(self, scene: SceneSketch, others: [SceneSketch]) -> List<Text> {
  var lost = List<(Text, (Int, Int))>()
  season = @season(scene.date())
  for place in scene.places() {
    seen = others.filter(other => other.places().has(place)).map(other => other.date())
    if seen.all(date => @season(date) != season) { lost.push(("only view in {season}", place)) }
    for clearing in @dated().filter(one => (Int(one.row), Int(one.column)) == place) {
      taken = scene.date()
      cleared = clearing.date()
      event = "{clearing.name()} ({cleared})"
      if taken == cleared { lost.push(("view on the day of {event}", place)) }
      if taken < cleared and not seen.any(date => taken < date < cleared) {
        lost.push(("last view before {event}", place))
      }

      if taken > cleared and not seen.any(date => cleared < date < taken) {
        lost.push(("first view after {event}", place))
      }
    }
  }

  list_places(lost)
}

// Whether a clearing on one of the days would have this scene, if it were complete, as a view.
fn World.may_need(self, scene: SceneSketch, place: (Int, Int), days: [time.Date]) -> Bool {
  if not scene.places().has(place) { return false }
  taken = scene.date()
  seen = @view_dates(place) + [taken]
  days.any(cleared => {
    taken == cleared
      or taken == seen.filter(date => date < cleared).max()
      or taken == seen.filter(date => date > cleared).min()
  })
}

fn World.needs(self, scene: SceneSketch) -> List<Text> {
  var needs = List<(Text, (Int, Int))>()
  days = sketches.telling_days()
  for (range, event, place) in @undated() {
    if @may_need(scene, place, days.filter(day => range.first() <= day <= range.last())) {
      needs.push(("may be needed for {event}", place))
    }
  }

  if @listed_through is some(through) {
    for place in scene.places() {
      if @may_need(scene, place, days.filter(day => day > through)) {
        needs.push(("may be needed for a clearing after {through}", place))
      }
    }
  }

  list_places(needs)
}

// These are the plan's last gaps, in order.
pub fn World.range_gaps(self) -> List<Text> {
  var gaps = List<(Text, (Int, Int))>()
  for event, parts in @undated().group_by(part => copy part.1) {
    for (range, _, place) in parts {
      if @view_dates(place).all(date => date >= range.first()) {
        gaps.push(("gap    no view before {event}", place))
      }
    }

    for (range, _, place) in parts {
      if @view_dates(place).all(date => date <= range.last()) {
        gaps.push(("gap    no view after {event}", place))
      }
    }
  }

  list_places(gaps)
}

fn World.gaps(self) -> List<Text> {
  var gaps = List<(Text, (Int, Int))>()
  for clearing in @dated() {
    place = (Int(clearing.row), Int(clearing.column))
    views = @scenes.filter(scene => scene.is_complete() and scene.places().has(place))
    event = "{clearing.name()} ({clearing.date()})"
    if views.all(view => view.date() >= clearing.date()) {
      gaps.push(("gap    no view before {event}", place))
    }

    if views.all(view => view.date() <= clearing.date()) {
      gaps.push(("gap    no view after {event}", place))
    }
  }

  list_places(gaps)
}

pub fn amount(scenes: [SceneSketch]) -> Text {
  "{scenes.size.with_noun("scene", "scenes")} ({printf.format_size(scenes.sum(bytes_of), :decimal)})"
}

fn World.cloudiness(self, index: Size) -> (Int, time.Date, Text) {
  scene = @scenes[index]
  (if scene.is_complete() { scene.places().size } else { 0 }, scene.date(), "s{index}")
}

// Whether a scene that could go isn't reached, because the cloudier ones that can are enough.
fn World.is_spare(self, index: Size, kept: [Size]) -> Bool {
  wanted = @free else return false
  var freed = 0
  for other, scene in @scenes {
    if @cloudiness(other) < @cloudiness(index)
        and not is_blank(scene)
        and not kept.has(other)
        and @reasons(scene, kept.map(one => @scenes[one])).is_empty()
        and @needs(scene).is_empty() {
      freed += bytes_of(scene)
    }
  }

  freed >= wanted
}

// Each of the lines has the details that are indented below it, which may come in any order, except
// that those which say what may be needed come last, and in theirs.
pub data Expected { lines: Map<Text, List<Text>>, removed: List<Size>, stderr: Text }

// Scene n is called sn. It fails the test if the kept scenes break a rule.
pub fn World.expected(self, kept: [Size]) -> Expected {
  var lines = Map<Text, List<Text>>()
  var waiting = List<Size>()
  var held = List<Size>()
  var spare = List<Size>()
  var removed = List<Size>()
  for index, scene in @scenes {
    if is_blank(scene) {
      why = `"files": must list at least one file that isn't empty, besides scene.json`
      lines["skip   s{index}: scene.json: {why}"] = []
      continue
    }

    reasons = @reasons(scene, kept.filter(other => other != index).map(other => @scenes[other]))
    expect kept.has(index) == (scene.is_complete() and not reasons.is_empty())

    var action = "keep  ", details = List<Text>()
    if scene.red_band() is :too_long {
      size = listed_size(scene)
      details.push("bands/red.tif has {size + 1} bytes, and should have {size}")
    }

    if scene.red_band() is :absent { details.push("bands/red.tif is missing") }
    if scene.red_band() is :empty { details.push("bands/red.tif is empty") }
    if scene.extra is :empty_band { details.push("nir.tif is empty") }
    if scene.sums is :bad_red and scene.red_band() is :whole {
      details.push("bands/red.tif doesn't match its checksum")
    }

    if scene.sums is :bad_nir and scene.extra is :band {
      details.push("nir.tif doesn't match its checksum")
    }

    var needs = @needs(scene)
    if kept.has(index) {
      details.append(reasons)
    } else if reasons.is_empty() and needs.is_empty() {
      if @is_spare(index, kept) {
        action = "spare "
        spare.push(index)
      } else {
        action = "remove"
        removed.push(index)
      }
    } else if scene.is_complete() {
      action = "wait  "
      waiting.push(index)
    } else {
      action = "hold  "
      held.push(index)
      details.append(reasons.map(reason => "if repaired, {reason}"))
      needs = needs.map(need => "if repaired, {need}")
    }

    lines["{action} s{index} ({scene.date()}, {bytes_of(scene)} B)"] = details.sorted() + needs
  }

  for gap in @gaps() + @range_gaps() { lines[gap] = [] }
  amounts = [copy kept, waiting, held, spare, removed].map(
    which => amount(which.map(index => @scenes[index]))
  )
  skipped = @scenes.count(is_blank)
  wait = if waiting.is_empty() { "" } else { "wait {amounts[1]}, " }
  spared = if spare.is_empty() { "" } else { "spare {amounts[3]}, " }
  lines[
    "Plan: keep {amounts[0]}, {wait}hold {amounts[2]}, {spared}remove {amounts[4]}, skip {skipped}."
  ] = []

  var stderr = ""
  if skipped > 0 {
    stderr.add("clearview: {skipped.with_noun("folder", "folders")} couldn't be read\n")
  }

  freed = removed.sum(index => bytes_of(@scenes[index]))
  if @free is some(wanted) and freed < wanted {
    stderr.add("clearview: can free only {printf.format_size(freed, :decimal)}\n")
  }

  Expected { lines, removed, stderr }
}

// Reads a printed plan into the form of `Expected.lines`.
pub fn outline(printed: Str) -> Map<Text, List<Text>> {
  var lines = Map<Text, List<Text>>(), heading = ""
  for line in printed.lines() {
    if line.strip_prefix("         ") is some(detail) {
      if detail.contains("may be needed") {
        lines[heading].push(detail)
      } else {
        expect not lines[heading].any(earlier => earlier.contains("may be needed"))
        lines[heading] = (lines[heading] + [Text(detail)]).sorted()
      }
    } else {
      expect not lines.has(line)
      heading = line
      lines[heading] = []
    }
  }

  lines
}
