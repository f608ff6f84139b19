// Finds the scenes that a clearing may need, while its day isn't known. It looks only at the ends
// of the possible days, so their number costs nothing.
import time
import ./brackets { Histories, Side }
import ./scenes { Cell, Scene }

// Some days in a row, ends included.
pub data Range { first: time.Date, last: time.Date } where first <= last

pub Range is Shown {
  fn text(self) -> Text {
    if @first == @last { "{@first}" } else { "{@first}..{@last}" }
  }
}

// A plain date is a range with equal ends.
pub Range is FromText {
  misfit = "must be a date, such as 2026-01-02, or a range, such as 2026-01-02..2026-03-31"

  fn read(text: Str) -> Range? {
    (start, end) = text.cut_text("..")
    first = try time.Date.parse(start)
    last = try time.Date.parse(end else start)
    if first <= last { Range { first, last } } else { none }
  }
}

// One cell that was cleared on one of a range's days.
pub data Alert { name: Text, range: Range, cell: Cell }

// What the list of clearings leaves open.
pub data Unknowns { alerts: List<Alert> = [], listed_through: time.Date? = none }

// A clearing whose day isn't known.
pub type Event =
  | ranged(name: Text, Range)
  | unlisted(after: time.Date)  // It may yet be reported, on any cell.

// Where a view stands in relation to all of the possible days.
fn Event.side_of(self, view: time.Date) -> Side {
  match self {
    :ranged(_, range) => {
      if view < range.first { :before } else if view > range.last { :after } else { :same_day }
    }
    :unlisted(day) => if view <= day { :before } else { :same_day }
  }
}

// Returns the views that are nearest to the possible days on a date's side of them, if they're
// nearer than that date. `views` is oldest first.
fn Event.nearer_views(self, scenes: [Scene], views: [Size], date: time.Date) -> [Size] {
  match @side_of(date) {
    :same_day => []
    :before => {
      end = views.partition_point(view => @side_of(scenes[view].date) is :before)
      last = scenes[views.get(end - 1) else return []].date
      if last <= date { return [] }
      views[views.partition_point(view => scenes[view].date < last)..end]
    }
    :after => {
      start = views.partition_point(view => @side_of(scenes[view].date) is not :after)
      first = scenes[views.get(start) else return []].date
      if first >= date { return [] }
      views[start..views.partition_point(view => scenes[view].date <= first)]
    }
  }
}

// The cells for which each event may need a scene.
pub type Needs = Map<Event, List<Cell>>

// What the events may need of a scene, and the views that they'd have instead for its other cells.
pub data Prospects { needs: Needs = Map(), nearer: Set<Size> = Set() }

// The events, and the complete scenes that show their cells.
pub type Outlook { ranged_at: Map<Cell, List<Event>>, unlisted: Event?, histories: Histories }

pub fn Outlook.new(scenes: [Scene], unknowns: Unknowns) -> Outlook {
  var ranged_at = Map<Cell, List<Event>>()
  for alert in unknowns.alerts {
    ranged_at.get_or_insert(alert.cell, []).push(:ranged(alert.name, alert.range))
  }

  var cells = Set.of(unknowns.alerts.map(alert => alert.cell))
  if unknowns.listed_through is not none {
    for scene in scenes { cells.extend(scene.clear) }
  }

  Outlook {
    ranged_at,
    unlisted: unknowns.listed_through.map(day => Event.unlisted(day)),
    histories: Histories.among(scenes, scenes.map(scene => scene.is_complete), cells),
  }
}

fn Prospects.weigh(
  edit self,
  scenes: [Scene],
  views: [Size],
  date: time.Date,
  event: Event,
  cell: Cell,
) {
  nearer = event.nearer_views(scenes, views, date)
  if nearer.is_empty() { @needs.get_or_insert(event, []).push(cell) }
  @nearer.extend(nearer)
}

// A scene with missing files is judged as if it alone were repaired.
pub fn Outlook.prospects(self, scenes: [Scene], scene: Scene) -> Prospects {
  var prospects = Prospects {}
  if @unlisted is some(event) {
    for cell in scene.clear {
      prospects.weigh(scenes, @histories.of(cell), scene.date, event, cell)
    }
  }

  for cell in scene.clear {
    for event in @ranged_at.get(cell) else continue {
      prospects.weigh(scenes, @histories.of(cell), scene.date, event, cell)
    }
  }

  prospects
}

// A side of a range from which the archive has no clear view.
pub data RangeGap { alert: Alert, side: Side }

pub fn Outlook.gaps(self, scenes: [Scene], alerts: [Alert]) -> List<RangeGap> {
  var gaps = List<RangeGap>()
  for alert in alerts {
    views = @histories.of(alert.cell)
    if not (views.first() is some(oldest) and scenes[oldest].date < alert.range.first) {
      gaps.push(RangeGap { alert, side: :before })
    }

    if not (views.last() is some(newest) and scenes[newest].date > alert.range.last) {
      gaps.push(RangeGap { alert, side: :after })
    }
  }

  gaps
}
