// Finds the scenes that a clearing may need, while its day isn't known. It looks only at the ends
// of the possible days, so their number costs nothing.
import time
import ./brackets { Histories, Side }
import ./scenes { Cell, Scene }

// Some days in a row, ends included.
pub data Days { first: time.Date, last: time.Date } where first <= last

pub Days is Shown {
  fn text(self) -> Text {
    if @first == @last { "{@first}" } else { "{@first}..{@last}" }
  }
}

// A plain date is read as one day, which is both the first and the last.
pub Days is FromText {
  misfit = "must be a date, such as 2026-01-02, or a range, such as 2026-01-02..2026-03-31"

  fn read(text: Str) -> Days? {
    (start, end) = text.cut_text("..")
    first = try time.Date.parse(start)
    last = try time.Date.parse(end else start)
    if first <= last { Days { first, last } } else { none }
  }
}

// A line of the list that has a range for its date. Its cell was cleared on one of those days.
pub data Range { name: Text, days: Days, cell: Cell }

// What the list of clearings leaves open.
pub data Unknowns { ranges: List<Range> = [], listed_through: time.Date? = none }

// A clearing whose day isn't known.
pub type Event =
  | range(name: Text, Days)
  | unlisted(after: time.Date)  // It may yet be reported, on any cell.

pub spec fn Event.can_be_on(self, day: time.Date) -> Bool {
  match self {
    :range(_, days) => days.first <= day <= days.last
    :unlisted(through) => day > through
  }
}

// Whether the list leaves open that an event is on a cell.
pub spec fn Unknowns.has(self, event: Event, cell: Cell) -> Bool {
  match event {
    :range(name, days) => any range in @ranges {
      range.name == name and range.days == days and range.cell == cell
    }
    :unlisted(through) => @listed_through == through
  }
}

// Whether a view lies strictly between a date and each of the possible days.
pub spec fn Event.is_nearer(self, view: time.Date, than: time.Date) -> Bool {
  match self {
    :range(_, days) => than < view < days.first or days.last < view < than
    :unlisted(through) => than < view <= through
  }
}

// Whether a scene shows a cell, and no complete one is nearer to an event's possible days.
pub spec fn Event.may_need(self, scenes: [Scene], scene: Scene, cell: Cell) -> Bool {
  scene.clear.has(cell) and not any other in scenes {
    brackets.is_view_of(other, cell) and @is_nearer(other.date, scene.date)
  }
}

// `may_need` looks only at the ends of the possible days. This proves that it still means what
// README.md says: a clearing on one of those days would have the scene, if it's complete, as a
// view.
pub proof fn may_need_matches_every_day(event: Event, scenes: [Scene], scene: Scene, cell: Cell) {
  require event != :unlisted(time.Date { year: 9999, month: 12, day: 31 })
  claim event.may_need(scenes, scene, cell)
    == (scene.clear.has(cell) and any day: time.Date {
      event.can_be_on(day) and not any other in scenes {
        brackets.is_view_of(other, cell) and brackets.is_between(scene.date, other.date, day)
      }
    })

  // This is the possible day that's nearest to the scene.
  nearest = match event {
    :range(_, days) => if scene.date < days.first {
      days.first
    } else if scene.date > days.last {
      days.last
    } else {
      scene.date
    }
    :unlisted(through) => if scene.date > through { scene.date } else { day_after(through) }
  }

  prove event.can_be_on(nearest)
  prove every other in scenes {
    brackets.is_between(scene.date, other.date, nearest) == event.is_nearer(other.date, scene.date)
  }
}

spec fn day_after(date: time.Date) -> time.Date {
  time.Date.of(date.year, date.month, date.day + 1)
    else time.Date.of(date.year, date.month + 1, 1)
    else time.Date.of(date.year + 1, 1, 1)
    else date
}

pub spec fn Unknowns.may_need(self, scenes: [Scene], scene: Scene) -> Bool {
  any event: Event, cell: Cell { @has(event, cell) and event.may_need(scenes, scene, cell) }
}

// Whether an event may need a view of a cell in place of one from a date.
pub spec fn Event.prefers(self, scenes: [Scene], view: Int, date: time.Date, cell: Cell) -> Bool {
  0 <= view < scenes.size
    and scenes[view].is_complete
    and @is_nearer(scenes[view].date, date)
    and @may_need(scenes, scenes[view], cell)
}

// Where a view stands in relation to all of the possible days.
fn Event.side_of(self, view: time.Date) -> Side {
  match self {
    :range(_, days) => {
      if view < days.first { :before } else if view > days.last { :after } else { :within }
    }
    :unlisted(day) => if view <= day { :before } else { :within }
  }
}

// Returns the views that are nearest to the possible days on a date's side of them, if they're
// nearer than that date. `views` is oldest first.
fn Event.nearer_views(self, scenes: [Scene], views: [Size], date: time.Date) -> [Size] {
  proved require brackets.is_oldest_first(scenes, views)
  claim result.is_empty() == not any view in views { @is_nearer(scenes[view].date, date) }
  claim every view in result { views.has(view) }
  claim every view in views {
    result.has(view)
      == (@is_nearer(scenes[view].date, date)
        and not any other in views { @is_nearer(scenes[other].date, scenes[view].date) })
  }

  match @side_of(date) {
    :within => []
    :before => {
      end = views.partition_point(view => @side_of(scenes[view].date) is :before)
      last = scenes[views.get(end - 1) else return []].date
      if last <= date { return [] }
      views[views.partition_point(view => scenes[view].date < last)..end]
    }
    :after => {
      start = views.partition_point(view => @side_of(scenes[view].date) is not :after)
      first = scenes[views.get(start) else return []].date
      if first >= date { return [] }
      views[start..views.partition_point(view => scenes[view].date <= first)]
    }
  }
}

// The cells for which each event may need a scene.
pub type Needs = Map<Event, List<Cell>>

spec fn lists(needs: Needs, event: Event, cell: Cell) -> Bool {
  needs.get(event) is some(cells) and cells.has(cell)
}

// Whether the needs give just the events and cells for which a scene may be needed.
pub spec fn are_exact(needs: Needs, scenes: [Scene], scene: Scene, unknowns: Unknowns) -> Bool {
  every event: Event, cell: Cell {
    lists(needs, event, cell) == (unknowns.has(event, cell) and event.may_need(scenes, scene, cell))
  }
}

// What the events may need of a scene, and the views that they'd have instead for its other cells.
pub data Prospects { needs: Needs = Map(), nearer: Set<Size> = Set() }

// The events, and the complete scenes that show their cells.
pub type Outlook {
  ranges_at: Map<Cell, List<Event>>,
  unlisted: Event?,
  histories: Histories,
  pub readonly unknowns: ProofOnly<Unknowns>,
}

pub spec fn Outlook.describes(self, scenes: [Scene]) -> Bool {
  (every event: Event, cell: Cell {
    @unknowns.has(event, cell)
      == (@unlisted == event or (@ranges_at.get(cell) is some(here) and here.has(event)))
  })
    and every scene in scenes {
      every event: Event, cell: Cell {
        if scene.clear.has(cell) and @unknowns.has(event, cell) {
          @histories.are_complete(scenes, cell)
        }
      }
    }
}

pub fn Outlook.new(scenes: [Scene], unknowns: Unknowns) -> Outlook {
  claim result.unknowns == unknowns and result.describes(scenes)

  var ranges_at = Map<Cell, List<Event>>()
  for done, range in unknowns.ranges {
    invariant every event: Event, cell: Cell {
      (ranges_at.get(cell) is some(here) and here.has(event))
        == (event is :range(name, days) and any one in unknowns.ranges[..done] {
          one.name == name and one.days == days and one.cell == cell
        })
    }

    ranges_at.get_or_insert(range.cell, []).push(:range(range.name, range.days))
  }

  var cells = Set.of(unknowns.ranges.map(range => range.cell))
  if unknowns.listed_through is not none {
    for done, scene in scenes {
      invariant every range in unknowns.ranges { cells.has(range.cell) }
      invariant every earlier in scenes[..done] {
        every cell in earlier.clear { cells.has(cell) }
      }

      cells.extend(scene.clear)
    }
  }

  Outlook {
    ranges_at,
    unlisted: unknowns.listed_through.map(day => Event.unlisted(day)),
    histories: Histories.among(scenes, scenes.map(scene => scene.is_complete), cells),
    unknowns: proof_only(unknowns),
  }
}

// Returns the complete scenes that show an event's cell, oldest first.
pub fn Outlook.views_of(self, cell: Cell) -> [Size] { @histories.of(cell) }

// Whether they say all that there is to say of one event and one of a scene's cells.
spec fn Prospects.settle(self, scenes: [Scene], scene: Scene, event: Event, cell: Cell) -> Bool {
  (if event.may_need(scenes, scene, cell) {
    lists(@needs, event, cell)
  } else {
    any view in @nearer { event.prefers(scenes, view, scene.date, cell) }
  })
    and every view: Int {
      if event.prefers(scenes, view, scene.date, cell) {
        any one in @nearer { one == view }
      }
    }
}

// Whether all that they say is true.
spec fn Prospects.are_sound(self, scenes: [Scene], scene: Scene, unknowns: Unknowns) -> Bool {
  (every event: Event, cell: Cell {
    if lists(@needs, event, cell) {
      unknowns.has(event, cell) and event.may_need(scenes, scene, cell)
    }
  })
    and (@needs.is_empty() or unknowns.may_need(scenes, scene))
    and every view in @nearer {
      view < scenes.size and scenes[view].is_complete and unknowns.may_need(scenes, scenes[view])
    }
}

fn Outlook.weigh(
  self,
  edit prospects: Prospects,
  scenes: [Scene],
  scene: Scene,
  event: Event,
  cell: Cell,
) {
  proved require @histories.are_complete(scenes, cell),
    scene.clear.has(cell),
    @unknowns.has(event, cell)
  proved require prospects.are_sound(scenes, scene, @unknowns)
  claim prospects.are_sound(scenes, scene, @unknowns)
  claim prospects.settle(scenes, scene, event, cell)
  claim every other: Event, place: Cell {
    if (old prospects).settle(scenes, scene, other, place) {
      prospects.settle(scenes, scene, other, place)
    }
  }

  nearer = @preferred_views(scenes, scene, event, cell)
  if nearer.is_empty() { prospects.needs.get_or_insert(event, []).push(cell) }
  prospects.nearer.extend(nearer)
}

// Returns the views of a cell that an event may need in place of a scene.
fn Outlook.preferred_views(
  self,
  scenes: [Scene],
  scene: Scene,
  event: Event,
  cell: Cell,
) -> [Size] {
  proved require @histories.are_complete(scenes, cell), scene.clear.has(cell)
  claim result.is_empty() == event.may_need(scenes, scene, cell)
  claim every view in result { event.prefers(scenes, view, scene.date, cell) }
  claim every view in 0..scenes.size {
    if event.prefers(scenes, view, scene.date, cell) { result.has(view) }
  }

  views = @histories.of(cell)

  // The history has just the complete scenes that show the cell.
  prove every index in views {
    index < scenes.size and brackets.is_view_of(scenes[index], cell)
  }

  event.nearer_views(scenes, views, scene.date)
}

// Whether, wherever an event can't need a scene, the stand-ins have all the views that it may need
// in its place, and there's at least one.
pub spec fn has_nearer_views(
  stand_ins: [Size],
  scenes: [Scene],
  scene: Scene,
  unknowns: Unknowns,
) -> Bool {
  every event: Event, cell: Cell {
    if unknowns.has(event, cell)
        and scene.clear.has(cell)
        and not event.may_need(scenes, scene, cell) {
      (any view in stand_ins { event.prefers(scenes, view, scene.date, cell) })
        and every view in 0..scenes.size {
          if event.prefers(scenes, view, scene.date, cell) { stand_ins.has(view) }
        }
    }
  }
}

pub spec fn Prospects.are_right(self, scenes: [Scene], scene: Scene, unknowns: Unknowns) -> Bool {
  are_exact(@needs, scenes, scene, unknowns)
    and @needs.is_empty() == not unknowns.may_need(scenes, scene)
    and has_nearer_views(@nearer.keys(), scenes, scene, unknowns)
    and every view in @nearer {
      view < scenes.size and scenes[view].is_complete and unknowns.may_need(scenes, scenes[view])
    }
}

// A scene with missing files is judged as if it alone were repaired.
pub fn Outlook.prospects(self, scenes: [Scene], index: Size) -> Prospects {
  proved require @describes(scenes)
  claim result.are_right(scenes, scenes[index], @unknowns)

  scene = scenes[index]
  var prospects = Prospects {}
  if @unlisted is some(event) {
    for at, cell in scene.clear {
      invariant prospects.are_sound(scenes, scene, @unknowns)
      invariant every done in scene.clear[..at] { prospects.settle(scenes, scene, event, done) }

      @weigh(edit prospects, scenes, scene, event, cell)
    }
  }

  for at, cell in scene.clear {
    invariant prospects.are_sound(scenes, scene, @unknowns)
    invariant every event: Event, done: Cell {
      if @unknowns.has(event, done)
          and (scene.clear[..at].has(done) or (@unlisted == event and scene.clear.has(done))) {
        prospects.settle(scenes, scene, event, done)
      }
    }

    here = @ranges_at.get(cell) else continue
    spec earlier = prospects
    for next, event in here {
      invariant prospects.are_sound(scenes, scene, @unknowns)
      invariant every done in here[..next] { prospects.settle(scenes, scene, done, cell) }
      invariant every other: Event, place: Cell {
        if earlier.settle(scenes, scene, other, place) {
          prospects.settle(scenes, scene, other, place)
        }
      }

      @weigh(edit prospects, scenes, scene, event, cell)
    }
  }

  // Between them, the two loops have met each event on each cell.
  prove every event: Event, cell: Cell {
    if @unknowns.has(event, cell) and scene.clear.has(cell) {
      prospects.settle(scenes, scene, event, cell)
    }
  }

  prospects
}

// Other stand-ins take nothing away from the nearer views.
pub proof fn more_stand_ins(
  few: [Size],
  many: [Size],
  scenes: [Scene],
  scene: Scene,
  unknowns: Unknowns,
) {
  require has_nearer_views(few, scenes, scene, unknowns), every view in few { many.has(view) }
  claim has_nearer_views(many, scenes, scene, unknowns)
}
