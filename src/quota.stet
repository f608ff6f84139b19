// Frees only as much room as was asked for, by removing the cloudiest of the scenes that can go.
import system
import time
import ./planner { Plan }
import ./scenes { Scene }

type QuotaBytes = Int where 1 <= it <= 1_000_000_000_000_000_000

// How much room to free.
pub data Quota { bytes: QuotaBytes }

table unit_bytes(unit: Str) -> Int? {
  "B"  => 1
  "kB" => 1_000
  "MB" => 1_000_000
  "GB" => 1_000_000_000
  "TB" => 1_000_000_000_000
  else => none
}

pub Quota is Shown {
  fn text(self) -> Text { "{@bytes}B" }
}

pub Quota is FromText {
  misfit = "must be a whole number followed by B, kB, MB, GB or TB, from 1B to 1000000TB"

  fn read(text: Str) -> Quota? {
    unit_start = try text.bytes.find_where(byte => not byte.is_digit())
    number = try text[..unit_start].parse_digits(10)
    bytes = try number.checked_mul(try unit_bytes(text[unit_start..]))
    Quota { bytes: try QuotaBytes.of(bytes) }
  }
}

spec fn visible_cells(scene: Scene) -> Int {
  if scene.is_complete { scene.clear.size } else { 0 }
}

// Whether a scene is cloudier than another, or as cloudy and older, or else first by name.
spec fn goes_before(a: Scene, b: Scene) -> Bool {
  if visible_cells(a) != visible_cells(b) { return visible_cells(a) < visible_cells(b) }
  if a.date != b.date { return a.date < b.date }
  system.raw_name_bytes(a.name) < system.raw_name_bytes(b.name)
}

spec fn size_of(scenes: [Scene], which: [Size]) -> Int {
  which.sum(index => scenes.get(index)?.bytes else 0)
}

// The cloudiest come first. A name that isn't UTF-8 is escaped in its text, which sorts
// differently.
fn rank(scene: Scene) -> (Size, time.Date, List<u8>) {
  visible = if scene.is_complete { scene.clear.size } else { 0 }
  (visible, scene.date, system.raw_name_bytes(scene.name))
}

// Returns how many of these scenes it takes to reach the quota, or all of them if they can't.
fn Quota.scenes_needed(self, scenes: [Scene], in_order: [Size]) -> Size {
  claim result <= in_order.size
  claim every at in 0..result { size_of(scenes, in_order[..at]) < @bytes }
  claim result == in_order.size or size_of(scenes, in_order[..result]) >= @bytes

  var freed = 0
  for at, index in in_order {
    invariant freed == size_of(scenes, in_order[..at])

    if freed >= @bytes { return at }
    freed += scenes[index].bytes
  }

  in_order.size
}

// Makes spare the removals that aren't needed. No stand-in is a removal, so the rest are as safe as
// they were.
pub fn Quota.limit(self, take plan: Plan, scenes: [Scene]) -> Plan {
  proved require plan.is_safe_for(scenes), plan.lists_its_removals()
  claim result.is_safe_for(scenes) and result.lists_its_removals()

  // All that changes is that some removals become spare. So no scene goes that would have stayed.
  claim result.gaps == (old plan).gaps
  claim every index, verdict in (old plan).verdicts {
    identical(result.verdicts[index], verdict)
      or (verdict is :remove(_) and result.verdicts[index] is :spare)
  }

  // No scene is removed after the one that reaches the quota, and none is spared until then.
  claim every turn in 0..result.removals.size { size_of(scenes, result.removals[..turn]) < @bytes }
  claim size_of(scenes, result.removals) >= @bytes
    or every index in (old plan).removals { result.removals.has(index) }

  // The cloudiest go first, and no spare scene is cloudier than one that goes.
  claim every turn, index in result.removals {
    every earlier in 0..turn {
      not goes_before(scenes[index], scenes[result.removals[earlier]])
    }
  }

  claim every index in (old plan).removals {
    if result.verdicts[index] is :spare {
      every removed in result.removals { not goes_before(scenes[index], scenes[removed]) }
    }
  }

  in_order = plan.removals.sorted_by(index => rank(scenes[index]))
  needed = @scenes_needed(scenes, in_order)
  var verdicts = take plan.verdicts
  for index in in_order[needed..] { verdicts[index] = :spare }
  Plan { verdicts, removals: in_order[..needed], gaps: plan.gaps }
}

// Returns the total of a plan's removals, if that's less than the quota.
pub fn Quota.short_total(self, plan: Plan, scenes: [Scene]) -> Int? {
  spec planned = size_of(scenes, plan.removals)
  claim if result is some(total) { total == planned < @bytes } else { planned >= @bytes }

  total = plan.removals.sum(index => i128(scenes[index].bytes))
  if total < @bytes { Int(total) } else { none }
}
