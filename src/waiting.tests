import ./samples { cell, day, scene }

fn within(first: Str, last: Str) -> Unknowns {
  days = Days { first: day(first), last: day(last) }
  Unknowns { ranges: [Range { name: "x", days, cell: cell(0) }] }
}

fn through(date: Str) -> Unknowns { Unknowns { listed_through: day(date) } }

// For each scene, "needed", or else the positions of the views that are nearer.
fn judge(scenes: [Scene], unknowns: Unknowns) -> Text {
  outlook = Outlook.new(scenes, unknowns)
  words = List.filled_by(scenes.size, index => {
    prospects = outlook.prospects(scenes, index)
    if prospects.needs.is_empty() { "{prospects.nearer.keys()}" } else { "needed" }
  })

  words.join(" ")
}

// Views of one cell, on these days of June.
fn june(days: [Int]) -> List<Scene> {
  days.map(number => scene("2024-06-{number.zero_pad(2)}", "1"))
}

test "a range may need its own views, and the nearest on either side of it" {
  expect judge(june([1, 2, 3, 4, 5, 6, 7]), within("2024-06-03", "2024-06-05"))
    == "[1] needed needed needed needed needed [5]"
}

test "views that tie all count, in any order" {
  expect judge(june([20, 9, 1, 30, 9, 20]), within("2024-06-10", "2024-06-11"))
    == "needed needed [1, 4] [0, 5] needed needed"
}

test "a view from the day that the list has reached is the last one before the next day" {
  expect judge(june([1, 2, 3, 4, 30]), through("2024-06-03")) == "[2] [2] needed needed needed"
}

test "a scene with missing files is judged as if it were repaired, and hides no other" {
  scenes = [1, 2, 3, 4].map(number => scene("2024-06-0{number}", "1", is_complete: number == 2))
  unknowns = each(through("2024-06-10"), within("2024-06-10", "2024-06-11"))
  expect judge(scenes, unknowns) == "[1] needed needed needed"
}

test "the calendar's ends are days like any other" {
  scenes = ["0000-01-01", "2024-06-01", "9999-12-31"].map(date => scene(date, "1"))
  expect judge(scenes, within("0000-01-01", "9999-12-31")) == "needed needed needed"
  expect judge(scenes, through("0000-01-01")) == "needed needed needed"
  expect judge(scenes, through("9999-12-31")) == "[2] [2] needed"
}

test "a range is about its own cell, and nothing is needed if nothing is unknown" {
  expect judge([scene("2024-06-01", "01")], within("2024-01-01", "2025-01-01")) == "[]"
  expect judge(june([1, 2]), Unknowns {}) == "[] []"
}
