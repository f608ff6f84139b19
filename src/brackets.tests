import ./samples { cell, day, scene }

fn bracket(scenes: [Scene], date: Str) -> List<Size> {
  find(scenes, [Clearing { name: "x", date: day(date), cell: cell(0) }])[0]
}

test "the nearest clear views are found, in any order and however far away" {
  scenes = [
    scene("9999-01-01", "1"),
    scene("2024-06-01", "1"),
    scene("2024-06-09", "01"),
    scene("2019-01-01", "1"),
    scene("2031-01-01", "1"),
  ]
  expect bracket(scenes, "2024-06-10") == [1, 4]
  expect bracket(scenes, "2018-01-01") == [3]
  expect bracket(scenes, "9999-12-31") == [0]
  expect bracket([], "2024-06-10") == []
}

test "views that tie all count, and one from the same day displaces neither side" {
  dates = ["2024-06-01", "2024-06-02", "2024-06-02", "2024-06-03", "2024-06-04", "2024-06-05"]
  expect bracket(dates.map(date => scene(date, "1")), "2024-06-03") == [1, 2, 3, 4]
}

test "a nearer scene with missing files is passed over" {
  scenes = [scene("2024-06-01", "1"), scene("2024-06-09", "1", is_complete: false)]
  expect bracket(scenes, "2024-06-10") == [0]
}
