import ./samples { cell, scene }

test "scenes are dropped in order, until each one left is the only view of something" {
  scenes = [scene("2024-06-01", "110"), scene("2024-07-01", "011"), scene("2024-08-01", "111")]
  expect thin(scenes, [false; 3], [0, 1, 2]) == [false, false, true]
  expect thin(scenes, [false; 3], [2, 1, 0]) == [true, true, false]
  expect thin(scenes, [true, false, false], [0, 1, 2]) == [true, false, true]
}

test "another season or another year is no substitute" {
  scenes = [scene("2024-10-31", "1"), scene("2024-11-01", "1"), scene("2025-10-31", "1")]
  expect thin(scenes, [false; 3], [0, 1, 2]) == [true, true, true]
}

test "a scene with missing files is no substitute" {
  scenes = [scene("2024-06-01", "10"), scene("2024-07-01", "11", is_complete: false)]
  expect thin(scenes, [false; 2], [0, 1]) == [true, false]
}

test "a scene that's all cloud isn't needed" {
  expect thin([scene("2024-06-01", "00")], [false], [0]) == [false]
}

test "a scene's sole cells are those that no other chosen scene shows" {
  scenes = [scene("2024-06-01", "111"), scene("2024-07-01", "010"), scene("2024-08-01", "001")]
  viewers = Viewers.among(scenes, [true; 3])
  expect viewers.sole_cells(scenes[0], 0, [true, true, false]) == [cell(0), cell(2)]
}
