import ./coverage
import ./samples { scene }

// Returns the positions of the scenes that stay, out of some from one season.
fn choose(offers: [(Str, Size)], pins: [Size] = []) -> List<Int> {
  scenes = offers.map(((grid, bytes)) => scene("2024-06-01", grid, bytes))
  pinned = List.filled_by(scenes.size, index => pins.has(index))
  kept = coverage.thin(scenes, pinned, drop_order(scenes, pinned))
  List.filled_by(scenes.size, index => index).filter(index => kept[index])
}

test "the smaller of two equal views stays" {
  expect choose([("11", 200), ("11", 100)]) == [1]
  expect choose([("11", 0), ("11", 100)]) == [0]
}

test "one clear scene beats two cloudy ones, unless they're smaller together" {
  expect choose([("10", 100), ("01", 100), ("11", 100)]) == [2]
  expect choose([("10", 50), ("01", 50), ("11", 100)]) == [2]
  expect choose([("10", 40), ("01", 40), ("11", 100)]) == [0, 1]
}

test "an early pick goes if a later one covers it" {
  expect choose([("100", 1), ("111", 100)]) == [1]
}

test "a bargain that leaves a dear remainder is exchanged for one clear scene" {
  expect choose([("1110", 60), ("0001", 50), ("1111", 100)]) == [2]
  expect choose([("1110", 60), ("0001", 40), ("1111", 100)]) == [2]
  expect choose([("1110", 60), ("0001", 39), ("1111", 100)]) == [0, 1]
}

type Bytes = Int where 0 <= it <= 9

test "no scene that goes could replace a survivor and be smaller" (
  offers: List<([Bool; 4], Bytes)>,
) {
  grids = offers.map(((grid, _)) => grid.map(is_clear => if is_clear { "1" } else { "0" }).join(""))
  kept = choose(List.filled_by(offers.size, at => (Str(grids[at]), Size(offers[at].1))))
  for survivor in kept {
    for rival, (grid, bytes) in offers {
      is_enough = [0, 1, 2, 3].all(column => {
        not offers[survivor].0[column]
          or grid[column]
          or kept.any(other => other != survivor and offers[other].0[column])
      })

      if is_enough and rival != survivor { expect bytes >= offers[survivor].1 }
    }
  }
}

test "what a pinned scene shows isn't paid for again" {
  offers: [(Str, Size)] = [("1110", 900), ("1111", 100), ("0001", 50)]
  expect choose(offers) == [1]
  expect choose(offers, pins: [0]) == [0, 2]
}

test "the largest sizes are compared exactly" {
  expect choose([("111", 1 << 56), ("111", (1 << 56) - 1)]) == [1]
}
