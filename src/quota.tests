import ./samples { scene }

fn bytes_in(text: Str) -> Int? { Quota.read(text)?.bytes }

test bytes_in {
  "1B"                   => 1
  "2kB"                  => 2_000
  "30MB"                 => 30_000_000
  "200GB"                => 200_000_000_000
  "007TB"                => 7_000_000_000_000
  "1000000TB"            => 1_000_000_000_000_000_000
  "1000000000000000000B" => 1_000_000_000_000_000_000
}

test "a size is digits and then a unit, with nothing else" {
  text =
    each("", "200", "GB", "1.5GB", "1e3B", "1,000B", "+1B", "-1B", "1 GB", " 1GB", "1GB ", "１B")
  expect Quota.read(text) is none
  expect Quota.read("1" + each("b", "KB", "kb", "gb", "G", "GiB", "PB", "BB", "B1", "é")) is none
}

test "a size that's out of range is refused, however far out it is" {
  text =
    each("0B", "0GB", "1000001TB", "1000000000000000001B", "18446745TB", "18446744073709551617B")

  expect Quota.read(text) is none
}

test "a size reads back as it's shown" (quota: Quota) { expect Quota.read("{quota}") == quota }

test "names sort by their bytes, even where those aren't UTF-8" {
  latin = system.decode_file_name([0xc1, 'g', 'u', 'a'])
  scenes = ["água", latin[..], "zona"].map(name => Scene { ..scene("2024-06-01", "0"), name })
  expect Quota { bytes: 300 }.limit(planner.plan(scenes, []), scenes).removals == [2, 1, 0]
}

test "the largest quota can be reached by the largest scenes" {
  scenes = List.filled(200, scene("2024-06-01", "0", 1 << 56))
  largest = Quota { bytes: 1_000_000_000_000_000_000 }
  plan = largest.limit(planner.plan(scenes, []), scenes)
  expect plan.removals.size == 14 and largest.short_total(plan, scenes) is none
}
