fn bytes_in(text: Str) -> Int? { Quota.read(text)?.bytes }

test bytes_in {
  "1B"                   => 1
  "2kB"                  => 2_000
  "30MB"                 => 30_000_000
  "200GB"                => 200_000_000_000
  "007TB"                => 7_000_000_000_000
  "1000000TB"            => 1_000_000_000_000_000_000
  "1000000000000000000B" => 1_000_000_000_000_000_000
}

test "a size is digits and then a unit, with nothing else" {
  text =
    each("", "200", "GB", "1.5GB", "1e3B", "1,000B", "+1B", "-1B", "1 GB", " 1GB", "1GB ", "１B")
  expect Quota.read(text) is none
  expect Quota.read("1" + each("b", "KB", "kb", "gb", "G", "GiB", "PB", "BB", "B1", "é")) is none
}

test "a size that's out of range is refused, however far out it is" {
  text =
    each("0B", "0GB", "1000001TB", "1000000000000000001B", "18446745TB", "18446744073709551617B")

  expect Quota.read(text) is none
}

test "a size reads back as it's shown" (quota: Quota) { expect Quota.read("{quota}") == quota }
