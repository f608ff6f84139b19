// Frees only as much room as was asked for.

type QuotaBytes = Int where 1 <= it <= 1_000_000_000_000_000_000

// How much room to free.
pub data Quota { bytes: QuotaBytes }

table unit_bytes(unit: Str) -> Int? {
  "B"  => 1
  "kB" => 1_000
  "MB" => 1_000_000
  "GB" => 1_000_000_000
  "TB" => 1_000_000_000_000
  else => none
}

pub Quota is Shown {
  fn text(self) -> Text { "{@bytes}B" }
}

pub Quota is FromText {
  misfit = "must be a whole number followed by B, kB, MB, GB or TB, from 1B to 1000000TB"

  fn read(text: Str) -> Quota? {
    unit_start = try text.bytes.find_where(byte => not byte.is_digit())
    number = try text[..unit_start].parse_digits(10)
    bytes = try number.checked_mul(try unit_bytes(text[unit_start..]))
    Quota { bytes: try QuotaBytes.of(bytes) }
  }
}
