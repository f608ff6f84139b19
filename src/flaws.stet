// Judges the files that a manifest lists, by the folder's listing and the pictures' digests.
import codec
import io
import ./manifest { FilePath, Manifest }

// A file that a scene's manifest lists, and that isn't there in full.
pub type Flaw =
  | missing(file: Text)
  | not_a_file(file: Text)
  | wrong_size(file: Text, Int, Size)
  | empty(file: Text)
  | wrong_checksum(file: Text)

// The SHA-256 of each picture that was read, by its path in the scene's folder.
pub type Digests = Map<FilePath, [u8; 32]>

// Only a regular file counts, since a link may lead into a scene that's about to be removed.
pub spec fn has_in_full(entries: [io.Entry], file: FilePath, size: Size) -> Bool {
  entries.first_where(entry => entry.name == Str(file)) is some(entry)
    and entry.stat.kind is :file
    and entry.stat.size == size
    and entry.stat.size > 0
}

pub fn stats_by_name(entries: [io.Entry]) -> Map<Text, io.Stat> {
  claim every name: Text {
    result.get(name) == entries.first_where(entry => entry.name == name)?.stat
  }

  var stats = Map<Text, io.Stat>()
  for next in entries {
    if not stats.has(next.name) { stats[next.name] = next.stat }
  }

  stats
}

// Whether each listed file is there at its full size, isn't empty, and matches any checksum it has.
pub spec fn has_every_file(listed: Manifest, entries: [io.Entry], digests: Digests) -> Bool {
  every file, size in listed.files {
    has_in_full(entries, file, size)
      and if listed.checksum_of(file) is some(checksum) {
        digests.get(file) is some(digest) and codec.hex_decoded(checksum) == some(digest[..])
      }
  }
}

pub fn flaws_of(listed: Manifest, entries: [io.Entry], digests: Digests) -> List<Flaw> {
  claim result.is_empty() == has_every_file(listed, entries, digests)

  stats = stats_by_name(entries)
  listed.files.filter_map((file, size) => {
    flaw_in(stats.get(Str(file)), Str(file), size) else checksum_flaw(listed, digests, file)
  })
}

pub fn flaw_in(found: io.Stat?, file: Str, size: Size) -> Flaw? {
  stat = found else return :missing(file)
  if stat.kind is not :file { return :not_a_file(file) }
  if stat.size != size { return :wrong_size(file, stat.size, size) }
  if size == 0 { return :empty(file) }
  none
}

fn checksum_flaw(listed: Manifest, digests: Digests, file: FilePath) -> Flaw? {
  checksum = try listed.checksum_of(file)
  if digests.get(file) is some(digest) and codec.from_hex(checksum) == some(digest[..]) {
    return none
  }

  :wrong_checksum(Text(file))
}
