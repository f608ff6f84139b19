// Works out the SHA-256 of the pictures that have a checksum. No other code reads a picture.
import io
import sha256 { Sha256 }
import ./flaws { Digests, flaw_in, has_in_full, stats_by_name }
import ./manifest { FilePath, Manifest }

// Reads a picture in pieces, since it may run to gigabytes.
fn digest_of(folder: io.Folder, file: FilePath) -> [u8; 32] {
  claim never uses files except [files.read]
  claim every contents: List<u8> {
    if succeeds and io.holds(folder.name_of(Str(file)), contents) {
      result[..] == sha256.sha256_of(contents)
    }
  }

  picture = folder.open(Str(file))
  var hash = Sha256.new(), piece = List.filled(1 << 16, u8(0)), at = 0
  loop {
    // The hash has had just the bytes before `at`.
    invariant every contents: List<u8> {
      if io.holds(folder.name_of(Str(file)), contents) {
        at <= contents.size and hash.has_input(contents[..at])
      }
    }

    size = picture.read_at(at, edit piece)
    hash.add(piece[..size])
    if size < piece.size { return hash.digest() }
    at += size
  }
}

spec fn is_to_be_read(listed: Manifest, entries: [io.Entry], file: FilePath) -> Bool {
  listed.checksum_of(file) is not none
    and listed.files.get(file) is some(size)
    and has_in_full(entries, file, size)
}

// Whether each picture that's to be read has a digest, and each digest is what reading it gave.
pub spec fn are_digests_of(
  digests: Digests,
  folder: io.Folder,
  listed: Manifest,
  entries: [io.Entry],
) -> Bool {
  (every file, _ in listed.files {
    if is_to_be_read(listed, entries, file) { digests.has(file) }
  }) and every file, digest in digests { digest_of(folder, file) returned digest }
}

// Reads the pictures that have a checksum, and nothing else wrong with them.
pub fn digests_of(folder: io.Folder, listed: Manifest, entries: [io.Entry]) -> Digests {
  claim before digest_of(_, file) {
    is_to_be_read(listed, entries, file) and digest_of(file: file) never called
  }

  claim if succeeds { are_digests_of(result, folder, listed, entries) }

  stats = stats_by_name(entries)
  var digests = Digests()
  for file, size in listed.files {
    if listed.checksum_of(file) is not none
        and flaw_in(stats.get(Str(file)), Str(file), size) is none {
      digests[file] = digest_of(folder, file)
    }
  }

  digests
}
