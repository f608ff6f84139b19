// Reads the file that has the list of clearings, and tells whether it has changed since.
import file_details
import io
import system
import unix { Metadata }

// The list's file, as it was when it was read.
pub type ListFile { pub readonly path: Path, pub readonly text: Text, metadata: Metadata? }

pub fn ListFile.read(path: Path) -> ListFile {
  claim if succeeds {
    result.path == path
      and (any io.read_text(file) returned text { file == path and text == result.text })
      and any file_details.metadata(file, follow) returned metadata {
        file == path and follow and metadata == result.metadata
      }
  }

  // The metadata comes first, so any change after the text is read shows in it.
  claim before file_details.metadata { io.read_text never called }

  // A regular file is accepted only if Linux was asked about writers on both sides of the reading,
  // and never reported one.
  claim if succeeds { io.is_open_for_writing never returned some(true) }
  claim before io.read_text {
    any file_details.metadata returned metadata {
      metadata?.kind is not some(:file) or io.is_open_for_writing called
    }
  }

  claim if succeeds and result.metadata?.kind is some(:file) {
    after io.read_text returned _ { io.is_open_for_writing called }
  }

  metadata = file_details.metadata(path, follow: true)
  is_regular = metadata?.kind is some(:file)
  if is_regular { check_no_writer(path) }
  text = io.read_text(path)
  if is_regular { check_no_writer(path) }
  ListFile { path, text, metadata }
}

// An export may have more to write, however whole the list looks so far.
pub data BeingWritten {}

// Linux won't say who has a link open, and /dev/stdin is one, so it's asked about the file itself.
// It can't tell for a file that has lost its name, or whose name this user can't reach.
fn check_no_writer(path: Path) {
  own_name: Path = system.any_path(io.real_path(path)) catch cause {
    if cause.reason is not :missing | :denied | :invalid { fail cause }
    path
  }

  has_writer = io.is_open_for_writing(own_name) catch io.Error { reason: :denied, .. } { none }
  if has_writer == true { fail BeingWritten {} }
}

// Any write moves a file's change time, which no program can put back. So the text, which may be
// long, is compared only on request. A list that wasn't a regular file isn't looked at again.
pub fn ListFile.is_unchanged(self, compare_text: Bool) -> Bool {
  // A regular file passes only if the one that has its name now is the same, and hasn't been
  // written.
  claim if succeeds and result {
    @metadata is some(was)
      and if was.kind is :file {
        any file_details.open_regular_file(path) returned file {
          path == @path
            and (any file_details.metadata_of<io.File>(asked) returned now {
              asked == file
                and now.device == was.device
                and now.inode == was.inode
                and now.size == was.size
                and now.modified == was.modified
                and now.changed == was.changed
            })
        }
      }
  }

  claim if @metadata is some(was) and was.kind is not :file {
    succeeds and result and file_details.open_regular_file never called
  }

  was = @metadata else return false
  if was.kind is not :file { return true }

  {
    file = file_details.open_regular_file(@path)  // On NFS, only an open gets fresh metadata.
    if compare_text and file.read_all() != @text.bytes { return false }
    is_same(file_details.metadata_of(file), was)
  } catch cause {
    // It's gone, or something else has its name, unless it's just the disk that has failed.
    now = file_details.metadata(@path, follow: true) catch _ { none }
    if now is some(file) and is_same(file, was) { fail cause }
    false
  }
}

fn is_same(now: Metadata, was: Metadata) -> Bool {
  (now.device, now.inode, now.size, now.modified, now.changed)
    == (was.device, was.inode, was.size, was.modified, was.changed)
}
