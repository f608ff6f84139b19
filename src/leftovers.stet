// Names and recognizes leftovers, which are what an unfinished removal leaves in the archive.
import io

pub spec fn is_hidden(name: Str) -> Bool { name.bytes.first() == '.' }

pub spec fn is_leftover_name(name: Str) -> Bool {
  name.strip_prefix(".clearview-removing-") is some(number) and number.to_int() is not none
}

const prefix = ".clearview-removing-"

// A scene's name while its files are deleted. The inode makes it unique, and never too long.
pub fn name_for(inode: Int) -> Text {
  // If the deletion is interrupted, the next run takes it for a leftover, and not for a scene.
  claim is_hidden(result) and is_leftover_name(result)

  "{prefix}{inode}"
}

pub fn is_leftover(entry: io.Entry) -> Bool {
  entry.stat.kind is :folder and entry.name.strip_prefix(prefix)?.to_int() is not none
}
