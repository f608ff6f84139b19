// Tells which mount a folder is on, since a mount point's files are really somewhere else.
import file_details
import io
import unix { FileInfo }

// A bind mount has the same device as its source, and only the mount's id tells it apart. Linux
// gives that from 5.8 on.
pub data Mount { device: Int, id: Int? }

pub fn mount_of(folder: io.Folder) -> Mount {
  id: Int? = match FileInfo.id_of(folder.handle) {
    :ok(identity) => identity.mount
    :unsupported => none
    :failed(reason) => fail folder.error("", reason)
  }

  Mount { device: file_details.metadata_of(folder).device, id }
}
