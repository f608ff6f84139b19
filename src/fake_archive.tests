// An archive on a fake disk, for the tests that call the survey or the removals directly.
import io
import system { FakeDisk }
import unix { FileControl, FileInfo }
import ./samples { Folder }
import ./seasons
import ./survey { Survey }

with Fs, Disk, FileInfo, FileControl = FakeDisk.new()

pub fn add_scene(name: Str, files: Folder) {
  for path, contents in files { Fs.write_file("archive/{name}/{path}", contents) }
}

pub fn look() -> Survey {
  survey.survey(io.Folder.open_to_read("archive"), seasons.amazon)
}
