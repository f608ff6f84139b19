// Reads the list of clearings, which is CSV with a line for each cleared cell.
import csv
import file_details
import io
import system
import unix { Metadata }
import ./brackets { Clearing }
import ./scenes { Cell }
import ./waiting { Alert, Range }

data Line { name: Text, date: Range, row: u32, column: u32 }
Line is csv.Csv

spec fn Line.lists(self, clearing: Clearing) -> Bool {
  clearing.name == @name
    and clearing.date == @date.first
    and clearing.date == @date.last
    and clearing.cell.row == @row
    and clearing.cell.column == @column
}

spec fn Line.raises(self, alert: Alert) -> Bool {
  alert.name == @name
    and alert.range == @date
    and @date.first != @date.last
    and alert.cell.row == @row
    and alert.cell.column == @column
}

// The clearings whose day is known, and those that have only a range.
pub data Listed { dated: List<Clearing> = [], alerts: List<Alert> = [] }

// An empty file is more likely a failed export than a forest with no clearings.
pub data NoHeader {}

pub NoHeader is Shown {
  fn text(self) -> LogLine {
    "the first line must name the columns name, date, row and column"
  }
}

// Two stray quotes make one value of the lines between them, and would hide their clearings.
pub data SpansLines { line: Size }

pub SpansLines is Shown {
  fn text(self) -> LogLine { "a value spans lines, on line {@line}" }
}

spec fn is_one_line(row: [List<u8>]) -> Bool {
  every value in row { not value.has('\n') and not value.has('\r') }
}

// Returns the line on which the first value with a line break begins, which is its row's first. It
// looks only as far as the text is valid CSV, and leaves it to `csv.decode` to refuse the rest.
fn first_spanning_line(text: Str) -> Size? {
  spec body = csv.without_bom(text, true)
  claim if result is none and csv.is_table(body, ',', system.no_limit) {
    every row in csv.table_of(body, ',') { is_one_line(row) }
  }

  var rows = csv.reader(text, ',')
  loop {
    invariant rows.separator_byte() == ',' and not rows.is_exact() and not rows.has_failed()
    invariant rows.names.is_empty() and rows.max_cells == system.no_limit

    // What's left of a valid text is valid, so the reader fails only on a text that isn't.
    invariant if csv.is_table(body, ',', system.no_limit) {
      csv.is_table(rows.remaining(), ',', system.no_limit)
    }

    // The rows that have been read are each on one line.
    invariant if every row in csv.table_of(rows.remaining(), ',') { is_one_line(row) } {
      every row in csv.table_of(body, ',') { is_one_line(row) }
    }

    has_row = rows.next() catch _ { false }
    if not has_row { return none }
    if rows.row.any(value => value.has('\n') or value.has('\r')) { return rows.line }
  }
}

// Returns the clearings in order, without repeats.
pub fn parse(text: Str) -> Listed {
  // No line is read as part of another, whether in the header or in a column that isn't used.
  claim if succeeds {
    every row in csv.table_of(csv.without_bom(text, true), ',') { is_one_line(row) }
  }

  // Each line is a clearing, and there are no others. A line that can't be read refuses the list.
  claim if succeeds {
    csv.decode<Line>(text, ',') returns lines and every clearing: Clearing {
      result.dated.has(clearing) == any line in lines { line.lists(clearing) }
    }
  }

  claim if succeeds {
    csv.decode<Line>(text, ',') returns lines and every alert: Alert {
      result.alerts.has(alert) == any line in lines { line.raises(alert) }
    }
  }

  if first_spanning_line(text) is some(line) { fail SpansLines { line } }
  header = csv.named_reader(text, ',').names
  if not ["name", "date", "row", "column"].all(name => header.has(name)) { fail NoHeader {} }

  var dated = Set<Clearing>(), alerts = Set<Alert>()
  decoded = csv.decode<Line>(text, ',')
  for done, line in decoded {
    invariant every clearing: Clearing {
      dated.has(clearing) == any one in decoded[..done] { one.lists(clearing) }
    }

    invariant every alert: Alert {
      alerts.has(alert) == any one in decoded[..done] { one.raises(alert) }
    }

    cell = Cell { row: line.row, column: line.column }
    if line.date.first == line.date.last {
      dated.add(Clearing { name: line.name, date: line.date.first, cell })
    } else {
      alerts.add(Alert { name: line.name, range: line.date, cell })
    }
  }

  Listed { dated: dated.keys(), alerts: alerts.keys() }
}

// The list's file, as it was when it was read.
pub type Source { pub readonly path: Path, pub readonly text: Text, metadata: Metadata? }

pub fn Source.read(path: Path) -> Source {
  claim if succeeds {
    result.path == path
      and (any io.read_text(file) returned text { file == path and text == result.text })
      and any file_details.metadata(file, follow) returned metadata {
        file == path and follow and metadata == result.metadata
      }
  }

  // The metadata comes first, so any change after the text is read shows in it.
  claim before file_details.metadata { io.read_text never called }

  // A regular file is accepted only if Linux was asked about writers on both sides of the reading,
  // and never reported one.
  claim if succeeds { io.is_open_for_writing never returned some(true) }
  claim before io.read_text {
    any file_details.metadata returned metadata {
      metadata?.kind is not some(:file) or io.is_open_for_writing called
    }
  }

  claim if succeeds and result.metadata?.kind is some(:file) {
    after io.read_text returned _ { io.is_open_for_writing called }
  }

  metadata = file_details.metadata(path, follow: true)
  is_regular = metadata?.kind is some(:file)
  if is_regular { check_no_writer(path) }
  text = io.read_text(path)
  if is_regular { check_no_writer(path) }
  Source { path, text, metadata }
}

// An export may have more to write, however whole the list looks so far.
pub data BeingWritten {}

// Linux won't say who has a link open, and /dev/stdin is one, so it's asked about the file itself.
// It can't tell for a file that has lost its name, or whose name this user can't reach.
fn check_no_writer(path: Path) {
  own_name: Path = system.any_path(io.real_path(path)) catch cause {
    if cause.reason is not :missing | :denied | :invalid { fail cause }
    path
  }

  has_writer = io.is_open_for_writing(own_name) catch io.Error { reason: :denied, .. } { none }
  if has_writer == true { fail BeingWritten {} }
}

// Any write moves a file's change time, which no program can put back. So the text, which may be
// long, is compared only on request. A list that wasn't a regular file isn't looked at again.
pub fn Source.is_unchanged(self, compare_text: Bool) -> Bool {
  // A regular file passes only if the one that has its name now is the same, and hasn't been
  // written.
  claim if succeeds and result {
    @metadata is some(was)
      and if was.kind is :file {
        any file_details.open_regular_file(path) returned file {
          path == @path
            and (any file_details.metadata_of<io.File>(asked) returned now {
              asked == file
                and now.device == was.device
                and now.inode == was.inode
                and now.size == was.size
                and now.modified == was.modified
                and now.changed == was.changed
            })
        }
      }
  }

  claim if @metadata is some(was) and was.kind is not :file {
    succeeds and result and file_details.open_regular_file never called
  }

  was = @metadata else return false
  if was.kind is not :file { return true }

  {
    file = file_details.open_regular_file(@path)  // On NFS, only an open gets fresh metadata.
    if compare_text and file.read_all() != @text.bytes { return false }
    is_same(file_details.metadata_of(file), was)
  } catch cause {
    // It's gone, or something else has its name, unless it's just the disk that has failed.
    now = file_details.metadata(@path, follow: true) catch _ { none }
    if now is some(file) and is_same(file, was) { fail cause }
    false
  }
}

fn is_same(now: Metadata, was: Metadata) -> Bool {
  (now.device, now.inode, now.size, now.modified, now.changed)
    == (was.device, was.inode, was.size, was.modified, was.changed)
}
