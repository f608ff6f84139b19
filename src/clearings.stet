// Parses the list of clearings, which is CSV with a line for each cleared cell.
import csv
import system
import ./brackets { Clearing }
import ./scenes { Cell }
import ./waiting { Days, Range }

data Line { name: Text, date: Days, row: u32, column: u32 }
Line is csv.Csv

spec fn Line.lists_dated(self, clearing: Clearing) -> Bool {
  clearing.name == @name
    and clearing.date == @date.first
    and clearing.date == @date.last
    and clearing.cell.row == @row
    and clearing.cell.column == @column
}

spec fn Line.lists_range(self, range: Range) -> Bool {
  range.name == @name
    and range.days == @date
    and @date.first != @date.last
    and range.cell.row == @row
    and range.cell.column == @column
}

// The clearings whose day is known, and those that have only a range.
pub data Listed { dated: List<Clearing> = [], ranges: List<Range> = [] }

// An empty file is more likely a failed export than a forest with no clearings.
pub data NoHeader {}

pub NoHeader is Shown {
  fn text(self) -> LogLine {
    "the first line must name the columns name, date, row and column"
  }
}

// Two stray quotes make one value of the lines between them, and would hide their clearings.
pub data SpansLines { line: Size }

pub SpansLines is Shown {
  fn text(self) -> LogLine { "a value spans lines, on line {@line}" }
}

spec fn is_one_line(row: [List<u8>]) -> Bool {
  every value in row { not value.has('\n') and not value.has('\r') }
}

// Returns the line on which the first value with a line break begins, which is its row's first. It
// looks only as far as the text is valid CSV, and leaves it to `csv.decode` to refuse the rest.
fn first_spanning_line(text: Str) -> Size? {
  spec body = csv.without_bom(text, true)
  claim if result is none and csv.is_table(body, ',', system.no_limit) {
    every row in csv.table_of(body, ',') { is_one_line(row) }
  }

  var rows = csv.reader(text, ',')
  loop {
    invariant rows.separator_byte() == ',' and not rows.is_exact() and not rows.has_failed()
    invariant rows.names.is_empty() and rows.max_cells == system.no_limit

    // What's left of a valid text is valid, so the reader fails only on a text that isn't.
    invariant if csv.is_table(body, ',', system.no_limit) {
      csv.is_table(rows.remaining(), ',', system.no_limit)
    }

    // The rows that have been read are each on one line.
    invariant if every row in csv.table_of(rows.remaining(), ',') { is_one_line(row) } {
      every row in csv.table_of(body, ',') { is_one_line(row) }
    }

    has_row = rows.next() catch _ { false }
    if not has_row { return none }
    if rows.row.any(value => value.has('\n') or value.has('\r')) { return rows.line }
  }
}

// Returns the clearings in order, without repeats.
pub fn parse(text: Str) -> Listed {
  // No line is read as part of another, whether in the header or in a column that isn't used.
  claim if succeeds {
    every row in csv.table_of(csv.without_bom(text, true), ',') { is_one_line(row) }
  }

  // Each line is a clearing, and there are no others. A line that can't be read refuses the list.
  claim if succeeds {
    csv.decode<Line>(text, ',') returns lines and every clearing: Clearing {
      result.dated.has(clearing) == any line in lines { line.lists_dated(clearing) }
    }
  }

  claim if succeeds {
    csv.decode<Line>(text, ',') returns lines and every range: Range {
      result.ranges.has(range) == any line in lines { line.lists_range(range) }
    }
  }

  if first_spanning_line(text) is some(line) { fail SpansLines { line } }
  header = csv.named_reader(text, ',').names
  if not ["name", "date", "row", "column"].all(name => header.has(name)) { fail NoHeader {} }

  var dated = Set<Clearing>(), ranges = Set<Range>()
  decoded = csv.decode<Line>(text, ',')
  for done, line in decoded {
    invariant every clearing: Clearing {
      dated.has(clearing) == any one in decoded[..done] { one.lists_dated(clearing) }
    }

    invariant every range: Range {
      ranges.has(range) == any one in decoded[..done] { one.lists_range(range) }
    }

    cell = Cell { row: line.row, column: line.column }
    if line.date.first == line.date.last {
      dated.add(Clearing { name: line.name, date: line.date.first, cell })
    } else {
      ranges.add(Range { name: line.name, days: line.date, cell })
    }
  }

  Listed { dated: dated.keys(), ranges: ranges.keys() }
}
