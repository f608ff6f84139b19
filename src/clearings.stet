// Reads the list of clearings, which is CSV with a line for each cleared cell.
import csv
import time
import ./brackets { Clearing }
import ./scenes { Cell }

data Line { name: Text, date: time.Date, row: u32, column: u32 }
Line is csv.Csv

spec fn Line.lists(self, clearing: Clearing) -> Bool {
  clearing.name == @name
    and clearing.date == @date
    and clearing.cell.row == @row
    and clearing.cell.column == @column
}

// An empty file is more likely a failed export than a forest with no clearings.
pub data NoHeader {}

pub NoHeader is Shown {
  fn text(self) -> LogLine {
    "the first line must name the columns name, date, row and column"
  }
}

// Returns the clearings in order, without repeats.
pub fn parse(text: Str) -> List<Clearing> {
  // Each line is a clearing, and there are no others. A line that can't be read refuses the list.
  claim if succeeds {
    csv.decode<Line>(text, ',') returns lines and every clearing: Clearing {
      result.has(clearing) == any line in lines { line.lists(clearing) }
    }
  }

  header = csv.named_reader(text, ',').names
  if not ["name", "date", "row", "column"].all(name => header.has(name)) { fail NoHeader {} }

  var clearings = Set<Clearing>()
  for line in csv.decode<Line>(text, ',') {
    cell = Cell { row: line.row, column: line.column }
    clearings.add(Clearing { name: line.name, date: line.date, cell })
  }

  clearings.keys()
}
