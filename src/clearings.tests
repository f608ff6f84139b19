import ./samples { cell, day }

test "columns are found by name, and a repeated line counts once" {
  line = "3,0,12.5,2024-06-10,\"km 40, north\"\r\n"
  expect parse("\u{feff}column,row,hectares,date,name\r\n{line}{line}")
    == Listed { dated: [Clearing { name: "km 40, north", date: day("2024-06-10"), cell: cell(3) }] }
}

test "a list with no clearings needs its header" {
  expect parse("name,date,row,column\n") == Listed {}
  expect parse(each("", "\n", "a,2024-06-10,0,3\n", "name;date;row;column\n")) fails NoHeader {}
}

test "one bad line refuses the whole list" {
  bad = each("b,10/06/2024,0,3", "b,2024-06-10,-1,3", "b,2024-06-10,0,")
  expect parse("name,date,row,column\na,2024-06-10,0,3\n{bad}\n") fails csv.RecordError {
    line: 3,
    ..,
  }
}

test "lines that differ in any one column are different clearings" {
  other = each("b,2024-06-10,1,3", "a,2024-06-11,1,3", "a,2024-06-10,2,3", "a,2024-06-10,1,4")
  found = parse("name,date,row,column\na,2024-06-10,1,3\n{other}")
  expect found.dated.map(one => "{one.name},{one.date},{one.cell.row},{one.cell.column}")
    == ["a,2024-06-10,1,3", other]
}

test "a range with equal ends is a plain date, and a repeated line counts once" {
  dates = [
    "2024-06-10..2024-06-11", "2024-06-10..2024-06-10", "2024-06-10", "2024-06-10..2024-06-11",
  ]
  days = Days { first: day("2024-06-10"), last: day("2024-06-11") }
  expect parse("name,date,row,column\n" + dates.map(date => "a,{date},0,3\n").join("")) == Listed {
    dated: [Clearing { name: "a", date: days.first, cell: cell(3) }],
    ranges: [Range { name: "a", days, cell: cell(3) }],
  }
}

test "a range that runs backward, lacks an end or has a bad date refuses the whole list" {
  bad = each(
    "2024-06-11..2024-06-10",
    "2024-06-10..",
    "..2024-06-10",
    "..",
    "",
    "2024-02-30..2024-06-10",
    "2024-06-10..2024-06-31",
    "2024-06-10...2024-06-11",
    "2024-06-10 .. 2024-06-11",
    "2024-06-10..2024-06-11..2024-06-12",
  )
  expect parse("name,date,row,column\na,2024-06-10,0,3\nb,{bad},0,3\n") fails csv.RecordError {
    line: 3,
    ..,
  }
}

// A way to write a value, in which VALUE stands for what it should be.
table Spelling | form: Str           | spans_lines: Bool {
  bare         | "VALUE"             | false
  quoted       | "\"VALUE\""         | false
  with_lf      | "\"VALUE\nmore\""   | true
  with_cr_lf   | "\"\r\nVALUE\""     | true
  with_cr      | "\"VALUE\r\""       | true
  with_quotes  | "\"\"\"\n\n\"\",\"" | true
}

type Column = Int where 0 <= it < 5

// One of a row's values is written in the drawn way, and the rest are bare.
data RowSketch { column: Column, spelling: Spelling, follows_blank_line: Bool, has_cr: Bool }

fn RowSketch.written(self, values: [Str; 5]) -> Text {
  var cells = values.map(value => Text(value))
  cells[@column] = @spelling.form.replace("VALUE", values[@column])
  ending = if @has_cr { "\r\n" } else { "\n" }
  "{if @follows_blank_line { ending } else { "" }}{cells.join(",")}{ending}"
}

test "each line gives a clearing, or else the first value that spans lines is named" (
  header: RowSketch,
  rows: List<RowSketch>,
  has_mark: Bool,
) {
  var text = Text(if has_mark { "\u{feff}" } else { "" }), first_span: Int? = none
  for at, row in [header] + rows {
    if first_span is none and row.spelling.spans_lines {
      first_span = text.count("\n") + if row.follows_blank_line { 2 } else { 1 }
    }

    text.add(
      if at == 0 {
        row.written(["name", "date", "row", "column", "note"])
      } else {
        row.written(["k", "2024-06-10", "0", "{at}", "seen"])
      }
    )
  }

  outcome: Text = { "{parse(text).dated.size} clearings" } catch e { "{e}" }
  if first_span is some(line) {
    expect outcome == "a value spans lines, on line {line}"
  } else {
    expect outcome == "{rows.size} clearings"
  }
}
