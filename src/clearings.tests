import ./samples { cell, day }

test "columns are found by name, and a repeated line counts once" {
  line = "3,0,12.5,2024-06-10,\"km 40, north\"\r\n"
  expect parse("\u{feff}column,row,hectares,date,name\r\n{line}{line}")
    == Listed { dated: [Clearing { name: "km 40, north", date: day("2024-06-10"), cell: cell(3) }] }
}

test "a list with no clearings needs its header" {
  expect parse("name,date,row,column\n") == Listed {}
  expect parse(each("", "\n", "a,2024-06-10,0,3\n", "name;date;row;column\n")) fails NoHeader {}
}

test "one bad line refuses the whole list" {
  bad = each("b,10/06/2024,0,3", "b,2024-06-10,-1,3", "b,2024-06-10,0,")
  expect parse("name,date,row,column\na,2024-06-10,0,3\n{bad}\n") fails csv.RecordError {
    line: 3,
    ..,
  }
}

test "lines that differ in any one column are different clearings" {
  other = each("b,2024-06-10,1,3", "a,2024-06-11,1,3", "a,2024-06-10,2,3", "a,2024-06-10,1,4")
  found = parse("name,date,row,column\na,2024-06-10,1,3\n{other}")
  expect found.dated.map(one => "{one.name},{one.date},{one.cell.row},{one.cell.column}")
    == ["a,2024-06-10,1,3", other]
}

test "a range is an alert, unless its ends are equal, and a repeated line counts once" {
  dates = [
    "2024-06-10..2024-06-11", "2024-06-10..2024-06-10", "2024-06-10", "2024-06-10..2024-06-11",
  ]
  range = Range { first: day("2024-06-10"), last: day("2024-06-11") }
  expect parse("name,date,row,column\n" + dates.map(date => "a,{date},0,3\n").join("")) == Listed {
    dated: [Clearing { name: "a", date: range.first, cell: cell(3) }],
    alerts: [Alert { name: "a", range, cell: cell(3) }],
  }
}

test "a range that runs backward, lacks an end or has a bad date refuses the whole list" {
  bad = each(
    "2024-06-11..2024-06-10",
    "2024-06-10..",
    "..2024-06-10",
    "..",
    "",
    "2024-02-30..2024-06-10",
    "2024-06-10..2024-06-31",
    "2024-06-10...2024-06-11",
    "2024-06-10 .. 2024-06-11",
    "2024-06-10..2024-06-11..2024-06-12",
  )
  expect parse("name,date,row,column\na,2024-06-10,0,3\nb,{bad},0,3\n") fails csv.RecordError {
    line: 3,
    ..,
  }
}
