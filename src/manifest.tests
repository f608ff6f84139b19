const good = `{"date":"2024-06-01","row":7,"column":20,"grid":["011","100"],"files":{"red.tif":5}}`

fn complaint(from: Str, to: Str) -> Text {
  _ = parse(good.replace(from, to)) catch e { return "{e}" }
  "accepted"
}

test "the grid is placed on the map by its top left corner" {
  expect parse(good).clear_cells()
    == [Cell { row: 7, column: 21 }, Cell { row: 7, column: 22 }, Cell { row: 8, column: 20 }]
}

test "a grid may reach the edge of the map, but not cross it" {
  expect parse(good.replace(":20", ":4294967293")).clear_cells()[1].column == 4294967295
  expect complaint(":20", ":4294967294").contains("runs off the map")
  expect complaint(":7", ":4294967295").contains("runs off the map")
}

test "a mistake is named" {
  expect complaint("06-01", "02-30").contains("date")
  expect complaint(`"row"`, `"rows"`).contains("row")
  expect complaint("011", "0x1").contains("only 0s and 1s")
  expect complaint("011", "01").contains("rectangle")
  expect complaint(`"011","100"`, each("", `""`)).contains("rectangle")
  expect complaint(`"red.tif":5`, "").contains("at least one file")
  expect complaint(":5", each(":-5", `:5,"red.tif":6`)).contains("files")
}

test "an empty file may be listed beside a picture" {
  expect complaint(`"red.tif"`, `"done":0,"red.tif"`) == "accepted"
}

const sum = "5a0314d772555683f4b1fdbb1a8989f950544c1391032c912c2424c77f2DF968"

// What's said of a manifest with this sha256 field, in which SUM stands for a checksum.
fn checksums_complaint(field: Str) -> Text {
  complaint(`"row"`, `"sha256":` + field.replace("SUM", sum) + `,"row"`)
}

test "checksums are 64 hexadecimal digits, for files that are listed" {
  expect checksums_complaint(each(`{}`, `{"red.tif":"SUM"}`)) == "accepted"
  expect checksums_complaint(`{"nir.tif":"SUM"}`).contains("only files that are listed")
  digits = each("", sum[1..], "{sum}0", "g{sum[1..]}", " {sum[1..]}", "é{sum[2..]}")
  expect checksums_complaint(`{"red.tif":"` + digits + `"}`).contains("64 hexadecimal digits")
}

test "checksums in any other form are refused" {
  field = each(
    `null`,
    `[]`,
    `"SUM"`,
    `[["red.tif","SUM"]]`,
    `{"red.tif":null}`,
    `{"red.tif":5}`,
    `{"red.tif":["SUM"]}`,
    `{"red.tif":"SUM","red.tif":"SUM"}`,
    `{},"sha256":{"red.tif":"SUM"}`,
  )

  expect checksums_complaint(field).contains("sha256")
}

test "a leading ./ gets no path past a rule" {
  (first, second) = (each("", "./"), each("", "./"))
  expect complaint(`"red.tif":5`, "\"{first}red.tif\":5,\"{second}red.tif\":5")
    == `"files.*": appears twice`
  expect checksums_complaint("\{\"{first}red.tif\":\"SUM\",\"{second}red.tif\":\"SUM\"}")
    == `"sha256.*": appears twice`
  expect checksums_complaint("\{\"{first}nir.tif\":\"SUM\"}").contains("only files that are listed")
  expect complaint("red.tif", "{first}scene.json").contains("besides scene.json")
}

test "any other empty, . or .. part is refused, in files and in sha256" {
  path = each("", "./", "././red.tif", ".//red.tif", "/red.tif", "red.tif/", "a/../red.tif")
  expect complaint("red.tif", path).contains("no empty, . or .. part")
  expect checksums_complaint("\{\"{path}\":\"SUM\"}").contains("no empty, . or .. part")
}

test "whichever field is null, that's all that's said" {
  var tree = json.parse(good).tree()
  expect tree.put("sha256", json.parse(`{}`).tree())
  field = each(tree.root().entries().map(member => Text(member.name)))
  expect tree.put(field, :null)
  expect complaint(good, tree.json()) == "\"{field}\": is null"
}

test "other metadata is allowed" {
  expect complaint(`"row"`, `"sensor":"MSI","row"`) == "accepted"
}

test "damage is refused or read, and never panics" (position: u8, new_byte: u8?) {
  var bytes = copy good.bytes
  at = Int(position) % bytes.size
  if new_byte is some(byte) { bytes[at] = byte } else { bytes.truncate(at) }
  manifest = parse(bytes) catch _ { return }
  expect new_byte is not none and manifest.clear_cells().size <= 6
}
