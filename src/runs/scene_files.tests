// Which scenes count: their manifests, empty files, checksums and the spelling of their paths.
import file_details
import unix { FileControl, FileInfo }
import server/scenarios { CommandResult, main_host, run_command, write_file }
import ../samples { folder, nested, with_sums }
import ./setup {
  add_mixed_archive, add_scene, add_three_scenes, folders_left, plan_command, prune_command, r7c20,
  with_machine,
}

const red = "red picture of the forest"
const nir = "near infrared picture"
const reserved = "000000000000000000000"  // It's as long as `nir`.

const both_bands = `"files":{"red.tif":25,"nir.tif":21}`
const red_band = `"files":{"red.tif":25}`
const empty_band = `"files":{"red.tif":25,"nir.tif":0}`

const red_sum = "5a0314d772555683f4b1fdbb1a8989f950544c1391032c912c2424c77f2df968"
const nir_sum = "ef45f88adccc72ac468eefea5990d5c44f81c8fde4631da28a613dab1ec1a381"
const sum_of_10 = "fc11d6f28e59d3cc33c0b14ceb644bf0902ebd63d61218dffe9e7dac7c254542"
const sum_of_30 = "666a596df2cf2181e69835c4f812f7c6117ecbe5136a3a6be2a07ef4aaccd343"

fn bands(in_red: Str, in_nir: Str) -> List<(Str, Str)> {
  [("red.tif", in_red), ("nir.tif", in_nir)]
}

fn forbid_reading(path: Path) {
  main_host().edit_disk(disk => {
    with Fs, Disk, FileInfo, FileControl = edit disk { file_details.chmod(path, 0o200) }
  })
}

test "a damaged manifest is reported, and the rest are planned without it" with scenarios {
  with_machine(() => {
    add_mixed_archive()
    write_file("archive/a/scene.json", "")
    outcome = run_command(plan_command)
    expect outcome.stdout.contains("keep   b") and outcome.stdout.contains("skip   a: scene.json: ")
    expect (outcome.exit_code, outcome.stderr) == (1, "clearview: 1 folder couldn't be read\n")
  })
}

test "a null grid, files or sha256 is reported as a null date is" with scenarios {
  with_machine(() => {
    add_three_scenes()
    no_sums = `"files":{"red.tif":30},"sha256":null`
    add_scene("jun", folder("2024-06-20", "0011", 30, corner: r7c20, listed: no_sums))
    add_scene("jul", folder("2024-07-10", "0010", 20, corner: r7c20, listed: `"files":null`))
    no_grid = `{"date":"2024-08-01","row":7,"column":20,"grid":null,"files":{"red.tif":20}}`
    write_file("archive/aug/scene.json", no_grid)
    stdout = """
      keep   may (2024-05-20, 90 B)
               only view in 2024-05..2024-10: r7c20-23
      skip   aug: scene.json: "grid": is null
      skip   jul: scene.json: "files": is null
      skip   jun: scene.json: "sha256": is null
      Plan: keep 1 scene (90 B), hold 0 scenes (0 B), remove 0 scenes (0 B), skip 3.
      Removed 0 scenes (0 B).

      """

    expect run_command(prune_command)
      == CommandResult { exit_code: 1, stdout, stderr: "clearview: 3 folders couldn't be read\n" }
  })
}

test "a picture that's too short or too long counts as missing" with scenarios {
  with_machine(() => {
    add_scene("may", folder("2024-05-20", "1100", 20, corner: r7c20))
    add_scene("jun", folder("2024-06-20", "0110", 25, corner: r7c20))
    write_file("archive/jun/red.tif", "x".repeat(10))
    add_scene("aug", folder("2024-08-01", "1100", 5, corner: r7c20))
    write_file("archive/aug/red.tif", "x".repeat(6))
    stdout = """
      remove aug (2024-08-01, 85 B)
               red.tif has 6 bytes, and should have 5
      hold   jun (2024-06-20, 90 B)
               red.tif has 10 bytes, and should have 25
               if repaired, only view in 2024-05..2024-10: r7c22
      keep   may (2024-05-20, 100 B)
               only view in 2024-05..2024-10: r7c20-21
      Plan: keep 1 scene (100 B), hold 1 scene (90 B), remove 1 scene (85 B), skip 0.
      Removed 1 scene (85 B).

      """

    expect run_command(prune_command) == CommandResult { stdout }
    expect folders_left() == "jun may"
  })
}

test "a scene with no picture doesn't replace one that has a picture" with scenarios {
  with_machine(() => {
    add_mixed_archive()
    add_scene("h", folder("2024-05-21", "1111", 0, nested))
    if each(false, true) {
      itself = folder("2024-05-21", "1111", 82, "scene.json", files: [])["scene.json"]
      expect itself.size == 82
      write_file("archive/h/scene.json", itself)
    }

    outcome = run_command(prune_command)
    expect folders_left() == "a c d e f h papers"
    expect outcome.exit_code == 1 and outcome.stdout.contains("skip   h: scene.json: ")
  })
}

test "a scene with an empty band doesn't replace a real one" with scenarios {
  with_machine(() => {
    add_scene("good", folder("2024-06-01", "11", listed: both_bands, files: bands(red, nir)))
    add_scene("bad", folder("2024-07-01", "11", listed: empty_band, files: bands(red, "")))
    stdout = """
      remove bad (2024-07-01, 114 B)
               nir.tif is empty
      keep   good (2024-06-01, 136 B)
               only view in 2024-05..2024-10: r0c0-1
      Plan: keep 1 scene (136 B), hold 0 scenes (0 B), remove 1 scene (114 B), skip 0.

      """

    expect run_command(plan_command) == CommandResult { stdout }
  })
}

test "an empty band isn't a clearing's view, and an unlisted empty file does no harm"
    with scenarios {
  with_machine(clearings: "km 40,2024-06-15,0,0\n", () => {
    with_marker = [("red.tif", red), ("done", "")]
    add_scene("good", folder("2024-06-01", "10", listed: red_band, files: with_marker))
    add_scene("bad", folder("2024-07-01", "11", listed: empty_band, files: bands(red, "")))
    stdout = """
      hold   bad (2024-07-01, 114 B)
               nir.tif is empty
               if repaired, only view in 2024-05..2024-10: r0c1
               if repaired, first view after km 40 (2024-06-15): r0c0
      keep   good (2024-06-01, 102 B)
               only view in 2024-05..2024-10: r0c0
               last view before km 40 (2024-06-15): r0c0
      gap    no view after km 40 (2024-06-15): r0c0
      Plan: keep 1 scene (102 B), hold 1 scene (114 B), remove 0 scenes (0 B), skip 0.

      """

    expect run_command(plan_command) == CommandResult { stdout }
  })
}

test "an abandoned download doesn't replace a real scene" with scenarios {
  with_machine(() => {
    june_sum = "89a4cc0cfdcb7a4503fed9fcc7edd49a9eaf69bf2c3e4228160497f159e810a4"
    good = with_sums(both_bands.replace("25", "33"), [("red.tif", june_sum), ("nir.tif", nir_sum)])
    add_scene("good", folder("2024-06-01", "11", listed: good, files: bands("{red} in June", nir)))
    bad = with_sums(both_bands, [("red.tif", red_sum), ("nir.tif", nir_sum)])
    add_scene("bad", folder("2024-07-01", "11", listed: bad, files: bands(red, reserved)))
    pruned = """
      remove bad (2024-07-01, 301 B)
               nir.tif doesn't match its checksum
      keep   good (2024-06-01, 309 B)
               only view in 2024-05..2024-10: r0c0-1
      Plan: keep 1 scene (309 B), hold 0 scenes (0 B), remove 1 scene (301 B), skip 0.
      Removed 1 scene (301 B).

      """

    expect run_command(prune_command) == CommandResult { stdout: pruned }
    left = """
      keep   good (2024-06-01, 309 B)
               only view in 2024-05..2024-10: r0c0-1
      Plan: keep 1 scene (309 B), hold 0 scenes (0 B), remove 0 scenes (0 B), skip 0.

      """

    expect run_command(plan_command) == CommandResult { stdout: left }
  })
}

test "a picture that doesn't match its checksum isn't a clearing's view" with scenarios {
  with_machine(clearings: "km 40,2024-06-15,0,0\n", () => {
    capitals = with_sums(red_band, [("red.tif", red_sum.upper_ascii())])
    add_scene("a", folder("2024-06-01", "1", listed: capitals, files: [("red.tif", red)]))
    below = with_sums(`"files":{"bands/nir.tif":21}`, [("bands/nir.tif", nir_sum)])
    damaged = [("bands/nir.tif", "near infrared picturx")]
    add_scene("b", folder("2024-07-01", "1", listed: below, files: damaged))
    add_scene("c", folder("2024-08-01", "1", listed: red_band, files: [("red.tif", red)]))
    stdout = """
      keep   a (2024-06-01, 189 B)
               last view before km 40 (2024-06-15): r0c0
      hold   b (2024-07-01, 197 B)
               bands/nir.tif doesn't match its checksum
               if repaired, first view after km 40 (2024-06-15): r0c0
      keep   c (2024-08-01, 101 B)
               first view after km 40 (2024-06-15): r0c0
      Plan: keep 2 scenes (290 B), hold 1 scene (197 B), remove 0 scenes (0 B), skip 0.

      """

    expect run_command(plan_command) == CommandResult { stdout }
  })
}

test "only a file with a checksum, and with nothing else wrong, is judged by its contents"
    with scenarios {
  with_machine(() => {
    only_red = with_sums(both_bands, [("red.tif", red_sum)])
    add_scene("a", folder("2024-06-01", "1", listed: only_red, files: bands(red, reserved)))
    cut_short = with_sums(red_band, [("red.tif", red_sum)])
    add_scene("b", folder("2024-07-01", "1", listed: cut_short, files: [("red.tif", "red pictur")]))
    only_nir = with_sums(both_bands, [("nir.tif", nir_sum)])
    add_scene("c", folder("2024-08-01", "1", listed: only_nir, files: [("red.tif", red)]))
    stdout = """
      keep   a (2024-06-01, 223 B)
               only view in 2024-05..2024-10: r0c0
      remove b (2024-07-01, 174 B)
               red.tif has 10 bytes, and should have 25
      remove c (2024-08-01, 202 B)
               nir.tif is missing
      Plan: keep 1 scene (223 B), hold 0 scenes (0 B), remove 2 scenes (376 B), skip 0.

      """

    expect run_command(plan_command) == CommandResult { stdout }
  })
}

test "a scene whose checksums can't be checked is skipped, and replaces nothing" with scenarios {
  with_machine(() => {
    add_scene("a", folder("2024-06-01", "1", 1000, nested))
    (file, sum, why) = each(
      ("nir.tif", red_sum, "scene.json: "),
      ("red.tif", "5a0314", "scene.json: "),
      ("red.tif", red_sum, "archive/b/red.tif: access is denied\n"),
    )

    listed = with_sums(red_band, [(file, sum)])
    add_scene("b", folder("2024-07-01", "1", listed: listed, files: [("red.tif", red)]))
    if why.contains("denied") { forbid_reading("archive/b/red.tif") }
    outcome = run_command(each(plan_command, prune_command))
    expect outcome.stdout.contains("skip   b: {why}") and folders_left() == "a b"
    expect (outcome.exit_code, outcome.stderr) == (1, "clearview: 1 folder couldn't be read\n")
  })
}

test "a file that's listed as find prints it counts" with scenarios {
  with_machine(clearings: "k,2024-07-01,7,22\n", () => {
    dotted = `"files":{"./red.tif":10}`
    add_scene("may", folder("2024-05-20", "1111", 10, corner: r7c20, listed: dotted))
    checked = with_sums(`"files":{"./red.tif":30}`, [("red.tif", sum_of_30)])
    add_scene("jun", folder("2024-06-20", "0011", 30, corner: r7c20, listed: checked))
    add_scene("aug", folder("2024-08-01", "1100", 40, corner: r7c20))
    stdout = """
      remove aug (2024-08-01, 120 B)
      keep   jun (2024-06-20, 200 B)
               last view before k (2024-07-01): r7c22
      keep   may (2024-05-20, 92 B)
               only view in 2024-05..2024-10: r7c20-21
      gap    no view after k (2024-07-01): r7c22
      Plan: keep 2 scenes (292 B), hold 0 scenes (0 B), remove 1 scene (120 B), skip 0.
      Removed 1 scene (120 B).

      """

    expect run_command(prune_command) == CommandResult { stdout }
  })
}

test "a leading ./ doesn't hide a checksum, and isn't printed" with scenarios {
  with_machine(() => {
    right = with_sums(`"files":{"red.tif":10}`, [("./red.tif", sum_of_10)])
    add_scene("may", folder("2024-05-20", "1100", 10, corner: r7c20, listed: right))
    other_sum = "1702245ac78581c3218750b9aa8c45403e5ac485bd41b428f79a60f7b11c379b"
    wrong = with_sums(`"files":{"red.tif":30}`, [("./red.tif", other_sum)])
    add_scene("jun", folder("2024-06-20", "0010", 30, corner: r7c20, listed: wrong))
    dotted = `"files":{"./red.tif":20,"./nir.tif":5}`
    add_scene("aug", folder("2024-08-01", "0001", 20, corner: r7c20, listed: dotted))
    stdout = """
      hold   aug (2024-08-01, 116 B)
               nir.tif is missing
               if repaired, only view in 2024-05..2024-10: r7c23
      hold   jun (2024-06-20, 200 B)
               red.tif doesn't match its checksum
               if repaired, only view in 2024-05..2024-10: r7c22
      keep   may (2024-05-20, 180 B)
               only view in 2024-05..2024-10: r7c20-21
      Plan: keep 1 scene (180 B), hold 2 scenes (316 B), remove 0 scenes (0 B), skip 0.

      """

    expect run_command(plan_command) == CommandResult { stdout }
  })
}
