# Keeping a Clear View

`clearview` frees disk space in an archive of satellite scenes, on Linux. Most scenes are partly
cloudy, and many show nothing that others don't. It keeps a cloud-free view of every map cell in every
season, and the views on both sides of each forest clearing. It prefers small, clear scenes, removes
the others whole, and says which cells make each survivor necessary.

## An example
Build the program in the project's folder, and then move to an empty one:

    stet release -o out/clearview
    export PATH="$PWD/out:$PATH"
    cd "$(mktemp -d)"

These commands make an archive of five scenes, whose pictures take no real space, and a list with one
clearing. Each scene's grid has a 1 for a cell that's visible. The last command prunes the archive.

    scene() {  # NAME DATE GRID BYTES
      mkdir -p archive/$1 && truncate -s $4 archive/$1/red.tif
      echo '{"date":"'$2'","row":7,"column":20,"grid":["'$3'"],"files":{"red.tif":'$4'}}' \
        > archive/$1/scene.json
    }
    scene may 2024-05-20 1111 400000000
    scene jun 2024-06-20 0011 500000000
    scene aug 2024-08-01 1100 450000000
    scene sep 2024-09-01 1000 450000000 && rm archive/sep/red.tif
    scene dec 2024-12-01 1001 300000000
    printf 'name,date,row,column\nkm 40,2024-08-10,7,20\nkm 40,2024-08-10,7,21\n' > clearings.csv
    clearview prune archive --clearings clearings.csv

The prune prints its plan, and then carries it out:

    keep   aug (2024-08-01, 450.0 MB)
             last view before km 40 (2024-08-10): r7c20-21
    keep   dec (2024-12-01, 300.0 MB)
             only view in 2024-11..2025-04: r7c20 r7c23
             first view after km 40 (2024-08-10): r7c20
    remove jun (2024-06-20, 500.0 MB)
    keep   may (2024-05-20, 400.0 MB)
             only view in 2024-05..2024-10: r7c22-23
    hold   sep (2024-09-01, 88 B)
             red.tif is missing
             if repaired, first view after km 40 (2024-08-10): r7c20
    gap    no view after km 40 (2024-08-10): r7c21
    Plan: keep 3 scenes (1.2 GB), hold 1 scene (88 B), remove 1 scene (500.0 MB), skip 0.
    Removed 1 scene (500.0 MB).

`r7c22-23` means row 7, columns 22 to 23. The lines begin with these words:
- `keep` marks a scene that's necessary, and the lines below it say why.
- `remove` marks a scene that the survivors can replace.
- `hold` marks a scene that has missing files, so it isn't counted. It stays because it would be
  needed, or might be, if it alone were repaired. Any other scene with missing files can go.
- `gap` names a view of a clearing that the archive doesn't have.
- `skip` marks a folder that's neither counted nor touched, and says why.

## Running it
    clearview plan  ARCHIVE --clearings FILE [--seasons 5,11] [--listed-through DATE] [--free SIZE]
    clearview prune ARCHIVE --clearings FILE [--seasons 5,11] [--listed-through DATE] [--free SIZE]

`plan` prints the plan and changes nothing, so run it first. `prune` removes scenes for good.

Each year has its own seasons, so a view from 2023 doesn't stand in for 2024. They begin in May (dry)
and November (wet), unless `--seasons` lists other months. The other two options are explained below.

The exit code is 0 if all went well. It's 1 if a folder couldn't be read or removed, if the list of
clearings changed during a prune, or if `--free` asks for more than can go. It's 2 if the run was
refused before it came to any removal. A refusal goes to standard error, and changes nothing.

## Scenes and clearings
Each folder directly in the archive is a scene, if it has a `scene.json`:

    {
      "date": "2024-08-01",
      "row": 7, "column": 20,
      "grid": ["1100",
               "1110"],
      "files": {"red.tif": 104857600, "bands/nir.tif": 98304000},
      "sha256": {"red.tif": "5a0314d772555683f4b1fdbb1a8989f950544c1391032c912c2424c77f2df968"}
    }

All scenes share one map, whose rows and columns count from 0. `row` and `column` place the grid's
top left corner on it. In the grid, 1 is a visible cell, and 0 is cloud or no data. `files` gives the
size in bytes of each file that the scene should have. Other fields are ignored. If one of those above
is `null`, the folder is skipped, with a line such as `scene.json: "sha256": is null`.

A path in `files` or `sha256` may begin with one `./`, as `find .` prints it. That makes no difference
to any rule, and isn't printed. Any other empty, `.` or `..` part of a path makes the `scene.json`
invalid, and so does naming one file twice in `files`, or twice in `sha256`.

**Don't list empty marker files.** A listed file that's empty is taken for a failed download, and
counts as missing. One that isn't listed does no harm. A `scene.json` that lists only empty files is
invalid, so its folder is skipped.

`sha256` is optional. It gives the checksums of some or all of the files in `files`, each as 64
hexadecimal digits in either case. Any other name or form makes the `scene.json` invalid. Both
commands read each of those files once, unless something else is wrong with it. One that doesn't
match counts as missing, and if one can't be read, its folder is skipped.

The clearings are CSV, with a line for each cleared cell. The first line names the columns `name`,
`date`, `row` and `column`, in any order. If all that's known is that a cell was cleared between two
days, ends included, its date is a range, such as `2024-06-01..2024-08-31`. A range whose ends are equal
counts as a plain date.

A value may be in quotes, but has to be on one line, since two ditto marks (`"`) look just like a note
of two lines. A line break in any value, even in the header or in a column that isn't used, refuses
the run. The message names the line where the first begins: `a value spans lines, on line 2`.

If the list is a regular file that's open for writing when it's read, both commands say
`the list of clearings is being written`, and refuse the run. Run it again when the export has ended.
That goes for a file behind a link or `/dev/stdin` too.

## Clearings that are reported late
Prune with the day that the list has reached, and move that day on as reports arrive.
`--listed-through` says that the list has every clearing up to and including that day, and that one
may yet be reported on any cell for any later day. To go on with the example, put `jun` back, and
say that the list is complete only to the end of July:

    scene jun 2024-06-20 0011 500000000
    clearview prune archive --clearings clearings.csv --listed-through 2024-07-31

This time the plan's lines for `jun` are:

    wait   jun (2024-06-20, 500.0 MB)
             may be needed for a clearing after 2024-07-31: r7c22-23

A scene *may be needed* for a cell if a clearing there, on any day that's still possible, would have
it as its last view before, view on the day or first view after. That goes for a range's days too. A
complete scene that isn't kept, and may be needed, *waits*. Kept and held scenes get those lines as
well, but the scenes to keep are chosen from the seasons and the plain dates alone.

When reports come in, add them to the list, replace each range whose day is now known, and prune
again with the later day:

    echo 'creek,2024-08-05,7,22' >> clearings.csv
    clearview prune archive --clearings clearings.csv --listed-through 2024-12-31

Now `jun` is kept, as the last view before `creek`. A waiting scene that nothing can need any more is
removed. **Give the option every time,** since it isn't remembered, and a prune without it takes the
list to be complete.

## Freeing only some room
A prune removes all that it can, unless `--free` says how much room you need. SIZE is a whole number
followed directly by `B`, `kB`, `MB`, `GB` or `TB`, which go up in thousands, from `1B` to
`1000000TB`. To try it, add two scenes that the example doesn't need:

    scene jul 2024-07-10 1001 450000000
    scene oct 2024-10-05 0001 500000000
    clearview prune archive --clearings clearings.csv --free 400MB

The plan's lines for those two show that only the cloudier one is removed:

    spare  jul (2024-07-10, 450.0 MB)
    remove oct (2024-10-05, 500.0 MB)

The scenes that can go are removed, cloudiest first, until their sizes add up to SIZE or more. The
cloudiest has the fewest visible cells, and one with missing files counts as having none. Ties go to
the oldest, and then by the bytes of the name. The rest are *spare*: they stay, though they aren't
necessary. Kept, waiting and held scenes are never removed, and their reasons and the gaps are the
same as without the option. "Only view" means that no other *kept* scene has one, so a spare or waiting
scene may show those cells too.

If all that can go is less than SIZE, both commands do their work anyway, give the total, as in
`can free only 950.0 MB`, and exit with 1. Leftovers of an interrupted run don't count toward SIZE,
and if a removal fails, no other scene takes its place.

## How scenes are removed
A prune locks the archive and syncs the kept and waiting scenes to the disk. Just before each
removal, it reads the scene and those that replace it again, apart from their pictures, and checks
that none has changed or is being written. They include the views that are nearest to the possible
days in its place. It then renames the scene to `.clearview-removing-NUMBER`, and deletes that
folder. If the deletion fails, the scene is already out of the archive, and the message says where its
remains are. Such a folder is a *leftover*, and the next prune deletes it.

Last before each rename, the prune checks that the list of clearings hasn't been changed, replaced
or deleted since it was read. If it has, it says `the list of clearings has changed`, removes no
more scenes and exits with 1. Run it again to plan for the new list. A list that isn't a regular
file, such as a pipe that joins two lists, is read once and isn't checked.

A change in the moment between those checks and the rename, which includes a sync of the scene's
folder, isn't noticed. So run downloads and edits of the list under the same lock:
`flock --shared ARCHIVE COMMAND`. On NFS, that lock may cover only one machine.

A piped list would miss an edit that's made while a prune waits for the lock. So a prune whose list
isn't a regular file never waits: if the archive is locked, it says `the archive is locked`, and
refuses the run. `plan`, and a prune with a regular file, wait for as long as it takes. They say so
once, on standard error: `clearview: waiting for the lock on ARCHIVE`.

If a prune is interrupted, run it again. **But `--free` starts anew on each run,** and doesn't count
what the last one freed, so ask only for what you still need.

## Limits
- `--seasons` isn't remembered, so a later prune without it can remove a season's only view.
- A `--listed-through` in the future is believed, so a slip in the year can remove scenes that should
  wait.
- A clearing on cells that no scene shows, as after a typing slip, gives only `gap` lines, and protects
  nothing.
- A full disk may refuse the rename, and then that scene stays.
- A picture without a checksum is never read, and is trusted by its size. So an abandoned download
  that reserved its space counts, and can replace a real scene.
- The check before a removal goes by the files' names, sizes, times and inodes, and by what `scene.json`
  says. So it misses a picture that's rewritten during a prune with its size and time put back.
- The list's text is compared only until the first scene has gone. After that, a change shows only in
  its inode, its size or its times.
- A clearing that's added after a prune is sure of its views only if its day is after that prune's
  `--listed-through`, or in a range that was listed for its cell. Any other gets the nearest views
  that are left.
- A list that was already cut short, at the end of a line or inside its last value, can't be told from
  a whole one. The clearings that it lacks can lose their views.
- If the header has an extra column and no line break, a clearing that's appended to it becomes more
  column names, and is lost.
- Linux tells whether a list is open for writing only for your own files on a local disk, or to root,
  and only while the file has a name that you can reach. Otherwise the run goes on. Nor is an export
  noticed if it has the file closed just then, as between two `>>`, if it has died, or if it feeds a
  pipe. One that opens the list after it was read stops a prune only once it writes.
- A prune can't tell that a pipe's text is out of date. An edit is missed if it ends after the pipe was
  filled and before the prune asks for the lock, or if it doesn't take the lock. A copy of the list,
  such as two lists joined in a file, misses edits too, and being a regular file it does wait. So does
  `/dev/stdin < FILE`, which keeps the old text if an edit replaces FILE, as `sed -i` does. The safest
  is to give the list's own name.
- A link doesn't protect what it leads to. If a held scene's picture is a link into a scene that's
  removed, as after `rdfind -makesymlinks`, that picture goes with it. So does a list of clearings
  that's kept in one.
- `--free` counts the scenes' sizes as they're printed, so the disk gains less if their files are
  sparse or have other hard links.
- A file that can't be deleted leaves remains. That's so of an append-only file, another user's file
  in a sticky folder, or a file that's a mount point. The scene is taken out of the archive whole,
  and each prune reports what's left of it.
- The scenes that are kept aren't always the smallest set possible. In 300 random seasons of 11 scenes,
  they were 1.5% larger on average, and 80% larger at worst.

## What's proved, and what's only tested
`stet prove` proves these for every input, and `stet prove --list-claims` prints their exact terms:
- **No view is lost.** Every cell that a complete scene shows in a season is shown in that season by
  one that's kept. Each dated clearing's nearest views are kept. If a clearing is later dated in its
  range, or after `--listed-through`, its views are kept or waiting.
- **A scene counts only if it's complete.** Its date and cells are those of its `scene.json`. Each of
  its files was found at its listed size, isn't empty, and gave any checksum that it has.
- **The plan is exact.** It's made for just the rows that were read from the list. Each scene that's
  kept, waiting or held is needed or may be, and its reasons are just the cells and clearings that
  need it.
- **`--free` only spares scenes.** The cloudiest come first, and the plan stops at the one that reaches
  SIZE.
- **Only what the plan names is removed,** and only by `prune`, after it has locked the archive, printed
  the plan and synced the survivors. Just before a scene goes, it, its replacements and a list that's a
  regular file are found unchanged. Its files are deleted only after it has been renamed.
- **A doubtful list is refused,** if Linux reports that it's being written, or if a value spans lines.
- **Outside the archive, only the list of clearings is read.** `package.stet` has to say `may read
  anything`, since the file behind `/dev/stdin` may be anywhere. So claims in `src/main.stet` check this
  instead. Each call that takes a path gets the archive's or the list's, except that Linux is asked
  about writers by the name that the list's links lead to. Every other call works on what those opened,
  or reads no file, and a new kind of call doesn't compile until it's added to the claim.

The proofs begin at the parsed options and the CSV reader's rows, and end at the plan's verdicts and
reasons. They take the system's answers at their word, and don't say that a run finishes or removes
anything. The form of a `scene.json` is checked as it's read. An index or a sum that isn't proved to be
in range is checked as the program runs, and stops it with exit code 101.

The rest is only tested, by `stet test --scripts`:
- A sound archive is read and pruned, and the printed verdicts, reasons, gaps and sizes are right. Whole
  runs on generated archives are compared with a plain model, and `plan` with `prune`.
- A scene is whole or gone after a kill, a power cut or a failing disk, and two runs can't interfere.
- Small scenes are favored, and ranges and `--listed-through` don't change which scenes are kept.
- The sizes and counts of cells that `--free` goes by are right, and scenes go in the plan's order.
- Options, dates, ranges and paths are read rightly, and the messages and exit codes are right.
- A folder is listed all the way down, and the right folders are skipped. Mount points are tested only
  on a simulated disk, and immutable files only as root.
- A picture is read only for its checksum, at most once, and in memory that doesn't grow with its size.

The tests of whole runs are in `src/runs/`, by subject. A module's own tests are beside it, and the
scripts in `test/` try the built program on a real disk.

## Speed
Planning 60,000 scenes of 32 by 32 cells takes about 13 s and 750 MB of memory. With
`--listed-through`, or a range on every cell, it takes up to twice as long, and 1.2 GB. A range's
length makes no difference, and `--free` adds nothing to speak of. Checksums are checked at about 1 GB a
second, if the disk keeps up.
