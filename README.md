# Keeping a Clear View

`clearview` prunes a folder of satellite scenes on Linux. It keeps a cloud-free view of every map
cell in every season, and the views on both sides of each forest clearing. It prefers small, clear
scenes, removes the others whole, and says which cells make each survivor necessary.

    clearview plan  ARCHIVE --clearings FILE [--seasons 5,11] [--listed-through DATE] [--free SIZE]
    clearview prune ARCHIVE --clearings FILE [--seasons 5,11] [--listed-through DATE] [--free SIZE]

`plan` changes nothing, and `prune` removes scenes for good.

Build it with `stet release -o out/clearview`. `--seasons` lists the months in which a season
begins. The exit code is 0 if all went well, 1 if a folder couldn't be read or removed, the list
of clearings changed during a prune or `--free` asks for more than can go, and 2 if the run was
refused before it came to any removal. A refusal goes to standard error, and changes nothing.

## Scenes and clearings
Each folder directly in the archive is a scene, if it has a `scene.json`:

    {
      "date": "2024-08-01",
      "row": 7, "column": 20,
      "grid": ["1100",
               "1110"],
      "files": {"red.tif": 104857600, "bands/nir.tif": 98304000},
      "sha256": {"red.tif": "5a0314d772555683f4b1fdbb1a8989f950544c1391032c912c2424c77f2df968"}
    }

All scenes share one map, whose rows and columns count from 0. `row` and `column` place the grid's
top left corner on it. In the grid, 1 is a visible cell, and 0 is cloud or no data. `files` gives the
size in bytes of each file that the scene should have. Other fields are ignored. If one of those above
is `null`, the folder is skipped, with a line such as `scene.json: "sha256": is null`.

A path in `files` or `sha256` may begin with one `./`, as `find .` prints it. That makes no difference
to any rule, and isn't printed. Any other empty, `.` or `..` part of a path makes the `scene.json`
invalid, and so does naming one file twice in `files`, or twice in `sha256`.

**Don't list empty marker files.** A listed file that's empty is taken for a failed download, and
counts as missing. One that isn't listed does no harm. A `scene.json` that lists only empty files is
invalid, so its folder is skipped.

`sha256` is optional. It gives the checksums of some or all of the files in `files`, each as 64
hexadecimal digits in either case. Any other name or form makes the `scene.json` invalid. Both
commands read each of those files once, unless something else is wrong with it. One that doesn't
match counts as missing, and if one can't be read, its folder is skipped.

The clearings are CSV with the columns `name,date,row,column`, and a line for each cleared cell. If
all that's known is that a cell was cleared between two days, ends included, its date is a range,
such as `2024-06-01..2024-08-31`.

A value may be in quotes, but has to be on one line, since two ditto marks (`"`) look just like a note
of two lines. A line break in any value, even in the header or in a column that isn't used, refuses
the run. The message names the line where the first begins: `a value spans lines, on line 2`.

If the list is a regular file that's open for writing when it's read, both commands say
`the list of clearings is being written`, and refuse the run. Run it again when the export has ended.
That goes for a file behind a link or `/dev/stdin` too.

## An example
    scene() {  # NAME DATE GRID BYTES
      mkdir -p archive/$1 && truncate -s $4 archive/$1/red.tif
      echo '{"date":"'$2'","row":7,"column":20,"grid":["'$3'"],"files":{"red.tif":'$4'}}' \
        > archive/$1/scene.json
    }
    scene may 2024-05-20 1111 400000000
    scene jun 2024-06-20 0011 500000000
    scene aug 2024-08-01 1100 450000000
    scene sep 2024-09-01 1000 450000000 && rm archive/sep/red.tif
    scene dec 2024-12-01 1001 300000000
    printf 'name,date,row,column\nkm 40,2024-08-10,7,20\nkm 40,2024-08-10,7,21\n' > clearings.csv
    clearview prune archive --clearings clearings.csv

prints

    keep   aug (2024-08-01, 450.0 MB)
             last view before km 40 (2024-08-10): r7c20-21
    keep   dec (2024-12-01, 300.0 MB)
             only view in 2024-11..2025-04: r7c20 r7c23
             first view after km 40 (2024-08-10): r7c20
    remove jun (2024-06-20, 500.0 MB)
    keep   may (2024-05-20, 400.0 MB)
             only view in 2024-05..2024-10: r7c22-23
    hold   sep (2024-09-01, 88 B)
             red.tif is missing
             if repaired, first view after km 40 (2024-08-10): r7c20
    gap    no view after km 40 (2024-08-10): r7c21
    Plan: keep 3 scenes (1.2 GB), hold 1 scene (88 B), remove 1 scene (500.0 MB), skip 0.
    Removed 1 scene (500.0 MB).

`r7c22-23` is row 7, columns 22 to 23. A scene on `hold` has missing files, so it isn't counted, but
it's worth repairing. A `gap` is a view that the archive doesn't have. A folder marked `skip` is
neither counted nor touched, and its line says why.

## Clearings that are reported late
Prune with the day that the list has reached, and move that day on as reports arrive.
`--listed-through` says that the list has every clearing up to and including that day, and that one
may yet be reported on any cell for any later day. Had the example's list been complete only to the
end of July,

    clearview prune archive --clearings clearings.csv --listed-through 2024-07-31

would have left `jun` in place:

    wait   jun (2024-06-20, 500.0 MB)
             may be needed for a clearing after 2024-07-31: r7c22-23

A scene *may be needed* for a cell if a clearing there, on any day that's still possible, would have
it as its last view before, view on the day or first view after. That goes for a range's days too. A
complete scene that isn't kept, and may be needed, *waits*. Kept and held scenes get those lines as
well, but the scenes to keep are chosen from the seasons and the plain dates alone.

When reports come in, add them to the list, replace each range whose day is now known, and prune
again with the later day:

    echo 'creek,2024-08-05,7,22' >> clearings.csv
    clearview prune archive --clearings clearings.csv --listed-through 2024-12-31

Now `jun` is kept, as the last view before `creek`. A waiting scene that nothing can need any more is
removed. **Give the option every time,** since it isn't remembered, and a prune without it takes the
list to be complete.

## Freeing only some room
A prune removes all that it can, unless `--free` says how much room you need. SIZE is a whole number
followed directly by `B`, `kB`, `MB`, `GB` or `TB`, which go up in thousands, from `1B` to
`1000000TB`. Had the first example had one more scene,

    scene jul 2024-07-10 0010 450000000
    clearview prune archive --clearings clearings.csv --free 400MB

would have removed just that one:

    remove jul (2024-07-10, 450.0 MB)
    spare  jun (2024-06-20, 500.0 MB)

The scenes that can go are removed, cloudiest first, until their sizes add up to SIZE or more. The
cloudiest has the fewest visible cells, and one with missing files counts as having none. Ties go to
the oldest, and then by the bytes of the name. The rest are *spare*: they stay, though they aren't
necessary. Kept, waiting and held scenes are never removed, and their reasons and the gaps are the
same as without the option. So a kept scene's "only view" may also be in a spare one.

If all that can go is less than SIZE, both commands do their work anyway, give the total, as in
`can free only 950.0 MB`, and exit with 1. Leftovers of an interrupted run don't count toward SIZE,
and if a removal fails, no other scene takes its place. **Each run frees SIZE anew,** so after an
interrupted prune, ask only for what you still need.

## How scenes are removed
A prune locks the archive and syncs the kept and waiting scenes to the disk. Just before each
removal, it reads the scene and those that replace it again, apart from their pictures, and checks
that none has changed or is being written. They include the views that are nearest to the possible
days in its place. It then renames the scene to a hidden name and deletes that. If it's interrupted,
run it again. If the deletion fails, the scene is already out of the archive, and the message says
where its remains are.

Last before each rename, it checks that the list of clearings hasn't been changed, replaced or
deleted since it was read. If it has, the prune says `the list of clearings has changed`, removes no
more scenes and exits with 1. Run it again to plan for the new list. A list that isn't a regular
file, such as a pipe that joins two lists, is read once and isn't checked.

A change in the moment between those checks and the rename, which includes a sync of the scene's
folder, isn't noticed. So run downloads and edits of the list under the same lock:
`flock --shared ARCHIVE COMMAND`. On NFS, that lock may cover only one machine.

A piped list would miss an edit that's made while a prune waits for the lock. So a prune whose list
isn't a regular file never waits: if the archive is locked, it says `the archive is locked`, and
refuses the run. `plan`, and a prune with a regular file, wait for as long as it takes. They say so
once, on standard error: `clearview: waiting for the lock on ARCHIVE`.

## Limits
- A picture without a checksum is never read, and is trusted by its size. So an abandoned download
  that reserved its space counts, and can replace a real scene.
- A clearing that's added after a prune is sure of its views only if its day is after that prune's
  `--listed-through`, or in a range that was listed for its cell. Any other gets the nearest views
  that are left.
- A list that was already cut short, at the end of a line or inside its last value, can't be told from
  a whole one. The clearings that it lacks can lose their views.
- If the header has an extra column and no line break, a clearing that's appended to it becomes more
  column names, and is lost.
- Linux tells whether a list is open for writing only for your own files on a local disk, or to root,
  and only while the file has a name that you can reach. Otherwise the run goes on. Nor is an export
  noticed if it has the file closed just then, as between two `>>`, if it has died, or if it feeds a
  pipe. One that opens the list after it was read stops a prune only once it writes.
- A prune can't tell that a pipe's text is out of date. An edit is missed if it ends after the pipe was
  filled and before the prune asks for the lock, or if it doesn't take the lock. A copy of the list,
  such as two lists joined in a file, misses edits too, and being a regular file it does wait. So does
  `/dev/stdin < FILE`, which keeps the old text if an edit replaces FILE, as `sed -i` does. The safest
  is to give the list's own name.
- A link doesn't protect what it leads to. If a held scene's picture is a link into a scene that's
  removed, as after `rdfind -makesymlinks`, that picture goes with it. So does a list of clearings
  that's kept in one.
- `--free` counts the scenes' sizes as they're printed, so the disk gains less if their files are
  sparse or have other hard links.
- A file that can't be deleted leaves remains. That's so of an append-only file, another user's file
  in a sticky folder, or a file that's a mount point. The scene is taken out of the archive whole,
  and each prune reports what's left of it.

## What's proved, and what's tested
### Proved
Reading the inputs:
- A scene's name, date and visible cells are those of its folder and the `scene.json` in it, and
  its season is the latest that has begun by that date.
- A scene is complete just when its folder's listing has each of its files, as a regular file of
  the right size that isn't empty, and each file with a checksum was read and gave that SHA-256. A
  complete scene has a file besides its `scene.json`.
- A picture's SHA-256 is worked out only if it has a checksum and nothing else wrong with it, and
  never during the removals.
- Each folder in the archive's listing that isn't hidden is a scene or is recorded as skipped. No
  name counts as two scenes. A scene is never taken for a *leftover*, which is what an unfinished
  removal leaves, in a folder called `.clearview-removing-NUMBER`.
- No value in a list that's accepted has a line break, in any column or in the header.
- The plan is made for every row that's read from the list, and for no other clearing. A range whose
  ends are equal counts as a plain date.
- A list that's a regular file is used only if Linux was asked about writers before and after it was
  read, and never reported one. That it's asked about the right file is only tested.

The plan, for any scenes, clearings, ranges and `--listed-through`:
- Every cell that a complete scene shows in a season is shown in that season by one that's kept.
- The last clear views before a clearing, the first ones after it and any from its own day are kept.
- For a clearing on any day after `--listed-through`, or in one of its cell's ranges, each of those
  views is kept or waits.
- Only complete scenes count toward any of those.
- Every scene that's kept is the only kept one to show some cell in its season, or is one of a
  dated clearing's views. Every other complete scene waits if it may be needed. If not, it's removed,
  or with `--free` it may be spare.
- A scene with missing files is held just when it would be needed in that way, or may be needed, if
  it alone were repaired.
- The reasons that a scene is kept, waits or is held are exactly the cells and clearings that need it,
  or may. "Only view" means that no other kept scene has one, though a waiting or spare scene may.
  (`--listed-through 9999-12-31` is treated as if there were a later day.)
- Each scene that's removed has *stand-ins*, which are kept or waiting scenes that replace it. The
  kept ones show all of its cells in its season. For each dated clearing on those cells, one of them
  has a view between it and the clearing. For a clearing whose day isn't known, the stand-ins include
  the views that may be needed in its place.

With `--free`, given each scene's size and number of visible cells, which are only tested:
- The plan differs only in that some of its removals become spare, and the rest are put in order.
- That order is cloudiest first, then oldest, then by the bytes of the name, and no spare scene comes
  before one that's removed.
- The plan removes no scene after the one that reaches SIZE. If its removals come to less, no scene
  is spare.

Removing:
- Only `prune` changes the archive. It locks it before reading the scenes, and carries out only the
  plan that it has printed, for the archive, clearings and options on its command line.
- A prune waits for the lock only after finding that its list is a regular file.
- The kept and waiting scenes are synced before anything is renamed or deleted.
- Only a scene that the plan removes is taken out, and only after it and its stand-ins were read
  again and found unchanged. So it never has the last view of a cell in its season.
- Between that check and taking the scene out, the list of clearings is opened again and found
  unchanged, if it's a regular file. Once it's found changed, no more scenes are taken out, and that's
  recorded once.
- Files are deleted only from a leftover, or from a folder that has been durably renamed to a
  leftover's name.
- Each scene that the plan removes is either deleted or recorded as a failure, unless the list was
  found changed, or the run failed before it removed anything.

### Where the proofs stop
- They're about what the system's calls returned, and take a sync or a rename at its word. They
  don't cover a change after the last check.
- "Unchanged" means the same names, sizes, times and inodes, and a `scene.json` that gives the same
  date, cells and completeness. A picture that's rewritten after it was first read, with its size
  and time put back, isn't noticed.
- For the list, "unchanged" means the same inode, size, modification time and change time.
- They begin at the options as parsed, and at the rows that the library's CSV reader returns.
- They end at the plan's verdicts and reasons. The text is proved to be made from that same plan,
  but not to say the right thing.
- They don't say that a run finishes, or that it reads or removes anything: a program that skipped
  every folder, or reported every removal as failed, would pass them.

### Only tested
- That a sound archive is read and pruned, and that the printed verdicts, reasons, gaps and sizes
  are right. Whole runs are compared with a plain model, on generated archives, clearings,
  ranges, seasons, days for `--listed-through` and sizes for `--free`.
- That `plan` prints the same plan as `prune` does.
- That SIZE is read rightly, and that a prune takes scenes out in the plan's order.
- That ranges and `--listed-through` don't change which scenes are kept, and that a range's length
  doesn't slow the plan.
- That a range's text is read rightly, and that a bad range or date is refused.
- That a leading `./` makes no difference, and that a file which is named twice is refused.
- That a folder's listing goes all the way down, which folders are skipped and why, and that
  leftovers are found.
- The checks for links, mount points, write protection, immutable files and files that are being
  written. Mount points are tested only on a simulated disk, and immutable files only as root.
- That a picture is read only for its checksum, at most once, and in memory that doesn't grow with
  its size.
- That the list's text is compared too until the first scene has gone, in case it was edited within
  a tick of the disk's clock of being saved. After that, only its metadata can show a change.
- That small scenes are favored. The choice isn't always the smallest possible. In 300 random
  seasons of 11 scenes it was 1.5% larger on average, and 80% larger at worst.
- That a scene is whole or gone after a kill, a power cut or a failing disk.
- That the lock is held to the end, so that two runs can't interfere.
- Messages and exit codes, and that an option which is given twice is refused.

The form of a `scene.json`, its paths included, and of `--seasons` is checked as it's read. An index
or a sum that isn't proved to be in range is checked as the program runs, and stops it with exit
code 101.

Planning 60,000 scenes of 32 by 32 cells takes about 13 s and 750 MB of memory. With
`--listed-through`, or a range on every cell, it takes up to twice as long, and 1.2 GB. `--free` adds
nothing to speak of. Checksums are checked at about 1 GB a second, if the disk keeps up.
