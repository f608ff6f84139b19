# Reviews

## 2027-01-08, at 96417b7
**No bug found.** All of this was tried on the built program:
- 2,500 random archives, with ties, damaged scenes, ranges, other seasons and `--listed-through`. Each
  was pruned with `--free` at or a byte from a boundary, and then in full. A separate script checked
  which scenes went, each season's cells and each possible clearing's views.
- README.md's examples, odd and empty options, malformed CSV and JSON, odd names, links, pipes, a
  scene inside another, a checksummed file of over 4 GiB, and the plan piped into a prune.
- A kill and an I/O error at each file call of a prune, three prunes at once, a busy writer, and
  scenes, the list or the archive replaced during a prune.
- Size: 20,000 scenes in one season plan in 2 s, and a million clearings on 3,000 scenes in 61 s.
  Pruning 3,000 scenes took 16 s when one 1000 by 1000 grid replaced them all, and 22 s with 100 to
  a day and `--listed-through`. A scene with folders 1,500 deep was stopped after 20 s.

Not tried: mount points, NFS, a real power cut, or any user but root.

### Gaps for the owner to decide
Worst first. The archive has `may` (2024-05-20, `1111`, the smallest), `jun` (06-20, `0011`), `jul`
(07-10, `0010`) and `aug` (08-01, `1100`), each at r7c20.

1. **The lock doesn't protect a piped list.** An edit that held `flock --shared archive`, as README.md
   advises, added `k,2024-07-01,7,22` while `prune archive --clearings <(cat c.csv)` waited for the
   lock. The prune used the old list, removed that clearing's views `jun` and `jul`, and exited with 0.
   With `--clearings c.csv`, both stay. README.md says that a pipe isn't checked, but a pipe is also
   its way to join two lists.
2. **Two stray quotes can hide clearings.** Here a lone `"` is used as a ditto mark:

       name,date,row,column,note
       k,2024-08-10,7,22,"
       l,2024-08-10,7,23,"

   That's valid CSV for one clearing with a note of two lines. So `jun`, the last view before `l`, was
   removed with no warning. A single stray quote refuses the run. Should a value that spans lines?
3. **`--free` can remove scenes and free next to nothing.** After `cp -al archive backup`,
   `--free 10MB` said `Removed 2 scenes (10.0 MB)` and exited with 0, and 8 kB was freed.
4. **Repeating an interrupted `--free` removes more than was asked for.** `--free 500B` was killed
   after it took out `jul` (532 B). "Run it again", as README.md says under "How scenes are removed",
   deleted `jul`'s remains and `jun` too. The section before that one does warn of it.
5. **"Only view" overlooks waiting scenes.** With just `may` and `jun`, both `1111`, and
   `--listed-through 2024-06-30`, `may` is kept as the `only view` of cells that `jun`, which waits,
   shows too. Rule 10 of NOTES.md requires that, but rule 6, as worded, rules it out. No view is lost.
6. **The shortfall is rounded.** With 999.99 MB to remove, `--free 1GB` says `can free only 1.0 GB`.

The limits that the owner has already accepted are as README.md gives them. Views were lost, with exit
code 0, to a reserved but unwritten picture with no checksum, a list cut inside its last value, and a
picture rewritten during a prune with its size and time put back. A link was left dangling when its
scene went, and an append-only file left remains.

## 2027-01-08, at 72c74f8
**No bug found.** This review looked where the one above didn't:
- 1,000 random archives, each pruned five times while scenes arrived, bad checksums were repaired,
  ranges got their days and `--listed-through` moved on, about half the time with `--free`. A separate
  script compared the views that were left with those of an archive that was never pruned. It also
  checked each printed reason and gap, that `plan` prints what `prune` does, and that repeating a full
  prune removes nothing. This ran on both `stet build`'s program and the release.
- Pictures that are mapped for writing, under a file lease or hard-linked between scenes, a
  `scene.json` that's a link or repeats a key, and the archive named by `.`, `..` or a link.
- Four signals at four stages of a prune, a closed or full output, as few as six open files, and
  injected errors for system calls that an old kernel or a network disk lacks.
- Long waits: 11 minutes for the lock, 11 for a piped list, and a sync of 400 s.
- Size: 40,000 scattered scenes plan in 15 s, 15,625 small ones under twelve mosaics in 20 s, and
  100,000 ranges in 16 s. Pruning 180 scenes of 5,000 files each with `--listed-through` took 175 s,
  where `rm -r` of them all took 89 s.

Still not tried: mount points, NFS, a real power cut, a disk that's really full, or any user but root.

### More gaps for the owner to decide
Worst first, and numbered on from those above. All were seen in the release. Unless it says otherwise,
the archive has `may` (2024-05-20, `1111`, the smallest), `jun` (06-20, `0011`) and `aug` (08-01,
`1100`), each at r7c20. `k` is the clearing `k,2024-07-01,7,22`, whose last view before is `jun`.
Gaps 7 to 11 lose views with exit code 0.

7. **A list that's still being written is trusted.** An export had written the header to `c.csv`, and
   still had it open. A prune removed `jun`, and the export wrote `k` two seconds later. README.md
   says that a list which is cut short can't be told from a whole one, and advises the lock. But a
   picture that's open for writing is noticed. Should such a list refuse the run?
8. **A header with no line break swallows the first clearing.** After

       printf 'name,date,row,column,note' > c.csv
       echo k,2024-07-01,7,22,seen >> c.csv

   the list is a valid header of nine columns, with no clearings. `jun` was removed with no warning.
   The plan never says how many clearings it read, which would show this and gap 2.
9. **`--seasons` isn't remembered.** `--seasons 5,8,11` kept `aug` as the only view of its cells in its
   season, and the next prune, without the option, removed it. README.md's "Give the option every
   time" is said only of `--listed-through`.
10. **`--listed-through` may be in the future.** With `may`, `jun` and `jul` (07-20), all `1111`,
    `2024-06-30` lets `jun` wait. Mistyped as `2042-06-30`, it removed `jun`, though no list can be
    complete to that day yet. NOTES.md allows it.
11. **A clearing that no scene shows doesn't stop a prune.** With `k`'s row and column swapped, as when
    two lists with different column orders are joined, the prune printed two `gap` lines and removed
    `jun`.
12. **The message for a locked archive gives bad advice.** While a command held `flock --shared`, as
    README.md advises for downloads, a prune said `waiting for the lock on archive: end the run that
    has it`, and went on about WASI and removing a `.saving~` file. It only had to wait, and did.
13. **A full disk may stop a prune from freeing any room.** With "no space" injected into each rename,
    every removal failed with `the disk is full`, and the exit code was 1. Linux may refuse a rename
    in that way if the archive's folder has to grow. README.md doesn't say what to do then.
14. **A cloudier scene can be kept over a clearer one of the same size.** Scenes `a` to `g` have one
    date and size, and the grids `11101010`, `10101100`, `10111100`, `00111000`, `01110011`,
    `01110010` and `01111110`. `b` is kept and `c` is removed, though `c` shows all that `b` does and
    one cell more. No cell loses its season's view, and a search of 24,000 such sets found it 4 times.
