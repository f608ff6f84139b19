# Reviews

## 2027-01-08, at 96417b7
**No bug found.** All of this was tried on the built program:
- 2,500 random archives, with ties, damaged scenes, ranges, other seasons and `--listed-through`. Each
  was pruned with `--free` at or a byte from a boundary, and then in full. A separate script checked
  which scenes went, each season's cells and each possible clearing's views.
- README.md's examples, odd and empty options, malformed CSV and JSON, odd names, links, pipes, a
  scene inside another, a checksummed file of over 4 GiB, and the plan piped into a prune.
- A kill and an I/O error at each file call of a prune, three prunes at once, a busy writer, and
  scenes, the list or the archive replaced during a prune.
- Size: 20,000 scenes in one season plan in 2 s, and a million clearings on 3,000 scenes in 61 s.
  Pruning 3,000 scenes took 16 s when one 1000 by 1000 grid replaced them all, and 22 s with 100 to
  a day and `--listed-through`. A scene with folders 1,500 deep was stopped after 20 s.

Not tried: mount points, NFS, a real power cut, or any user but root.

### Gaps for the owner to decide
Worst first. The archive has `may` (2024-05-20, `1111`, the smallest), `jun` (06-20, `0011`), `jul`
(07-10, `0010`) and `aug` (08-01, `1100`), each at r7c20.

1. **The lock doesn't protect a piped list.** An edit that held `flock --shared archive`, as README.md
   advises, added `k,2024-07-01,7,22` while `prune archive --clearings <(cat c.csv)` waited for the
   lock. The prune used the old list, removed that clearing's views `jun` and `jul`, and exited with 0.
   With `--clearings c.csv`, both stay. README.md says that a pipe isn't checked, but a pipe is also
   its way to join two lists.
2. **Two stray quotes can hide clearings.** Here a lone `"` is used as a ditto mark:

       name,date,row,column,note
       k,2024-08-10,7,22,"
       l,2024-08-10,7,23,"

   That's valid CSV for one clearing with a note of two lines. So `jun`, the last view before `l`, was
   removed with no warning. A single stray quote refuses the run. Should a value that spans lines?
3. **`--free` can remove scenes and free next to nothing.** After `cp -al archive backup`,
   `--free 10MB` said `Removed 2 scenes (10.0 MB)` and exited with 0, and 8 kB was freed.
4. **Repeating an interrupted `--free` removes more than was asked for.** `--free 500B` was killed
   after it took out `jul` (532 B). "Run it again", as README.md says under "How scenes are removed",
   deleted `jul`'s remains and `jun` too. The section before that one does warn of it.
5. **"Only view" overlooks waiting scenes.** With just `may` and `jun`, both `1111`, and
   `--listed-through 2024-06-30`, `may` is kept as the `only view` of cells that `jun`, which waits,
   shows too. Rule 10 of NOTES.md requires that, but rule 6, as worded, rules it out. No view is lost.
6. **The shortfall is rounded.** With 999.99 MB to remove, `--free 1GB` says `can free only 1.0 GB`.

The limits that the owner has already accepted are as README.md gives them. Views were lost, with exit
code 0, to a reserved but unwritten picture with no checksum, a list cut inside its last value, and a
picture rewritten during a prune with its size and time put back. A link was left dangling when its
scene went, and an append-only file left remains.
