# Notes

## Rules that must always hold
1. A cell that had a clear view in a season still has one afterward.
2. The last clear view before a clearing and the first one after it always stay.
3. A scene with missing files never counts as coverage or as a clearing's view. However its path is
   spelled, a listed file is missing unless it's a regular file inside the scene's own folder, has the
   listed size, isn't empty, and matches any checksum that it has.
4. A scene is removed whole or not at all, even if the program is killed or the power fails.
5. Nothing is removed but the scenes that the plan names, and asking for the plan changes nothing.
6. Every survivor that isn't spare is necessary. The cells given as its reason would depend on it if
   the waiting and spare scenes were gone, so one of those may also show a kept scene's "only view".
   A waiting scene is necessary for just the cells that it gives.
7. No scene is removed on a list of clearings that was found open for writing, or in which one line
   was read as part of another. If the list is a regular file, it has also just been found unchanged.
8. A clearing that's later given a day after `--listed-through`, or within its range, has just the
   views that it would have had without the prune.
9. Ranges, `--listed-through` and `--free` never change which scenes are kept. Every scene that can go
   does, except that none is removed after the one that reaches `--free`'s size. `--free` changes no
   other verdict, reason or gap, so it never removes a waiting scene.

## Other rules
### Seasons and clearings
- If a clearing's nearest views have the same date, all of them stay. A view from the day of the
  clearing stays too, in addition to the views from the days on either side.
- A clearing is bracketed cell by cell, however many seasons away the nearest view is.
- A range's lines are sorted by the bytes of its name, then by its first day, and then by its last.
  Ranges that overlap are separate clearings, even with the same name and cell.
- `--listed-through` doesn't shorten a range. Even after `--listed-through 9999-12-31`, each cell's last
  views stay.
- Where a scene can go only because others are nearer to the possible days, its replacements are, for
  each of its cells, the nearest views on its side of those days, with all that tie. A kept scene that
  merely lies in between isn't one.

### A scene's folder
- A listed file whose path goes through a link counts as missing. A path that begins or ends with `/`
  has an empty part.
- `"sha256": {}` is valid. A picture that has several names, by hard links, is read once for each name
  that has a checksum.
- A scene's size is that of all its regular files, listed or not, and all of them go with it. Hard
  links and sparse files count at their full length.
- A folder is skipped if it has no readable and valid scene.json, is a link, is or holds a mount
  point, holds another scene, or has a file open for writing. Linux only reveals the last for the
  user's own files on a local disk, or to root.
- Plain files and hidden names in the archive are ignored, except for leftovers. A leftover that's a
  mount point or can't be opened is skipped.

### The list of clearings
- One bad line, or a missing header, refuses the whole run. A header alone means that there are no
  clearings.
- A lone carriage return in a value counts as a line break. If the list stops being valid CSV in or
  before the row whose value spans lines, it's refused as invalid instead.
- Whether the list is open for writing is asked just before and just after it's read, which is after
  any wait for the lock. It isn't asked again during the removals.
- The list also counts as changed if it's saved again with the same text, is touched, gets new
  permissions or a hard link, or can no longer be reached by its name. If it looks the same but can't
  be read again, that scene stays, and the failure is reported like any other.
- The list is checked for changes only when a scene is about to go. So a prune with none to remove
  doesn't notice a change, and leftovers, which are no longer scenes, are deleted regardless.

### Options
- An option that's given twice refuses the run, so several lists of clearings have to be joined.
- `--free`'s number may begin with zeros. Its unit has to be in the case that README.md gives.
- `can free only` goes by the plan. A removal that fails is reported as a failure, and doesn't cause
  that message or change its total.

### Pruning
- A prune that can't print its plan removes nothing.
- Scenes are taken out in the order of their names. With `--free` the order is by cloudiness, so a
  prune that's cut short has removed the cloudiest.
- A scene with a write-protected folder or an immutable file (`chattr +i`) isn't removed, even by
  root, and that's reported as a failure. A file that's only read-only doesn't protect it.
- Whether a prune may wait for the lock goes by what its list is when it finds the archive locked. A
  link to a regular file waits, and a list that's missing doesn't. A running `plan` also holds
  the lock, so it too refuses a prune with a piped list.
