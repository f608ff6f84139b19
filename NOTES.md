# Notes

## Open questions
SPEC.md leaves these open. Removal can't be undone, so each answer errs toward keeping a scene.

- **What is a season?** Each year has its own, so a view from 2023 doesn't stand in for 2024. They
  begin in May (dry) and November (wet), unless `--seasons` gives other months.
- **Is a scene with missing files removed?** Only if the survivors show all that it would. If
  repairing it would fill a gap in a season, or make it one of a clearing's views, it's held.
  It still doesn't count as coverage.
- **Which view is "last" when two have the same date?** Dates have no time of day, so all of them
  stay. A view from the day of the clearing may be from before or after it, so it stays too, in
  addition to the views from the days on either side.
- **What about clearings that nobody has listed yet?** Only the listed ones are bracketed. One that's
  added after a prune gets the nearest views that are left, so the list should be current.

## Rules that must always hold
1. A cell that had a clear view in a season still has one afterward.
2. The last clear view before a clearing and the first one after it always stay.
3. A scene with missing files never counts as coverage.
4. A scene is removed whole or not at all, even if the program is killed or the power fails.
5. Nothing is removed but the scenes that the plan names, and asking for the plan changes nothing.
6. Every survivor is necessary, and the cells given as its reason really depend on it.
