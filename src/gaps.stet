// Finds the views that the clearings should have, and that the archive lacks.
import ./brackets { Clearing, Side }
import ./scenes { Cell, Scene }
import ./waiting { Days, Outlook, Range }

// A side of a clearing's day, or of a range's days, from which its cell has no clear view.
pub data Gap { name: Text, days: Days, cell: Cell, side: Side }

// `views` are the cell's clear views, oldest first. The nearest ones on each side are enough.
fn gaps_around(name: Str, days: Days, cell: Cell, scenes: [Scene], views: [Size]) -> List<Gap> {
  var gaps = List<Gap>()
  if not (views.first() is some(oldest) and scenes[oldest].date < days.first) {
    gaps.push(Gap { name, days, cell, side: :before })
  }

  if not (views.last() is some(newest) and scenes[newest].date > days.last) {
    gaps.push(Gap { name, days, cell, side: :after })
  }

  gaps
}

// Returns the gaps in the order in which they're printed. The dated clearings' come first, as they
// were listed, and then the ranges', by name and by their days.
pub fn find(
  scenes: [Scene],
  clearings: [Clearing],
  bracketing: [List<Size>],
  ranges: [Range],
  outlook: Outlook,
) -> List<Gap> {
  var gaps = List<Gap>(), of_ranges = List<Gap>()
  for at, clearing in clearings {
    day = Days { first: clearing.date, last: clearing.date }
    gaps.append(gaps_around(clearing.name, day, clearing.cell, scenes, bracketing[at]))
  }

  for range in ranges {
    views = outlook.views_of(range.cell)
    of_ranges.append(gaps_around(range.name, range.days, range.cell, scenes, views))
  }

  of_ranges.sort_by(gap => (gap.name[..], gap.days.first, gap.days.last, gap.side is :after))
  gaps.append(of_ranges)
  gaps
}
