// Chooses which pairs of items an alignment looks at. Trying every pair takes quadratic time, so
// when both sequences are long, it keeps near the path that a quick diff takes through them.

import diff
import ./scan { Id }

// How many items to either side of that path are tried.
pub type Reach = Size where it >= 1

// The columns that are tried in one row, from `start` up to but not including `end`.
pub data Window { start: Size, end: Size }

// Has a window for each row. Neither end of a window is to the left of the one above.
pub type Corridor { pub readonly windows: List<Window>, pub readonly columns: Size }

// `find_anchors` returns rows and columns that probably match, in order. It isn't called if either
// side is within `reach`, since every pair is tried then.
pub fn Corridor.new(
  rows: Size,
  columns: Size,
  reach: Reach,
  find_anchors: fn() -> List<(Size, Size)>,
) -> Corridor {
  if rows <= reach or columns <= reach {
    return Corridor { windows: List.filled(rows, Window { start: 0, end: columns }), columns }
  }

  // A window reaches sideways from the path, and also as far as the path goes in the nearby rows.
  // That covers all of a long insertion, whose exact place the anchors can't be trusted with.
  path = path_through(find_anchors(), rows, columns)
  windows = List.filled_by(rows, row => {
    above = if row < reach { 0 } else { path[row - reach] }
    below = if row + reach >= rows { columns } else { path[row + reach] + 1 }
    Window {
      start: max(0, min(above, path[row] - reach)),
      end: min(columns, max(below, path[row] + reach + 1)),
    }
  })

  Corridor { windows, columns }
}

// Returns the positions of the items that a quick diff finds in both lists. Among many changes,
// that diff relies on what occurs only once. In repetitive text no single item does, and in heavily
// edited text no run of them survives, so both are tried.
pub fn equal_items(before: [Id], after: [Id]) -> List<(Size, Size)> {
  by_item = unchanged(diff.items(before, after))
  by_run = unchanged(diff.items(runs_of_three(before), runs_of_three(after)))

  // An edit breaks three runs, so there are always fewer of them, but they seldom match by chance.
  if 2 * by_run.size > by_item.size { by_run } else { by_item }
}

fn unchanged(changes: [diff.ItemChange]) -> List<(Size, Size)> {
  changes.filter_map(change => if change is :same(i, j) { (i, j) } else { none })
}

fn runs_of_three(ids: [Id]) -> List<(Id, Id, Id)> {
  List.filled_by(max(0, ids.size - 2), at => (ids[at], ids[at + 1], ids[at + 2]))
}

// Returns a column for each row, on straight lines from corner to corner by way of the anchors.
fn path_through(anchors: [(Size, Size)], rows: Size, columns: Size) -> List<Int> {
  var path = List<Int>(), last_row = 0, last_column = 0
  for (row, column) in anchors + [(rows, columns)] {
    for between in path.size..row {
      path.push(last_column + (column - last_column) * (between - last_row) / (row - last_row))
    }

    (last_row, last_column) = (row, column)
  }

  path
}
