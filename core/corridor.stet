// Chooses which pairs of items an alignment looks at. Trying every pair takes quadratic time, so
// when both sequences are long, it keeps near a path through them that its caller has guessed.

// How many items to either side of that path are tried.
pub type Reach = Size where it >= 1

// The columns that are tried in one row, from `start` up to but not including `end`.
pub data Window { start: Size, end: Size }

// Has a window for each row.
pub type Corridor { pub readonly windows: List<Window>, pub readonly columns: Size }
  claim @columns <= Size.max_items()
  claim every window in @windows { window.start <= window.end <= @columns }
  // Neither end of a window is to the left of one above.
  claim every lower in 0..@windows.size {
    every upper in 0..lower {
      @windows[upper].start <= @windows[lower].start and @windows[upper].end <= @windows[lower].end
    }
  }

pub spec fn Corridor.has(self, row: Int, column: Int) -> Bool {
  0 <= row < @windows.size and @windows[row].start <= column < @windows[row].end
}

pub spec fn Corridor.is_full(self) -> Bool {
  every window in @windows { window.start == 0 and window.end == @columns }
}

pub spec fn Corridor.has_last_of_each_row(self, anchors: [(Size, Size)]) -> Bool {
  every at, anchor in anchors {
    anchors.get(at + 1)?.0 == anchor.0 or @has(anchor.0, anchor.1)
  }
}

// The anchors are inside the table, and none is above or to the left of an earlier one.
pub spec fn are_anchors(anchors: [(Size, Size)], rows: Int, columns: Int) -> Bool {
  (every anchor in anchors { anchor.0 < rows and anchor.1 < columns })
    and every at in 1..anchors.size {
      anchors[at - 1].0 <= anchors[at].0 and anchors[at - 1].1 <= anchors[at].1
    }
}

// `find_anchors` returns rows and columns that probably match, in order. It isn't called if either
// side is within `reach`, since every pair is tried then.
pub fn Corridor.new(
  rows: Size,
  columns: Size,
  reach: Reach,
  find_anchors: pure fn() -> List<(Size, Size)>,
) -> Corridor {
  proved require rows <= Size.max_items(), columns <= Size.max_items()
  proved require if find_anchors() returns anchors { are_anchors(anchors, rows, columns) }
  claim result.windows.size == rows, result.columns == columns
  claim if rows <= reach or columns <= reach { result.is_full() }
  claim if find_anchors() returns anchors { result.has_last_of_each_row(anchors) }

  if rows <= reach or columns <= reach { return Corridor.full(rows, columns) }

  // A window reaches sideways from the path, and also as far as the path goes in the nearby rows.
  // That covers all of a long insertion, whose exact place the anchors can't be trusted with.
  path = path_through(find_anchors(), rows, columns)
  windows = List.filled_by(rows, row => {
    above = if row < reach { 0 } else { path[row - reach] }
    below = if row + reach >= rows { columns } else { path[row + reach] + 1 }
    Window {
      start: max(0, min(above, path[row] - reach)),
      end: min(columns, max(below, path[row] + reach + 1)),
    }
  })

  Corridor { windows, columns }
}

pub fn Corridor.full(rows: Size, columns: Size) -> Corridor {
  proved require rows <= Size.max_items(), columns <= Size.max_items()
  claim result.windows.size == rows, result.columns == columns, result.is_full()

  Corridor { windows: List.filled(rows, Window { start: 0, end: columns }), columns }
}

pub fn Corridor.tries(self, row: Size, column: Size) -> Bool {
  proved require row < @windows.size

  @windows[row].start <= column < @windows[row].end
}

pub fn Corridor.tries_all(self) -> Bool {
  @windows.all(window => window.start == 0 and window.end == @columns)
}

// Returns a column for each row, on straight lines from corner to corner by way of the anchors.
fn path_through(anchors: [(Size, Size)], rows: Size, columns: Size) -> List<Int> {
  proved require are_anchors(anchors, rows, columns)
  claim result.size == rows, rises_to(result, columns)
  claim every at, anchor in anchors {
    anchors.get(at + 1)?.0 == anchor.0 or result[anchor.0] == anchor.1
  }

  var path = List<Int>(), last_row = 0, last_column = 0
  for at in 0..anchors.size + 1 {
    invariant (last_row, last_column)
      == if at == 0 { (0, 0) } else { anchors.get(at - 1) else (rows, columns) }
    invariant path.size == last_row, rises_to(path, last_column)
    invariant every done in 0..at - 1 {
      anchors.get(done + 1)?.0 == anchors[done].0 or path.get(anchors[done].0) == anchors[done].1
    }

    (row, column) = anchors.get(at) else (rows, columns)
    for between in last_row..row {
      path.push(last_column + part_way(column - last_column, between - last_row, row - last_row))
    }

    (last_row, last_column) = (row, column)
  }

  path
}

// The product is worked out in 128 bits, so that it can't overflow.
fn part_way(distance: Size, done: Size, whole: Size) -> Size {
  require done < whole
  claim result == share_of(distance, done, whole), result <= distance

  Int(i128(distance) * i128(done) / i128(whole))
}

spec fn share_of(distance: Int, done: Int, whole: Int) -> Int {
  if whole == 0 { 0 } else { distance * done / whole }
}

spec fn rises_to(path: [Int], most: Int) -> Bool {
  (every column in path { 0 <= column <= most }) and every lower in 0..path.size {
    every upper in 0..lower { path[upper] <= path[lower] }
  }
}
