type Small = Int where 0 <= it <= 30
type Narrow = Int where 1 <= it <= 4

fn ranges(corridor: Corridor) -> List<(Int, Int)> {
  corridor.windows.map(window => (window.start, window.end))
}

test "every pair is tried if either side is within reach" {
  expect ranges(Corridor(2, 900, 2, () => panic("not needed"))) == [(0, 900), (0, 900)]
  expect ranges(Corridor(3, 2, 2, () => panic("not needed"))) == [(0, 2), (0, 2), (0, 2)]
}

test "with no anchors, it follows the diagonal" {
  expect ranges(Corridor(5, 5, 1, () => [])) == [(0, 2), (0, 3), (1, 4), (2, 5), (3, 5)]
}

test "it follows the anchors across an insertion" {
  corridor = Corridor(5, 50, 1, () => [(1, 1), (2, 47)])
  expect ranges(corridor) == [(0, 2), (0, 48), (1, 49), (47, 50), (48, 50)]
}

test "it has every anchor, only moves right, and is of linear size" (
  points: List<(Small, Small)>,
  reach: Narrow,
) {
  rows = points.map(point => point.0).sorted()
  columns = points.map(point => point.1).sorted()
  anchors: List<(Size, Size)> =
    List.filled_by(points.size, at => (Size(rows[at]), Size(columns[at])))
  windows = Corridor(31, 31, reach, () => anchors).windows
  for (row, column) in anchors { expect windows[row].start <= column < windows[row].end }
  expect windows.map(window => window.start).is_sorted()
  expect windows.map(window => window.end).is_sorted()
  expect windows.sum(window => window.end - window.start) <= (2 * reach + 1) * (31 + 31)
}
