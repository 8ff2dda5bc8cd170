// Matches up equal items in about linear time. It goes by how many there are and not by their size,
// so it's only a guess at the best alignment.

import diff
import ../corridor { are_anchors }
import ../scan { Id }

// Returns the positions of the items that a quick diff finds in both lists. Among many changes,
// that diff relies on what occurs only once. In repetitive text no single item does, and in heavily
// edited text no run of them survives, so both are tried.
pub fn equal_items(before: [Id], after: [Id]) -> List<(Size, Size)> {
  claim are_anchors(result, before.size, after.size)

  by_item = same_positions(diff.items(before, after), before.size, after.size)
  run_changes = diff.items(runs_of_three(before), runs_of_three(after))
  by_run = same_positions(run_changes, before.size, after.size)

  // An edit breaks three runs, so there are always fewer of them, but they seldom match by chance.
  if 2 * by_run.size > by_item.size { by_run } else { by_item }
}

// Returns both positions of each item that the diff left as it was. `diff.items` has no claims, so
// what's needed of its answer is checked here.
fn same_positions(changes: [diff.ItemChange], rows: Size, columns: Size) -> List<(Size, Size)> {
  claim are_anchors(result, rows, columns)

  var anchors = List<(Size, Size)>()
  for change in changes {
    :same(i, j) = change else continue
    (last_i, last_j) = anchors.last() else (0, 0)
    if not (last_i <= i < rows and last_j <= j < columns) {
      panic("diff.items gives positions in its lists, in order")
    }

    anchors.push((i, j))
  }

  anchors
}

fn runs_of_three(ids: [Id]) -> List<(Id, Id, Id)> {
  List.filled_by(max(0, ids.size - 2), at => (ids[at], ids[at + 1], ids[at + 2]))
}
