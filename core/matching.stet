// Matches the words of two lines, or the characters of two words, one to one and in order.
//
// `gain_of(i, j)` is the worth of matching `before[i]` with `after[j]`, or 0 if they can't be
// matched. An item must be worth at least as much with its equal as with any other.

import ./align { Offer, Step }
import ./corridor { Corridor, Reach }
import ./scan { Id }

// How many items are equal at the start of both lists, and how many more at the end. A best
// matching always exists that has these, so only the middle has to be searched.
data Ends { head: Size, tail: Size }

// The pairs are of positions in two lists of these sizes, and each is past the last in both.
pub spec fn are_in_order(pairs: [(Size, Size)], rows: Int, columns: Int) -> Bool {
  (every pair in pairs { pair.0 < rows and pair.1 < columns }) and every at in 1..pairs.size {
    pairs[at - 1].0 < pairs[at].0 and pairs[at - 1].1 < pairs[at].1
  }
}

// The gain for each old item with each new one, as claims see them.
pub type Gains = List<List<Int>>

pub spec fn gain_in(gains: Gains, i: Int, j: Int) -> Int {
  if 0 <= i < gains.size and 0 <= j < gains[i].size { gains[i][j] } else { 0 }
}

// Equal items have equal gains.
pub spec fn go_by_ids(gains: Gains, before: [Id], after: [Id]) -> Bool {
  opaque
  every i, old_id in before {
    every j, new_id in after {
      every k, other_old in before {
        every l, other_new in after {
          if old_id == other_old and new_id == other_new {
            gain_in(gains, i, j) == gain_in(gains, k, l)
          }
        }
      }
    }
  }
}

// Returns the positions of the matched items, in order.
pub fn best_pairs(
  before: [Id],
  after: [Id],
  reach: Reach,
  gain_of: pure fn(Size, Size) -> Int,
) -> List<(Size, Size)> {
  spec gains =
    range_list(0, before.size).map(i => range_list(0, after.size).map(j => gain_of(i, j)))

  proved require go_by_ids(gains, before, after)
  claim are_in_order(result, before.size, after.size)
  claim every pair in result {
    before[pair.0] == after[pair.1] or gain_in(gains, pair.0, pair.1) > 0
  }

  Ends { head, tail } = equal_ends(before, after)
  middle = corridor_of(before[head..before.size - tail], after[head..after.size - tail], reach)
  steps = align.best_steps(middle, :single, (row, column) => {
    offer_of(gain_of(head + row, head + column))
  })

  prove every step in steps {
    gain_in(gains, head + step.row, head + step.column) == step.offer.gain
  }

  var pairs = pairs_of(steps, head, tail, before.size, after.size)
  prove every pair in pairs {
    before[pair.0] == after[pair.1] or gain_in(gains, pair.0, pair.1) > 0
  }

  spec unattached = pairs
  attach_strays(edit pairs, before, after)
  proof keeps_gains(unattached, pairs, gains, before, after)
  pairs
}

// Returns the total gain of `best_pairs`, with less work.
pub fn best_total(
  before: [Id],
  after: [Id],
  reach: Reach,
  gain_of: pure fn(Size, Size) -> Int,
) -> Int {
  Ends { head, tail } = equal_ends(before, after)
  middle = corridor_of(before[head..before.size - tail], after[head..after.size - tail], reach)
  var total =
    align.best_total(middle, :single, (row, column) => offer_of(gain_of(head + row, head + column)))
  for at in 0..head { total += gain_of(at, at) }
  for back in 1..=tail { total += gain_of(before.size - back, after.size - back) }
  total
}

// Lists the equal items at the start, the steps through the middle, and the equal items at the end.
fn pairs_of(
  steps: [Step],
  head: Size,
  tail: Size,
  rows: Size,
  columns: Size,
) -> List<(Size, Size)> {
  proved require head + tail <= min(rows, columns)
  proved require every step in steps {
    head + step.row + tail < rows and head + step.column + tail < columns
  }

  proved require every at in 1..steps.size {
    steps[at - 1].row < steps[at].row and steps[at - 1].column < steps[at].column
  }

  claim result.size == head + steps.size + tail, are_in_order(result, rows, columns)
  claim every at, pair in result {
    if at < head {
      pair.0 == at and pair.1 == at
    } else if at < head + steps.size {
      pair.0 == head + steps[at - head].row and pair.1 == head + steps[at - head].column
    } else {
      pair.0 == rows - result.size + at and pair.1 == columns - result.size + at
    }
  }

  var pairs = List<(Size, Size)>()
  for at in 0..head { pairs.push((at, at)) }
  for step in steps { pairs.push((head + step.row, head + step.column)) }
  for at in 0..tail { pairs.push((rows - tail + at, columns - tail + at)) }
  pairs
}

spec fn have_same_items(
  pairs: [(Size, Size)],
  others: [(Size, Size)],
  before: [Id],
  after: [Id],
) -> Bool {
  pairs.size == others.size and every at, pair in pairs {
    before.get(pair.0) == before.get(others[at].0) and after.get(pair.1) == after.get(others[at].1)
  }
}

proof fn keeps_gains(
  pairs: [(Size, Size)],
  moved: [(Size, Size)],
  gains: Gains,
  before: [Id],
  after: [Id],
) {
  require go_by_ids(gains, before, after), have_same_items(moved, pairs, before, after)
  require are_in_order(pairs, before.size, after.size), are_in_order(moved, before.size, after.size)
  claim every at, pair in moved {
    gain_in(gains, pair.0, pair.1) == gain_in(gains, pairs[at].0, pairs[at].1)
  }

  unfold go_by_ids(gains, before, after)
}

// In a tie the earliest item is matched, which can leave a bracket alone in the middle of a change.
// This moves such a pair up against the next one, if the same items are there.
fn attach_strays(edit pairs: [(Size, Size)], before: [Id], after: [Id]) {
  proved require are_in_order(pairs, before.size, after.size)
  claim are_in_order(pairs, before.size, after.size),
    have_same_items(pairs, old pairs, before, after)

  for at in reverse 1..pairs.size {
    invariant are_in_order(pairs, before.size, after.size),
      have_same_items(pairs, old pairs, before, after)

    (i, j) = pairs[at - 1]
    is_attached = if at == 1 { (i, j) == (0, 0) } else { (i - 1, j - 1) == pairs[at - 2] }
    (later_i, later_j) = (pairs[at].0 - 1, pairs[at].1 - 1)
    if not is_attached and before[later_i] == before[i] and after[later_j] == after[j] {
      pairs[at - 1] = (later_i, later_j)
    }
  }
}

fn equal_ends(before: [Id], after: [Id]) -> Ends {
  claim result.head + result.tail <= min(before.size, after.size)
  claim every at in 0..result.head { before[at] == after[at] }
  claim every at in before.size - result.tail..before.size {
    before[at] == after[at + after.size - before.size]
  }

  shorter = min(before.size, after.size)
  var head = 0, tail = 0
  while head < shorter and before[head] == after[head] { head += 1 }
  while head + tail < shorter and before[before.size - 1 - tail] == after[after.size - 1 - tail] {
    tail += 1
  }

  Ends { head, tail }
}

fn corridor_of(before: [Id], after: [Id], reach: Reach) -> Corridor {
  Corridor(before.size, after.size, reach, () => corridor.equal_items(before, after))
}

fn offer_of(gain: Int) -> Offer? {
  if gain > 0 { Offer { gain } } else { none }
}
