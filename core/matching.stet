// Matches the tokens of two lines, or the characters of two tokens, one to one and in order.
//
// `gain_of(i, j)` is the worth of matching `before[i]` with `after[j]`, or 0 if they can't be
// matched. An item must be worth at least as much with its equal as with any other.

part proofs/matching

import ./align { Choices, Offer, Offers, Step }
import ./corridor { Corridor, Reach }
import ./guess/quick_diff
import ./limits
import ./scan { Id }

// How many items are equal at the start of both lists, and how many more at the end. A best
// matching always exists that has these, so only the middle has to be searched.
pub data Layout { rows: Size, columns: Size, head: Size, middle: Corridor, tail: Size }
  where head + middle.windows.size + tail == rows, head + middle.columns + tail == columns

// The pairs are of positions in two lists of these sizes, and each is past the last in both.
pub spec fn are_in_order(pairs: [(Size, Size)], rows: Int, columns: Int) -> Bool {
  (every pair in pairs { pair.0 < rows and pair.1 < columns }) and every at in 1..pairs.size {
    pairs[at - 1].0 < pairs[at].0 and pairs[at - 1].1 < pairs[at].1
  }
}

// The gain for each old item with each new one, as claims see them.
pub type Gains = List<List<Int>>

pub spec fn gain_in(gains: Gains, i: Int, j: Int) -> Int {
  if 0 <= i < gains.size and 0 <= j < gains[i].size { gains[i][j] } else { 0 }
}

pub spec fn gains_of(pairs: [(Size, Size)], gains: Gains) -> [Int] {
  pairs.map(pair => gain_in(gains, pair.0, pair.1))
}

// Equal items have equal gains.
pub spec fn go_by_ids(gains: Gains, before: [Id], after: [Id]) -> Bool {
  opaque
  every i, old_id in before {
    every j, new_id in after {
      every k, other_old in before {
        every l, other_new in after {
          if old_id == other_old and new_id == other_new {
            gain_in(gains, i, j) == gain_in(gains, k, l)
          }
        }
      }
    }
  }
}

// What the equal ends and the best way through the middle are worth together.
pub spec fn Layout.best_gain(self, gains: Gains) -> Int {
  opaque
  (old_end, new_end) = (@head + @middle.windows.size, @head + @middle.columns)
  diagonal(gains, 0, 0, @head).sum()
    + align.best_from(@middle.windows, @offers(gains), 0, 0)
    + diagonal(gains, old_end, new_end, @tail).sum()
}

spec fn diagonal(gains: Gains, i: Int, j: Int, count: Int) -> [Int] {
  range_list(0, count).map(at => gain_in(gains, i + at, j + at))
}

spec fn Layout.offers(self, gains: Gains) -> Offers {
  range_list(0, @middle.windows.size).map(row => {
    range_list(0, @middle.columns).map(column => {
      gain = gain_in(gains, @head + row, @head + column)
      if 0 < gain <= Int.max_value() { Choices { single: Offer { gain } } } else { Choices {} }
    })
  })
}

// Returns the positions of the matched items, in order.
pub inline fn best_pairs(
  before: [Id],
  after: [Id],
  reach: Reach,
  gain_of: pure fn(Size, Size) -> Int,
) -> List<(Size, Size)> {
  spec gains =
    range_list(0, before.size).map(i => range_list(0, after.size).map(j => gain_of(i, j)))

  proved require go_by_ids(gains, before, after)
  claim are_in_order(result, before.size, after.size)
  claim every pair in result {
    before[pair.0] == after[pair.1] or gain_in(gains, pair.0, pair.1) > 0
  }

  claim gains_of(result, gains).sum() == Layout(before, after, reach).best_gain(gains)
  claim if before == after { result.size == before.size }

  layout = Layout(before, after, reach)
  steps = align.best_steps(layout.middle, :single, (row, column) => {
    choices_of(gain_of(layout.head + row, layout.head + column))
  })

  prove every step in steps {
    gain_in(gains, layout.head + step.row, layout.head + step.column) == step.offer.gain
  }

  // Without this step, the next needs a long search.
  prove layout.offers(gains) == range_list(0, layout.middle.windows.size).map(row => {
    range_list(0, layout.middle.columns)
      .map(column => choices_of(gain_of(layout.head + row, layout.head + column)))
  })

  prove steps.sum(step => step.offer.gain)
    == align.best_from(layout.middle.windows, layout.offers(gains), 0, 0)

  var pairs = layout.pairs_with(steps)
  prove every pair in pairs {
    before[pair.0] == after[pair.1] or gain_in(gains, pair.0, pair.1) > 0
  }

  proof adds_up(layout, steps, pairs, gains)
  spec unattached = pairs
  attach_strays(edit pairs, before, after)
  proof keeps_gains(unattached, pairs, gains, before, after)
  pairs
}

// Returns the total gain of `best_pairs`, with less work.
pub inline fn best_total(
  before: [Id],
  after: [Id],
  reach: Reach,
  gain_of: pure fn(Size, Size) -> Int,
) -> Int {
  spec gains =
    range_list(0, before.size).map(i => range_list(0, after.size).map(j => gain_of(i, j)))

  claim Layout(before, after, reach) returns _
  claim result == Layout(before, after, reach).best_gain(gains)

  layout = Layout(before, after, reach)
  var total = align.best_total(layout.middle, (row, column) => {
    choices_of(gain_of(layout.head + row, layout.head + column))
  })

  prove total == align.best_from(layout.middle.windows, layout.offers(gains), 0, 0)
  spec middle_total = total
  for at in 0..layout.head {
    invariant total == middle_total + diagonal(gains, 0, 0, at).sum()

    total = total.checked_add(gain_of(at, at)) else limits.too_large()
  }

  spec head_total = total
  (old_end, new_end) = (before.size - layout.tail, after.size - layout.tail)
  for at in 0..layout.tail {
    invariant total == head_total + diagonal(gains, old_end, new_end, at).sum()

    total = total.checked_add(gain_of(old_end + at, new_end + at)) else limits.too_large()
  }

  proof unfold layout.best_gain(gains)
  total
}

pub fn Layout.new(before: [Id], after: [Id], reach: Reach) -> Layout {
  claim result.rows == before.size, result.columns == after.size
  claim every at in 0..result.head { before[at] == after[at] }
  claim every at in before.size - result.tail..before.size {
    before[at] == after[at + after.size - before.size]
  }

  claim if before == after { result.head == before.size }

  (head, tail) = equal_ends(before, after)
  middle = corridor_of(before[head..before.size - tail], after[head..after.size - tail], reach)
  Layout { rows: before.size, columns: after.size, head, middle, tail }
}

// Returns how many items are equal at the start of both lists, and how many more at the end.
pub inline fn equal_ends(before: [Id], after: [Id]) -> (Size, Size) {
  shorter = min(before.size, after.size)
  var head = 0, tail = 0
  while head < shorter and before[head] == after[head] { head += 1 }
  while head + tail < shorter and before[before.size - 1 - tail] == after[after.size - 1 - tail] {
    tail += 1
  }

  (head, tail)
}

// Lists the equal items at the start, the steps through the middle, and the equal items at the end.
fn Layout.pairs_with(self, steps: [Step]) -> List<(Size, Size)> {
  proved require max(@rows, @columns) <= Size.max_items()
  proved require every step in steps { @middle.has(step.row, step.column) }
  proved require every at in 1..steps.size {
    steps[at - 1].row < steps[at].row and steps[at - 1].column < steps[at].column
  }

  claim @lists(steps, result), are_in_order(result, @rows, @columns)

  var pairs = List<(Size, Size)>()
  (old_end, new_end) = (@head + @middle.windows.size, @head + @middle.columns)
  for at in 0..@head { pairs.push((at, at)) }

  for at, step in steps {
    invariant pairs.size == @head + at, @lists_first(steps, pairs)

    pairs.push((@head + step.row, @head + step.column))
  }

  for at in 0..@tail { pairs.push((old_end + at, new_end + at)) }

  pairs
}

// In a tie the earliest item is matched, which can leave a bracket alone in the middle of a change.
// This moves such a pair up against the next one, if the same items are there.
fn attach_strays(edit pairs: [(Size, Size)], before: [Id], after: [Id]) {
  proved require are_in_order(pairs, before.size, after.size)
  claim are_in_order(pairs, before.size, after.size),
    have_same_items(pairs, old pairs, before, after)

  for at in reverse 1..pairs.size {
    (i, j) = pairs[at - 1]
    is_attached = if at == 1 { (i, j) == (0, 0) } else { (i - 1, j - 1) == pairs[at - 2] }
    (later_i, later_j) = (pairs[at].0 - 1, pairs[at].1 - 1)
    if not is_attached and before[later_i] == before[i] and after[later_j] == after[j] {
      pairs[at - 1] = (later_i, later_j)
    }
  }
}

fn corridor_of(before: [Id], after: [Id], reach: Reach) -> Corridor {
  Corridor(before.size, after.size, reach, () => quick_diff.equal_items(before, after))
}

fn choices_of(gain: Int) -> Choices {
  if gain > 0 { Choices { single: Offer { gain } } } else { Choices {} }
}
