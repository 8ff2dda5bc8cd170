// Matches the words of two lines, or the characters of two words, one to one and in order.
//
// `gain_of(i, j)` is the worth of matching `before[i]` with `after[j]`, or 0 if they can't be
// matched. An item must be worth at least as much with its equal as with any other.

import ./align { Offer }
import ./corridor { Corridor, Reach }
import ./scan { Id }

// How many items are equal at the start of both lists, and how many more at the end. A best
// matching always exists that has these, so only the middle has to be searched.
data Ends { head: Size, tail: Size }

// Returns the positions of the matched items, in order.
pub fn best_pairs(
  before: [Id],
  after: [Id],
  reach: Reach,
  gain_of: pure fn(Size, Size) -> Int,
) -> List<(Size, Size)> {
  Ends { head, tail } = equal_ends(before, after)
  middle = corridor_of(before[head..before.size - tail], after[head..after.size - tail], reach)
  steps = align.best_steps(middle, :single, (row, column) => {
    offer_of(gain_of(head + row, head + column))
  })

  var pairs = List<(Size, Size)>()
  for at in 0..head { pairs.push((at, at)) }
  for step in steps { pairs.push((head + step.row, head + step.column)) }
  for back in reverse 1..=tail { pairs.push((before.size - back, after.size - back)) }
  attach_strays(edit pairs, before, after)
  pairs
}

// Returns the total gain of `best_pairs`, with less work.
pub fn best_total(
  before: [Id],
  after: [Id],
  reach: Reach,
  gain_of: pure fn(Size, Size) -> Int,
) -> Int {
  Ends { head, tail } = equal_ends(before, after)
  middle = corridor_of(before[head..before.size - tail], after[head..after.size - tail], reach)
  var total =
    align.best_total(middle, :single, (row, column) => offer_of(gain_of(head + row, head + column)))
  for at in 0..head { total += gain_of(at, at) }
  for back in 1..=tail { total += gain_of(before.size - back, after.size - back) }
  total
}

// In a tie the earliest item is matched, which can leave a bracket alone in the middle of a change.
// This moves such a pair up against the next one, if the same items are there.
fn attach_strays(edit pairs: [(Size, Size)], before: [Id], after: [Id]) {
  for at in reverse 1..pairs.size {
    (i, j) = pairs[at - 1]
    is_attached = if at == 1 { (i, j) == (0, 0) } else { (i - 1, j - 1) == pairs[at - 2] }
    (later_i, later_j) = (pairs[at].0 - 1, pairs[at].1 - 1)
    if not is_attached and before[later_i] == before[i] and after[later_j] == after[j] {
      pairs[at - 1] = (later_i, later_j)
    }
  }
}

fn equal_ends(before: [Id], after: [Id]) -> Ends {
  shorter = min(before.size, after.size)
  var head = 0, tail = 0
  while head < shorter and before[head] == after[head] { head += 1 }
  while head + tail < shorter and before[before.size - 1 - tail] == after[after.size - 1 - tail] {
    tail += 1
  }

  Ends { head, tail }
}

fn corridor_of(before: [Id], after: [Id], reach: Reach) -> Corridor {
  Corridor(before.size, after.size, reach, () => corridor.equal_items(before, after))
}

fn offer_of(gain: Int) -> Offer? {
  if gain > 0 { Offer { gain } } else { none }
}
